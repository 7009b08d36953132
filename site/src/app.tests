import test_tabs { css, open_tab }

test "the island shows its people and the lines of sight that are open" with test_tabs {
  tab = open_tab("/")
  expect tab.count(css(".islander")) == 6
  expect tab.count(css(".sight")) == 24
}
