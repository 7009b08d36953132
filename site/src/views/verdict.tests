import test_tabs { css, open_tab }

import ../playing { charted, let_days_pass, sky, toggle }

with test_tabs

test "the verdict names the first wrong bell, and asking why goes to the evening when it rang" {
  tab = open_tab("/?island=1")
  toggle(tab, "Cy from Ada")
  tab.click("Never")
  expect charted(tab, "heard") == "23-"
  expect tab.is_visible("Bo rang on evening 3, but should never ring.")
  tab.click("Ask Bo why")
  expect tab.is_visible("What Bo believes") and sky(tab) == "Evening 3"
}

test "asking why goes to the earlier of the wanted evening and the real one" {
  tab = open_tab("/?island=1")
  tab.click("Never")
  tab.click("Ask Ada why")
  expect charted(tab, "heard") == "122" and sky(tab) == "Evening 1"

  toggle(tab, "Bo from Ada")
  toggle(tab, "Cy from Ada")
  tab.click("Never")
  tab.click("Ask Ada why")
  expect charted(tab, "heard") == "3--" and sky(tab) == "Evening 2"
}

test "a wrong schedule is explained" {
  tab = open_tab("/")
  let_days_pass(tab)
  expect charted(tab, "heard") == "122"
  expect tab.is_visible("Ada rang on evening 1, but should ring on evening 2.")
  toggle(tab, "Bo from Ada")
  toggle(tab, "Ada from Bo")
  let_days_pass(tab)
  expect tab.is_visible("Ada never rang, but should ring on evening 2.")
  expect tab.count(css(".flower")) == 0
}
