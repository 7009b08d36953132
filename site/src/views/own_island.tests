import test_tabs { css, open_tab }

import ../playing { charted, count_hedges, let_days_pass, tally_and_par, toggle }

with test_tabs

test "the chart follows the people, the eyes and the hedges, which are all kept" {
  tab = open_tab("/?island=own")
  expect charted(tab, "wanted") == "343434"
  tab.click("4 islanders")
  expect charted(tab, "wanted") == "2323"
  toggle(tab, "Cy from Ada")
  expect charted(tab, "wanted") == "23-3"
  tab.click("Blue eyes for Bo")
  tab.reload()
  expect charted(tab, "wanted") == "33-4"
  let_days_pass(tab)
  expect charted(tab, "heard") == "33-4" and tab.count(css(".verdict")) == 0
}

test "someone always has blue eyes" {
  tab = open_tab("/?island=own")
  for name in ["Ada", "Cy", "Eli"] { tab.click("Blue eyes for {name}") }
  expect tab.is_visible("At least one islander must have blue eyes.")
  expect tab.texts(css("#map .name.blue")) == ["Eli"]
  tab.click("2 islanders")
  expect tab.texts(css("#map .name.blue")) == ["Ada"]
}

test "someone who leaves takes their hedges and their beliefs with them" {
  tab = open_tab("/?island=own")
  toggle(tab, "Fay from Ada")
  toggle(tab, "Bo from Ada")
  tab.press_in("Fay, brown eyes", "enter")
  tab.click("Never")
  tab.click("3 islanders")
  expect count_hedges(tab) == 1 and tab.count(css(".notebook")) == 0
  expect charted(tab, "wanted") == "3-3"
}

test "a friend gets the bells without the hedges" {
  tab = open_tab("/?island=own")
  toggle(tab, "Ada from Fay")
  expect not tab.is_visible("Copy as a puzzle")
  toggle(tab, "Bo from Ada")
  tab.click("Copy as a puzzle")
  link = tab.copied() else panic("nothing was copied")
  expect link.starts_with("http")

  friend = open_tab("/?{link.cut('?').1 else ""}", browser: "friend")
  expect charted(friend, "wanted") == "4-4545"
  expect tally_and_par(friend) == ["0 hedges", "Par 1"]
  toggle(friend, "Bo from Eli")
  let_days_pass(friend)
  expect friend.is_visible("Right on schedule!")
}
