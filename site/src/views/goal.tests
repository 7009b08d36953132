import test_tabs { css, open_tab, wait }

import ../playing { charted, let_days_pass, sky, tally_and_par, toggle }

with test_tabs

test "the bells ring an evening at a time, on the map and in the chart" {
  tab = open_tab("/")
  expect charted(tab, "wanted") == "2-3"
  toggle(tab, "Bo from Ada")
  expect tally_and_par(tab) == ["1 hedge", "Par 1"]

  tab.click("Let the days pass")
  expect sky(tab) == "Evening 1"
  expect charted(tab, "heard") == "???" and tab.count(css(".ringing")) == 0
  wait(1200ms)
  expect charted(tab, "heard") == "2??"
  expect tab.texts(css(".islander[aria-label^=Ada] .ringing")) == ["Blue!"]
  wait(1100ms)
  expect tab.texts(css(".islander[aria-label^=Cy] .ringing")) == ["Brown!"]
  expect tab.texts(css(".rung")) == ["2"] and tab.count(css(".verdict")) == 0
  wait(1100ms)
  expect charted(tab, "heard") == "2-3"
  expect tab.is_visible("Right on schedule!") and sky(tab) == "Ever after"
  expect tab.count(css(".flower")) > 0
}

test "changing a hedge while the days pass goes back to the first morning" {
  tab = open_tab("/")
  toggle(tab, "Bo from Ada")
  tab.click("Let the days pass")
  wait(1200ms)
  if each(true, false) { toggle(tab, "Cy from Ada") } else { tab.click("Undo") }
  wait(10s)
  expect sky(tab) == "Day 1"
  expect charted(tab, "heard") == "???" and tab.count(css(".verdict")) == 0
}

test "choosing an evening stops the days there, and they can be skipped" {
  tab = open_tab("/")
  tab.click("Let the days pass")
  tab.click("Evening 1")
  wait(10s)
  expect charted(tab, "heard") == "1??"
  tab.click("Let the days pass")
  tab.click("Skip to the end")
  expect tab.is_visible("Not quite")
}

test "Redo forgets the bells too" {
  tab = open_tab("/")
  toggle(tab, "Bo from Ada")
  tab.click("Undo")
  let_days_pass(tab)
  tab.click("Redo")
  expect charted(tab, "heard") == "???" and tab.count(css(".verdict")) == 0
}

test "the chart tells a screen reader which bells were right" {
  tab = open_tab("/")
  toggle(tab, "Cy from Ada")
  tab.click("Never")
  expect charted(tab, "mark[aria-label='As wanted']") == "2??"
  expect charted(tab, "mark[aria-label='Wanted']") == "?-3"
  expect charted(tab, "mark[aria-label='Not wanted']") == "?3-"
}

test "a level's hint is offered until it's won" {
  tab = open_tab("/?island=1")
  hint = "Hide Bo from Ada. Then, for all she knows, the blue eyes could be Bo’s."
  expect not tab.is_visible(hint)
  tab.click("Need a hint?")
  expect tab.is_visible(hint)
  tab.click("Never")
  expect tab.is_visible("Need a hint?")
  toggle(tab, "Bo from Ada")
  tab.click("Never")
  expect not tab.is_visible("Need a hint?") and not tab.is_visible(hint)
}
