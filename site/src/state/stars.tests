import test_tabs { open_tab, wait }

import ../playing { count_hedges, let_days_pass, score, toggle }

with test_tabs

test "a wrong answer earns nothing" {
  tab = open_tab("/")
  let_days_pass(tab)
  expect score(tab) == "0 of 20 solved, 0 stars"
}

test "a hedge that's cut after a win earns no star until the bells have been heard again" {
  tab = open_tab("/")
  toggle(tab, "Bo from Ada")
  toggle(tab, "Bo from Cy")
  tab.click("Never")
  match each(0..3) {
    0 => toggle(tab, "Bo from Cy")
    1 => tab.click("Undo")
    else => tab.click("Cut all hedges")
  }

  expect tab.stored(:local, "record") == `{"fewest":{"A little doubt":2}}`
}

test "a win counts for its own level, and not for the next or for a gift that looks the same" {
  tab = open_tab("/?island=gift-523")
  toggle(tab, "Bo from Ada")
  tab.click("Never")
  expect tab.is_visible("Right on schedule!") and tab.stored(:local, "record") is none

  tab.visit("/?island=7")
  toggle(tab, "Cy from Ada")
  tab.click("Never")
  tab.click("Sail on")
  tab.click("Never")
  expect tab.stored(:local, "record") == `{"fewest":{"Old growth":1}}`
}

test "tabs that win at the same time keep each other's stars, and their own hedges" {
  set_time_limit(120s)
  (first, second) = (open_tab("/?island=1"), open_tab("/?island=2"))
  wasteful = open_tab("/?island=1")
  toggle(first, "Bo from Ada")
  toggle(second, "Ada from Bo")
  toggle(wasteful, "Bo from Ada")
  toggle(wasteful, "Bo from Cy")
  for tab in [first, second, wasteful] { tab.click("Let the days pass") }
  wait(7s)

  first.reload()
  expect count_hedges(first) == 1
  expect score(first) == "2 of 20 solved, 2 stars"
}
