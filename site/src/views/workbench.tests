import test_tabs { css, open_tab, role }

import ../playing { charted, count_hedges, let_days_pass, tally_and_par, toggle }

with test_tabs

test "the chart follows the people, the eyes and the hedges, which are all kept" {
  tab = open_tab("/?island=own")
  expect charted(tab, "wanted") == "343434"
  tab.click("4 islanders")
  expect charted(tab, "wanted") == "2323"
  toggle(tab, "Cy from Ada")
  expect charted(tab, "wanted") == "23-3"
  tab.click("Blue eyes for Bo")
  tab.reload()
  expect charted(tab, "wanted") == "33-4"
  let_days_pass(tab)
  expect charted(tab, "heard") == "33-4" and tab.count(css(".verdict")) == 0
}

test "someone always has blue eyes" {
  tab = open_tab("/?island=own")
  for name in ["Ada", "Cy", "Eli"] { tab.click("Blue eyes for {name}") }
  expect tab.is_visible("At least one islander must have blue eyes.")
  expect tab.texts(css("#map .name.blue")) == ["Eli"]
  tab.click("2 islanders")
  expect tab.texts(css("#map .name.blue")) == ["Ada"]
}

test "someone who leaves takes their hedges and their beliefs with them" {
  tab = open_tab("/?island=own")
  toggle(tab, "Fay from Ada")
  toggle(tab, "Bo from Ada")
  tab.press_in("Fay, brown eyes", "enter")
  tab.click("Never")
  tab.click("3 islanders")
  expect count_hedges(tab) == 1 and tab.count(css(".notebook")) == 0
  expect charted(tab, "wanted") == "3-3"
}

test "a friend gets the bells without the hedges" {
  tab = open_tab("/?island=own")
  toggle(tab, "Ada from Fay")
  expect not tab.is_visible("Copy as a puzzle")
  toggle(tab, "Bo from Ada")
  tab.click("Copy as a puzzle")
  link = tab.copied() else panic("nothing was copied")
  expect link.starts_with("http")

  friend = open_tab("/?{link.cut('?').1 else ""}", browser: "friend")
  expect charted(friend, "wanted") == "4-4545"
  expect tally_and_par(friend) == ["0 hedges", "Par 1"]
  toggle(friend, "Bo from Eli")
  let_days_pass(friend)
  expect friend.is_visible("Right on schedule!")
}

test "a tab that was left open doesn't erase what's been planted in another" {
  (forgotten, busy) = (open_tab("/?island=own"), open_tab("/?island=own"))
  toggle(busy, "Bo from Ada")
  toggle(busy, "Cy from Ada")
  toggle(forgotten, "Ada from Fay")
  busy.reload()
  expect count_hedges(busy) == 3
}

test "a tab that slept through another's planting doesn't erase it" {
  tab = open_tab("/?island=own")
  toggle(tab, "Dot from Cy")
  tab.store(:local, "design", "17179869870", is_heard: false)
  tab.click(each("Undo", "2 islanders"))
  expect tab.stored(:local, "design") == "17179869870"
  expect count_hedges(tab) == 2 and tab.is_disabled("Undo") and tab.is_disabled("Redo")
}

test "when nothing can be saved, the page says so and the island can still be worked on" {
  tab = open_tab("/?island=own")
  toggle(tab, "Bo from Ada")
  tab.set_storage_full(true)
  for hides in ["Cy from Ada", "Dot from Ada"] { toggle(tab, hides) }
  expect count_hedges(tab) == 3 and tab.has_text(role(:alert), "couldn't be saved")
  tab.set_storage_full(false)
  toggle(tab, "Eli from Ada")
  tab.reload()
  expect count_hedges(tab) == 4
}

test "a puzzle isn't disturbed when the island is changed in another tab" {
  (puzzle, own) = (open_tab("/?island=1"), open_tab("/?island=own"))
  toggle(puzzle, "Bo from Ada")
  own.click("4 islanders")
  expect charted(puzzle, "wanted") == "2-3" and puzzle.is_enabled("Undo")
}

// A later version of the page might be able to read it.
test "just looking at the island doesn't overwrite a saved one that can't be read" {
  tab = open_tab("/")
  tab.store(:local, "design", "7")
  tab.visit("/?island=own")
  expect tab.stored(:local, "design") == "7"
}

test "Undo brings back those who left, with their eyes and hedges" {
  tab = open_tab("/?island=own")
  toggle(tab, "Fay from Ada")
  tab.click("2 islanders")
  tab.press("ctrl+z")
  expect tab.texts(css("#map .name.blue")) == ["Ada", "Cy", "Eli"] and count_hedges(tab) == 1
  tab.reload()
  expect charted(tab, "wanted") == "45454-"
}

test "a newcomer who's undone takes their beliefs and their plots with them" {
  tab = open_tab("/?island=own")
  tab.click("2 islanders")
  tab.click("6 islanders")
  tab.press_in("Fay, brown eyes", "enter")
  tab.click("Never")
  tab.press_in("Hide Eli from Fay", "ctrl+z")
  expect tab.count(css(".notebook")) == 0 and charted(tab, "wanted") == "12"
  expect tab.is_visible("Draw across the soil in front of someone to block their view.")
}
