import test_tabs { BrowserTab, css, open_tab }

import ../playing { answers, ask, count_hedges, hold, is_hedged, let_days_pass, open_with, toggle }

with test_tabs

fn marked_people(tab: BrowserTab) -> List<Text> { tab.texts(css(".islander.marked .name")) }

test "each press gives one more answer, and the second marks someone" {
  tab = open_with("4", ["Cy from Dot"])
  expect answers(tab).is_empty()
  ask(tab)
  expect answers(tab) == ["1 to plant."] and marked_people(tab).is_empty()
  ask(tab)
  expect answers(tab) == ["1 to plant.", "Look at what Cy can see."]
  expect marked_people(tab) == ["Cy"]
}

test "a part of the count that's 0 is left out" {
  tab = open_with("1", ["Bo from Ada", "Bo from Cy"])
  ask(tab)
  expect answers(tab) == ["1 to cut."]
}

test "a best layout has one answer, and its win hides the button" {
  tab = open_with("3", ["Dot from Cy"])
  ask(tab)
  expect tab.attribute(css("#ask"), "aria-disabled") == "true"
  tab.press_in(css("#ask"), "enter")
  expect answers(tab) == ["Nothing to change. Let the days pass."] and marked_people(tab).is_empty()

  let_days_pass(tab)
  expect tab.count(css("#ask")) == 0 and answers(tab).size == 1
  tab.click("All islands")
  expect tab.texts(css(".score")) == ["1 of 20 solved, 1 star"]
  tab.click("Close")
  tab.click("Cut all hedges")
  expect tab.is_visible("Ask the gardener")
}

test "every puzzle has a gardener, even after a miss, and your own island has none" {
  for slug in ["1", "calm-7", "gift-2075"] {
    tab = open_with(slug, [])
    expect tab.is_visible("Ask the gardener")
    tab.click("Never")
    expect tab.is_visible("Not quite") and tab.is_visible("Ask the gardener")
  }

  expect open_tab("/?island=own").count(css("#gardener")) == 0
}

test "any change to the hedges clears the answers, as does leaving or reloading" {
  tab = open_with("6", ["Dot from Ada", "Ada from Bo"])
  tab.click("Undo")
  ask(tab, times: 2)
  expect answers(tab).size == 2
  match each(0..7) {
    0 => toggle(tab, "Bo from Ada")
    1 => toggle(tab, "Dot from Ada")
    2 => tab.click("Undo")
    3 => tab.click("Redo")
    4 => tab.click("Cut all hedges")
    5 => tab.reload()
    else => {
      tab.click("Next puzzle")
      expect answers(tab).is_empty()
      tab.back()
    }
  }

  expect answers(tab).is_empty() and tab.count(css(".marked")) == 0
  ask(tab)
  expect answers(tab).size == 1
}

test "the days, a rumor, beliefs and a tap on rocks leave the answers alone" {
  tab = open_with("13", [])
  ask(tab, times: 2)
  (said, marked) = (answers(tab), marked_people(tab))
  let_days_pass(tab)
  tab.click(css(".rumors [role=tab]:last-of-type"))
  tab.press_in("Ada, brown eyes", "enter")
  tab.press("escape")
  toggle(tab, "Bo from Ada")
  expect said.size == 2 and answers(tab) == said and marked_people(tab) == marked
}

test "asking isn't a change" {
  tab = open_with("1", [])
  tab.click("Never")
  ask(tab, times: 2)
  expect tab.is_disabled("Undo") and tab.is_visible("Not quite")
  expect tab.stored(:local, "hedges/1") is none
}

test "a held key asks once" {
  tab = open_with("7", [])
  hold(tab, "Ask the gardener", each("enter", "space"), repeats: 3)
  expect answers(tab) == ["1 to plant."] and tab.is_disabled("Undo")
  toggle(tab, "Cy from Ada")
  tab.click("Never")
  tab.click("All islands")
  expect tab.texts(css(".score")) == ["1 of 20 solved, 1 star"]
}
