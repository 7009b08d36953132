import test_tabs { BrowserTab, css, open_tab, wait }

import ../playing {
  answers, ask, count_crosses, count_hedges, follow_gardener, hold, is_hedged, let_days_pass,
  open_with, score, toggle, toggle_crosses,
}

with test_tabs

fn marked_people(tab: BrowserTab) -> List<Text> { tab.texts(css(".islander.marked .name")) }

fn is_marked(tab: BrowserTab, hides: Str) -> Bool {
  tab.attribute("Hide {hides}", "aria-describedby") == "gardener-step"
    and tab.count(css(".plot[aria-describedby]")) == 1
    and tab.count(css(".step-mark")) == 1
}

test "each press gives one more answer, and the last two mark the map" {
  tab = open_with("4", ["Cy from Dot"])
  expect answers(tab).is_empty()
  ask(tab)
  expect answers(tab) == ["1 to plant."] and marked_people(tab).is_empty()
  ask(tab)
  expect answers(tab) == ["1 to plant.", "Look at what Cy can see."]
  expect marked_people(tab) == ["Cy"] and tab.count(css(".step-mark")) == 0
  expect not tab.is_visible("Do it")
  ask(tab)
  tab.press_in(css("#ask"), "enter")
  expect answers(tab) == ["1 to plant.", "Look at what Cy can see.", "Hide Dot from Cy."]
  expect marked_people(tab) == ["Cy"] and is_marked(tab, "Dot from Cy") and tab.is_visible("Do it")
}

test "a hopeless hedge is explained, and Do it is an ordinary change" {
  tab = open_with("1", ["Cy from Ada"])
  ask(tab, times: 3)
  expect answers(tab) == [
    "1 to cut and 1 to plant.",
    "Look at what Ada can see.",
    "Cut the hedge that hides Cy from Ada. With it, Cy can never ring.",
  ]

  tab.click("Do it")
  expect count_hedges(tab) == 0 and answers(tab).is_empty()
  expect tab.stored(:local, "hedges/1") == "[]"
  tab.click("Undo")
  expect is_hedged(tab, "Cy from Ada") and count_hedges(tab) == 1

  toggle(tab, "Cy from Ada")
  toggle(tab, "Cy from Bo")
  expect follow_gardener(tab) == "Cut the hedge that hides Cy from Bo."
}

test "a hopeless hedge is cut first, then any other, and planting comes last" {
  tab = open_with("18", ["Eli from Ada", "Ada from Bo", "Fay from Cy", "Dot from Fay"])
  ask(tab, times: 3)
  tab.click(css(".rumors [role=tab]:nth-of-type(2)"))
  let_days_pass(tab)
  expect answers(tab) == [
    "2 to cut and 2 to plant.",
    "Look at what Fay can see.",
    "Cut the hedge that hides Dot from Fay. With it, Dot can never ring in rumor 3.",
  ]

  tab.click("Do it")
  expect List.filled_by(3, _ => follow_gardener(tab))
    == ["Cut the hedge that hides Fay from Cy.", "Hide Ada from Cy.", "Hide Fay from Dot."]
}

test "among many best layouts, ties go from Ada to Fay" {
  tab = open_with("gift-279241048326", [])
  ask(tab, times: 3)
  expect answers(tab) == ["5 to plant.", "Look at what Ada can see.", "Hide Bo from Ada."]
  tab.click("Do it")
  expect List.filled_by(4, _ => follow_gardener(tab))
    == ["Hide Cy from Ada.", "Hide Dot from Ada.", "Hide Eli from Ada.", "Hide Ada from Fay."]
}

test "an uncharted island gets advice too" {
  tab = open_with("stormy-7", ["Bo from Ada", "Dot from Cy"])
  ask(tab, times: 3)
  expect answers(tab) == [
    "1 to cut and 3 to plant.",
    "Look at what Ada can see.",
    "Cut the hedge that hides Bo from Ada.",
  ]
}

test "a part of the count that's 0 is left out" {
  tab = open_with("1", ["Bo from Ada", "Bo from Cy"])
  ask(tab)
  expect answers(tab) == ["1 to cut."]
}

test "a best layout has one answer, and its win hides the button" {
  tab = open_with("3", ["Dot from Cy"])
  ask(tab)
  expect tab.attribute(css("#ask"), "aria-disabled") == "true"
  tab.press_in(css("#ask"), "enter")
  expect answers(tab) == ["Nothing to change. Let the days pass."] and marked_people(tab).is_empty()

  let_days_pass(tab)
  expect tab.count(css("#ask")) == 0 and answers(tab).size == 1
  expect score(tab) == "1 of 20 solved, 1 star"
  tab.click("Cut all hedges")
  expect tab.is_visible("Ask the gardener")
}

test "every puzzle has a gardener, even after a miss, and your own island has none" {
  for slug in ["1", "calm-7", "gift-2075"] {
    tab = open_with(slug, [])
    expect tab.is_visible("Ask the gardener")
    tab.click("Never")
    expect tab.is_visible("Not quite") and tab.is_visible("Ask the gardener")
  }

  expect open_tab("/?island=own").count(css("#gardener")) == 0
}

test "any change to the hedges clears the answers, as does leaving or reloading" {
  tab = open_with("6", ["Dot from Ada", "Ada from Bo"])
  tab.click("Undo")
  ask(tab, times: 3)
  expect answers(tab).size == 3
  match each(0..7) {
    0 => toggle(tab, "Bo from Ada")
    1 => toggle(tab, "Dot from Ada")
    2 => tab.click("Undo")
    3 => tab.click("Redo")
    4 => tab.click("Cut all hedges")
    5 => tab.reload()
    else => {
      tab.click("Next puzzle")
      expect answers(tab).is_empty()
      tab.back()
    }
  }

  expect answers(tab).is_empty() and tab.count(css(".ring")) == 0
  ask(tab)
  expect answers(tab).size == 1
}

test "the days, a rumor, beliefs and a tap on rocks leave the answers alone" {
  tab = open_with("13", [])
  ask(tab, times: 2)
  (said, marked) = (answers(tab), marked_people(tab))
  let_days_pass(tab)
  tab.click(css(".rumors [role=tab]:last-of-type"))
  tab.press_in("Ada, brown eyes", "enter")
  tab.press("escape")
  toggle(tab, "Bo from Ada")
  expect said.size == 2 and answers(tab) == said and marked_people(tab) == marked
}

test "asking isn't a change" {
  tab = open_with("1", [])
  tab.click("Never")
  ask(tab, times: 3)
  expect tab.is_disabled("Undo") and tab.is_visible("Not quite")
  expect tab.stored(:local, "hedges/1") is none
}

test "a held key asks once" {
  tab = open_with("7", [])
  hold(tab, "Ask the gardener", each("enter", "space"), repeats: 3)
  expect answers(tab) == ["1 to plant."] and tab.is_disabled("Undo")
  toggle(tab, "Cy from Ada")
  tab.click("Never")
  expect score(tab) == "1 of 20 solved, 1 star"
}

test "the keyboard can do it all, and a key that's held on Do it asks nothing more" {
  tab = open_with("6", [])
  key = each("enter", "space")
  tab.focus("Ask the gardener")
  for _ in 0..3 { tab.press(key) }
  tab.press("tab")
  expect tab.is_focused("Do it")
  hold(tab, "Do it", key, repeats: 3)
  expect count_hedges(tab) == 1 and answers(tab).is_empty() and tab.is_focused(css("#ask"))
}

test "on a phone, the answers and their marks are in view together" {
  set_time_limit(120s)
  tab = open_with("18", ["Dot from Fay"])
  height = each(660, 800)
  tab.resize(390, height)

  // The player has scrolled down, and the map is out of sight.
  tab.scroll_by(css(".goal h2"), 0.0, 400.0)
  wait(1s)
  for (presses, marks) in [(2, ".marked .edge"), (1, ".ring")] {
    ask(tab, times: presses)
    wait(1s)
    for box in tab.bounding_boxes(css(".answers, {marks}")) {
      expect 0.0 <= box.y and box.y + box.height <= F64(height)
    }
  }

  expect not tab.overflows_horizontally(css("html"))
  expect tab.bounding_box(css(".step-mark")).overlaps(tab.bounding_box("Hide Dot from Fay"))
}

test "asking closes an islander's beliefs just where they would cover the answer" {
  tab = open_with("18", [])
  width = each(390, 1179, 1180)
  tab.resize(width, 800)
  tab.press_in("Ada, blue eyes", "enter")
  is_covered = tab.bounding_box(css(".notebook")).overlaps(tab.bounding_box(css("#ask")))
  expect is_covered == (width < 1180)
  tab.press_in(css("#ask"), "enter")
  expect tab.is_visible("What Ada believes") == not is_covered
  expect answers(tab).size == 1 and tab.is_focused(css("#ask"))
}

test "when a win hides the button, the focus stays where it was on the page" {
  tab = open_with("1", ["Bo from Ada"])
  tab.press_in("Ask the gardener", "p")
  wait(7s)
  expect tab.count(css("#ask")) == 0 and tab.is_focused(css("#gardener"))
}

test "the gardener goes round a cross that's made before the second answer" {
  tab = open_with("3", [])
  presses = each(0, 1)
  ask(tab, times: presses)
  toggle_crosses(tab, ["Dot from Ada"])
  expect answers(tab).size == presses
  ask(tab, times: 3 - presses)
  expect answers(tab) == ["1 to plant.", "Look at what Cy can see.", "Hide Dot from Cy."]
}

test "after the second answer, the gardener goes round a cross only by the same islander's plots" {
  gift = open_with("gift-279241048326", [])
  ask(gift, times: 2)
  toggle_crosses(gift, ["Bo from Ada"])
  ask(gift)
  expect answers(gift) == ["5 to plant.", "Look at what Ada can see.", "Hide Cy from Ada."]

  level = open_with("3", [])
  ask(level, times: 2)
  toggle_crosses(level, ["Dot from Ada"])
  ask(level)
  expect answers(level)[1..]
    == ["Look at what Ada can see.", "Hide Dot from Ada. You’ll have to rub out your cross first."]
}

test "when the only best layout is crossed out, following the gardener still reaches it" {
  tab = open_with("1", [])
  key = each("enter", "space")
  toggle_crosses(tab, ["Bo from Ada", "Cy from Bo"])
  ask(tab, times: 3)
  expect answers(tab) == [
    "1 to plant.",
    "Look at what Ada can see.",
    "Hide Bo from Ada. You’ll have to rub out your cross first.",
  ]

  expect tab.attribute("Hide Bo from Ada", "aria-describedby") == "crossed-out gardener-step"
  hold(tab, "Rub it out", key, repeats: 3)
  expect count_crosses(tab) == 1 and count_hedges(tab) == 0 and tab.is_disabled("Undo")
  expect answers(tab)[2] == "Hide Bo from Ada." and tab.is_focused("Do it")
  tab.press(key)
  let_days_pass(tab)
  expect tab.is_visible("In par, with the gardener’s help.") and count_crosses(tab) == 1
}

test "crossing out the step keeps the answers, and Do it plants even with the pencil on" {
  tab = open_with("1", [])
  ask(tab, times: 3)
  tab.click("Pencil")
  toggle(tab, "Bo from Ada")
  expect answers(tab).size == 3 and tab.is_visible("Rub it out") and not tab.is_visible("Do it")
  toggle(tab, "Bo from Ada")
  tab.click("Do it")
  expect is_hedged(tab, "Bo from Ada") and count_crosses(tab) == 0
}
