import test_tabs { BrowserTab, css, role }

import ../playing {
  caption, charted, count_crosses, count_hedges, draw, hold, is_crossed, is_hedged, let_days_pass,
  open_touch_tab, open_with, score, tally, toggle, toggle_crosses,
}
import ../rules/layout { on_plot, spot }

with test_tabs

const bo_from_ada = Plot { viewer: 0, hidden: 1 }
const cy_from_ada = Plot { viewer: 0, hidden: 2 }
const both = [on_plot(6, bo_from_ada, 0.0), on_plot(6, cy_from_ada, 0.0)]

fn is_pencil_on(tab: BrowserTab) -> Bool { tab.is_checked(role(:switch, "Pencil")) }

test "a cross isn't a hedge, refuses one, and doesn't cost the star" {
  tab = open_with("1", [])
  tab.click("Pencil")
  draw(tab, [on_plot(3, cy_from_ada, 0.0)])
  expect is_crossed(tab, "Cy from Ada") and tally(tab) == "0 hedges" and tab.is_disabled("Undo")

  tab.click("Pencil")
  draw(tab, [on_plot(3, cy_from_ada, 0.0)])
  expect tab.is_visible("You crossed that out.") and tally(tab) == "0 hedges"

  toggle(tab, "Bo from Ada")
  let_days_pass(tab)
  expect score(tab) == "1 of 20 solved, 1 star"
}

test "a cross changes no bell, and neither making it nor rubbing it out rewinds the days" {
  tab = open_with("1", [])
  toggle_crosses(tab, ["Cy from Bo"])
  let_days_pass(tab)
  expect is_crossed(tab, "Cy from Bo") and charted(tab, "heard") == "122"
  for crosses in [0, 1, 0] {
    toggle_crosses(tab, ["Cy from Bo"])
    expect count_crosses(tab) == crosses and tab.is_visible("Not quite")
  }

  toggle(tab, "Cy from Bo")
  expect is_hedged(tab, "Cy from Bo")
}

test "a pencil stroke crosses out its plots in every rumor, and the same stroke rubs them out" {
  tab = open_with("18", [])
  tab.click("Pencil")
  draw(tab, [spot(6, 5), spot(6, 3)])
  expect is_crossed(tab, "Dot from Fay") and count_crosses(tab) == 1
  tab.click(css(".rumors [role=tab]:nth-of-type(2)"))
  expect is_crossed(tab, "Dot from Fay") and count_crosses(tab) == 1

  draw(tab, both)
  expect is_crossed(tab, "Bo from Ada") and is_crossed(tab, "Cy from Ada")
  expect count_crosses(tab) == 3 and count_hedges(tab) == 0
  draw(tab, both)
  expect is_crossed(tab, "Dot from Fay") and count_crosses(tab) == 1
}

test "planting passes over a cross, and cutting all hedges leaves it" {
  tab = open_with("18", [])
  toggle_crosses(tab, ["Bo from Ada"])
  draw(tab, [spot(6, 0), spot(6, 1)])
  expect count_hedges(tab) == 0 and tab.is_disabled("Undo")
  draw(tab, both)
  expect is_hedged(tab, "Cy from Ada") and count_hedges(tab) == 1
  tab.click("Cut all hedges")
  expect tally(tab) == "0 hedges" and is_crossed(tab, "Bo from Ada")
}

test "the pencil leaves hedges, yews and rocks alone, and a tap still opens beliefs" {
  tab = open_with("20", ["Bo from Ada"])
  tab.click("Pencil")
  for plot in [bo_from_ada, Plot { viewer: 1, hidden: 5 }, Plot { viewer: 2, hidden: 0 }] {
    draw(tab, [on_plot(6, plot, 0.0)])
  }

  expect count_crosses(tab) == 0 and tally(tab) == "1 hedge"
  draw(tab, [spot(6, 0)])
  expect tab.is_visible("What Ada believes")
}

test "Undo brings a hedge back and rubs out the cross under it, and so does Redo" {
  tab = open_with("1", ["Cy from Ada", "Cy from Ada"])
  toggle_crosses(tab, ["Cy from Ada"])
  tab.click("Undo")
  expect is_hedged(tab, "Cy from Ada") and count_crosses(tab) == 0
  tab.click("Redo")
  expect count_hedges(tab) == 0 and count_crosses(tab) == 0

  for _ in 0..2 { tab.click("Undo") }
  toggle_crosses(tab, ["Cy from Ada", "Ada from Bo"])
  tab.click("Redo")
  expect is_hedged(tab, "Cy from Ada") and is_crossed(tab, "Ada from Bo")
  expect count_crosses(tab) == 1
}

test "a held key crosses out once, and a reload or leaving forgets the crosses and the pencil" {
  tab = open_with("choppy-9", [])
  (key, saved) = (each("enter", "space"), tab.stored_keys(:local) + tab.stored_keys(:tab))
  hold(tab, "Pencil", key, repeats: 3)
  hold(tab, "Hide Cy from Ada", key, repeats: 3)
  expect is_pencil_on(tab) and is_crossed(tab, "Cy from Ada")
  expect caption(tab) == "You’ve ruled out hiding Cy from Ada."
  expect tab.stored_keys(:local) + tab.stored_keys(:tab) == saved

  if each(true, false) {
    tab.reload()
  } else {
    tab.click("All islands")
    tab.click(css("dialog a[href='?island=1']"))
    expect count_crosses(tab) == 0 and not is_pencil_on(tab)
    tab.back()
  }

  expect count_crosses(tab) == 0 and not is_pencil_on(tab)
}

test "every puzzle has a pencil, and your own island has none, even if it was left on" {
  tab = open_with(each("1", "calm-7", "gift-2075"), [])
  expect not is_pencil_on(tab)
  tab.click("Pencil")
  expect caption(tab) == "The pencil is on. Cross out the plots that you’ve ruled out."
  tab.click("All islands")
  tab.click(css("dialog a[href='?island=own']"))
  toggle(tab, "Bo from Ada")
  expect not tab.is_visible("Pencil") and is_hedged(tab, "Bo from Ada")
}

test "a screen reader can make a cross, and is told of it" {
  tab = open_with("1", [])
  tab.click("Pencil")
  tab.fire_event("Hide Cy from Ada", "click", detail: "0")
  expect tab.attribute("Hide Cy from Ada", "aria-describedby") == "crossed-out"
  expect tab.attribute("Hide Bo from Ada", "aria-describedby") is none
  expect tab.attribute("Hide Cy from Ada", "aria-disabled") == "false"
  expect tab.attribute(css(".caption"), "aria-live") == "polite"

  tab.click("Pencil")
  expect tab.attribute("Hide Cy from Ada", "aria-disabled") == "true"
  tab.press_in("Hide Cy from Ada", each("enter", "space"))
  expect tab.is_visible("You crossed that out.") and count_hedges(tab) == 0
}

test "a pencil stroke shows as it's drawn, and makes no cross if it's interrupted" {
  tab = open_touch_tab("/?island=18")
  tab.tap("Pencil")
  tab.finger_down(css("#map"), both[0].x, both[0].y)
  tab.finger_move(css("#map"), both[1].x, both[1].y)
  expect count_crosses(tab) == 2 and count_hedges(tab) == 0
  tab.cancel_touch()
  expect count_crosses(tab) == 0
}

test "on a phone, a cross is large enough to see, on its own plot and over any arrowhead" {
  tab = open_with("18", ["Dot from Ada"])
  tab.resize(390, 800)
  toggle_crosses(tab, ["Ada from Dot"])
  cross = tab.bounding_box(css("g:has(> .arrowhead) ~ g > .cross"))
  expect cross.width > 10.0 and cross.overlaps(tab.bounding_box("Hide Ada from Dot"))
}
