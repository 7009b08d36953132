import random
import test_tabs { BrowserTab, css, open_tab, wait }

import ../playing {
  caption, count_crosses, count_hedges, draw, hold, is_hedged, move_to, open_touch_tab, tally,
  tally_and_par, toggle, touch,
}
import ../rules/layout { Point, bearing, on_plot }

with test_tabs

const bo_from_ada = on_plot(3, Plot { viewer: 0, hidden: 1 }, 0.0)
const cy_from_ada = on_plot(3, Plot { viewer: 0, hidden: 2 }, 0.0)

test "a hedge closes one line of sight, and leaves the opposite one open" {
  tab = open_tab("/")
  expect tab.count(css(".sight")) == 6
  toggle(tab, "Bo from Ada")
  expect tab.count(css(".sight")) == 5
  expect tab.attribute(css(".blocked"), "data-line") == "Ada to Bo"
  expect caption(tab) == "This hedge hides Bo from Ada."
}

test "a click plants a hedge, and another cuts it" {
  tab = open_tab("/")
  move_to(tab, bo_from_ada)
  expect caption(tab) == "A hedge here would hide Bo from Ada."
  draw(tab, [bo_from_ada])
  expect is_hedged(tab, "Bo from Ada") and count_hedges(tab) == 1
  draw(tab, [bo_from_ada])
  expect count_hedges(tab) == 0
}

test "a stroke over two plots is one step to undo, and so is cutting everything" {
  tab = open_tab("/")
  expect tab.is_disabled("Undo")
  draw(tab, [bo_from_ada, cy_from_ada])
  expect is_hedged(tab, "Bo from Ada") and is_hedged(tab, "Cy from Ada")
  tab.click("Undo")
  expect count_hedges(tab) == 0 and tab.is_disabled("Undo")
  tab.click("Redo")
  tab.click("Cut all hedges")
  expect count_hedges(tab) == 0
  tab.click("Undo")
  expect count_hedges(tab) == 2
}

test "a line from one islander to another hides the second from the first" {
  tab = open_tab("/")
  draw(tab, [spot(3, 2), spot(3, 1)])
  expect is_hedged(tab, "Bo from Cy") and count_hedges(tab) == 1
}

test "a line from one islander's name to another's hides the second from the first" {
  tab = open_tab("/?island=18")
  draw(tab, [spot(6, 1), spot(6, 5)].map(it => Point { x: it.x, y: it.y + 46.0 }))
  expect is_hedged(tab, "Fay from Bo") and count_hedges(tab) == 1
}

test "a finger can tap and draw" {
  tab = open_touch_tab("/", width: 390)
  tab.tap("Hide Ada from Bo")
  expect is_hedged(tab, "Ada from Bo")

  tab.finger_down(css("#map"), bo_from_ada.x, bo_from_ada.y)
  tab.finger_move(css("#map"), cy_from_ada.x, cy_from_ada.y)
  tab.finger_up()
  expect count_hedges(tab) == 3
}

test "a second finger is ignored, and a stroke that's interrupted plants nothing" {
  tab = open_touch_tab("/")
  tab.finger_down(css("#map"), bo_from_ada.x, bo_from_ada.y)
  tab.finger_down(css("#map"), cy_from_ada.x, cy_from_ada.y, finger: 2)
  tab.finger_move(css("#map"), cy_from_ada.x + 2.0, cy_from_ada.y, finger: 2)
  tab.finger_up(finger: 2)
  expect is_hedged(tab, "Bo from Ada") and count_hedges(tab) == 1
  tab.cancel_touch()
  expect count_hedges(tab) == 0 and tab.is_disabled("Undo")
}

test "a screen reader's click, which has no pointer, plants a hedge and opens beliefs" {
  tab = open_tab("/")
  tab.fire_event("Hide Bo from Ada", "click", detail: "0")
  tab.fire_event("Cy, brown eyes", "click", detail: "0")
  expect is_hedged(tab, "Bo from Ada") and tab.is_visible("What Cy believes")
}

test "a line of sight runs from the viewer to whom they see" {
  tab = open_tab("/")

  // Cy stands at x = -216.5, and Bo at 216.5.
  path = tab.attribute(css("[data-line='Cy to Bo']"), "d") else ""
  expect path.starts_with("M-158.5 130.0L154.5 130.0")
}

test "each blocked line of sight has an arrowhead at whoever is hidden, whether by hedge or yew" {
  tab = open_tab("/")
  expect tab.count(css(".arrowhead")) == 0
  toggle(tab, "Bo from Cy")

  // Its tip is just short of Bo, and its corners are back toward Cy.
  expect tab.attribute(css(".arrowhead"), "d")
    == "M154.5 130.0L127.1 142.2L135.5 130.0L127.1 117.8z"

  tab.visit("/?island=7")
  toggle(tab, "Cy from Ada")
  expect tab.count(css(".arrowhead")) == 3
  for line in ["Ada to Cy", "Cy to Dot", "Dot to Eli"] {
    expect tab.count(css("[data-head='{line}']")) == 1
  }
}

test "a tap on Dot's hair opens her beliefs, and plants nothing" {
  tab = open_tab("/?island=18")
  draw(tab, [Point { x: 35.0, y: 197.0 }])
  expect count_hedges(tab) == 0 and tab.is_visible("What Dot believes")
}

// The browser decides who lights up, from what's drawn, and hit.stet decides who's tapped.
test "a tap opens an islander's beliefs just where they light up" {
  set_time_limit(120s)
  tab = open_tab("/?island=18")
  who = each(0..6)
  for distance in [62.0, 71.0, 100.0] {
    for step in 0..6 {
      move_to(tab, spot(6, who).toward(bearing(6, who) + F64(step) * 1.05 + 0.3, distance))
      (lit, hedges) = (tab.texts(css(".islander:hover .name")), count_hedges(tab))
      expect lit.is_empty() or tab.count(css(".aimed")) == 0
      tab.pointer_down()
      tab.pointer_up()
      expect tab.texts(css(".notebook h2")) == lit.map(name => "What {name} believes")
      expect lit.is_empty() or count_hedges(tab) == hedges
      tab.press("escape")
    }
  }
}

fn tap_at(tab: BrowserTab, point: Point, is_finger: Bool) {
  if is_finger { touch(tab, point) } else { draw(tab, [point]) }
}

test "a tap high on the yews is theirs, though the next plot's middle is nearer" {
  is_finger = each(false, true)
  tab = if is_finger { open_touch_tab("/?island=20") } else { open_tab("/?island=20") }
  if is_finger { tab.resize(390, 844) } else { tab.resize(1366, 768) }

  // The upper yew is 41 high, and its tip is 28 above where it stands.
  upper = on_plot(6, Plot { viewer: 1, hidden: 5 }, 0.33)
  on_yew = Point { x: upper.x, y: upper.y - 28.0 + 41.0 / 3.0 }
  tap_at(tab, on_yew, is_finger)
  expect tab.is_visible("The old yews can’t be cut.")
  expect tally(tab) == "0 hedges"
  expect caption(tab) == "These old yews hide Fay from Bo, and can’t be cut."

  tab.click("Pencil")
  tap_at(tab, on_yew, is_finger)
  expect count_crosses(tab) == 0
  tab.click("Pencil")
  tap_at(tab, on_plot(6, Plot { viewer: 1, hidden: 0 }, 0.0), is_finger)
  expect is_hedged(tab, "Ada from Bo") and tally(tab) == "1 hedge"
}

test "where a yew reaches under Ada's name, a click is for whichever shows" {
  tab = open_tab("/?island=10")
  x = on_plot(6, Plot { viewer: 0, hidden: 3 }, -0.33).x
  draw(tab, [Point { x, y: spot(6, 0).y + 64.0 }])
  expect tab.is_visible("The old yews can’t be cut.") and tab.count(css(".notebook")) == 0
  draw(tab, [Point { x, y: spot(6, 0).y + 60.0 }])
  expect tab.is_visible("What Ada believes")
}

const hedge_tip = on_plot(6, Plot { viewer: 0, hidden: 2 }, -0.58)

test "a click on the tip of a hedge cuts it" {
  tab = open_tab("/?island=18")
  toggle(tab, "Cy from Ada")
  draw(tab, [hedge_tip])
  expect tally(tab) == "0 hedges"
}

test "a stroke from the tip of a hedge still goes by the plots' middles" {
  tab = open_tab("/?island=18")
  toggle(tab, "Cy from Ada")
  draw(tab, [hedge_tip, on_plot(6, Plot { viewer: 0, hidden: 1 }, -0.3)])
  expect is_hedged(tab, "Bo from Ada") and is_hedged(tab, "Cy from Ada")
}

test "a tap that slides onto the next plot doesn't show a hedge there" {
  tab = open_tab("/?island=18")
  dot_from_ada = Plot { viewer: 0, hidden: 3 }
  move_to(tab, on_plot(6, dot_from_ada, 0.33))
  tab.pointer_down()
  move_to(tab, on_plot(6, dot_from_ada, 0.67))
  expect is_hedged(tab, "Dot from Ada") and count_hedges(tab) == 1
  tab.pointer_up()
  expect is_hedged(tab, "Dot from Ada") and count_hedges(tab) == 1
}

test "letting go keeps the hedges that the map was showing, however long the stroke" {
  set_time_limit(120s)
  tab = open_tab("/?island=18")
  length = each(8, 17, 19, 60)
  var rng = random.new(length)
  for _ in 0..8 {
    start = spot(6, 0).toward(0.5 + 2.1 * rng.float(), 60.0 + 65.0 * rng.float())
    move_to(tab, start)
    tab.pointer_down()
    move_to(tab, start.toward(6.3 * rng.float(), F64(length)))
    shown = hidden_from_ada(tab)
    tab.pointer_up()
    expect hidden_from_ada(tab) == shown
  }
}

fn hidden_from_ada(tab: BrowserTab) -> List<Text> {
  tab.texts(css("#map .name"))[1..].filter(name => is_hedged(tab, "{name} from Ada"))
}

test "holding a key on a plot plants one hedge, which is one step to undo" {
  tab = open_tab("/?island=1")
  hold(tab, "Hide Bo from Ada", each("enter", "space"), repeats: 3)
  expect is_hedged(tab, "Bo from Ada") and count_hedges(tab) == 1
  tab.click("Undo")
  expect count_hedges(tab) == 0 and tab.is_disabled("Undo")
}

test "holding a key on an islander leaves their beliefs open" {
  tab = open_tab("/?island=1")
  hold(tab, "Ada, blue eyes", each("enter", "space"), repeats: 3)
  expect tab.is_visible("What Ada believes")
}

// This takes whatever on the map can have the focus, so it will cover a new kind of control too.
test "a press of either key acts once on each control of the map, however long it's held" {
  set_time_limit(120s)

  // The first island has yews, and the second has rocks.
  tab = open_tab("/?island={each(7, 6)}")
  key = each("enter", "space")
  for i in 0..tab.count(css("#map [tabindex]")) {
    tab.focus(css("#map > :nth-child({i + 1} of [tabindex])"))
    before = tab.screen()
    tab.key_down(key)
    pressed = tab.screen()
    expect pressed != before
    for _ in 0..2 {
      tab.key_repeat(key)
      expect tab.screen() == pressed
    }

    tab.key_up(key)
    expect tab.screen() == pressed
    wait(10s)  // Any toast goes.
  }
}

test "holding Space on the map doesn't scroll the page" {
  tab = open_tab("/?island=1")
  tab.resize(390, 800)
  target = each("Hide Bo from Ada", "Ada, blue eyes")
  tab.focus(target)
  top = tab.bounding_box(css(".top-bar")).y
  hold(tab, target, "space", repeats: 3)
  wait(1s)
  expect tab.bounding_box(css(".top-bar")).y == top
}

test "rocks and yews say why they can't be changed, and yews don't count as hedges" {
  tab = open_tab("/?island=9")
  toggle(tab, "Dot from Ada")
  expect tab.is_visible("Nothing grows on rocks.")
  toggle(tab, "Ada from Bo")
  expect tab.is_visible("The old yews can’t be cut.")
  expect count_hedges(tab) == 3 and tally_and_par(tab) == ["0 hedges", "Par 2"]
}
