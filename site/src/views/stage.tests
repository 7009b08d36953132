import test_tabs { css }

import ../playing { caption, draw, open_touch_tab, open_with, tally, touch }
import ../rules/layout { Point, center, on_plot, spot }

with test_tabs

const usual_caption = "Draw across the soil in front of someone to block their view."

test "the caption says whose beliefs or imagination the map is showing" {
  tab = open_with("1", ["Bo from Ada"])
  draw(tab, [spot(3, 0)])
  expect caption(tab) == "This is the island as Ada knows it."
  tab.click("Suppose that only Bo has blue eyes")
  expect caption(tab) == "You’re inside Ada’s imagination."
  expect tab.texts(css(".notebook h2")) == ["Just suppose"]
  tab.click("Close beliefs")
  expect caption(tab) == usual_caption
}

test "a plot keeps its light and its caption after a finger lifts, until a tap elsewhere" {
  tab = open_touch_tab("/?island=9", width: 390, height: 844)
  touch(tab, on_plot(6, Plot { viewer: 0, hidden: 3 }, 0.0))
  expect tab.is_visible("Nothing grows on rocks.")
  expect tab.attribute(css(".aimed"), "aria-label") == "Hide Dot from Ada"
  expect caption(tab) == "Nothing grows here, so Ada will always see Dot."

  touch(tab, center)
  expect tab.count(css(".aimed")) == 0 and caption(tab) == usual_caption
  expect tally(tab) == "0 hedges"
}

test "on a touch screen, the tools cover no islander or wanted bell" {
  set_time_limit(120s)
  tab = open_touch_tab("/?island=18")
  for (width, height) in [
    (340, 700), (390, 800), (768, 1024), (844, 390), (900, 600), (1180, 820),
  ] {
    tab.resize(width, height)
    tools = tab.bounding_box(css(".tools"))
    for box in tab.bounding_boxes(css(".wish")) { expect not tools.overlaps(box) }
    for circle in tab.bounding_boxes(css(".spotlight")) {
      radius = circle.width / 2.0
      middle = Point { x: circle.x + radius, y: circle.y + radius }
      nearest = Point {
        x: middle.x.clamp(tools.x, tools.x + tools.width),
        y: middle.y.clamp(tools.y, tools.y + tools.height),
      }

      expect middle.distance_to(nearest) > radius
    }
  }
}
