// The steps and readings that the page tests share.
import test_tabs { BrowserTab, css, open_blank_tab, open_tab, wait }

import ./rules/cast { name_of }
import ./rules/layout { Point }
import ./rules/puzzle { Puzzle }

// Plants or cuts a hedge by the keyboard, as in `toggle(tab, "Bo from Ada")`.
pub fn toggle(tab: BrowserTab, hides: Str) { tab.press_in("Hide {hides}", "enter") }

// Opens an island, muted, and plants some hedges.
pub fn open_with(slug: Str, hedges: [Text]) -> BrowserTab {
  tab = open_tab("/?island={slug}")
  if tab.attribute("Mute the bells", "aria-pressed") != "true" { tab.click("Mute the bells") }
  for hides in hedges { toggle(tab, hides) }
  tab
}

pub fn open_touch_tab(address: Str, width: Int = 1280, height: Int = 800) -> BrowserTab {
  tab = open_blank_tab()
  tab.add_touch_screen()
  tab.resize(width, height)
  tab.visit(address)
  tab
}

pub fn plant_answer(tab: BrowserTab, puzzle: Puzzle) {
  for plot in puzzle.answer.planted {
    toggle(tab, "{name_of(plot.hidden)} from {name_of(plot.viewer)}")
  }
}

pub fn is_hedged(tab: BrowserTab, hides: Str) -> Bool {
  tab.attribute("Hide {hides}", "aria-checked") == "true"
}

pub fn count_hedges(tab: BrowserTab) -> Int { tab.count(css(".plot[aria-checked=true]")) }

pub fn is_crossed(tab: BrowserTab, hides: Str) -> Bool {
  tab.count(css("[data-cross='{hides}']")) == 1
}

pub fn count_crosses(tab: BrowserTab) -> Int { tab.count(css(".cross")) }

// Picks up the pencil, crosses out or rubs out each plot, and puts it down again.
pub fn toggle_crosses(tab: BrowserTab, plots: [Text]) {
  tab.click("Pencil")
  for hides in plots { toggle(tab, hides) }
  tab.click("Pencil")
}

pub fn move_to(tab: BrowserTab, point: Point) { tab.point_at(css("#map"), point.x, point.y) }

pub fn draw(tab: BrowserTab, points: [Point]) {
  move_to(tab, points[0])
  tab.pointer_down()
  for point in points[1..] { move_to(tab, point) }
  tab.pointer_up()
}

// Taps a point of the map with a finger.
pub fn touch(tab: BrowserTab, point: Point) {
  tab.finger_down(css("#map"), point.x, point.y)
  tab.finger_up()
}

pub fn hold(tab: BrowserTab, target: Str, key: Str, repeats: Int = 0) {
  tab.focus(target)
  tab.key_down(key)
  for _ in 0..repeats { tab.key_repeat(key) }
  tab.key_up(key)
}

pub fn ask(tab: BrowserTab, times: Int = 1) {
  for _ in 0..times { tab.click(css("#ask")) }
}

pub fn answers(tab: BrowserTab) -> List<Text> { tab.texts(css("[aria-live=polite] .answer")) }

// Takes all three answers and does the step. Returns the third answer.
pub fn follow_gardener(tab: BrowserTab) -> Text {
  ask(tab, times: 3)
  step = answers(tab)[2]
  tab.click("Do it")
  step
}

pub fn let_days_pass(tab: BrowserTab) {
  tab.click("Let the days pass")
  wait(7s)
}

// Leaves just these hedges on the island, and skips to the verdict.
pub fn play(tab: BrowserTab, hedges: [Text]) {
  if tab.is_enabled("Cut all hedges") { tab.click("Cut all hedges") }
  for hides in hedges { toggle(tab, hides) }
  tab.click("Never")
}

fn only_text(tab: BrowserTab, selector: Str) -> Text {
  texts = tab.texts(css(selector))
  expect texts.size == 1
  texts[0]
}

pub fn caption(tab: BrowserTab) -> Text { only_text(tab, ".caption") }

// The player's own hedges, as in "2 hedges".
pub fn tally(tab: BrowserTab) -> Text { only_text(tab, ".tally strong") }

// As in ["2 hedges", "Par 3"].
pub fn tally_and_par(tab: BrowserTab) -> List<Text> { tab.texts(css(".tally > *")) }

// The time of day, as in "Evening 2".
pub fn sky(tab: BrowserTab) -> Text { only_text(tab, ".sky") }

// Opens All islands to read it, as in "2 of 20 solved, 1 star", and closes that again.
pub fn score(tab: BrowserTab) -> Text {
  tab.click("All islands")
  text = only_text(tab, ".score")
  tab.click("Close")
  text
}

// What's said under the heading of a win.
pub fn verdict(tab: BrowserTab) -> List<Text> { tab.texts(css(".verdict.solved p")) }

// What a win shows: "star", "sprout" or "nothing".
pub fn prize(tab: BrowserTab) -> Text { icon_in(tab, ".verdict.solved h3") }

// Tells the icons apart by how they're drawn.
pub fn icon_in(tab: BrowserTab, parent: Str) -> Text {
  if tab.count(css("{parent} svg")) == 0 { return "nothing" }
  expect tab.count(css("{parent} svg")) == 1
  path = tab.attribute(css("{parent} svg path:first-of-type"), "d") else ""
  if path.starts_with("M11.525") {
    "star"
  } else if path.starts_with("M14 9.536") {
    "sprout"
  } else {
    path
  }
}

// Reads the column of each row's "wanted" or "heard" mark in the chart, as in "2-3". A dash is the
// column for never, and a question mark is a row that has no such mark.
pub fn charted(tab: BrowserTab, mark: Str) -> Text {
  headings = tab.texts(css(".chart .day"))
  List
    .filled_by(tab.count(css(".chart tbody tr")), row => {
      for column, heading in headings {
        cell = ".chart tbody tr:nth-of-type({row + 1}) td:nth-of-type({column + 1})"
        if tab.count(css("{cell} .{mark}")) == 1 { return heading.replace("Never", "-") }
      }

      "?"
    })
    .join("")
}

// The initials of the blue-eyed in each row of a list.
pub fn listed(tab: BrowserTab, rows: Str) -> List<Text> {
  List.filled_by(
    tab.count(css(rows)),
    i => tab.texts(css("{rows}:nth-of-type({i + 1}) .eyes-blue")).join(""),
  )
}
