// The steps and readings that the page tests share.
import test_tabs { BrowserTab, css }

import ./rules/layout { Point }

// Plants or cuts a hedge by the keyboard, as in `toggle(tab, "Bo from Ada")`.
pub fn toggle(tab: BrowserTab, hides: Str) { tab.press_in("Hide {hides}", "enter") }

pub fn is_hedged(tab: BrowserTab, hides: Str) -> Bool { tab.attribute("Hide {hides}", "aria-checked") == "true" }

pub fn count_hedges(tab: BrowserTab) -> Int { tab.count(css(".plot[aria-checked=true]")) }

pub fn move_to(tab: BrowserTab, point: Point) { tab.point_at(css("#map"), point.x, point.y) }

pub fn draw(tab: BrowserTab, points: [Point]) {
  move_to(tab, points[0])
  tab.pointer_down()
  for point in points[1..] { move_to(tab, point) }
  tab.pointer_up()
}
