import test_tabs { css, open_tab }

import ./playing { charted, draw, let_days_pass, prize }
import ./rules/layout { spot }

with test_tabs

test "the README's first puzzle goes as it says" {
  tab = open_tab("/?island=1")
  expect tab.is_visible("A little doubt") and charted(tab, "wanted") == "2-3"
  let_days_pass(tab)
  expect tab.is_visible("Ada rang on evening 1, but should ring on evening 2.")
  draw(tab, [spot(3, 0), spot(3, 1)])
  let_days_pass(tab)
  expect tab.is_visible("Right on schedule!") and prize(tab) == "star"
  tab.click("Sail on")
  expect tab.is_visible("Left in the dark")
}

test "the bells sound in a real browser without an error, and muting them is remembered" {
  tab = open_tab("/")
  let_days_pass(tab)
  expect charted(tab, "heard") == "122" and tab.browser_messages().is_empty()
  tab.click("Mute the bells")
  tab.reload()
  expect tab.attribute("Mute the bells", "aria-pressed") == "true"
}

test "the largest puzzle, its verdict and a notebook fit any screen" {
  set_time_limit(120s)
  tab = open_tab("/?island=20")
  tab.resize(each(340, 390, 800, 1200, 1920), 800)
  tab.click("Never")
  (card, verdict) = (tab.bounding_box(css(".goal")), tab.bounding_box(css(".verdict")))
  expect verdict.x + verdict.width < card.x + card.width
  expect not verdict.overlaps(tab.bounding_box(css(".goal h2")))
  expect not card.overlaps(tab.bounding_box(css("#map")))

  tab.click("Ask Ada why")
  for part in ["html", ".top-bar", ".goal", ".notebook"] {
    expect not tab.overflows_horizontally(css(part))
  }
}

test "random play never breaks the page" {
  set_time_limit(120s)
  open_tab("/?island={each("1", "9", "15", "20", "calm-1", "own")}").run_random_steps(80)
}
