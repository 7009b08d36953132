import test_tabs { BrowserTab, css, open_tab }

import ../playing { charted, count_hedges, let_days_pass, open_with, sky, toggle }

with test_tabs

fn signpost(tab: BrowserTab) -> List<Text> { tab.texts(css(".goal :is(.region, h2)")) }

fn arrows(tab: BrowserTab) -> List<Text> {
  labels: List<Text> = ["Previous puzzle", "Next puzzle"]
  labels.filter(label => tab.is_visible(label))
}

test "the arrows lead from level to level, and stop at the first and the last" {
  tab = open_tab("/?island=2")
  expect arrows(tab) == ["Previous puzzle", "Next puzzle"] and tab.is_visible("Need a hint?")
  tab.click("Previous puzzle")
  expect signpost(tab) == ["First bells · 1 of 20", "A little doubt"]
  expect arrows(tab) == ["Next puzzle"]
  tab.visit("/?island=20")
  expect arrows(tab) == ["Previous puzzle"]
}

test "an island that isn't a level says what it is, and has no arrows and no hint" {
  (island, region, title) = each(
    ("calm-7", "Uncharted · Calm seas", "Island 7"),
    ("gift-2075", "A message in a bottle", "A friend’s island"),
    ("own", "Free play", "Your own island"),
  )

  tab = open_tab("/?island={island}")
  expect signpost(tab) == ["{region}", "{title}"]
  expect arrows(tab).is_empty() and not tab.is_visible("Need a hint?")
}

test "winning the last level leads on to choppy seas" {
  tab = open_with("20", [
    "Cy from Bo", "Dot from Cy", "Eli from Cy", "Ada from Dot", "Ada from Fay",
  ])
  tab.click("Never")
  expect tab.is_visible("Right on schedule!") and not tab.is_visible("Sail on")
  tab.click("Find an uncharted island")
  expect signpost(tab)[0] == "Uncharted · Choppy seas"
}

test "solving a puzzle leads to the next, which starts afresh, and Back returns" {
  tab = open_tab("/?island=2")
  toggle(tab, "Ada from Bo")
  tab.press_in("Cy, brown eyes", "enter")
  let_days_pass(tab)
  tab.click("Sail on")
  expect tab.is_visible("Slow news") and charted(tab, "wanted") == "343-"
  expect count_hedges(tab) == 0 and tab.is_disabled("Undo") and charted(tab, "heard") == "????"
  expect tab.count(css(".notebook")) == 0
  tab.back()
  expect tab.is_visible("Left in the dark") and charted(tab, "wanted") == "-23"
}

test "leaving a large island in the middle of things leaves nothing behind" {
  tab = open_tab("/?island=15")
  tab.click(css(".rumors [role=tab]:last-of-type"))
  tab.press_in("Fay, brown eyes", "enter")
  tab.click("Need a hint?")
  tab.click("Let the days pass")
  tab.click("Next puzzle")
  expect tab.is_visible("Gossip") and sky(tab) == "Day 1"
  expect tab.count(css("details[open]")) == 0 and charted(tab, "wanted") == "--544"
}

test "a bad link says so" {
  tab = open_tab("/?island={each("0", "21", "atlantis")}")
  expect tab.is_visible("That link doesn’t lead to an island, so here’s another.")
  expect tab.is_visible("A little doubt")
}

// The first has no hedge, and the second has one that changes no bell.
test "a gift with nothing to solve is a bad link, and leads to the first level that isn't solved" {
  tab = open_tab("/?island=1")
  toggle(tab, "Bo from Ada")
  tab.click("Never")
  tab.visit("/?island={each("gift-14", "gift-4107")}")
  expect tab.is_visible("That link doesn’t lead to an island, so here’s another.")
  expect tab.is_visible("Left in the dark") and tab.address() == "/?island=2"
}

test "a new visit starts at the first puzzle that isn't solved" {
  tab = open_tab("/")
  toggle(tab, "Bo from Ada")
  let_days_pass(tab)
  expect tab.is_visible("A little doubt")
  expect open_tab("/").is_visible("Left in the dark")

  tab.click("Sail on")
  tab.back()
  expect tab.is_visible("A little doubt")
}
