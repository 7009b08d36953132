import test_tabs { BrowserTab, css, open_tab }

import ../playing { open_with }

with test_tabs

fn signpost(tab: BrowserTab) -> List<Text> { tab.texts(css(".goal :is(.region, h2)")) }

fn arrows(tab: BrowserTab) -> List<Text> {
  labels: List<Text> = ["Previous puzzle", "Next puzzle"]
  labels.filter(label => tab.is_visible(label))
}

test "the arrows lead from level to level, and stop at the first and the last" {
  tab = open_tab("/?island=2")
  expect arrows(tab) == ["Previous puzzle", "Next puzzle"] and tab.is_visible("Need a hint?")
  tab.click("Previous puzzle")
  expect signpost(tab) == ["First bells · 1 of 20", "A little doubt"]
  expect arrows(tab) == ["Next puzzle"]
  tab.visit("/?island=20")
  expect arrows(tab) == ["Previous puzzle"]
}

test "an island that isn't a level says what it is, and has no arrows and no hint" {
  (island, region, title) = each(
    ("calm-7", "Uncharted · Calm seas", "Island 7"),
    ("gift-2075", "A message in a bottle", "A friend’s island"),
    ("own", "Free play", "Your own island"),
  )

  tab = open_tab("/?island={island}")
  expect signpost(tab) == ["{region}", "{title}"]
  expect arrows(tab).is_empty() and not tab.is_visible("Need a hint?")
}

test "winning the last level leads on to choppy seas" {
  tab = open_with("20", [
    "Cy from Bo", "Dot from Cy", "Eli from Cy", "Ada from Dot", "Ada from Fay",
  ])
  tab.click("Never")
  expect tab.is_visible("Right on schedule!") and not tab.is_visible("Sail on")
  tab.click("Find an uncharted island")
  expect signpost(tab)[0] == "Uncharted · Choppy seas"
}
