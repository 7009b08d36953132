import test_tabs { css, open_tab, wait }

import ../playing { count_hedges, is_hedged, let_days_pass, plant_answer, score, toggle }
import ../rules/place { Place }

with test_tabs

test "a star needs par, and isn't lost by doing worse later" {
  tab = open_tab("/")
  toggle(tab, "Bo from Ada")
  toggle(tab, "Bo from Cy")
  let_days_pass(tab)
  expect tab.is_visible("For a star, do it with 1 hedge.")
  expect score(tab) == "1 of 20 solved, 0 stars"

  for _ in 0..2 {
    toggle(tab, "Bo from Cy")
    let_days_pass(tab)
  }

  expect score(tab) == "1 of 20 solved, 1 star"
  tab.click("All islands")
  expect tab.texts(css(".tile.star strong")) == ["1"]
}

test "a wrong answer earns nothing" {
  tab = open_tab("/")
  let_days_pass(tab)
  expect score(tab) == "0 of 20 solved, 0 stars"
}

test "a hedge that's cut after a win earns no star until the bells have been heard again" {
  tab = open_tab("/")
  toggle(tab, "Bo from Ada")
  toggle(tab, "Bo from Cy")
  tab.click("Never")
  match each(0..3) {
    0 => toggle(tab, "Bo from Cy")
    1 => tab.click("Undo")
    else => tab.click("Cut all hedges")
  }

  expect tab.stored(:local, "record") == `{"fewest":{"A little doubt":2}}`
}

test "a win counts for its own level, and not for the next or for a gift that looks the same" {
  tab = open_tab("/?island=gift-523")
  toggle(tab, "Bo from Ada")
  tab.click("Never")
  expect tab.is_visible("Right on schedule!") and tab.stored(:local, "record") is none

  tab.visit("/?island=7")
  toggle(tab, "Cy from Ada")
  tab.click("Never")
  tab.click("Sail on")
  tab.click("Never")
  expect tab.stored(:local, "record") == `{"fewest":{"Old growth":1}}`
}

test "tabs that win at the same time keep each other's stars, and their own hedges" {
  set_time_limit(120s)
  (first, second) = (open_tab("/?island=1"), open_tab("/?island=2"))
  wasteful = open_tab("/?island=1")
  toggle(first, "Bo from Ada")
  toggle(second, "Ada from Bo")
  toggle(wasteful, "Bo from Ada")
  toggle(wasteful, "Bo from Cy")
  for tab in [first, second, wasteful] { tab.click("Let the days pass") }
  wait(7s)

  first.reload()
  expect count_hedges(first) == 1
  expect score(first) == "2 of 20 solved, 2 stars"
}

test "a new visit starts at the first puzzle that isn't solved" {
  tab = open_tab("/")
  toggle(tab, "Bo from Ada")
  let_days_pass(tab)
  expect tab.is_visible("A little doubt")
  expect open_tab("/").is_visible("Left in the dark")

  tab.click("Sail on")
  tab.back()
  expect tab.is_visible("A little doubt")
}

test "hedges outlast a reload and a trip to another island" {
  tab = open_tab("/?island=3")
  toggle(tab, "Dot from Bo")
  tab.reload()
  tab.click("All islands")
  tab.click("Full choir, not solved")
  expect count_hedges(tab) == 0 and tab.count(css("dialog")) == 0
  tab.back()
  expect is_hedged(tab, "Dot from Bo") and count_hedges(tab) == 1
}

test "the whole game can be played through" {
  set_time_limit(120s)
  tab = open_tab("/")
  for i, level in levels {
    plant_answer(tab, level.puzzle())
    tab.click("Never")
    expect tab.is_visible(level.title) and tab.is_visible("Right on schedule!")
    if i + 1 < levels.size { tab.click("Sail on") }
  }

  expect score(tab) == "20 of 20 solved, 20 stars"
}

test "an uncharted island has a link that gives the same puzzle, and leads on to another" {
  tab = open_tab("/")
  tab.click("All islands")
  tab.click(css(".open-sea strong", text: "Stormy seas"))
  address = tab.address()
  targets = tab.texts(css(".evenings"))
  expect targets.size == 3 and open_tab(address).texts(css(".evenings")) == targets

  place = Place.read(address.replace("/?island=", "")) else panic("the address names no island")
  plant_answer(tab, place.puzzle() else panic("the island has no puzzle"))
  tab.click("Never")
  tab.click("Find an uncharted island")
  expect tab.address() != address and tab.address().contains("stormy")
}
