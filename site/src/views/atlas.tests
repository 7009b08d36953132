import test_tabs { css, open_tab }

import ../playing { let_days_pass, plant_answer, score, toggle }
import ../rules/place { Place }

with test_tabs

test "a star needs par, and isn't lost by doing worse later" {
  tab = open_tab("/")
  toggle(tab, "Bo from Ada")
  toggle(tab, "Bo from Cy")
  let_days_pass(tab)
  expect tab.is_visible("For a star, do it with 1 hedge.")
  expect score(tab) == "1 of 20 solved, 0 stars"

  for _ in 0..2 {
    toggle(tab, "Bo from Cy")
    let_days_pass(tab)
  }

  expect score(tab) == "1 of 20 solved, 1 star"
  tab.click("All islands")
  expect tab.texts(css(".tile.star strong")) == ["1"]
}

test "the whole game can be played through" {
  set_time_limit(120s)
  tab = open_tab("/")
  for i, level in levels {
    plant_answer(tab, level.puzzle())
    tab.click("Never")
    expect tab.is_visible(level.title) and tab.is_visible("Right on schedule!")
    if i + 1 < levels.size { tab.click("Sail on") }
  }

  expect score(tab) == "20 of 20 solved, 20 stars"
}

test "an uncharted island has a link that gives the same puzzle, and leads on to another" {
  tab = open_tab("/")
  tab.click("All islands")
  tab.click(css(".open-sea strong", text: "Stormy seas"))
  address = tab.address()
  targets = tab.texts(css(".evenings"))
  expect targets.size == 3 and open_tab(address).texts(css(".evenings")) == targets

  place = Place.read(address.replace("/?island=", "")) else panic("the address names no island")
  plant_answer(tab, place.puzzle() else panic("the island has no puzzle"))
  tab.click("Never")
  tab.click("Find an uncharted island")
  expect tab.address() != address and tab.address().contains("stormy")
}
