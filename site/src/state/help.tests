// What the gardener's third answer costs, in one tab and in several.
import random
import test_tabs { BrowserTab, css, open_tab }

import ../playing {
  answers, ask, follow_gardener, icon_in, is_hedged, open_with, play, prize, score, tally, verdict,
}
import ../rules/almanac { levels }

with test_tabs

const free = "Ask the gardener"
const costly = "Ask the gardener (costs the star)"
const with_help = "In par, with the gardener’s help."

fn button(tab: BrowserTab) -> Text { tab.name_of(css("#ask")) }

test "two answers are free, and a level that has its star gets all three for nothing" {
  tab = open_with("1", [])
  for _ in 0..2 {
    expect button(tab) == free
    ask(tab)
  }

  expect button(tab) == costly
  play(tab, ["Bo from Ada"])
  expect prize(tab) == "star"

  tab.click("Cut all hedges")
  for _ in 0..3 {
    expect button(tab) == free
    ask(tab)
  }

  tab.click("Do it")
  tab.click("Never")
  expect prize(tab) == "star" and not verdict(tab).has(with_help)
  expect score(tab) == "1 of 20 solved, 1 star"
}

test "help takes back the offer of a star, and following the gardener wins a sprout" {
  tab = open_with("choppy-9", ["Cy from Ada", "Cy from Eli", "Dot from Bo", "Bo from Cy"])
  tab.click("Never")
  ask(tab, times: 2)
  expect verdict(tab) == ["For a star, do it with 3 hedges."] and button(tab) == costly
  ask(tab)
  expect answers(tab) == [
    "3 to cut and 2 to plant.",
    "Look at what Ada can see.",
    "Cut the hedge that hides Cy from Ada.",
  ]

  expect verdict(tab) == ["Par is 3 hedges."] and prize(tab) == "nothing"
  tab.click("Do it")

  // The star has gone, so there's nothing more to warn of.
  ask(tab, times: 2)
  expect button(tab) == free
  ask(tab)
  tab.click("Do it")
  for _ in 0..3 { _ = follow_gardener(tab) }
  for hides in ["Bo from Cy", "Cy from Dot", "Dot from Eli"] { expect is_hedged(tab, hides) }
  tab.click("Never")
  expect tally(tab) == "3 hedges" and tab.count(css("#ask")) == 0
  expect prize(tab) == "sprout" and verdict(tab) == [with_help]
}

test "help in one tab counts in another, for good, and for that puzzle alone" {
  (a, b) = (open_with("2", []), open_with("2", []))
  ask(a, times: 3)
  expect answers(a)[2] == "Hide Ada from Bo."
  a.close()

  for _ in 0..2 {
    play(b, ["Ada from Bo"])
    expect prize(b) == "sprout" and verdict(b) == [with_help, levels[1].lesson]
    expect score(b) == "1 of 20 solved, 0 stars"
    b.click("Cut all hedges")
    b.reload()
  }

  b.visit("/?island=1")
  play(b, ["Bo from Ada"])
  expect prize(b) == "star" and score(b) == "2 of 20 solved, 1 star"
  b.click("All islands")
  expect icon_in(b, "[aria-label='Left in the dark, solved in par, with the gardener’s help']")
    == "sprout"
  expect icon_in(b, "[aria-label='A little doubt, solved in par']") == "star"
  expect open_tab("/").is_visible("Slow news")
}

test "a helped win over par is just solved, and a later one in par is a sprout" {
  tab = open_with("1", [])
  ask(tab, times: 3)
  for label in ["solved", "solved in par, with the gardener’s help"] {
    play(tab, ["Bo from Ada", "Bo from Cy"])
    expect verdict(tab) == ["Par is 1 hedge."]
    tab.click("All islands")
    expect tab.is_visible("A little doubt, {label}")
    tab.click("Close")
    play(tab, ["Bo from Ada"])
  }
}

test "a win that's showing hears of another tab's help at once" {
  (a, b) = (open_with("gift-523", []), open_with("gift-523", ["Bo from Ada", "Bo from Cy"]))
  b.click("Never")
  expect verdict(b) == ["For a star, do it with 1 hedge."]
  ask(a, times: 3)
  expect verdict(b) == ["Par is 1 hedge."]
}

test "a tab that slept through the help earns no star" {
  slug = each("1", "gift-523")
  tab = open_with(slug, ["Bo from Ada"])
  tab.store(:local, "helped/{slug}", "true", is_heard: false)
  tab.click("Never")
  expect prize(tab) == "sprout" and tab.stored(:local, "record") is none
}

test "a tab that slept through a star gives its help for nothing" {
  tab = open_with("1", [])
  ask(tab, times: 2)
  tab.store(:local, "record", `{"fewest":{"A little doubt":1}}`, is_heard: false)
  ask(tab)
  play(tab, ["Bo from Ada"])
  expect prize(tab) == "star" and score(tab) == "1 of 20 solved, 1 star"
}

test "help that can't be saved still counts, and is saved with the next change that can be" {
  tab = open_with("1", [])
  tab.set_storage_full(true)
  ask(tab, times: 3)
  expect tab.is_visible("The gardener’s help couldn’t be saved, so only this tab knows of it.")
  play(tab, ["Bo from Ada"])
  expect prize(tab) == "sprout"

  tab.set_storage_full(false)
  tab.click("Cut all hedges")
  tab.close()
  later = open_with("1", ["Bo from Ada"])
  later.click("Never")
  expect prize(later) == "sprout"
}

test "help that couldn't be saved is saved with the next question, or the next win" {
  tab = open_with("1", [])
  tab.set_storage_full(true)
  _ = follow_gardener(tab)
  tab.set_storage_full(false)
  expect tab.stored(:local, "helped/1") is none
  if each(true, false) { ask(tab) } else { tab.click("Never") }
  tab.close()

  later = open_with("1", [])
  play(later, ["Bo from Ada"])
  expect verdict(later) == [with_help, levels[0].lesson]
}

test "asking doesn't take away a star that couldn't be saved" {
  tab = open_with("1", [])
  tab.set_storage_full(true)
  play(tab, ["Bo from Ada"])
  expect score(tab) == "1 of 20 solved, 1 star"
  tab.click("Cut all hedges")
  ask(tab, times: 3)
  expect score(tab) == "1 of 20 solved, 1 star"
}

// What the rules say of one level.
data Standing {
  answer: Text,
  is_helped: Bool = false,
  has_star: Bool = false,
  is_solved: Bool = false,
}

test "three tabs' stars and help agree with a plain model, whoever asks, wins or reloads first" {
  set_time_limit(120s)
  var rng = random.new(each(0..4))
  var standings = ["Bo from Ada", "Ada from Bo", "Dot from Ada"].map(answer => Standing { answer })
  tabs = List.filled_by(3, _ => open_with("1", []))
  var places = [0, 0, 0]
  for _ in 0..16 {
    which = rng.below(3)
    tab = tabs[which]
    if rng.below(3) == 0 {
      places[which] = rng.below(3)
      tab.visit("/?island={places[which] + 1}")
    }

    edit standing = standings[places[which]]
    if rng.below(2) == 0 {
      // This hedge wins none of the three, and planting it clears any answers.
      play(tab, ["Cy from Ada"])
      ask(tab, times: 2)
      expect (button(tab) == costly) == not (standing.is_helped or standing.has_star)
      if rng.below(3) > 0 {
        ask(tab)
        standing.is_helped = not standing.has_star
      }
    } else {
      play(tab, [standing.answer])
      (standing.has_star, standing.is_solved) = (not standing.is_helped, true)
      expect prize(tab) == if standing.is_helped { "sprout" } else { "star" }
    }

    stars = standings.count(it => it.has_star).with_noun("star", "stars")
    expect score(tabs[rng.below(3)])
      == "{standings.count(it => it.is_solved)} of 20 solved, {stars}"
  }
}
