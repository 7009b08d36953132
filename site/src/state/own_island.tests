// Saving and undoing changes to the player's own island, none of which may lose any of their work.
import random { Rng }
import test_tabs { BrowserTab, css, open_tab, role }

import ../playing { charted, count_hedges, is_hedged, toggle }

with test_tabs

fn plots_on(tab: BrowserTab) -> List<Text> {
  names = tab.texts(css("#map .name"))
  names.flat_map(viewer => names.filter(it => it != viewer).map(it => "{it} from {viewer}"))
}

data Shown { people: Int, blue: List<Text>, hedges: List<Text> }

fn shown_in(tab: BrowserTab) -> Shown {
  Shown {
    people: tab.count(css(".islander")),
    blue: tab.texts(css(".chart .eyes-blue")),
    hedges: plots_on(tab).filter(plot => is_hedged(tab, plot)),
  }
}

fn click_if_enabled(tab: BrowserTab, label: Str) {
  if tab.is_enabled(label) { tab.click(label) }
}

fn make_any_change(tab: BrowserTab, edit rng: Rng) {
  match rng.below(8) {
    0 | 1 => tab.click("{rng.between(2, 6)} islanders")
    2 | 3 => tab.click("Blue eyes for {rng.sample(tab.texts(css("#map .name")), 1)[0]}")
    4 => click_if_enabled(tab, "Cut all hedges")
    else => toggle(tab, rng.sample(plots_on(tab), 1)[0])
  }
}

test "whichever tab changes the island, all of them show it, and so does a later visit" {
  set_time_limit(120s)
  var rng = random.new(each(0..3))
  tabs = [open_tab("/?island=own"), open_tab("/?island=own")]
  for _ in 0..15 {
    tab = tabs[rng.below(2)]
    match rng.below(6) {
      0 => click_if_enabled(tab, "Undo")
      1 => click_if_enabled(tab, "Redo")
      else => make_any_change(tab, edit rng)
    }

    expect shown_in(tabs[0]) == shown_in(tabs[1])
  }

  expect shown_in(open_tab("/?island=own")) == shown_in(tabs[0])
}

test "Undo goes back through every change in turn, and Redo forward again" {
  set_time_limit(120s)
  var rng = random.new(each(0..3))
  tab = open_tab("/?island=own")
  var versions: List<Shown> = [shown_in(tab)]
  for _ in 0..12 {
    make_any_change(tab, edit rng)
    shown = shown_in(tab)
    if shown != versions.last() { versions.push(shown) }
  }

  for version in reverse versions[..versions.size - 1] {
    tab.press("ctrl+z")
    expect shown_in(tab) == version
  }

  expect tab.is_disabled("Undo")
  for version in versions[1..] {
    tab.press("ctrl+shift+z")
    expect shown_in(tab) == version
  }
}

test "a tab that was left open doesn't erase what's been planted in another" {
  (forgotten, busy) = (open_tab("/?island=own"), open_tab("/?island=own"))
  toggle(busy, "Bo from Ada")
  toggle(busy, "Cy from Ada")
  toggle(forgotten, "Ada from Fay")
  busy.reload()
  expect count_hedges(busy) == 3
}

test "a tab that slept through another's planting doesn't erase it" {
  tab = open_tab("/?island=own")
  toggle(tab, "Dot from Cy")
  tab.store(:local, "design", "17179869870", is_heard: false)
  tab.click(each("Undo", "2 islanders"))
  expect tab.stored(:local, "design") == "17179869870"
  expect count_hedges(tab) == 2 and tab.is_disabled("Undo") and tab.is_disabled("Redo")
}

test "when nothing can be saved, the page says so and the island can still be worked on" {
  tab = open_tab("/?island=own")
  toggle(tab, "Bo from Ada")
  tab.set_storage_full(true)
  for hides in ["Cy from Ada", "Dot from Ada"] { toggle(tab, hides) }
  expect count_hedges(tab) == 3 and tab.has_text(role(:alert), "couldn't be saved")
  tab.set_storage_full(false)
  toggle(tab, "Eli from Ada")
  tab.reload()
  expect count_hedges(tab) == 4
}

test "a puzzle isn't disturbed when the island is changed in another tab" {
  (puzzle, own) = (open_tab("/?island=1"), open_tab("/?island=own"))
  toggle(puzzle, "Bo from Ada")
  own.click("4 islanders")
  expect charted(puzzle, "wanted") == "2-3" and puzzle.is_enabled("Undo")
}

// A later version of the page might be able to read it.
test "just looking at the island doesn't overwrite a saved one that can't be read" {
  tab = open_tab("/")
  tab.store(:local, "design", "7")
  tab.visit("/?island=own")
  expect tab.stored(:local, "design") == "7"
}

test "Undo brings back those who left, with their eyes and hedges" {
  tab = open_tab("/?island=own")
  toggle(tab, "Fay from Ada")
  tab.click("2 islanders")
  tab.press("ctrl+z")
  expect tab.texts(css("#map .name.blue")) == ["Ada", "Cy", "Eli"] and count_hedges(tab) == 1
  tab.reload()
  expect charted(tab, "wanted") == "45454-"
}

test "a newcomer who's undone takes their beliefs and their plots with them" {
  tab = open_tab("/?island=own")
  tab.click("2 islanders")
  tab.click("6 islanders")
  tab.press_in("Fay, brown eyes", "enter")
  tab.click("Never")
  tab.press_in("Hide Eli from Fay", "ctrl+z")
  expect tab.count(css(".notebook")) == 0 and charted(tab, "wanted") == "12"
  expect tab.is_visible("Draw across the soil in front of someone to block their view.")
}
