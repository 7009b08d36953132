// Long runs of changes to the player's own island, none of which may lose any of their work.
import random { Rng }
import test_tabs { BrowserTab, css, open_tab }

import ./playing { is_hedged, toggle }

with test_tabs

fn plots_on(tab: BrowserTab) -> List<Text> {
  names = tab.texts(css("#map .name"))
  names.flat_map(viewer => names.filter(it => it != viewer).map(it => "{it} from {viewer}"))
}

data Shown { people: Int, blue: List<Text>, hedges: List<Text> }

fn shown_in(tab: BrowserTab) -> Shown {
  Shown {
    people: tab.count(css(".islander")),
    blue: tab.texts(css(".chart .eyes-blue")),
    hedges: plots_on(tab).filter(plot => is_hedged(tab, plot)),
  }
}

fn click_if_enabled(tab: BrowserTab, label: Str) {
  if tab.is_enabled(label) { tab.click(label) }
}

fn make_any_change(tab: BrowserTab, edit rng: Rng) {
  match rng.below(8) {
    0 | 1 => tab.click("{rng.between(2, 6)} islanders")
    2 | 3 => tab.click("Blue eyes for {rng.sample(tab.texts(css("#map .name")), 1)[0]}")
    4 => click_if_enabled(tab, "Cut all hedges")
    else => toggle(tab, rng.sample(plots_on(tab), 1)[0])
  }
}

test "whichever tab changes the island, all of them show it, and so does a later visit" {
  set_time_limit(120s)
  var rng = random.new(each(0..3))
  tabs = [open_tab("/?island=own"), open_tab("/?island=own")]
  for _ in 0..15 {
    tab = tabs[rng.below(2)]
    match rng.below(6) {
      0 => click_if_enabled(tab, "Undo")
      1 => click_if_enabled(tab, "Redo")
      else => make_any_change(tab, edit rng)
    }

    expect shown_in(tabs[0]) == shown_in(tabs[1])
  }

  expect shown_in(open_tab("/?island=own")) == shown_in(tabs[0])
}

test "Undo goes back through every change in turn, and Redo forward again" {
  set_time_limit(120s)
  var rng = random.new(each(0..3))
  tab = open_tab("/?island=own")
  var versions: List<Shown> = [shown_in(tab)]
  for _ in 0..12 {
    make_any_change(tab, edit rng)
    shown = shown_in(tab)
    if shown != versions.last() { versions.push(shown) }
  }

  for version in reverse versions[..versions.size - 1] {
    tab.press("ctrl+z")
    expect shown_in(tab) == version
  }

  expect tab.is_disabled("Undo")
  for version in versions[1..] {
    tab.press("ctrl+shift+z")
    expect shown_in(tab) == version
  }
}
