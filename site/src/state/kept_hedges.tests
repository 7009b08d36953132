// A puzzle's hedges, as tabs open, change them, reload and close.
import random
import test_tabs { BrowserTab, css, open_blank_tab, open_tab }

import ../playing { count_hedges, is_hedged, let_days_pass, score, sky, tally, toggle }

with test_tabs

fn has_only(tab: BrowserTab, hides: Str) -> Bool {
  is_hedged(tab, hides) and count_hedges(tab) == 1
}

test "hedges outlast the tab, and win nothing until the days pass" {
  set_time_limit(120s)
  first = open_tab("/?island=1")
  toggle(first, "Bo from Ada")
  first.close()

  second = open_tab("/?island=1")
  expect has_only(second, "Bo from Ada") and sky(second) == "Day 1"
  expect second.is_disabled("Undo") and second.count(css(".verdict")) == 0
  expect second.stored(:local, "record") is none
  let_days_pass(second)
  expect score(second) == "1 of 20 solved, 1 star"
  second.click("Cut all hedges")
  second.close()

  expect count_hedges(open_tab("/?island=1")) == 0
}

test "each tab keeps its own layout, and a new one gets the layout that was changed last" {
  (a, b) = (open_tab("/?island=3"), open_tab("/?island=3"))
  toggle(a, "Dot from Ada")
  toggle(b, "Dot from Cy")
  a.reload()
  expect has_only(a, "Dot from Ada")
  a.visit("/?island=choppy-19")
  toggle(a, "Bo from Ada")
  b.close()
  a.close()

  later = open_tab("/?island=3")
  expect has_only(later, "Dot from Cy")
  later.visit("/?island=choppy-19")
  expect is_hedged(later, "Bo from Ada") and tally(later) == "1 hedge"
}

test "a tab that slept through a change opens the puzzle with it, and keeps other puzzles' too" {
  tab = open_tab("/?island=1")
  tab.store(:local, "hedges/2", `[{"viewer":1,"hidden":0}]`, is_heard: false)
  toggle(tab, "Cy from Ada")
  tab.click("Next puzzle")
  expect has_only(tab, "Ada from Bo")
}

test "Back finds the hedges that another page of this tab saved, unheard" {
  tab = open_tab("/?island=1")
  toggle(tab, "Bo from Ada")
  tab.click("Next puzzle")
  tab.store(:tab, "drafts", `{"1":[{"viewer":1,"hidden":0}]}`, is_heard: false)
  tab.back()
  expect has_only(tab, "Ada from Bo")
}

test "hedges that can't be read cost no other puzzle's, and opening doesn't overwrite them" {
  tab = open_tab("/?island=1")
  toggle(tab, "Bo from Ada")
  damaged = each("hedges", `[{"viewer":9,"hidden":0}]`)
  tab.store(:local, "hedges/2", damaged)
  tab.click("Next puzzle")
  expect count_hedges(tab) == 0 and tab.stored(:local, "hedges/2") == damaged
  expect has_only(open_tab("/?island=1"), "Bo from Ada")
}

test "when the hedges can't be saved, the page says so once, and the next change saves them all" {
  warning = "Your hedges couldn’t be saved, so closing this tab will lose them."
  tab = open_tab("/?island=1")
  toggle(tab, "Bo from Ada")
  expect not tab.is_visible(warning)
  tab.set_storage_full(true)
  for hides in ["Cy from Ada", "Ada from Cy"] { toggle(tab, hides) }
  expect tab.screen().split_text(warning).list().size == 2 and count_hedges(tab) == 3
  tab.set_storage_full(false)
  toggle(tab, "Cy from Bo")
  expect count_hedges(open_tab("/?island=1")) == 4
}

const slugs: List<Text> = ["1", "calm-7", "gift-2075"]

// These plots are open on all three of those islands.
const plots: List<Text> = ["Ada from Bo", "Cy from Bo", "Ada from Cy", "Bo from Cy"]

fn shown_in(tab: BrowserTab) -> List<Text> { plots.filter(plot => is_hedged(tab, plot)) }

// What the rules say of one tab. `own` has the layouts of the puzzles that it has changed.
data Visitor { tab: BrowserTab, slug: Text, shown: List<Text>, own: Map<Text, List<Text>> = Map() }

test "three tabs' hedges agree with a plain model, whatever they open, change or close" {
  set_time_limit(120s)
  var rng = random.new(each(0..3))
  var latest = Map<Text, List<Text>>()
  var visitors =
    List.filled_by(3, _ => Visitor { tab: open_tab("/?island=1"), slug: "1", shown: [] })
  for _ in 0..50 {
    edit visitor = visitors[rng.below(3)]
    button = ["Undo", "Redo", "Cut all hedges"][rng.below(3)]
    step = rng.below(8)
    if step < 3 {
      if step == 0 {
        visitor.tab.close()
        (visitor.tab, visitor.own) = (open_blank_tab(), Map())
      }

      if step == 1 {
        visitor.tab.reload()
      } else {
        visitor.slug = slugs[rng.below(3)]
        visitor.tab.visit("/?island={visitor.slug}")
      }

      visitor.shown = visitor.own.get(visitor.slug) else latest.get(visitor.slug) else []
      expect visitor.tab.is_disabled("Undo")
    } else {
      if step < 6 and visitor.tab.is_enabled(button) {
        visitor.tab.click(button)
      } else {
        toggle(visitor.tab, plots[rng.below(plots.size)])
      }

      visitor.shown = shown_in(visitor.tab)
      visitor.own[visitor.slug] = visitor.shown
      latest[visitor.slug] = visitor.shown
    }

    for other in visitors { expect shown_in(other.tab) == other.shown }
  }

  for visitor in visitors { visitor.tab.close() }
  for slug in slugs {
    expect shown_in(open_tab("/?island={slug}")) == (latest.get(slug) else [])
  }
}

test "hedges outlast a reload and a trip to another island" {
  tab = open_tab("/?island=3")
  toggle(tab, "Dot from Bo")
  tab.reload()
  tab.click("All islands")
  tab.click("Full choir, not solved")
  expect count_hedges(tab) == 0 and tab.count(css("dialog")) == 0
  tab.back()
  expect is_hedged(tab, "Dot from Bo") and count_hedges(tab) == 1
}
