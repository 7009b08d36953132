// A player comes back with a link, or with what the first version of the page saved for them. These
// run the page's JavaScript, whose numbers could differ from those of rules/links.tests.
import test_tabs { BrowserTab, TabStorageArea, css, open_tab }

import ./playing { charted, count_hedges, is_hedged, score, tally_and_par, toggle }

with test_tabs

fn open_with_saved(address: Str, area: TabStorageArea, key: Str, text: Str) -> BrowserTab {
  tab = open_tab("/?island=2")
  tab.store(area, key, text)
  tab.visit(address)
  tab
}

test "an old gift, whose number needs more than 32 bits, opens the same puzzle" {
  tab = open_tab("/?island=gift-279241048326")
  expect charted(tab, "wanted") == "-----6" and tab.texts(css("#map .name.blue")) == ["Fay"]
  expect tally_and_par(tab) == ["0 hedges", "Par 5"]
}

test "an old link to an uncharted island opens the same puzzle" {
  tab = open_tab("/?island=choppy-4294967295")
  expect tab.texts(css(".rumors [role=tab] .eyes-blue")).join("") == "BCAC"
  expect tab.texts(css(".evenings span")).join("") == "544––5––––"
  expect tally_and_par(tab) == ["0 hedges", "Par 3"]
  expect is_hedged(tab, "Cy from Ada") and tab.count(css(".plot[aria-disabled=true]")) == 4
  for rocks in ["Cy from Bo", "Ada from Eli", "Cy from Eli"] {
    expect tab.attribute("Hide {rocks}", "aria-disabled") == "true" and not is_hedged(tab, rocks)
  }
}

test "a saved island opens as it was left, and is sent and saved by the same number" {
  tab = open_with_saved("/?island=own", :local, "design", "17179869870")
  expect tab.texts(css("#map .name.blue")) == ["Ada", "Cy", "Eli"] and count_hedges(tab) == 2
  expect is_hedged(tab, "Bo from Ada") and is_hedged(tab, "Ada from Fay")
  tab.click("Copy as a puzzle")
  expect (tab.copied() else "").ends_with("/?island=gift-17179869870")
  toggle(tab, "Bo from Ada")
  expect tab.stored(:local, "design") == "17179869358"
}

test "a saved island opens even if it would make a gift with nothing to solve" {
  tab = open_with_saved("/?island=own", :local, "design", "4107")
  expect tab.count(css(".islander")) == 3 and count_hedges(tab) == 1
  expect is_hedged(tab, "Cy from Bo") and not tab.is_visible("Copy as a puzzle")
  toggle(tab, "Cy from Bo")
  expect tab.stored(:local, "design") == "11"
}

test "a saved island that isn't a real one gives way to the first design" {
  tab = open_with_saved("/?island=own", :local, "design", each("7", "-1", "hedges"))
  expect charted(tab, "wanted") == "343434" and count_hedges(tab) == 0
}

test "every saved star is still there" {
  record = """
    \{"fewest": \{
      "A little doubt": 1, "Left in the dark": 1, "Slow news": 1, "The quiet island": 2,
      "Full choir": 2, "Round the rocks": 2, "Old growth": 1, "The long way round": 3,
      "Red herrings": 2, "The last bell": 3, "Hearsay": 2, "Double duty": 3, "All or nothing": 3,
      "Early and late": 3, "Changing places": 4, "Gossip": 3, "Cross-examination": 4,
      "Open ground": 4, "A vow of silence": 4, "The grand peal": 5
    \}\}
    """
  tab = open_with_saved("/", :local, "record", record)
  expect score(tab) == "20 of 20 solved, 20 stars"
}

test "saved hedges are planted again, but not twice, on rocks or for a stranger" {
  open = `{"viewer":0,"hidden":1}`
  (stony, stranger) = (`{"viewer":0,"hidden":2}`, `{"viewer":5,"hidden":0}`)
  drafts = "\{\"6\":[{open},{stony},{stranger},{open}]\}"
  tab = open_with_saved("/?island=6", :tab, "drafts", drafts)
  expect is_hedged(tab, "Bo from Ada") and tally_and_par(tab) == ["1 hedge", "Par 2"]
}

test "hedges that were saved for one tab outlast it, unless another has changed that puzzle since" {
  other = open_tab("/?island=1")
  toggle(other, "Cy from Ada")
  other.click("Cut all hedges")

  drafts = `{"1":[{"viewer":0,"hidden":1}],"20":[{"viewer":1,"hidden":2}]}`
  tab = open_with_saved("/?island=1", :tab, "drafts", drafts)
  expect is_hedged(tab, "Bo from Ada") and count_hedges(tab) == 1
  tab.close()

  expect count_hedges(open_tab("/?island=1")) == 0
  expect is_hedged(open_tab("/?island=20"), "Cy from Bo")
}
