import test_tabs { css, open_tab }

import ../playing {
  charted, count_hedges, let_days_pass, open_with, play, prize, sky, tally_and_par, toggle, verdict,
}

with test_tabs

test "solving a puzzle leads to the next, which starts afresh, and Back returns" {
  tab = open_tab("/?island=2")
  toggle(tab, "Ada from Bo")
  tab.press_in("Cy, brown eyes", "enter")
  let_days_pass(tab)
  tab.click("Sail on")
  expect tab.is_visible("Slow news") and charted(tab, "wanted") == "343-"
  expect count_hedges(tab) == 0 and tab.is_disabled("Undo") and charted(tab, "heard") == "????"
  expect tab.count(css(".notebook")) == 0
  tab.back()
  expect tab.is_visible("Left in the dark") and charted(tab, "wanted") == "-23"
}

test "the hedges have to suit every rumor" {
  tab = open_tab("/?island=11")
  expect tab.texts(css(".evenings span")).join("") == "–4–432–3"
  expect tab.texts(css(".wish")) == ["never", "4", "never", "4"]
  toggle(tab, "Ada from Bo")
  toggle(tab, "Cy from Bo")
  let_days_pass(tab)
  expect tab.texts(css(".rumors .right")) == ["Rumor 1"]
  expect tab.texts(css(".rumors .wrong")) == ["Rumor 2"]
  expect tab.is_visible("In rumor 2, Ada never rang, but should ring on evening 3.")

  tab.click("Ask Ada why")
  expect tab.is_visible("What Ada believes") and sky(tab) == "Evening 3"
  expect charted(tab, "wanted") == "32-3" and charted(tab, "heard") == "-3-4"

  toggle(tab, "Ada from Bo")
  toggle(tab, "Ada from Dot")
  expect tab.texts(css(".wish")) == ["3", "2", "never", "3"]
  let_days_pass(tab)
  expect tab.is_visible("Right on schedule!")
}

test "rocks and yews say why they can't be changed, and yews don't count as hedges" {
  tab = open_tab("/?island=9")
  toggle(tab, "Dot from Ada")
  expect tab.is_visible("Nothing grows on rocks.")
  toggle(tab, "Ada from Bo")
  expect tab.is_visible("The old yews can’t be cut.")
  expect count_hedges(tab) == 3 and tally_and_par(tab) == ["0 hedges", "Par 2"]
}

test "leaving a large island in the middle of things leaves nothing behind" {
  tab = open_tab("/?island=15")
  tab.click(css(".rumors [role=tab]:last-of-type"))
  tab.press_in("Fay, brown eyes", "enter")
  tab.click("Need a hint?")
  tab.click("Let the days pass")
  tab.click("Next puzzle")
  expect tab.is_visible("Gossip") and sky(tab) == "Day 1"
  expect tab.count(css("details[open]")) == 0 and charted(tab, "wanted") == "--544"
}

test "a bad link says so" {
  tab = open_tab("/?island={each("0", "21", "atlantis")}")
  expect tab.is_visible("That link doesn’t lead to an island, so here’s another.")
  expect tab.is_visible("A little doubt")
}

// The first has no hedge, and the second has one that changes no bell.
test "a gift with nothing to solve is a bad link, and leads to the first level that isn't solved" {
  tab = open_tab("/?island=1")
  toggle(tab, "Bo from Ada")
  tab.click("Never")
  tab.visit("/?island={each("gift-14", "gift-4107")}")
  expect tab.is_visible("That link doesn’t lead to an island, so here’s another.")
  expect tab.is_visible("Left in the dark") and tab.address() == "/?island=2"
}

test "choosing a rumor changes the eyes on the map and in the chart, and ends a daydream" {
  tab = open_tab("/?island=13")
  expect tab.texts(css("[role=tab]:first-of-type .eyes-blue")) == ["C"]
  expect tab.texts(css("[role=tab]:last-of-type .eyes-blue")) == ["B", "D"]
  tab.press_in("Ada, brown eyes", "enter")
  tab.click("Suppose that only Ada and Cy have blue eyes")
  tab.click(css(".rumors [role=tab]:last-of-type"))
  expect tab.texts(css("#map .name.blue")) == ["Bo", "Dot"]
  expect tab.texts(css(".chart .eyes-blue")) == ["Bo", "Dot"]
}

test "the verdict names the first wrong bell, and asking why goes to the evening when it rang" {
  tab = open_tab("/?island=1")
  toggle(tab, "Cy from Ada")
  tab.click("Never")
  expect charted(tab, "heard") == "23-"
  expect tab.is_visible("Bo rang on evening 3, but should never ring.")
  tab.click("Ask Bo why")
  expect tab.is_visible("What Bo believes") and sky(tab) == "Evening 3"
}

test "asking why goes to the earlier of the wanted evening and the real one" {
  tab = open_tab("/?island=1")
  tab.click("Never")
  tab.click("Ask Ada why")
  expect charted(tab, "heard") == "122" and sky(tab) == "Evening 1"

  toggle(tab, "Bo from Ada")
  toggle(tab, "Cy from Ada")
  tab.click("Never")
  tab.click("Ask Ada why")
  expect charted(tab, "heard") == "3--" and sky(tab) == "Evening 2"
}

test "an uncharted island's par is the fewest hedges that win it" {
  choppy = open_with("choppy-19", [])
  play(choppy, ["Bo from Ada", "Cy from Ada"])
  expect choppy.texts(css(".evenings span")).join("") == "4––54–––45"
  expect tally_and_par(choppy) == ["2 hedges", "Par 2"]
  expect prize(choppy) == "star" and verdict(choppy).is_empty()

  stormy = open_with("stormy-1", [])
  play(stormy, ["Fay from Ada", "Eli from Cy", "Cy from Dot"])
  expect tally_and_par(stormy) == ["3 hedges", "Par 3"]
  expect prize(stormy) == "star" and verdict(stormy).is_empty()
  expect tally_and_par(open_tab("/?island=stormy-7")) == ["0 hedges", "Par 4"]
}

test "the hedges that an island was made with earn no star if fewer would do" {
  wasteful = open_with("choppy-9", [])
  play(wasteful, ["Cy from Ada", "Cy from Eli", "Dot from Bo", "Bo from Cy"])
  expect wasteful.is_visible("For a star, do it with 3 hedges.") and prize(wasteful) == "nothing"

  lean = open_with("choppy-9", [])
  play(lean, ["Bo from Cy", "Cy from Dot", "Dot from Eli"])
  expect tally_and_par(lean) == ["3 hedges", "Par 3"]
  expect prize(lean) == "star" and verdict(lean).is_empty()
}

// The sender silenced three islanders with a loop of three hedges, where two are enough.
test "a gift's par is the fewest hedges that win it" {
  tab = open_with("gift-12811", [])
  play(tab, ["Bo from Ada", "Ada from Bo"])
  expect charted(tab, "wanted") == "---" and tally_and_par(tab) == ["2 hedges", "Par 2"]
  expect prize(tab) == "star" and verdict(tab).is_empty()
}

test "Undo stays with the rumor that's being looked at" {
  tab = open_tab("/?island=13")
  toggle(tab, "Dot from Cy")
  tab.click(css(".rumors [role=tab]:last-of-type"))
  tab.click("Undo")
  expect count_hedges(tab) == 0 and tab.texts(css("#map .name.blue")) == ["Bo", "Dot"]
}
