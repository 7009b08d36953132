// The par that the page gives a generated puzzle or a gift, and the star that goes with it.
import test_tabs { css, open_tab }

import ./playing { charted, open_with, play, prize, tally_and_par, verdict }

with test_tabs

test "an uncharted island's par is the fewest hedges that win it" {
  choppy = open_with("choppy-19", [])
  play(choppy, ["Bo from Ada", "Cy from Ada"])
  expect choppy.texts(css(".evenings span")).join("") == "4––54–––45"
  expect tally_and_par(choppy) == ["2 hedges", "Par 2"]
  expect prize(choppy) == "star" and verdict(choppy).is_empty()

  stormy = open_with("stormy-1", [])
  play(stormy, ["Fay from Ada", "Eli from Cy", "Cy from Dot"])
  expect tally_and_par(stormy) == ["3 hedges", "Par 3"]
  expect prize(stormy) == "star" and verdict(stormy).is_empty()
  expect tally_and_par(open_tab("/?island=stormy-7")) == ["0 hedges", "Par 4"]
}

test "the hedges that an island was made with earn no star if fewer would do" {
  wasteful = open_with("choppy-9", [])
  play(wasteful, ["Cy from Ada", "Cy from Eli", "Dot from Bo", "Bo from Cy"])
  expect wasteful.is_visible("For a star, do it with 3 hedges.") and prize(wasteful) == "nothing"

  lean = open_with("choppy-9", [])
  play(lean, ["Bo from Cy", "Cy from Dot", "Dot from Eli"])
  expect tally_and_par(lean) == ["3 hedges", "Par 3"]
  expect prize(lean) == "star" and verdict(lean).is_empty()
}

// The sender silenced three islanders with a loop of three hedges, where two are enough.
test "a gift's par is the fewest hedges that win it" {
  tab = open_with("gift-12811", [])
  play(tab, ["Bo from Ada", "Ada from Bo"])
  expect charted(tab, "wanted") == "---" and tally_and_par(tab) == ["2 hedges", "Par 2"]
  expect prize(tab) == "star" and verdict(tab).is_empty()
}
