// Plays at random with the pencil, and compares the page with a plain model of the README's rules.
import random
import test_tabs { css, role }

import ./playing { charted, is_crossed, is_hedged, open_with, toggle }
import ./rules/chain_law { schedule_by_law }
import ./rules/island { Island, Plot }

with test_tabs

// These are on level 1, where only Ada has blue eyes.
const names: List<Text> = ["Bo from Ada", "Cy from Ada", "Cy from Bo"]

const plots = [
  Plot { viewer: 0, hidden: 1 },
  Plot { viewer: 0, hidden: 2 },
  Plot { viewer: 1, hidden: 2 },
]

data Model {
  hedges: List<Bool> = [false, false, false],
  crosses: List<Bool> = [false, false, false],
  past: List<List<Bool>> = [],
  future: List<List<Bool>> = [],
  is_pencil_on: Bool = false,
  has_verdict: Bool = false,
}

fn Model.change(edit self, hedges: List<Bool>) {
  @past.push(@hedges)
  @future.clear()
  (@hedges, @has_verdict) = (hedges, false)
}

fn Model.tap(edit self, i: Int) {
  if @is_pencil_on {
    @crosses[i] = not @crosses[i] and not @hedges[i]
  } else if not @crosses[i] {
    @change(List.filled_by(3, other => @hedges[other] != (other == i)))
  }
}

fn Model.bring_back(edit self, hedges: List<Bool>) {
  (@hedges, @has_verdict) = (hedges, false)
  for i in 0..3 { @crosses[i] = @crosses[i] and not hedges[i] }
}

fn Model.bells(self) -> Text {
  hedges = [0, 1, 2].filter(i => @hedges[i]).map(i => plots[i])
  schedule_by_law(Island { population: 3, hedges }, 0b001)
    .map(bell => if bell is some(evening) { "{evening}" } else { "-" })
    .join("")
}

test "hedges, crosses, Undo and the bells agree with a plain model" {
  set_time_limit(120s)
  var rng = random.new(each(0..3)), model = Model {}
  tab = open_with("1", [])
  for _ in 0..80 {
    match rng.below(10) {
      0 | 1 => {
        tab.click("Pencil")
        model.is_pencil_on = not model.is_pencil_on
      }
      2 | 3 if model.past.pop() is some(hedges) => {
        tab.click("Undo")
        model.future.push(model.hedges)
        model.bring_back(hedges)
      }
      4 if model.future.pop() is some(hedges) => {
        tab.click("Redo")
        model.past.push(model.hedges)
        model.bring_back(hedges)
      }
      5 if model.hedges.has(true) => {
        tab.click("Cut all hedges")
        model.change([false, false, false])
      }
      6 => {
        tab.click(role(:button, "Never"))
        model.has_verdict = true
      }
      else => {
        i = rng.below(3)
        toggle(tab, names[i])
        model.tap(i)
      }
    }

    expect names.map(name => is_hedged(tab, name)) == model.hedges
    expect names.map(name => is_crossed(tab, name)) == model.crosses
    expect tab.is_disabled("Undo") == model.past.is_empty()
    expect tab.is_disabled("Redo") == model.future.is_empty()
    expect tab.count(css(".verdict")) == Int(model.has_verdict)
    if model.has_verdict {
      expect charted(tab, "heard") == model.bells()
      expect tab.is_visible("Not quite") == (model.bells() != charted(tab, "wanted"))
    }
  }
}
