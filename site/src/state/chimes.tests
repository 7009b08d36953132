import random
import test_tabs { css, open_blank_tab, open_tab, wait }

import ../playing { let_days_pass, sky }
import ../rules/cast { Person, name_of }
import ../rules/chain_law { schedule_by_law }
import ../rules/design { Design }
import ../rules/island { all_plots }

data SilentBelfry {}

SilentBelfry is Belfry {
  fn strike(self, _note: F64, _delay_seconds: F64) {}
}

with test_tabs, Belfry = SilentBelfry {}

// Whose notes are played during `step`.
fn notes_during(step: fn()) -> List<Text> {
  earlier = Belfry.strike.calls.size
  step()
  Belfry.strike.calls[earlier..].map(call => {
    Person.all.first_where(it => it.note == call.args.note)?.title else "nobody's"
  })
}

test "as the days pass, each evening plays the notes of those who ring on it" {
  tab = open_tab("/?island=1")
  expect notes_during(() => tab.click("Let the days pass")) == ["Ada"]
  expect notes_during(() => wait(1s)).is_empty() and sky(tab) == "Evening 1"
  expect notes_during(() => wait(200ms)) == ["Bo", "Cy"] and sky(tab) == "Evening 2"
  expect notes_during(() => wait(7s)).is_empty() and sky(tab) == "Ever after"
}

test "nothing plays while the bells are muted" {
  tab = open_tab("/?island=1")
  expect notes_during(() => let_days_pass(tab)) == ["Ada", "Bo", "Cy"]
  tab.click("Mute the bells")
  expect notes_during(() => let_days_pass(tab)).is_empty()
  tab.reload()
  expect notes_during(() => tab.click("Evening 2")).is_empty()
  tab.click("Mute the bells")
  expect notes_during(() => tab.click("Evening 1")) == ["Ada"]
}

test "muting as the days pass silences the evenings that are left" {
  tab = open_tab("/?island=1")
  expect notes_during(() => tab.click("Let the days pass")) == ["Ada"]
  tab.click("Mute the bells")
  expect notes_during(() => wait(7s)).is_empty() and sky(tab) == "Ever after"
}

test "even when all six ring, an evening's notes start within a quarter of a second" {
  tab = open_tab("/?island=own")
  for name in ["Bo", "Dot", "Fay"] { tab.click("Blue eyes for {name}") }
  expect notes_during(() => tab.click("Evening 6")).size == 6
  expect Belfry.strike.calls.all(call => call.args.delay_seconds <= 0.25)
}

test "the notes are those of the rumor, or the daydream, that the map shows" {
  tab = open_tab("/?island=11")
  expect notes_during(() => tab.click("Evening 2")) == ["Bo", "Dot"]
  tab.click(css(".rumors [role=tab]:last-of-type"))
  expect notes_during(() => tab.click("Evening 1")) == ["Bo"]

  tab.press_in("Ada, brown eyes", "enter")
  tab.click("Suppose that only Ada and Bo have blue eyes")
  expect notes_during(() => tab.click("Evening 3")) == ["Cy", "Dot"]
}

test "on any island, picking an evening plays the notes that a plain model gives" {
  set_time_limit(120s)
  (population, hedge_count) = (each(2..=6), each(0, 2))
  var rng = random.new(population * 10 + hedge_count)
  design = Design {
    population,
    world: rng.between(1, 2.pow(population) - 1),
    hedges: rng.sample(all_plots(population), hedge_count),
  }

  tab = open_blank_tab()
  tab.store(:local, "design", "{design.code()}")
  tab.visit("/?island=own")
  bells = schedule_by_law(design.garden().island(), design.world)
  everyone = List.filled_by(population, who => who)
  for evening in reverse 1..=population {
    ringers = everyone.filter(who => bells[who] == evening).map(who => name_of(who))
    expect notes_during(() => tab.click("Evening {evening}")) == ringers
  }

  expect notes_during(() => tab.click("Never")).is_empty()
}
