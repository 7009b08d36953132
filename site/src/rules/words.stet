// Sentences that tell the player what happened.
import ./beliefs { Clue }
import ./cast { name_of }
import ./forecast { Forecast, can_deduce }
import ./gardener { Advice, Step }
import ./island { Island, Islander, Population, World, eye_color }
import ./puzzle { Miss, Puzzle }

const giving_up = "I’ll never know my color."

pub fn describe_miss(miss: Miss) -> Text {
  did = if miss.heard is some(evening) { "rang on evening {evening}" } else { "never rang" }
  should = if miss.wanted is some(evening) { "ring on evening {evening}" } else { "never ring" }
  "{name_of(miss.who)} {did}, but should {should}."
}

pub fn describe_changes(advice: Advice) -> Text {
  match (advice.to_cut, advice.to_plant) {
    (0, 0) => "Nothing to change. Let the days pass."
    (to_cut, 0) => "{to_cut} to cut."
    (0, to_plant) => "{to_plant} to plant."
    (to_cut, to_plant) => "{to_cut} to cut and {to_plant} to plant."
  }
}

pub fn describe_step(puzzle: Puzzle, step: Step) -> Text {
  (viewer, hidden) = (name_of(step.plot.viewer), name_of(step.plot.hidden))
  cut = "Cut the hedge that hides {hidden} from {viewer}."
  match step.change {
    :plant => "Hide {hidden} from {viewer}."
    :cut => cut
    :cut_hopeless(silenced) => {
      rumor = if puzzle.worlds.size > 1 {
        " in rumor {puzzle.rumor_number(silenced.world)}"
      } else {
        ""
      }

      "{cut} With it, {name_of(silenced.who)} can never ring{rumor}."
    }
  }
}

pub fn describe_world(population: Population, world: World) -> Text {
  blue = names_where(population, who => eye_color(world, who) == :blue)
  if blue.size == population { return "everyone has blue eyes" }
  "only {list_of(blue, "and")} {if blue.size == 1 { "has" } else { "have" }} blue eyes"
}

pub fn describe_clue(clue: Clue) -> Text {
  (name, evening) = (name_of(clue.ringer), clue.evening)
  if clue.did_ring {
    return "{name} wouldn’t have rung on evening {evening}, but did."
  }

  "{name} would have rung on evening {evening}, but didn’t."
}

pub fn describe_sight(island: Island, viewer: Islander) -> Text {
  seen = names_where(island.population, who => island.sees(viewer, who))
  hidden = names_where(island.population, who => who != viewer and not island.sees(viewer, who))
  if hidden.is_empty() { return "I can see everyone else." }
  if seen.is_empty() { return "I can’t see anyone." }
  "I can see {list_of(seen, "and")}, but not {list_of(hidden, "or")}."
}

pub fn describe_certainty(forecast: Forecast, world: World, who: Islander, day: Int) -> Text {
  require world < forecast.bells.size and who < forecast.island.population and day >= 1
  spec island = forecast.island
  spec eyes = eye_color(world, who).name
  spec is_sure = can_deduce(island, forecast.bells, world, who, day)
  spec was_sure = day > 1 and can_deduce(island, forecast.bells, world, who, day - 1)

  claim if is_sure and not was_sure { result == "My eyes must be {eyes}, so I ring tonight!" }
  claim if was_sure {
    forecast.bells[world][who] is some(rang)
      and result == "My eyes are {eyes}. I rang on evening {rang}."
  }

  claim if not is_sure {
    result
      == if day > island.population { giving_up } else { "My eyes could still be either color." }
  }

  // Nobody gives up who would find out on any day at all.
  claim if result == giving_up {
    every other: Int {
      other < 1 or not can_deduce(island, forecast.bells, world, who, other)
    }
  }

  color = eye_color(world, who).name
  match forecast.bells[world][who] {
    some(evening) if evening == day => "My eyes must be {color}, so I ring tonight!"
    some(evening) if evening < day => "My eyes are {color}. I rang on evening {evening}."
    none if day > forecast.island.population => giving_up
    else => "My eyes could still be either color."
  }
}

fn names_where(population: Population, is_included: fn(Islander) -> Bool) -> List<Text> {
  var names = List<Text>()
  for who in 0..population {
    if is_included(who) { names.push(name_of(who)) }
  }

  names
}

fn list_of(names: [Text], conjunction: Str) -> Text {
  if names.size < 2 { return names.join("") }
  "{names[..names.size - 1].join(", ")} {conjunction} {names[names.size - 1]}"
}
