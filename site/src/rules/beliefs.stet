// What an islander still believes in on a given day, and why they gave up the rest.
import ./forecast { Forecast, has_rung, heard_before, sound_the_same }
import ./island { Color, Islander, World, eye_color }

// A bell, or a silence, that a possibility got wrong. `did_ring` is what really happened.
pub data Clue { evening: Int, ringer: Islander, did_ring: Bool }

pub data RuledOut { key world: World, clue: Clue }

// The worlds that fit what an islander sees, split by whether they also fit the bells so far.
pub data Beliefs { possible: List<World>, ruled_out: List<RuledOut> }

spec fn tells_apart(clue: Clue, heard: [Int?], expected: [Int?], day: Int) -> Bool {
  clue.evening < day
    and clue.ringer < heard.size
    and clue.ringer < expected.size
    and (heard[clue.ringer] == clue.evening) == clue.did_ring
    and (expected[clue.ringer] == clue.evening) != clue.did_ring
}

// What `who` believes during `day`, before that evening's bells, if the eyes are those of `world`.
pub fn beliefs_of(forecast: Forecast, world: World, who: Islander, day: Int) -> Beliefs {
  require world < forecast.bells.size and who < forecast.island.population and day >= 1
  spec bells = forecast.bells

  claim every other: World {
    result.possible.has(other)
      == (other < bells.size
        and forecast.island.looks_alike(who, world, other)
        and sound_the_same(bells[world], bells[other], day))
  }

  // Nobody ever rules out the truth, so nobody is ever sure of the wrong color.
  claim result.possible.has(world)

  // The list agrees with the bell: it's down to one color just when they've rung, or will tonight.
  claim has_rung(bells[world][who], day)
    == every other in result.possible { eye_color(other, who) == eye_color(world, who) }

  // What's ruled out is all that fits their sight but not the bells, and nothing else.
  claim every other: World {
    (any gone in result.ruled_out { gone.world == other })
      == (other < bells.size
        and forecast.island.looks_alike(who, world, other)
        and not sound_the_same(bells[world], bells[other], day))
  }

  // The page shows how many there are, so none is listed twice.
  claim result.possible.all_distinct(other => other)
  claim result.ruled_out.all_distinct(gone => gone.world)

  // Each reason that's given is true.
  claim every gone in result.ruled_out {
    gone.world < bells.size and tells_apart(gone.clue, bells[world], bells[gone.world], day)
  }

  // No earlier evening would have given a reason.
  claim every gone in result.ruled_out {
    gone.world < bells.size and sound_the_same(bells[world], bells[gone.world], gone.clue.evening)
  }

  var possible = List<World>(), ruled_out = List<RuledOut>()
  for other in 1..forecast.bells.size {
    if not forecast.island.looks_alike(who, world, other) { continue }
    match first_clue(forecast.bells[world], forecast.bells[other], day) {
      some(clue) => ruled_out.push(RuledOut { world: other, clue })
      none => possible.push(other)
    }
  }

  Beliefs { possible, ruled_out }
}

// The possibilities in which `who` has eyes of this color.
pub fn Beliefs.with_eyes(self, who: Islander, color: Color) -> List<World> {
  claim every world: World {
    result.count_of(world)
      == if eye_color(world, who) == color { @possible.count_of(world) } else { 0 }
  }

  @possible.filter(world => eye_color(world, who) == color)
}

// The color of someone's eyes, if every possibility agrees on it.
pub fn Beliefs.known_color(self, who: Islander) -> Color? {
  claim every known: Color {
    (result == known)
      == (not @possible.is_empty() and every world in @possible { eye_color(world, who) == known })
  }

  color = eye_color(try @possible.first(), who)
  if @possible.all(world => eye_color(world, who) == color) { color } else { none }
}

// The map shows the island as `viewer` knows it.
pub proof fn knowledge_is_true(
  forecast: Forecast,
  world: World,
  viewer: Islander,
  who: Islander,
  day: Int,
) {
  require world < forecast.bells.size and day >= 1
  require viewer < forecast.island.population and who < forecast.island.population

  spec known = beliefs_of(forecast, world, viewer, day).known_color(who)

  claim known is none or known == eye_color(world, who)
  claim if forecast.island.sees(viewer, who) { known is not none }
  claim if who == viewer {
    (known is not none) == has_rung(forecast.bells[world][who], day)
  }
}

// The notebook's "Later" tab shows the day after evening n. Nothing is learned after that.
pub proof fn later_is_forever(forecast: Forecast, world: World, who: Islander, day: Int) {
  require world < forecast.bells.size and who < forecast.island.population
  require day > forecast.island.population

  spec shown = beliefs_of(forecast, world, who, forecast.island.population + 1)
  spec later = beliefs_of(forecast, world, who, day)

  claim every other: World { later.possible.has(other) == shown.possible.has(other) }
}

// The earliest difference, before `day`, between the bells heard and those a possibility expects.
fn first_clue(heard: [Int?], expected: [Int?], day: Int) -> Clue? {
  require heard.size == expected.size and heard.size <= 6
  claim (result is none) == sound_the_same(heard, expected, day)
  claim if result is some(clue) { tells_apart(clue, heard, expected, day) }
  claim if result is some(clue) { sound_the_same(heard, expected, clue.evening) }

  var first: Clue? = none
  for ringer in 0..heard.size {
    clue = clue_from(ringer, heard_before(day, heard[ringer]), heard_before(day, expected[ringer]))
      else continue
    if clue.evening < (first?.evening else day) { first = clue }
  }

  first
}

fn clue_from(ringer: Islander, heard: Int?, expected: Int?) -> Clue? {
  if heard == expected { return none }
  if heard is some(evening) and evening <= (expected else evening) {
    return Clue { evening, ringer, did_ring: true }
  }

  Clue { evening: try expected, ringer, did_ring: false }
}
