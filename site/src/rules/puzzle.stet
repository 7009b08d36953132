// A puzzle asks for a schedule of bells. The only way to make one is from a garden that gives it.
import ./chains { adds_hedges, bell_by_law }
import ./forecast { Forecast }
import ./garden { Garden }
import ./island { Island, Islander, World, world_limit }

part puzzle_lemmas

// With several `worlds`, one set of hedges has to give the wanted bells in each of them.
pub type Puzzle {
  pub readonly worlds: List<World>,
  pub readonly answer: Garden,
  pub readonly wanted: Forecast,
}
  claim not @worlds.is_empty() and every world in @worlds { world < @wanted.bells.size }
  // The target is what really happens with hedges that a player is allowed to plant.
  claim @wanted.island.population == @answer.ground.population
  claim @wanted.island.hedges == @answer.ground.yews + @answer.planted

pub fn Puzzle.new(take worlds: List<World>, take answer: Garden) -> Puzzle {
  require not worlds.is_empty()
  require worlds.all(world => world < world_limit(answer.ground.population))

  // The answer holds the ground, so the rocks and yews are kept too.
  claim result.worlds == worlds and result.answer == answer

  Puzzle { worlds, wanted: Forecast(answer.island()), answer }
}

// While a puzzle is being made, its answer may have more hedges than it needs.
pub fn Puzzle.answer_size(self) -> Int { @answer.planted.size }

// The fewest hedges that win. Ask this only of a finished puzzle: a level, whose answer is written
// with the fewest, or one that `with_fewest_hedges` has returned.
pub fn Puzzle.par(self) -> Int { @answer_size() }

pub fn Puzzle.rumor_number(self, world: World) -> Int {
  1 + (@worlds.find(world) else panic("that world isn't in this puzzle"))
}

// A bell that doesn't ring when it's wanted.
pub data Miss { world: World, who: Islander, wanted: Int?, heard: Int? }

// Returns none if the puzzle is solved.
pub fn Puzzle.first_miss(self, attempt: Forecast) -> Miss? {
  require attempt.island.population == @wanted.island.population
  claim (result is none) == every world in @worlds { attempt.bells[world] == @wanted.bells[world] }

  // The miss is a true one.
  claim if result is some(miss) {
    @worlds.has(miss.world)
      and miss.who < attempt.island.population
      and miss.wanted == @wanted.bells[miss.world][miss.who]
      and miss.heard == attempt.bells[miss.world][miss.who]
      and miss.wanted != miss.heard
  }

  // It's the first, by rumor and then by islander.
  claim if result is some(miss) {
    @worlds.first_where(world => attempt.bells[world] != @wanted.bells[world]) == miss.world
      and attempt.bells[miss.world][..miss.who] == @wanted.bells[miss.world][..miss.who]
  }

  for world in @worlds {
    for who in 0..attempt.island.population {
      (wanted, heard) = (@wanted.bells[world][who], attempt.bells[world][who])
      if wanted != heard { return Miss { world, who, wanted, heard } }
    }
  }

  none
}

pub fn Puzzle.is_solved_by(self, garden: Garden) -> Bool {
  @first_miss(Forecast(garden.island())) is none
}

// Cuts each hedge of the answer that makes no difference to the bells.
pub fn Puzzle.without_spare_hedges(self) -> Puzzle {
  claim result.worlds == @worlds
  claim result.answer.ground == @answer.ground
  claim every plot in result.answer.planted { @answer.planted.has(plot) }
  claim every world in @worlds { result.wanted.bells[world] == @wanted.bells[world] }
  claim if is_won_bare(self) { result.answer_size() == 0 }

  var leanest = self
  for i, plot in @answer.planted {
    invariant if is_won_bare(self) {
      every kept in leanest.answer.planted { @answer.planted[i..].has(kept) }
    }

    var answer = leanest.answer
    answer.set(plot, false)
    leaner = Puzzle(@worlds, answer)
    prove if is_won_bare(self) {
      every world in @worlds { leaner.wanted.bells[world] == @wanted.bells[world] }
    } by {
      any_part_wins(self, leaner)
    }

    if @first_miss(leaner.wanted) is none { leanest = leaner }
  }

  leanest
}
