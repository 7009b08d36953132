// Planting a hedge never brings back a bell, so a silence says something about every fuller layout.
import ./chains { adds_hedges, bell_by_law }
import ./island { Island, Islander, World }
import ./puzzle { Puzzle }
import ./tracing

// Someone who should ring in a rumor, and never does.
pub data Silenced { world: World, who: Islander }

pub spec fn silences(puzzle: Puzzle, island: Island, world: World, who: Islander) -> Bool {
  puzzle.worlds.has(world)
    and who < puzzle.answer.ground.population
    and puzzle.wanted.bells[world][who] is not none
    and bell_by_law(island, world, who) is none
}

// Looks by rumor, and then by islander.
pub fn first_silenced(puzzle: Puzzle, island: Island) -> Silenced? {
  require island.population == puzzle.answer.ground.population
  claim if result is none {
    every world in puzzle.worlds {
      every who: Islander { not silences(puzzle, island, world, who) }
    }
  }

  claim if result is some(it) {
    silences(puzzle, island, it.world, it.who) and every fuller: Island {
      if adds_hedges(island, fuller) { silences(puzzle, fuller, it.world, it.who) }
    }
  }

  for world in puzzle.worlds {
    for who, bell in tracing.schedule(island, world) {
      if bell is none and puzzle.wanted.bells[world][who] is not none {
        prove every fuller: Island {
          if adds_hedges(island, fuller) { bell_by_law(fuller, world, who) is none }
        } by {
          chains.silence_stays(island, fuller, world, who)
        }

        return Silenced { world, who }
      }
    }
  }

  none
}
