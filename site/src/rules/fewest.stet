// The search for the fewest hedges that can win a puzzle.
import ./chains { adds_hedges, bell_by_law }
import ./forecast { Forecast }
import ./garden { Garden }
import ./island { Island, Plot, all_plots }
import ./puzzle { Puzzle, is_won_bare, no_hedges_is_bare }
import ./tracing

part fewest_lemmas

// Par is the size of the answer, which wins, and no layout that can be planted wins with fewer.
pub spec fn has_true_par(puzzle: Puzzle) -> Bool {
  puzzle.par() == puzzle.answer.planted.size and every rival: Garden {
    every attempt: Forecast {
      if rival.ground == puzzle.answer.ground
          and attempt.island.population == rival.ground.population
          and attempt.island.hedges == rival.ground.old_hedges + rival.planted
          and every world in puzzle.worlds { attempt.bells[world] == puzzle.wanted.bells[world] } {
        rival.planted.size >= puzzle.par()
      }
    }
  }
}

// Tries every layout that's smaller than the answer, smallest first. No puzzle that a link can hold
// needs more than five hedges, so with a trimmed answer that's at most about 32,000.
pub fn with_fewest_hedges(puzzle: Puzzle) -> Puzzle {
  claim has_true_par(result)
  claim if result.par() == 0 { is_won_bare(puzzle) }

  // It's still the same puzzle.
  claim result.worlds == puzzle.worlds and result.answer.ground == puzzle.answer.ground
  claim every world in puzzle.worlds { result.wanted.bells[world] == puzzle.wanted.bells[world] }

  ground = puzzle.answer.ground
  open = all_plots(ground.population).filter(plot => ground.is_open(plot))
  bare = Garden(ground, [])
  for count in 0..puzzle.par() {
    invariant needs_at_least(puzzle, bare, open, count)

    if complete(puzzle, bare, open, count) is some(leaner) {
      proof par_is_true(puzzle, leaner, bare, open, count)
      proof no_hedges_is_bare(leaner)
      return leaner
    }
  }

  proof par_is_true(puzzle, puzzle, bare, open, puzzle.par())
  puzzle
}

// Looks for an answer that adds `count` more hedges to the garden, on some of the `open` plots.
fn complete(puzzle: Puzzle, garden: Garden, open: [Plot], count: Size) -> Puzzle? {
  proved require garden.ground == puzzle.answer.ground
  proved require every plot in open { garden.ground.is_open(plot) }
  decreases count
  claim if result is some(found) {
    is_same(found, puzzle) and found.answer.planted.size <= garden.planted.size + count
  }

  claim if result is none {
    every rival: Island {
      if completes(rival, garden, open) and count_hedged(rival, open) == count {
        not wins(puzzle, rival)
      }
    }
  }

  if count == 0 {
    island = garden.island()
    if puzzle.worlds.all(world => tracing.schedule(island, world) == puzzle.wanted.bells[world]) {
      return Puzzle(copy puzzle.worlds, garden)
    }

    // The same hedges in another order would lose too.
    prove every rival: Island {
      if completes(rival, garden, open) and count_hedged(rival, open) == 0 {
        not wins(puzzle, rival)
      }
    } by {
      prove every plot: Plot { island.hedges.has(plot) == rival.hedges.has(plot) }
      order_is_ignored(puzzle, island, rival)
    }

    return none
  }

  for i, plot in open {
    // Any winner that's left has none of the plots that have been tried.
    invariant every rival: Island {
      if completes(rival, garden, open)
          and count_hedged(rival, open) == count
          and wins(puzzle, rival) {
        completes(rival, garden, open[i..]) and count_hedged(rival, open[i..]) == count
      }
    }

    var fuller = garden
    fuller.set(plot, true)
    if complete(puzzle, fuller, open[i + 1..], count - 1) is some(found) { return found }
  }

  none
}
