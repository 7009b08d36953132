// The search for the fewest hedges that can win a puzzle, and for every layout that wins with them.
import ./chains { adds_hedges, bell_by_law }
import ./forecast { Forecast }
import ./garden { Garden }
import ./group { Group, headcount, is_in }
import ./island { Island, Islander, Plot }
import ./puzzle { Puzzle, is_won_bare, no_hedges_is_bare }
import ./silence { first_silenced }
import ./tracing

part fewest_lemmas

// Par is the size of the answer, which wins, and no layout that can be planted wins with fewer.
pub spec fn has_true_par(puzzle: Puzzle) -> Bool {
  puzzle.par() == puzzle.answer.planted.size and every rival: Garden {
    every attempt: Forecast {
      if rival.ground == puzzle.answer.ground
          and attempt.island.population == rival.ground.population
          and attempt.island.hedges == rival.ground.yews + rival.planted
          and every world in puzzle.worlds { attempt.bells[world] == puzzle.wanted.bells[world] } {
        rival.planted.size >= puzzle.par()
      }
    }
  }
}

pub spec fn wins(puzzle: Puzzle, island: Island) -> Bool {
  every world in puzzle.worlds {
    every who in 0..puzzle.answer.ground.population {
      puzzle.wanted.bells[world][who] == bell_by_law(island, world, who)
    }
  }
}

pub spec fn is_island_of(island: Island, layout: Garden) -> Bool {
  island.population == layout.ground.population
    and island.hedges == layout.ground.yews + layout.planted
}

pub spec fn is_winner(puzzle: Puzzle, layout: Garden) -> Bool {
  layout.ground == puzzle.answer.ground
    and any island: Island { is_island_of(island, layout) and wins(puzzle, island) }
}

// A best layout wins every rumor with exactly par hedges.
pub spec fn is_best(puzzle: Puzzle, layout: Garden) -> Bool {
  is_winner(puzzle, layout) and layout.planted.size == puzzle.answer.planted.size
}

pub spec fn has_same_hedges(a: Garden, b: Garden) -> Bool {
  every plot: Plot { a.planted.has(plot) == b.planted.has(plot) }
}

// Searches the layouts that are smaller than the answer, smallest first.
pub fn with_fewest_hedges(puzzle: Puzzle) -> Puzzle {
  claim has_true_par(result)
  claim if result.par() == 0 { is_won_bare(puzzle) }

  // It's still the same puzzle.
  claim result.worlds == puzzle.worlds and result.answer.ground == puzzle.answer.ground
  claim every world in puzzle.worlds { result.wanted.bells[world] == puzzle.wanted.bells[world] }

  (bare, open) = (Garden(puzzle.answer.ground, []), puzzle.answer.ground.open_plots())
  for count in 0..puzzle.answer_size() {
    invariant needs_at_least(puzzle, bare, open, count)

    if completions(puzzle, bare, open, count).first() is some(layout) {
      leaner = Puzzle(copy puzzle.worlds, layout)
      proof winner_gives_same_puzzle(puzzle, leaner)
      proof par_is_true(puzzle, leaner, bare, open, count)
      proof no_hedges_is_bare(leaner)
      return leaner
    }
  }

  proof par_is_true(puzzle, puzzle, bare, open, puzzle.answer_size())
  puzzle
}

pub fn best_layouts(puzzle: Puzzle) -> List<Garden> {
  claim not result.is_empty() and every layout in result { is_best(puzzle, layout) }
  claim every rival: Garden {
    if is_best(puzzle, rival) {
      any layout in result { has_same_hedges(layout, rival) }
    }
  }

  (bare, open) = (Garden(puzzle.answer.ground, []), puzzle.answer.ground.open_plots())
  found = completions(puzzle, bare, open, puzzle.par())
  prove every rival: Garden {
    every island: Island {
      if is_best(puzzle, rival) and is_island_of(island, rival) and wins(puzzle, island) {
        any layout in found { has_same_hedges(layout, rival) }
      }
    }
  } by {
    counts_hedges(rival, island, bare, open)
  }

  proof answer_is_best(puzzle)
  found
}

// Lists the ways to win by adding `count` more hedges to the garden, on some of the `open` plots.
// Five hedges can be planted in 142,506 ways, so it gives up on a garden as soon as it can.
fn completions(puzzle: Puzzle, garden: Garden, open: [Plot], count: Size) -> List<Garden> {
  proved require garden.ground == puzzle.answer.ground
  proved require are_free(garden, open)
  decreases count
  claim every layout in result {
    is_winner(puzzle, layout) and layout.planted.size == garden.planted.size + count
  }

  claim every rival: Island {
    if completes(rival, garden, open)
        and count_hedged(rival, open) == count
        and wins(puzzle, rival) {
      any layout in result { completes(rival, layout, []) }
    }
  }

  island = garden.island()
  left = left_to_hide(puzzle, island)
  if group.size(left) > count {
    prove every rival: Island {
      if completes(rival, garden, open) and wins(puzzle, rival) {
        count_hedged(rival, open) >= headcount(left)
      }
    } by {
      each_takes_a_hedge(puzzle, garden, island, open, left, rival)
    }

    return []
  }

  if count == 0 {
    if puzzle.worlds.all(world => tracing.schedule(island, world) == puzzle.wanted.bells[world]) {
      return [garden]
    }

    // The same hedges in another order would lose too.
    prove every rival: Island {
      if completes(rival, garden, open) and count_hedged(rival, open) == 0 {
        not wins(puzzle, rival)
      }
    } by {
      prove every plot: Plot { island.hedges.has(plot) == rival.hedges.has(plot) }
      order_is_ignored(puzzle, island, rival)
    }

    return []
  }

  if first_silenced(puzzle, island) is not none { return [] }
  var found = List<Garden>()
  for i, plot in open {
    invariant every layout in found {
      is_winner(puzzle, layout) and layout.planted.size == garden.planted.size + count
    }

    // Any winner that's left has none of the plots that have been tried.
    invariant every rival: Island {
      if completes(rival, garden, open)
          and count_hedged(rival, open) == count
          and wins(puzzle, rival) {
        (completes(rival, garden, open[i..]) and count_hedged(rival, open[i..]) == count)
          or any layout in found { completes(rival, layout, []) }
      }
    }

    var fuller = garden
    fuller.set(plot, true)
    found.append(completions(puzzle, fuller, open[i + 1..], count - 1))
  }

  found
}

// Whoever should never ring in a rumor that has bells has to be hidden from someone. So each of
// these islanders takes one more hedge.
fn left_to_hide(puzzle: Puzzle, island: Island) -> Group {
  claim every who: Islander {
    if is_in(who, result) { is_left_to_hide(puzzle, island, who) }
  }

  var left: Group = 0
  for world in puzzle.worlds {
    wanted = puzzle.wanted.bells[world]
    if wanted.all(bell => bell is none) { continue }
    for who, bell in wanted {
      if bell is none and not island.hedges.any(hedge => hedge.hidden == who) {
        left = group.either(left, group.only(who))
      }
    }
  }

  left
}
