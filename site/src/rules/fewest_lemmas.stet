// The steps by which the search is proved to miss no layout.
part of fewest

spec fn is_same(a: Puzzle, b: Puzzle) -> Bool {
  a.worlds == b.worlds
    and a.answer.ground == b.answer.ground
    and every world in b.worlds { a.wanted.bells[world] == b.wanted.bells[world] }
}

spec fn wins(puzzle: Puzzle, island: Island) -> Bool {
  every world in puzzle.worlds {
    every who in 0..puzzle.answer.ground.population {
      puzzle.wanted.bells[world][who] == bell_by_law(island, world, who)
    }
  }
}

// `rival` has the garden's yews and hedges, and any others that it has are on `open` plots.
spec fn completes(rival: Island, garden: Garden, open: [Plot]) -> Bool {
  rival.population == garden.ground.population and every plot: Plot {
    if garden.ground.old_hedges.has(plot) or garden.planted.has(plot) {
      rival.hedges.has(plot)
    } else {
      open.has(plot) or not rival.hedges.has(plot)
    }
  }
}

spec fn count_hedged(island: Island, plots: [Plot]) -> Int {
  plots.count(plot => island.hedges.has(plot))
}

spec fn needs_at_least(puzzle: Puzzle, bare: Garden, open: [Plot], count: Int) -> Bool {
  every rival: Island {
    if completes(rival, bare, open) and wins(puzzle, rival) { count_hedged(rival, open) >= count }
  }
}

proof fn par_is_true(puzzle: Puzzle, leanest: Puzzle, bare: Garden, open: [Plot], count: Int) {
  require bare.ground == puzzle.answer.ground and bare.planted.is_empty()
  require every plot: Plot { open.count_of(plot) == Int(bare.ground.is_open(plot)) }
  require needs_at_least(puzzle, bare, open, count)
  require is_same(leanest, puzzle) and leanest.answer.planted.size <= count
  claim has_true_par(leanest)

  prove every rival: Garden {
    every attempt: Forecast {
      if rival.ground == bare.ground
          and attempt.island.population == rival.ground.population
          and attempt.island.hedges == rival.ground.old_hedges + rival.planted
          and every world in puzzle.worlds { attempt.bells[world] == puzzle.wanted.bells[world] } {
        rival.planted.size >= count
      }
    }
  } by {
    law_decides(puzzle, attempt)
    prove completes(attempt.island, bare, open)
    pigeonhole(open.filter(plot => attempt.island.hedges.has(plot)), plot => plot, rival.planted)
  }
}

proof fn law_decides(puzzle: Puzzle, attempt: Forecast) {
  require attempt.island.population == puzzle.answer.ground.population
  claim wins(puzzle, attempt.island)
    == every world in puzzle.worlds { attempt.bells[world] == puzzle.wanted.bells[world] }

  prove every world in puzzle.worlds {
    every who in 0..attempt.island.population {
      attempt.bells[world][who] == bell_by_law(attempt.island, world, who)
    }
  } by {
    forecast.bells_follow_chain_law(attempt, world, who)
  }
}

proof fn order_is_ignored(puzzle: Puzzle, a: Island, b: Island) {
  require a.population == puzzle.answer.ground.population
    and adds_hedges(a, b)
    and adds_hedges(b, a)
  claim wins(puzzle, a) == wins(puzzle, b)

  prove every world in puzzle.worlds {
    every who in 0..a.population { bell_by_law(a, world, who) == bell_by_law(b, world, who) }
  } by {
    chains.bells_hold_between(a, b, a, world)
  }
}
