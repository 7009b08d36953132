// The steps by which the search is proved to miss no layout.
part of fewest

spec fn is_same(a: Puzzle, b: Puzzle) -> Bool {
  a.worlds == b.worlds
    and a.answer.ground == b.answer.ground
    and every world in b.worlds { a.wanted.bells[world] == b.wanted.bells[world] }
}

// Each of the plots is listed once, and could still be planted.
spec fn are_free(garden: Garden, plots: [Plot]) -> Bool {
  (every plot: Plot { plots.count_of(plot) <= 1 })
    and every plot in plots { garden.ground.is_open(plot) and not garden.planted.has(plot) }
}

// `rival` has the garden's yews and hedges, and any others that it has are on `open` plots.
spec fn completes(rival: Island, garden: Garden, open: [Plot]) -> Bool {
  rival.population == garden.ground.population and every plot: Plot {
    if garden.ground.yews.has(plot) or garden.planted.has(plot) {
      rival.hedges.has(plot)
    } else {
      open.has(plot) or not rival.hedges.has(plot)
    }
  }
}

spec fn count_hedged(island: Island, plots: [Plot]) -> Int {
  plots.count(plot => island.hedges.has(plot))
}

spec fn needs_at_least(puzzle: Puzzle, bare: Garden, open: [Plot], count: Int) -> Bool {
  every rival: Island {
    if completes(rival, bare, open) and wins(puzzle, rival) { count_hedged(rival, open) >= count }
  }
}

proof fn par_is_true(puzzle: Puzzle, leanest: Puzzle, bare: Garden, open: [Plot], count: Int) {
  require bare.ground == puzzle.answer.ground and bare.planted.is_empty()
  require every plot: Plot { open.count_of(plot) == Int(bare.ground.is_open(plot)) }
  require needs_at_least(puzzle, bare, open, count)
  require is_same(leanest, puzzle) and leanest.answer.planted.size <= count
  claim has_true_par(leanest)

  prove every rival: Garden {
    every attempt: Forecast {
      if rival.ground == bare.ground
          and attempt.island.population == rival.ground.population
          and attempt.island.hedges == rival.ground.yews + rival.planted
          and every world in puzzle.worlds { attempt.bells[world] == puzzle.wanted.bells[world] } {
        rival.planted.size >= count
      }
    }
  } by {
    law_decides(puzzle, attempt)
    prove completes(attempt.island, bare, open)
    pigeonhole(open.filter(plot => attempt.island.hedges.has(plot)), plot => plot, rival.planted)
  }
}

proof fn law_decides(puzzle: Puzzle, attempt: Forecast) {
  require attempt.island.population == puzzle.answer.ground.population
  claim wins(puzzle, attempt.island)
    == every world in puzzle.worlds { attempt.bells[world] == puzzle.wanted.bells[world] }

  prove every world in puzzle.worlds {
    every who in 0..attempt.island.population {
      attempt.bells[world][who] == bell_by_law(attempt.island, world, who)
    }
  } by {
    forecast.bells_follow_chain_law(attempt, world, who)
  }
}

proof fn order_is_ignored(puzzle: Puzzle, a: Island, b: Island) {
  require a.population == puzzle.answer.ground.population
    and adds_hedges(a, b)
    and adds_hedges(b, a)
  claim wins(puzzle, a) == wins(puzzle, b)

  prove every world in puzzle.worlds {
    every who in 0..a.population { bell_by_law(a, world, who) == bell_by_law(b, world, who) }
  } by {
    chains.bells_hold_between(a, b, a, world)
  }
}

proof fn counts_hedges(layout: Garden, island: Island, bare: Garden, open: [Plot]) {
  require bare.ground == layout.ground and bare.planted.is_empty() and is_island_of(island, layout)
  require every plot: Plot { open.count_of(plot) == Int(bare.ground.is_open(plot)) }
  claim completes(island, bare, open) and count_hedged(island, open) == layout.planted.size

  hedged = open.filter(plot => island.hedges.has(plot))
  prove is_permutation(hedged, layout.planted)
}

proof fn winner_gives_same_puzzle(puzzle: Puzzle, other: Puzzle) {
  require other.worlds == puzzle.worlds and is_winner(puzzle, other.answer)
  claim is_same(other, puzzle)

  law_decides(puzzle, other.wanted)
}

proof fn answer_is_best(puzzle: Puzzle) {
  claim is_best(puzzle, puzzle.answer)

  law_decides(puzzle, puzzle.wanted)
}

spec fn is_left_to_hide(puzzle: Puzzle, island: Island, who: Islander) -> Bool {
  who < puzzle.answer.ground.population
    and (every hedge in island.hedges { hedge.hidden != who })
    and any world in puzzle.worlds {
      puzzle.wanted.bells[world][who] is none
        and any bell in puzzle.wanted.bells[world] { bell is not none }
    }
}

proof fn each_takes_a_hedge(
  puzzle: Puzzle,
  garden: Garden,
  island: Island,
  open: [Plot],
  left: Group,
  rival: Island,
) {
  require garden.ground == puzzle.answer.ground and is_island_of(island, garden)
  require every who: Islander {
    if is_in(who, left) { is_left_to_hide(puzzle, island, who) }
  }

  require completes(rival, garden, open) and wins(puzzle, rival)
  claim count_hedged(rival, open) >= headcount(left)

  prove every who: Islander {
    if is_in(who, left) {
      any plot in open { plot.hidden == who and rival.hedges.has(plot) }
    }
  } by {
    prove any viewer: Islander { chains.hides(rival, viewer, who) }
  }

  a_hedge_hides_one(rival, open, left)
}

proof fn a_hedge_hides_one(island: Island, plots: [Plot], hidden: Group) {
  require every who: Islander {
    if is_in(who, hidden) {
      any plot in plots { plot.hidden == who and island.hedges.has(plot) }
    }
  }

  claim count_hedged(island, plots) >= headcount(hidden)

  if plots.is_empty() {
    // With no hedges, nobody is hidden.
    group.only_zero_is_empty(hidden)
  } else if island.hedges.has(plots[0]) {
    first = plots[0].hidden
    others = group.group_where(who => is_in(who, hidden) and who != first)

    // The first hedge accounts for one of them at most.
    group.one_more(others, hidden, first)
    a_hedge_hides_one(island, plots[1..], others)
  } else {
    a_hedge_hides_one(island, plots[1..], hidden)
  }
}

pub proof fn best_is_a_win_in_par(puzzle: Puzzle, layout: Garden, attempt: Forecast) {
  require layout.ground == puzzle.answer.ground and is_island_of(attempt.island, layout)
  claim is_best(puzzle, layout)
    == (layout.planted.size == puzzle.answer.planted.size
      and every world in puzzle.worlds { attempt.bells[world] == puzzle.wanted.bells[world] })

  law_decides(puzzle, attempt)
}

pub proof fn same_hedges_are_as_good(puzzle: Puzzle, best: Garden, other: Garden, island: Island) {
  require is_best(puzzle, best) and has_same_hedges(other, best)
  require other.ground == puzzle.answer.ground and is_island_of(island, other)
  claim is_best(puzzle, other)

  prove is_permutation(best.planted, other.planted)
  prove every winner: Island {
    if is_island_of(winner, best) and wins(puzzle, winner) { wins(puzzle, island) }
  } by {
    order_is_ignored(puzzle, winner, island)
  }
}
