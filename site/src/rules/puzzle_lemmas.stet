// The steps by which a puzzle that keeps a hedge after trimming is proved to need one.
part of puzzle

// The yews alone give the wanted bells.
pub spec fn is_won_bare(puzzle: Puzzle) -> Bool {
  ground = puzzle.answer.ground
  bare = Island { population: ground.population, hedges: ground.yews }
  every world in puzzle.worlds {
    every who in 0..ground.population {
      puzzle.wanted.bells[world][who] == bell_by_law(bare, world, who)
    }
  }
}

pub proof fn no_hedges_is_bare(puzzle: Puzzle) {
  claim if puzzle.answer_size() == 0 { is_won_bare(puzzle) }

  prove every world in puzzle.worlds {
    every who in 0..puzzle.answer.ground.population {
      puzzle.wanted.bells[world][who] == bell_by_law(puzzle.wanted.island, world, who)
    }
  } by {
    forecast.bells_follow_chain_law(puzzle.wanted, world, who)
  }
}

// If no hedge is needed, then any part of the answer wins too.
proof fn any_part_wins(whole: Puzzle, piece: Puzzle) {
  require is_won_bare(whole)
    and piece.worlds == whole.worlds
    and piece.answer.ground == whole.answer.ground
  require every plot in piece.answer.planted { whole.answer.planted.has(plot) }
  claim every world in whole.worlds { piece.wanted.bells[world] == whole.wanted.bells[world] }

  ground = whole.answer.ground
  bare = Island { population: ground.population, hedges: ground.yews }
  prove every world in whole.worlds {
    every who in 0..ground.population {
      whole.wanted.bells[world][who] == bell_by_law(whole.wanted.island, world, who)
    }
  } by {
    forecast.bells_follow_chain_law(whole.wanted, world, who)
  }

  prove every world in whole.worlds {
    every who in 0..ground.population {
      piece.wanted.bells[world][who] == whole.wanted.bells[world][who]
    }
  } by {
    chains.bells_hold_between(bare, piece.wanted.island, whole.wanted.island, world)
  }
}
