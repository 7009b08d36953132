// The counting by which the gardener's advice is proved.
part of gardener

// What isn't cut is what the two have in common.
proof fn cuts_balance(a: Garden, b: Garden) {
  claim a.planted.size - cuts(a, b) == b.planted.size - cuts(b, a)

  prove is_permutation(
    a.planted.filter(plot => b.planted.has(plot)),
    b.planted.filter(plot => a.planted.has(plot)),
  )
}

proof fn fewest_cuts_is_nearest(puzzle: Puzzle, garden: Garden, best: [Garden], goal: Garden) {
  require every rival: Garden {
    if is_best(puzzle, rival) {
      any layout in best { has_same_hedges(layout, rival) }
    }
  }

  require is_best(puzzle, goal)
    and every layout in best { cuts(garden, goal) <= cuts(garden, layout) }
  claim is_nearest(puzzle, garden, goal)

  prove every rival: Garden {
    every layout in best {
      if is_best(puzzle, rival) and has_same_hedges(layout, rival) {
        changes(garden, goal) <= changes(garden, rival)
      }
    }
  } by {
    // The two are of one size, so the one with fewer cuts has fewer plantings too.
    cuts_balance(garden, goal)
    cuts_balance(garden, rival)
  }
}

proof fn one_change(before: Garden, after: Garden, plot: Plot, goal: Garden) {
  require differ_just_at(before, after, plot)
  claim changes(after, goal)
    == changes(before, goal)
      + if goal.planted.has(plot) == before.planted.has(plot) { 1 } else { -1 }

  // A cut is a planting in reverse.
  if after.planted.has(plot) {
    one_more(before, after, plot, goal)
  } else {
    one_more(after, before, plot, goal)
  }
}

proof fn one_more(fewer: Garden, more: Garden, plot: Plot, goal: Garden) {
  require differ_just_at(fewer, more, plot) and more.planted.has(plot)
  claim changes(more, goal) == changes(fewer, goal) + if goal.planted.has(plot) { -1 } else { 1 }

  prove is_permutation(more.planted, fewer.planted + [plot])

  // The plantings follow from the cuts and the sizes.
  cuts_balance(fewer, goal)
  cuts_balance(more, goal)
}
