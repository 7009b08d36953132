import random

import ./almanac { levels }
import ./any_puzzle { draw_rough_puzzle }
import ./every_layout { every_best_layout, expect_true_par }
import ./garden { Ground }

fn plots(pairs: [(Int, Int)]) -> List<Plot> {
  pairs.map(((viewer, hidden)) => Plot { viewer, hidden })
}

test "a loop of six hedges, none of which is spare, gives way to a loop of two" {
  ring = plots([(0, 1), (1, 2), (2, 3), (3, 4), (4, 5), (5, 0)])
  puzzle = Puzzle([0b100000], Garden(Ground { population: 6 }, ring)).without_spare_hedges()
  expect puzzle.answer_size() == 6 and with_fewest_hedges(puzzle).par() == 2
}

test "the search uses yews, and goes round rocks" {
  ring = plots([(0, 1), (1, 2), (2, 0)])
  (ground, par) = each(
    (Ground { population: 3, yews: plots([(1, 0)]) }, 1),
    (Ground { population: 3, rocks: plots([(1, 0), (0, 2), (2, 1)]) }, 3),
  )

  expect with_fewest_hedges(Puzzle([0b001], Garden(ground, ring))).par() == par
}

test "on any ground, with any rumors, the search agrees with trying every layout" (seed: u32) {
  set_time_limit(120s)
  var rng = random.new(seed)
  rough = draw_rough_puzzle(edit rng)
  puzzle = with_fewest_hedges(rough)
  expect rough.is_solved_by(puzzle.answer)
  if puzzle.par() > 0 { expect_true_par(puzzle) }
  expect best_layouts(puzzle).map(layout => layout.planted) == every_best_layout(puzzle)
}

test "the search lists every best layout of each level" {
  set_time_limit(120s)
  puzzle = levels[each(0..levels.size)].puzzle()
  expect best_layouts(puzzle).map(layout => layout.planted) == every_best_layout(puzzle)
}

// Any tree of hedges that grows from Fay will do, and six people make 6^4 of those.
test "the last bell of six has 1,296 best layouts" {
  row = plots([(5, 0), (0, 1), (1, 2), (2, 3), (3, 4)])
  expect best_layouts(Puzzle([0b100000], Garden(Ground { population: 6 }, row))).size == 1296
}
