// Slow, plain ways to try every layout, which share no code with the search in fewest.stet.
import ./chain_law { schedule_by_law }
import ./island { Island, Plot, all_plots }
import ./puzzle { Puzzle }

pub fn expect_true_par(puzzle: Puzzle) {
  ground = puzzle.answer.ground
  open = all_plots(ground.population).filter(plot => ground.is_open(plot))
  var island = Island { population: ground.population, hedges: ground.yews }
  expect not can_solve(puzzle, edit island, open, puzzle.par() - 1)
  expect can_solve(puzzle, edit island, puzzle.answer.planted, puzzle.par())
}

// Tries every way to add up to `spare` of the `open` plots.
fn can_solve(puzzle: Puzzle, edit island: Island, open: [Plot], spare: Int) -> Bool {
  if puzzle.worlds.all(world => schedule_by_law(island, world) == puzzle.wanted.bells[world]) {
    return true
  }

  if spare == 0 { return false }
  for i, plot in open {
    island.hedges.push(plot)
    is_solved = can_solve(puzzle, edit island, open[i + 1..], spare - 1)
    _ = island.hedges.pop()
    if is_solved { return true }
  }

  false
}

// The planted hedges of each layout that wins with exactly par, in the order of `all_plots`.
pub fn every_best_layout(puzzle: Puzzle) -> List<List<Plot>> {
  ground = puzzle.answer.ground
  open = all_plots(ground.population).filter(plot => ground.is_open(plot))
  choices(open, puzzle.par()).filter(planted => {
    island = Island { population: ground.population, hedges: ground.yews + planted }
    puzzle.worlds.all(world => schedule_by_law(island, world) == puzzle.wanted.bells[world])
  })
}

fn choices(plots: [Plot], count: Int) -> List<List<Plot>> {
  if count == 0 { return [[]] }
  var found = List<List<Plot>>()
  for i, plot in plots {
    for rest in choices(plots[i + 1..], count - 1) { found.push([plot] + rest) }
  }

  found
}
