// What the gardener advises, given the hedges that a player has planted and their crosses.
import ./fewest { best_layouts, has_same_hedges, is_best, is_island_of }
import ./forecast { Forecast }
import ./garden { Garden }
import ./island { Island, Plot }
import ./puzzle { Puzzle }
import ./silence { Silenced, first_silenced, silences }

part gardener_lemmas

// A hedge is hopeless if, alone with the yews, it silences someone who should ring.
pub type Change = cut_hopeless(Silenced) | cut | plant

pub data Step { plot: Plot, change: Change }

// A best layout has no next step.
pub data Advice { to_cut: Int, to_plant: Int, step: Step? }

spec fn cuts(from: Garden, to: Garden) -> Int {
  from.planted.count(plot => not to.planted.has(plot))
}

spec fn changes(from: Garden, to: Garden) -> Int { cuts(from, to) + cuts(to, from) }

// `goal` is a best layout, and no other takes fewer changes to reach.
spec fn is_nearest(puzzle: Puzzle, garden: Garden, goal: Garden) -> Bool {
  is_best(puzzle, goal) and every rival: Garden {
    if is_best(puzzle, rival) { changes(garden, goal) <= changes(garden, rival) }
  }
}

// The counts are those of a nearest best layout, and the step is one of the changes that one needs.
spec fn is_good(advice: Advice, puzzle: Puzzle, garden: Garden) -> Bool {
  is_counted = any goal: Garden {
    is_nearest(puzzle, garden, goal)
      and advice.to_cut == cuts(garden, goal)
      and advice.to_plant == cuts(goal, garden)
  }

  is_counted and match advice.step {
    none => advice.to_cut + advice.to_plant == 0
    some(step) => any goal: Garden {
      is_nearest(puzzle, garden, goal)
        and goal.planted.has(step.plot) != garden.planted.has(step.plot)
    }
  }
}

// With this hedge, they never ring, whatever else is planted.
spec fn is_hopeless(puzzle: Puzzle, plot: Plot, it: Silenced) -> Bool {
  every layout: Garden {
    every island: Island {
      if layout.ground == puzzle.answer.ground
          and layout.planted.has(plot)
          and is_island_of(island, layout) {
        silences(puzzle, island, it.world, it.who)
      }
    }
  }
}

spec fn is_truthful(step: Step, puzzle: Puzzle, garden: Garden) -> Bool {
  (step.change == :plant) == not garden.planted.has(step.plot)
    and if step.change is :cut_hopeless(it) { is_hopeless(puzzle, step.plot, it) }
}

spec fn avoids(layout: Garden, crosses: [Plot]) -> Bool {
  every plot in layout.planted { not crosses.has(plot) }
}

// Crosses only choose among the nearest best layouts. They may be mistaken, so the count ignores
// them, or following the gardener could take longer than it has to, or never end.
pub fn advise(puzzle: Puzzle, garden: Garden, crosses: [Plot]) -> Advice {
  require garden.ground == puzzle.answer.ground
  claim is_good(result, puzzle, garden)
  claim if result.step is some(step) {
    garden.ground.is_open(step.plot) and is_truthful(step, puzzle, garden)
  }

  // While some nearest best layout has no hedge on a cross, the step leads to one of those.
  claim if result.step is some(step)
      and any goal: Garden { is_nearest(puzzle, garden, goal) and avoids(goal, crosses) } {
    any goal: Garden {
      is_nearest(puzzle, garden, goal)
        and avoids(goal, crosses)
        and goal.planted.has(step.plot) != garden.planted.has(step.plot)
    }
  }

  nearest = nearest_layouts(puzzle, garden)
  goals = least_crossed(nearest, crosses)
  prove every layout in goals { is_nearest(puzzle, garden, layout) }
  prove every rival: Garden {
    if is_nearest(puzzle, garden, rival) and avoids(rival, crosses) {
      any layout in nearest { avoids(layout, crosses) }
    }
  }

  Advice {
    to_cut: count_extra(garden, goals[0]),
    to_plant: count_extra(goals[0], garden),
    step: next_step(puzzle, garden, goals, crosses),
  }
}

fn nearest_layouts(puzzle: Puzzle, garden: Garden) -> List<Garden> {
  claim not result.is_empty() and every layout in result { is_nearest(puzzle, garden, layout) }
  claim every rival: Garden {
    if is_nearest(puzzle, garden, rival) {
      any layout in result { has_same_hedges(layout, rival) }
    }
  }

  // Best layouts are all of one size, so those that need the fewest cuts need the fewest changes.
  best = best_layouts(puzzle)
  goal =
    best.min_by(layout => count_extra(garden, layout)) else panic("the answer is a best layout")
  to_cut = count_extra(garden, goal)
  nearest = best.filter(layout => count_extra(garden, layout) == to_cut)

  prove every layout in nearest { is_nearest(puzzle, garden, layout) } by {
    fewest_cuts_is_nearest(puzzle, garden, best, layout)
  }

  // Any other layout that's as near needs as many cuts, so the filter kept it.
  prove every rival: Garden {
    if is_nearest(puzzle, garden, rival) {
      any layout in best {
        has_same_hedges(layout, rival) and cuts(garden, layout) == to_cut
      }
    }
  }

  nearest
}

fn least_crossed(layouts: [Garden], crosses: [Plot]) -> List<Garden> {
  claim result.is_empty() == layouts.is_empty() and every layout in result { layouts.has(layout) }
  claim if any layout in layouts { avoids(layout, crosses) } {
    every layout in result { avoids(layout, crosses) }
  }

  fewest_crossed = layouts.map(layout => count_crossed(layout, crosses)).min()
  layouts.filter(layout => count_crossed(layout, crosses) == fewest_crossed)
}

fn count_crossed(layout: Garden, crosses: [Plot]) -> Int {
  claim result >= 0 and (result == 0) == avoids(layout, crosses)

  layout.planted.count(plot => crosses.has(plot))
}

// The `goals` are the least crossed of the nearest best layouts. This picks among the changes that
// any of them needs, and crossed-out plots come last.
fn next_step(puzzle: Puzzle, garden: Garden, goals: [Garden], crosses: [Plot]) -> Step? {
  proved require every layout in goals { layout.ground == garden.ground }
  claim if result is none {
    every layout in goals { has_same_hedges(garden, layout) }
  }

  claim if result is some(step) {
    garden.ground.is_open(step.plot) and is_truthful(step, puzzle, garden) and any layout in goals {
      layout.planted.has(step.plot) != garden.planted.has(step.plot)
    }
  }

  plots = garden.ground.open_plots()
    .filter(plot => goals.any(layout => layout.planted.has(plot) != garden.planted.has(plot)))
  plot = try plots.min_by(it => {
    (crosses.has(it), rank(step_at(puzzle, garden, it).change), it.viewer, it.hidden)
  })

  step_at(puzzle, garden, plot)
}

table rank(change: Change) -> Int {
  :cut_hopeless(_) => 1
  :cut             => 2
  :plant           => 3
}

// The hedges that `garden` has, and `other` doesn't.
fn count_extra(garden: Garden, other: Garden) -> Int {
  claim result == cuts(garden, other)

  garden.planted.count(plot => not other.planted.has(plot))
}

fn step_at(puzzle: Puzzle, garden: Garden, plot: Plot) -> Step {
  claim result.plot == plot and is_truthful(result, puzzle, garden)

  if not garden.planted.has(plot) { return Step { plot, change: :plant } }
  alone = Garden(puzzle.answer.ground, [plot]).island()
  silenced = first_silenced(puzzle, alone) else return Step { plot, change: :cut }
  Step { plot, change: :cut_hopeless(silenced) }
}

// Each step takes one off the count, so the first answer says how many steps there will be.
pub proof fn each_step_counts_down(
  puzzle: Puzzle,
  before: Garden,
  first: Advice,
  after: Garden,
  next: Advice,
) {
  require is_good(first, puzzle, before) and is_good(next, puzzle, after)
  require first.step is some(step) and differ_just_at(before, after, step.plot)
  claim next.to_cut + next.to_plant == first.to_cut + first.to_plant - 1

  if first.step is some(step) {
    prove every goal: Garden {
      changes(after, goal)
        == changes(before, goal)
          + if goal.planted.has(step.plot) == before.planted.has(step.plot) { 1 } else { -1 }
    } by {
      one_change(before, after, step.plot, goal)
    }
  }
}

spec fn differ_just_at(a: Garden, b: Garden, plot: Plot) -> Bool {
  every other: Plot {
    (a.planted.has(other) != b.planted.has(other)) == (other == plot)
  }
}

// The count is 0, and the steps end, just when the bells would be right with par hedges.
pub proof fn steps_end_at_a_win(puzzle: Puzzle, garden: Garden, advice: Advice, attempt: Forecast) {
  require garden.ground == puzzle.answer.ground and is_island_of(attempt.island, garden)
  require is_good(advice, puzzle, garden)
  claim (advice.step is none) == (advice.to_cut + advice.to_plant == 0)
  claim (advice.step is none)
    == (garden.planted.size == puzzle.answer.planted.size
      and every world in puzzle.worlds { attempt.bells[world] == puzzle.wanted.bells[world] })

  fewest.best_is_a_win_in_par(puzzle, garden, attempt)
  prove every goal: Garden {
    (changes(garden, goal) == 0) == has_same_hedges(garden, goal)
  }

  prove every goal: Garden {
    if is_best(puzzle, goal) and has_same_hedges(garden, goal) { is_best(puzzle, garden) }
  } by {
    fewest.same_hedges_are_as_good(puzzle, goal, garden, attempt.island)
  }
}

// What the gardener says of a hopeless hedge is true of the bells that the player will hear.
pub proof fn hopeless_means_never(
  puzzle: Puzzle,
  plot: Plot,
  it: Silenced,
  layout: Garden,
  attempt: Forecast,
) {
  require is_hopeless(puzzle, plot, it)
  require layout.ground == puzzle.answer.ground
    and layout.planted.has(plot)
    and is_island_of(attempt.island, layout)
  claim puzzle.worlds.has(it.world) and puzzle.wanted.bells[it.world][it.who] is not none
  claim attempt.bells[it.world][it.who] is none

  forecast.bells_follow_chain_law(attempt, it.world, it.who)
}
