// What the gardener advises, given the hedges that a player has planted.
import ./fewest { best_layouts, is_best }
import ./garden { Garden }
import ./island { Island, Plot, all_plots }
import ./puzzle { Puzzle }
import ./silence { Silenced, first_silenced }

// A hedge is hopeless if, alone with the yews, it silences someone who should ring.
pub type Change = cut_hopeless(Silenced) | cut | plant

pub data Step { plot: Plot, change: Change }

// A best layout has no next step.
pub data Advice { to_cut: Int, to_plant: Int, step: Step? }

pub fn advise(puzzle: Puzzle, garden: Garden) -> Advice {
  require garden.ground == puzzle.answer.ground

  // Best layouts are all of one size, so those that need the fewest cuts need the fewest changes.
  best = best_layouts(puzzle)
  goal =
    best.min_by(layout => count_extra(garden, layout)) else panic("the answer is a best layout")
  to_cut = count_extra(garden, goal)
  nearest = best.filter(layout => count_extra(garden, layout) == to_cut)

  steps = all_plots(garden.ground.population)
    .filter(plot => nearest.any(layout => layout.planted.has(plot) != garden.planted.has(plot)))
    .map(plot => Step { plot, change: change_at(puzzle, garden, plot) })
  step = steps.min_by(it => (rank(it.change), it.plot.viewer, it.plot.hidden))
  Advice { to_cut, to_plant: count_extra(goal, garden), step }
}

table rank(change: Change) -> Int {
  :cut_hopeless(_) => 1
  :cut             => 2
  :plant           => 3
}

// The hedges that `garden` has, and `other` doesn't.
fn count_extra(garden: Garden, other: Garden) -> Int {
  garden.planted.count(plot => not other.planted.has(plot))
}

fn change_at(puzzle: Puzzle, garden: Garden, plot: Plot) -> Change {
  if not garden.planted.has(plot) { return :plant }
  alone = Garden(puzzle.answer.ground, [plot]).island()
  if first_silenced(puzzle, alone) is some(silenced) { :cut_hopeless(silenced) } else { :cut }
}
