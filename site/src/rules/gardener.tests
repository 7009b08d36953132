import random { Rng }

import ./almanac { levels }
import ./any_puzzle { draw_rough_puzzle }
import ./chain_law { schedule_by_law }
import ./every_layout { every_best_layout }
import ./fewest { with_fewest_hedges }
import ./island { all_plots }
import ./place { Place }

fn toggled(planted: [Plot], plot: Plot) -> List<Plot> {
  if planted.has(plot) { planted.filter(other => other != plot) } else { planted + [plot] }
}

fn changes_to(layout: [Plot], planted: [Plot]) -> Int {
  all_plots(6).count(plot => layout.has(plot) != planted.has(plot))
}

// The changes that come one nearer than `distance` to any of `layouts`.
fn useful_changes(layouts: [List<Plot>], planted: [Plot], distance: Int) -> List<Plot> {
  all_plots(6).filter(plot => {
    layouts.map(layout => changes_to(layout, toggled(planted, plot))).min() == distance - 1
  })
}

// The README's words, done slowly: it tries each change, and sees whether that's one nearer. It
// allows as few crossed-out plots in a layout as it can.
fn plain_advice(puzzle: Puzzle, best: [List<Plot>], planted: [Plot], crosses: [Plot]) -> Advice {
  goal = best.min_by(layout => changes_to(layout, planted)) else panic("no layout wins in par")
  distance = changes_to(goal, planted)
  var useful = List<Plot>()
  for allowed in 0..=puzzle.par() {
    layouts = best.filter(layout => crosses.count(plot => layout.has(plot)) <= allowed)
    useful = useful_changes(layouts, planted, distance)
    if not useful.is_empty() { break }
  }

  cuts = useful.filter(plot => planted.has(plot))
  steps = cuts.filter_map(plot => plain_hopeless_cut(puzzle, plot))
    + cuts.map(plot => Step { plot, change: :cut })
    + useful.filter(plot => not crosses.has(plot)).map(plot => Step { plot, change: :plant })
    + useful.map(plot => Step { plot, change: :plant })
  to_cut = planted.count(plot => not goal.has(plot))
  Advice { to_cut, to_plant: distance - to_cut, step: steps.first() }
}

fn plain_hopeless_cut(puzzle: Puzzle, plot: Plot) -> Step? {
  ground = puzzle.answer.ground
  island = Island { population: ground.population, hedges: ground.yews + [plot] }
  for world in puzzle.worlds {
    for who, wanted in puzzle.wanted.bells[world] {
      if wanted is not none and schedule_by_law(island, world)[who] is none {
        return Step { plot, change: :cut_hopeless(Silenced { world, who }) }
      }
    }
  }

  none
}

// Follows the gardener from bare ground, from full ground, and from some layouts in between. It
// does each with no crosses, and again with some of the bare plots crossed out.
fn expect_good_advice(puzzle: Puzzle, edit rng: Rng) {
  (ground, best) = (puzzle.answer.ground, every_best_layout(puzzle))
  open = ground.open_plots()
  for size in [0, 1, 2, 3, 4, 6, open.size] {
    garden = Garden(ground, rng.sample(open, min(size, open.size)))
    bare = open.filter(plot => not garden.planted.has(plot))
    expect_way_to_win(puzzle, best, garden, [])
    if not bare.is_empty() {
      expect_way_to_win(puzzle, best, garden, rng.sample(bare, rng.between(1, bare.size)))
    }
  }
}

fn expect_way_to_win(puzzle: Puzzle, best: [List<Plot>], start: Garden, crosses: [Plot]) {
  first = advise(puzzle, start, crosses)
  var garden = start, changes = 0
  loop {
    left = crosses.filter(plot => not garden.planted.has(plot))
    advice = advise(puzzle, garden, left)
    expect advice == plain_advice(puzzle, best, garden.planted, left)
    step = advice.step else break
    if step.change is :cut_hopeless(silenced) {
      expect Forecast(garden.island()).bells[silenced.world][silenced.who] is none
    }

    if left.has(step.plot) {
      expect useful_changes(best, garden.planted, advice.to_plant).all(plot => left.has(plot))
    }

    garden.set(step.plot, step.change == :plant)
    changes += 1
  }

  expect changes == first.to_cut + first.to_plant
  expect puzzle.is_solved_by(garden) and garden.planted.size == puzzle.par()
}

test "on each level, the gardener agrees with a plain model all the way to a best layout" {
  set_time_limit(120s)
  number = each(0..levels.size)
  var rng = random.new(number)
  expect_good_advice(levels[number].puzzle(), edit rng)
}

test "the gardener agrees with a plain model on generated puzzles and gifts, even the largest" {
  set_time_limit(120s)
  slug = each("calm-7", "choppy-9", "stormy-7", "stormy-201", "gift-12811", "gift-279241048326")
  var rng = random.new(slug.size)
  expect_good_advice(Place.read(slug)?.puzzle() else panic("that's no puzzle"), edit rng)
}

test "the gardener agrees with a plain model on any ground, with any rumors" (seed: u32) {
  set_time_limit(120s)
  var rng = random.new(seed)
  rough = draw_rough_puzzle(edit rng)
  expect_good_advice(with_fewest_hedges(rough), edit rng)
}
