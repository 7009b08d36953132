// Puzzles without end. The same weather and seed always give the same one, so it can be shared.
import random { Rng }

import ./fewest { has_true_par, with_fewest_hedges }
import ./garden { Garden, Ground }
import ./island { Plot, Population, World, all_plots, world_limit }
import ./puzzle { Puzzle }

pub table Weather | title: Str | population: Population | rumors: Size | hedges: Size
    | rocks: Size {
  calm   | "Calm seas"   | 5 | 1 | 3 | 6
  choppy | "Choppy seas" | 5 | 2 | 4 | 3
  stormy | "Stormy seas" | 6 | 3 | 5 | 5
}

pub fn discover(weather: Weather, seed: u32) -> Puzzle {
  // Par is never 0, which would be a puzzle with nothing to plant.
  claim result.par() >= 1
  claim has_true_par(result)

  var rng = random.new(seed)
  loop {
    rough = Puzzle(pick_worlds(edit rng, weather), pick_garden(edit rng, weather))
    puzzle = rough.without_spare_hedges()

    // This goes by the trimmed answer and not the true par, since links that have been sent do.
    if puzzle.answer_size() >= weather.hedges - 1 { return with_fewest_hedges(puzzle) }
  }
}

// With more than three pairs of blue eyes, there's little room left to move the bells.
fn pick_worlds(edit rng: Rng, weather: Weather) -> List<World> {
  worlds: List<World> = List.filled_by(world_limit(weather.population) - 1, i => i + 1)
  rng.sample(worlds.filter(world => world.count_ones() <= 3), weather.rumors)
}

// Each hedge hides someone of a higher rank, so there's no loop that would silence the island.
fn pick_garden(edit rng: Rng, weather: Weather) -> Garden {
  population = weather.population
  var ranks = List.filled_by(population, who => who)
  rng.shuffle(edit ranks)

  plots = all_plots(population)
  hedges =
    rng.sample(plots.filter(plot => ranks[plot.viewer] < ranks[plot.hidden]), weather.hedges + 1)
  rocks = rng.sample(plots.filter(plot => not hedges.has(plot)), weather.rocks)
  Garden(Ground { population, yews: hedges[..1], rocks }, hedges[1..])
}
