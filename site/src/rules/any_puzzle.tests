// Draws small puzzles at random, for the tests that compare with trying every layout.
import random { Rng }

import ./garden { Garden, Ground }
import ./island { World, all_plots }
import ./puzzle { Puzzle }

// It has three or four islanders, up to three rumors, and up to three plots of yews or rocks. Its
// answer may have more hedges than it needs.
pub fn draw_rough_puzzle(edit rng: Rng) -> Puzzle {
  population = rng.between(3, 4)
  var shuffled = all_plots(population)
  rng.shuffle(edit shuffled)
  yew_count = rng.below(3)
  ground = Ground {
    population,
    yews: shuffled[..yew_count],
    rocks: shuffled[yew_count..rng.between(yew_count, 3)],
  }

  worlds: List<World> =
    List.filled_by(rng.between(1, 3), _ => rng.between(1, 2.pow(population) - 1))
  Puzzle(worlds, Garden(ground, shuffled[3..rng.between(3, 6)]))
}
