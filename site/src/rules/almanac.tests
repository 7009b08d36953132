import ./cast { name_of }
import ./chain_law { schedule_by_law }
import ./every_layout { expect_true_par }
import ./island { Island, Plot, all_plots }

test "each level's answer can be planted in full, and solves it" {
  level = levels[each(0..levels.size)]
  puzzle = level.puzzle()
  expect puzzle.par() == level.par()
  expect puzzle.is_solved_by(puzzle.answer)
}

test "each level has the rocks and yews that are written down, and no plot has both" {
  level = levels[each(0..levels.size)]
  ground = level.puzzle().answer.ground
  for plot in all_plots(level.population) {
    word = name_of(plot.viewer).first_bytes(1) + name_of(plot.hidden).first_bytes(1)
    expect ground.rocks.has(plot) == level.rocks.contains(word)
    expect ground.yews.has(plot) == level.yews.contains(word)
    expect not (ground.rocks.has(plot) and ground.yews.has(plot))
  }
}

test "no level can be solved in fewer hedges than its par" {
  set_time_limit(120s)
  expect_true_par(levels[each(0..levels.size)].puzzle())
}

// Progress is saved by title.
expect Set.of(levels.map(level => level.title)).size == levels.size

test "the second lesson says who to hide someone from, since not every ringer will do" {
  level = levels[1]
  for (viewer, adas_bell) in [(1, none), (2, some(2))] {
    island = Island { population: level.population, hedges: [Plot { viewer, hidden: 0 }] }
    bells = schedule_by_law(island, level.puzzle().worlds[0])
    expect bells[viewer] is not none and bells[0] == adas_bell
  }

  expect level.lesson.contains("blue eyes")
}
