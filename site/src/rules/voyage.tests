import ./chain_law { schedule_by_law }
import ./every_layout { expect_true_par }

test "a discovered puzzle needs planting, has bells, and has an answer that works" {
  expect_fair(each(Weather.calm, Weather.choppy, Weather.stormy), u32(each(0..20)))
}

test "any seed's puzzle needs planting, has bells, and has an answer that works" (
  weather: Weather,
  seed: u32,
) {
  expect_fair(weather, seed)
}

fn expect_fair(weather: Weather, seed: u32) {
  puzzle = discover(weather, seed)
  expect Set.of(puzzle.worlds).size == weather.rumors
  expect not puzzle.is_solved_by(Garden(puzzle.answer.ground, []))
  for world in puzzle.worlds {
    expect puzzle.wanted.bells[world] == schedule_by_law(puzzle.answer.island(), world)
    expect puzzle.wanted.bells[world].any(bell => bell is not none)
  }
}

test "no layout wins with fewer hedges than par" {
  set_time_limit(120s)
  expect_true_par(discover(each(Weather.calm, Weather.choppy, Weather.stormy), u32(each(0..20))))
}

test "a seed decides the puzzle" {
  expect discover(:choppy, 7) == discover(:choppy, 7)
  expect discover(:choppy, 7) != discover(:choppy, 8)
}
