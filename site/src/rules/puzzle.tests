import ./chain_law { schedule_by_law }
import ./garden { Ground }
import ./island { Island, Plot }

fn garden_of_three(viewer: Islander, hidden: Islander) -> Garden {
  Garden(Ground { population: 3 }, [Plot { viewer, hidden }])
}

test "any hedges that give the wanted bells solve a puzzle" {
  puzzle = Puzzle([0b011], garden_of_three(0, 2))
  expect puzzle.wanted.bells[0b011] == [3, 3, none]
  expect puzzle.is_solved_by(garden_of_three(0, 2))
  expect puzzle.is_solved_by(garden_of_three(1, 2))
  expect not puzzle.is_solved_by(garden_of_three(2, 0))
}

test "the bells have to be right in each of a puzzle's worlds" {
  puzzle = Puzzle([0b011, 0b001], garden_of_three(0, 2))
  attempt = Forecast(garden_of_three(1, 2).island())
  expect puzzle.first_miss(attempt) == Miss { world: 0b001, who: 0, wanted: 2, heard: 1 }
}

test "trimming leaves no hedge that could be cut" (world: World, plots: List<Plot>) {
  set_time_limit(120s)

  // Random hedges usually make a loop, so they're tried without any too.
  hedges = if each(true, false) { plots } else { plots.filter(it => it.viewer < it.hidden) }
  puzzle = Puzzle([world], Garden(Ground { population: 6 }, hedges)).without_spare_hedges()
  for plot in puzzle.answer.planted {
    fewer = Island { population: 6, hedges: puzzle.answer.planted.filter(it => it != plot) }
    expect schedule_by_law(fewer, world) != puzzle.wanted.bells[world]
  }
}
