import ./garden { Ground }
import ./island { Plot }

fn garden_of_three(viewer: Islander, hidden: Islander) -> Garden {
  Garden(Ground { population: 3 }, [Plot { viewer, hidden }])
}

test "any hedges that give the wanted bells solve a puzzle" {
  puzzle = Puzzle([0b011], garden_of_three(0, 2))
  expect puzzle.wanted.bells[0b011] == [3, 3, none]
  expect puzzle.is_solved_by(garden_of_three(0, 2))
  expect puzzle.is_solved_by(garden_of_three(1, 2))
  expect not puzzle.is_solved_by(garden_of_three(2, 0))
}

test "the bells have to be right in each of a puzzle's worlds" {
  puzzle = Puzzle([0b011, 0b001], garden_of_three(0, 2))
  attempt = Forecast(garden_of_three(1, 2).island())
  expect puzzle.first_miss(attempt) == Miss { world: 0b001, who: 0, wanted: 2, heard: 1 }
}
