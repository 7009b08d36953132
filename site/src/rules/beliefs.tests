import ./island { Island, Plot }

test "a silent evening rules out the world in which someone would have rung" {
  forecast = Forecast(Island { population: 2, hedges: [] })
  expect beliefs_of(forecast, 0b11, 0, 1) == Beliefs { possible: [0b10, 0b11], ruled_out: [] }

  silence = RuledOut { world: 0b10, clue: Clue { evening: 1, ringer: 1, did_ring: false } }
  expect beliefs_of(forecast, 0b11, 0, 2) == Beliefs { possible: [0b11], ruled_out: [silence] }
}

test "a bell rules out the world in which it would have come later" {
  forecast = Forecast(Island { population: 2, hedges: [] })
  bell = RuledOut { world: 0b11, clue: Clue { evening: 1, ringer: 0, did_ring: true } }
  expect beliefs_of(forecast, 0b01, 1, 2) == Beliefs { possible: [0b01], ruled_out: [bell] }
}

test "someone who sees nobody believes in every world but the one with no blue eyes" {
  hedges = List.filled_by(5, i => Plot { viewer: 0, hidden: i + 1 })
  beliefs = beliefs_of(Forecast(Island { population: 6, hedges }), 0b000010, 0, 1)
  expect beliefs.with_eyes(0, :blue).size == 32
  expect beliefs.with_eyes(0, :brown).size == 31
}

test "the reason given is the earliest one" {
  heard: List<Int?> = [3, 2, none]
  expected: List<Int?> = [4, none, 3]
  expect first_clue(heard, expected, 5) == Clue { evening: 2, ringer: 1, did_ring: true }
  expect first_clue(expected, heard, 5) == Clue { evening: 2, ringer: 1, did_ring: false }
  expect first_clue(heard, expected, 2) is none
}
