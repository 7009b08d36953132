import ./chain_law { schedule_by_law }
import ./island { Plot, Population, all_plots }

// A schedule as one character for each islander, with a dash for never.
fn bells(population: Population, world: World, hedges: [(Islander, Islander)]) -> Text {
  island = Island { population, hedges: hedges.map(((viewer, hidden)) => Plot { viewer, hidden }) }
  Forecast(island).bells[world].map(bell => bell.map(evening => "{evening}") else "-").join("")
}

test "with no hedges, n blue-eyed islanders ring on evening n, and the rest on the next" {
  expect bells(2, 0b01, []) == "12"
  expect bells(4, 0b0110, []) == "3223"
  expect bells(6, 0b011111, []) == "555556"
  expect bells(6, 0b111111, []) == "666666"
}

test "an evening's ringers are those who ring just then" {
  forecast = Forecast(Island { population: 4, hedges: [] })
  expect forecast.ringers(0b0110, 1).is_empty()
  expect forecast.ringers(0b0110, 3) == [0, 3]
}

test "a hedge works one way" {
  expect bells(2, 0b01, [(0, 1)]) == "2-"
  expect bells(2, 0b01, [(1, 0)]) == "12"
  expect bells(2, 0b01, [(0, 1), (1, 0)]) == "--"
}

test "a chain of hedges can put off the only bell until the sixth evening" {
  expect bells(6, 0b000001, [(0, 1), (1, 2), (2, 3), (3, 4), (4, 5)]) == "6-----"
}

test "nobody rings when nobody can see" {
  expect bells(6, 0b010101, all_plots(6).map(plot => (plot.viewer, plot.hidden))) == "------"
}

fn expect_law(island: Island) {
  forecast = Forecast(island)
  for world in 1..world_limit(island.population) {
    expect forecast.bells[world] == schedule_by_law(island, world)
  }
}

test "every island of up to four follows the chain law" {
  set_time_limit(120s)
  population = each(2, 3, 4)
  plots = all_plots(population)
  for chosen in 0..2.pow(plots.size) {
    var hedges = List<Plot>()
    for i, plot in plots {
      if ((chosen >> i) & 1) == 1 { hedges.push(plot) }
    }

    expect_law(Island { population, hedges })
  }
}

test "any island follows the chain law" (population: Population, plots: List<Plot>) {
  expect_law(Island { population, hedges: plots.filter(plot => plot.fits(population)) })
}

// Random hedges usually make a loop, which silences everyone. These can't.
test "a full island with no loops follows the chain law" (plots: List<Plot>) {
  expect_law(Island { population: 6, hedges: plots.filter(plot => plot.viewer < plot.hidden) })
}
