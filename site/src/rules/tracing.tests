import ./forecast { Forecast }
import ./island { Plot, Population, world_limit }

test "tracing gives the forecast's bells" (population: Population, plots: List<Plot>) {
  set_time_limit(120s)

  // Random hedges usually make a loop, so they're tried without any too.
  hedges = if each(true, false) { plots } else { plots.filter(it => it.viewer < it.hidden) }
  forecast = Forecast(Island { population, hedges })
  for world in 1..world_limit(population) {
    expect schedule(forecast.island, world) == forecast.bells[world]
  }
}
