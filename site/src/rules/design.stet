// A design is the people, eyes and hedges that a player has chosen. Their own island has one, and a
// gift is one that they've sent. It's sent as a number, so the friend can't read the answer off it.
import ./fewest { has_true_par, with_fewest_hedges }
import ./forecast { Forecast }
import ./garden { Garden, Ground }
import ./island { Islander, Plot, Population, World, all_plots, eye_color, world_limit }
import ./puzzle { Puzzle }
import ./tracing

pub data Design { population: Population, world: World, hedges: List<Plot> }
  where world < world_limit(population)

pub fn Design.garden(self) -> Garden {
  // An island opens, and is sent, with all of its hedges and no others.
  claim result.ground == Ground { population: @population }
  claim every plot: Plot {
    result.planted.has(plot) == (@hedges.has(plot) and plot.fits(@population))
  }

  Garden(Ground { population: @population }, @hedges)
}

pub fn Design.puzzle(self) -> Puzzle {
  // The friend is asked for the bells that the sender saw, on ground that's all open.
  claim result.worlds == [@world] and result.answer.ground == Ground { population: @population }
  claim result.wanted.bells[@world] == Forecast(@garden().island()).bells[@world]
  claim has_true_par(result)

  with_fewest_hedges(Puzzle([@world], @garden()).without_spare_hedges())
}

// Whether its hedges change the bells. If they don't, it would make a gift with nothing to solve.
pub fn Design.needs_planting(self) -> Bool {
  bare = Garden(Ground { population: @population }, [])
  tracing.schedule(@garden().island(), @world) != tracing.schedule(bare.island(), @world)
}

// Newcomers have brown eyes. If the last of the blue-eyed leaves, the first islander's turn blue.
pub fn Design.resized(self, population: Population) -> Design {
  claim result.population == population
  claim every plot: Plot {
    result.hedges.has(plot) == (@hedges.has(plot) and plot.fits(population))
  }

  spec has_blue = any who in 0..min(population, @population) { eye_color(@world, who) == :blue }
  claim every who in 0..population {
    stays_blue = who < @population and eye_color(@world, who) == :blue
    (eye_color(result.world, who) == :blue) == if has_blue { stays_blue } else { who == 0 }
  }

  Design {
    population,
    world: max(@world % world_limit(population), 1),
    hedges: @hedges.filter(plot => plot.fits(population)),
  }
}

// Returns none if that would leave nobody with blue eyes.
pub fn Design.with_eyes_changed(self, who: Islander) -> Design? {
  require who < @population
  claim (result is none)
    == every other in 0..@population { (eye_color(@world, other) == :blue) == (other == who) }
  claim if result is some(changed) {
    changed.population == @population
      and changed.hedges == @hedges
      and every other in 0..@population {
        (eye_color(changed.world, other) != eye_color(@world, other)) == (other == who)
      }
  }

  Design { ..self, world: try World.of(@world ^ (1 << who)) }
}

// From the lowest bit up, a code has 3 bits of population, 6 of eyes, and one for each plot.
spec fn stands_for(code: Int, design: Design) -> Bool {
  plots = all_plots(design.population)
  code >= 0
    and (code & 0b111) == design.population
    and ((code >> 3) & 0b111111) == design.world
    and (code >> (9 + plots.size)) == 0
    and every i, plot in plots { is_set(code, 9 + i) == design.hedges.has(plot) }
}

spec fn is_set(code: Int, at: Int) -> Bool { at >= 0 and ((code >> at) & 1) == 1 }

pub fn Design.code(self) -> Int {
  claim stands_for(result, self)

  var code = @population | (@world << 3)
  plots = all_plots(@population)
  for i, plot in plots {
    invariant 0 <= code < 1 << 39
      and (code >> (9 + i)) == 0
      and (code & 511) == (@population | (@world << 3))

    proof bit_is_added(code, 9 + i)
    if @hedges.has(plot) { code |= 1 << (9 + i) }
  }

  code
}

pub fn Design.from_code(code: Int) -> Design? {
  claim if result is some(design) {
    stands_for(code, design) and every plot in design.hedges { plot.fits(design.population) }
  }

  claim every design: Design {
    if stands_for(code, design) { result is not none }
  }

  population = try Population.of(code & 0b111)
  world = try World.of((code >> 3) & 0b111111)
  plots = all_plots(population)
  if world >= world_limit(population) or (code >> (9 + plots.size)) != 0 { return none }

  var hedges = List<Plot>()
  for i, plot in plots {
    invariant every hedge in hedges { plots[..i].has(hedge) }

    prove not plots[..i].has(plot)
    if ((code >> (9 + i)) & 1) == 1 { hedges.push(plot) }
  }

  prove every plot in hedges { plots.has(plot) and plot.fits(population) }
  Design { population, world, hedges }
}

// A link, or a saved island, keeps the people, their eyes and every hedge.
pub proof fn code_reads_back(sent: Design) {
  claim Design.from_code(sent.code()) is some(received)
    and received.population == sent.population
    and received.world == sent.world
    and every plot: Plot {
      received.hedges.has(plot) == (sent.hedges.has(plot) and plot.fits(sent.population))
    }
}

// One step of `Design.code`. The largest code has 9 + 30 bits.
proof fn bit_is_added(code: Int, at: Int) {
  require 0 <= code < 1 << 39 and 9 <= at < 39 and (code >> at) == 0

  spec next = code | (1 << at)
  claim 0 <= next < 1 << 39 and (next & 511) == (code & 511)
  claim (next >> (at + 1)) == 0 and (code >> (at + 1)) == 0
  claim is_set(next, at) and not is_set(code, at)
  claim every lower in 0..39 { lower == at or is_set(next, lower) == is_set(code, lower) }
}
