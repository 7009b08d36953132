// The hedges that a player has planted, and the ground that limits where they can go.
import ./island { Island, Plot, Population, all_plots }

// Yews can't be cut, and nothing grows on rocks.
pub data Ground { population: Population, yews: List<Plot> = [], rocks: List<Plot> = [] }

pub fn Ground.is_open(self, plot: Plot) -> Bool {
  // This is said without `Plot.fits`, which the garden's claims share with its code.
  claim result
    == (plot.viewer != plot.hidden
      and max(plot.viewer, plot.hidden) < @population
      and every taken in @yews + @rocks { taken != plot })

  plot.fits(@population) and not @yews.has(plot) and not @rocks.has(plot)
}

pub fn Ground.open_plots(self) -> List<Plot> {
  claim every plot: Plot { result.count_of(plot) == Int(@is_open(plot)) }

  all_plots(@population).filter(plot => @is_open(plot))
}

pub type Growth = bare | hedge | yews | rocks

pub type Garden { pub readonly ground: Ground, pub readonly planted: List<Plot> }
  claim every plot in @planted {
    plot.fits(@ground.population) and not @ground.rocks.has(plot) and not @ground.yews.has(plot)
  }
  // No hedge counts twice against par.
  claim every plot: Plot { @planted.count_of(plot) <= 1 }

// Plants those of `plots` that the ground allows.
pub fn Garden.new(take ground: Ground, plots: [Plot]) -> Garden {
  claim result.ground == ground
  claim every plot: Plot {
    result.planted.has(plot) == (plots.has(plot) and ground.is_open(plot))
  }

  var garden = Garden { ground, planted: [] }
  for plot in plots { garden.set(plot, true) }
  garden
}

// Plants or cuts one hedge. That does nothing where the ground isn't open.
pub fn Garden.set(edit self, plot: Plot, is_planted: Bool) {
  claim @ground == old @ground
  claim @planted.has(plot) == (is_planted and @ground.is_open(plot))
  claim every other: Plot {
    other == plot or @planted.has(other) == (old @planted).has(other)
  }

  if not is_planted {
    @planted.retain(other => other != plot)
  } else if @ground.is_open(plot) and not @planted.has(plot) {
    @planted.push(plot)
  }
}

pub fn Garden.growth(self, plot: Plot) -> Growth {
  // The map draws a hedge just where the islanders' sight is blocked.
  claim (result is :hedge | :yews) == (@ground.yews + @planted).has(plot)

  // The player may change a plot just where the ground is open.
  claim if plot.fits(@ground.population) { (result is :bare | :hedge) == @ground.is_open(plot) }

  if @planted.has(plot) { return :hedge }
  if @ground.yews.has(plot) { return :yews }
  if @ground.rocks.has(plot) { :rocks } else { :bare }
}

pub fn Garden.island(self) -> Island {
  claim result.population == @ground.population and result.hedges == @ground.yews + @planted

  Island { population: @ground.population, hedges: @ground.yews + @planted }
}
