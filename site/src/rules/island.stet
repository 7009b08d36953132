// Who lives on an island, what eyes they might have, and who can see whom.
import json { Json }

pub type Population = Int where 2 <= it <= 6

// Islanders are numbered clockwise around the green.
pub type Islander = Int where 0 <= it < 6

// One way that everyone's eyes could be, with a bit set for each blue-eyed islander. There's no
// world 0, since everyone knows that at least one of them has blue eyes.
pub type World = Int where 1 <= it < 64

pub type Color = blue | brown

// A place for a hedge. It's in front of `viewer`, and a hedge there blocks only their view of
// `hidden`, who can still see them.
pub data Plot { viewer: Islander, hidden: Islander }
pub Plot is Json

pub data Island { population: Population, hedges: List<Plot> }

// The worlds that are possible for this many islanders are `1..world_limit(population)`.
pub table world_limit(population: Population) -> Int {
  2    => 4
  3    => 8
  4    => 16
  5    => 32
  else => 64
}

pub fn eye_color(world: World, who: Islander) -> Color {
  if ((world >> who) & 1) == 1 { :blue } else { :brown }
}

// In every world that's considered, one of the island's own people has blue eyes.
pub proof fn someone_has_blue_eyes(population: Population, world: World) {
  require world < world_limit(population)
  claim any who in 0..population { eye_color(world, who) == :blue }
}

// No way that the eyes could be is overlooked.
pub proof fn every_coloring_is_a_world(population: Population, colors: [Color]) {
  require colors.size == population and colors.has(:blue)
  claim any world in 1..world_limit(population) {
    every who in 0..population { eye_color(world, who) == colors[who] }
  }

  found = bit(colors, 0)
    + 2 * bit(colors, 1)
    + 4 * bit(colors, 2)
    + 8 * bit(colors, 3)
    + 16 * bit(colors, 4)
    + 32 * bit(colors, 5)
  prove every who in 0..population { eye_color(found, who) == colors[who] }
}

spec fn bit(colors: [Color], who: Int) -> Int {
  if colors.get(who) == :blue { 1 } else { 0 }
}

pub fn Plot.fits(self, population: Population) -> Bool {
  @viewer != @hidden and @viewer < population and @hidden < population
}

pub fn all_plots(population: Population) -> List<Plot> {
  // The map has one control for each plot, so any answer can be planted.
  claim every plot: Plot { result.count_of(plot) == Int(plot.fits(population)) }
  claim result.size == population * (population - 1)

  var plots = List<Plot>()
  for viewer in 0..population {
    for hidden in 0..population {
      if viewer != hidden { plots.push(Plot { viewer, hidden }) }
    }
  }

  plots
}

pub fn Island.sees(self, viewer: Islander, other: Islander) -> Bool {
  // A hedge works one way.
  claim result
    == (viewer != other
      and every hedge in @hedges { hedge.viewer != viewer or hedge.hidden != other })

  viewer != other and not @hedges.has(Plot { viewer, hidden: other })
}

// Whether all the eyes that `viewer` can see are the same in both worlds.
pub fn Island.looks_alike(self, viewer: Islander, a: World, b: World) -> Bool {
  claim result == every other in 0..@population {
    is_hedged = any hedge in @hedges { hedge.viewer == viewer and hedge.hidden == other }
    if other != viewer and not is_hedged { eye_color(a, other) == eye_color(b, other) }
  }

  for other in 0..@population {
    if eye_color(a, other) != eye_color(b, other) and @sees(viewer, other) { return false }
  }

  true
}
