// What a press on the map is for. A tap goes by what's drawn under it, since that's what the player
// aimed at. A stroke goes by the plots' middles, so its plots don't depend on what grows on them.
import ./island { Islander, Plot, Population, all_plots }
import ./layout { Point, islander_at, on_plot }

// How far from the middle of a plot the pointer can be, and still touch it.
const plot_reach = 30.0

pub type Target = plot(Plot) | islander(Islander)

// What's at one point of the map. A yew can reach into an islander's circle, so it may be both.
pub data Hit { point: Point, islander: Islander?, tap_plot: Plot? }

// `drawn_plot` has the drawing that's on top there. A tap on no drawing goes as a stroke would.
pub fn Hit.new(population: Population, point: Point, drawn_plot: Plot?) -> Hit {
  Hit {
    point,
    islander: islander_at(population, point),
    tap_plot: drawn_plot else stroke_plot_at(population, point),
  }
}

// The plot comes first, since in an islander's circle there's one only where its drawing shows.
pub fn Hit.tap_target(self) -> Target? {
  if @tap_plot is some(plot) { :plot(plot) } else { :islander(try @islander) }
}

// The plot whose middle is nearest, if any is within reach and the point isn't on an islander.
pub fn stroke_plot_at(population: Population, point: Point) -> Plot? {
  if islander_at(population, point) is not none { return none }
  var nearest: Plot? = none, reach = plot_reach
  for plot in all_plots(population) {
    distance = point.distance_to(on_plot(population, plot, 0.0))
    if distance < reach { (nearest, reach) = (plot, distance) }
  }

  nearest
}
