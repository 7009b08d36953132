// Where things stand on the map, whose center is at (0, 0).
import math { pi, tau }

import ./island { Islander, Plot, Population }

pub const map_size = 760.0

const ring_radius = 250.0

// A hedge is an arc round its viewer. It's close enough to them that it never touches a line of
// sight between two others.
const hedge_distance = 89.0

// How far an islander's figure reaches from their spot. A tap within this is on them.
pub const figure_reach = 67.0

// Each of a cross's four arms runs this far across, and as far up or down. It's this thick with its
// pale edge. views/crosses.stet draws by these, and `is_on_cross` tests by them.
pub const cross_arm = 11
pub const cross_thickness = 12

pub data Point { x: F64, y: F64 }

pub const center = Point { x: 0.0, y: 0.0 }

pub fn Point.toward(self, angle: F64, distance: F64) -> Point {
  Point { x: @x + angle.cos() * distance, y: @y + angle.sin() * distance }
}

pub fn Point.angle_to(self, other: Point) -> F64 { (other.y - @y).atan2(other.x - @x) }

pub fn Point.distance_to(self, other: Point) -> F64 { (other.x - @x).hypot(other.y - @y) }

// The point as an SVG path or transform has it.
pub fn Point.svg(self) -> Text { "{@x.to_fixed(1)} {@y.to_fixed(1)}" }

// The direction of an islander from the center.
pub fn bearing(population: Population, who: Islander) -> F64 {
  // Two or four stand on the diagonals, which leaves room beside them for what they say.
  first = if population is 2 | 4 { -0.75 * pi } else { -0.5 * pi }
  first + tau * F64(who) / F64(population)
}

pub fn spot(population: Population, who: Islander) -> Point {
  center.toward(bearing(population, who), ring_radius)
}

// Where an islander's words go, from their spot: above or below, whichever is clear of their plots.
pub fn speech_offset(population: Population, who: Islander) -> Point {
  outward = bearing(population, who)
  Point { x: outward.cos() * 64.0, y: if outward.sin() < 0.0 { -88.0 } else { 88.0 } }
}

// The direction in which a plot's viewer looks across it.
pub fn heading(population: Population, plot: Plot) -> F64 {
  spot(population, plot.viewer).angle_to(spot(population, plot.hidden))
}

// The angle that a plot covers, as its viewer sees it.
fn plot_angle(population: Population) -> F64 { pi / F64(max(population, 4)) }

// A point on a plot's arc, where `along` goes from -0.5 at one end to 0.5 at the other.
pub fn on_plot(population: Population, plot: Plot, along: F64) -> Point {
  angle = heading(population, plot) + along * plot_angle(population)
  spot(population, plot.viewer).toward(angle, hedge_distance)
}

// A cross is on the plot's far edge, which leaves an arrowhead's tip in view.
pub fn cross_spot(population: Population, plot: Plot) -> Point {
  on_plot(population, plot, 0.0).toward(heading(population, plot), 7.0)
}

pub fn is_on_cross(population: Population, plot: Plot, point: Point) -> Bool {
  middle = cross_spot(population, plot)
  (x, y) = ((point.x - middle.x).abs(), (point.y - middle.y).abs())
  along_arm = min((x + y) / 2.0, F64(cross_arm))
  (x - along_arm).hypot(y - along_arm) <= F64(cross_thickness) / 2.0
}

pub fn islander_at(population: Population, point: Point) -> Islander? {
  for who in 0..population {
    if point.distance_to(spot(population, who)) < figure_reach { return who }
  }

  none
}
