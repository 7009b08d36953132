// One press of the pointer on the map, from when it goes down until it's let go. It only collects
// plots, and changes no garden until it's applied, so one that's interrupted can simply be dropped.
import ./garden { Garden, Ground }
import ./island { Islander, Plot }
import ./layout { Point, islander_at, plot_at }

// A fast pointer jumps, so the way between two of its positions is tried at this spacing.
const step_length = 5.0

// A press that strays no farther than this is a tap.
const tap_slack = 18.0

pub type Stroke {
  ground: Ground,
  pub readonly trail: List<Point>,
  // The islander on whom it began. Then it touches only their plots.
  pub readonly owner: Islander?,
  crossed: List<Plot> = [],
}

pub fn Stroke.new(take ground: Ground, start: Point) -> Stroke {
  var stroke = Stroke { owner: islander_at(ground.population, start), ground, trail: [start] }
  stroke.touch(start)
  stroke
}

pub fn Stroke.extend(edit self, to: Point) {
  from = @trail[@trail.size - 1]
  steps = (from.distance_to(to) / step_length).to_int_clamped(0, 1000)
  for step in 1..=steps {
    @touch(from.toward(from.angle_to(to), F64(step) * step_length))
  }

  @touch(to)
  @trail.push(to)
}

fn Stroke.touch(edit self, point: Point) {
  plot = plot_at(@ground.population, point) else return
  if @owner is some(owner) and owner != plot.viewer { return }
  if @ground.is_open(plot) and not @crossed.has(plot) { @crossed.push(plot) }
}

pub fn Stroke.is_tap(self) -> Bool {
  @trail.all(point => point.distance_to(@trail[0]) <= tap_slack)
}

pub fn Stroke.tapped_plot(self) -> Plot? {
  if @is_tap() { plot_at(@ground.population, @trail[0]) } else { none }
}

fn Stroke.plots(self) -> List<Plot> {
  // A line from the edge of a figure may cross the wrong plot or none, so whom it ends on decides.
  if @owner is some(viewer)
      and islander_at(@ground.population, @trail[@trail.size - 1]) is some(hidden)
      and hidden != viewer {
    return [Plot { viewer, hidden }]
  }

  if @tapped_plot() is some(plot) { return [plot] }
  if @is_tap() { [] } else { @crossed }
}

// A stroke that meets a hedge first cuts all that it touches, and any other plants.
pub fn Stroke.applied_to(self, take garden: Garden) -> Garden {
  claim result.ground == old garden.ground
  claim every plot: Plot {
    @plots().has(plot) or result.planted.has(plot) == (old garden).planted.has(plot)
  }

  claim every plot in @plots() {
    is_cutting = (old garden).planted.has(@plots()[0])
    result.planted.has(plot) == (not is_cutting and result.ground.is_open(plot))
  }

  // Any way from one islander to another changes just the hedge that hides the second from the
  // first.
  claim if @owner is some(viewer)
      and @trail.last() is some(end)
      and islander_at(@ground.population, end) is some(hidden)
      and viewer != hidden {
    every plot: Plot {
      (result.planted.has(plot) != (old garden).planted.has(plot))
        == (plot == Plot { viewer, hidden } and result.ground.is_open(plot))
    }
  }

  plots = @plots()
  first = plots.first() else return garden
  is_planting = not garden.planted.has(first)
  for plot in plots { garden.set(plot, is_planting) }
  garden
}
