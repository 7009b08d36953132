// One press of the pointer on the map, from when it goes down until it's let go. It only collects
// plots, and changes no garden until it's applied, so one that's interrupted can simply be dropped.
import ./garden { Ground }
import ./hit { Hit, stroke_plot_at }
import ./island { Plot }
import ./layout { Point, islander_at }
import ./sketch { Sketch }

// A fast pointer jumps, so the way between two of its positions is tried at this spacing.
const step_length = 5.0

// A press that strays no farther than this is a tap.
const tap_slack = 18.0

pub type Stroke {
  ground: Ground,
  // If it began on an islander, it touches only their plots.
  pub readonly start: Hit,
  pub readonly trail: List<Point>,
  touched: List<Plot> = [],
}

pub fn Stroke.new(take ground: Ground, start: Hit) -> Stroke {
  var stroke = Stroke { ground, start, trail: [start.point] }
  stroke.touch(start.point)
  stroke
}

pub fn Stroke.extend(edit self, to: Point) {
  from = @trail[@trail.size - 1]
  steps = (from.distance_to(to) / step_length).to_int_clamped(0, 1000)
  for step in 1..=steps {
    @touch(from.toward(from.angle_to(to), F64(step) * step_length))
  }

  @touch(to)
  @trail.push(to)
}

fn Stroke.touch(edit self, point: Point) {
  plot = stroke_plot_at(@ground.population, point) else return
  if @start.islander is some(who) and who != plot.viewer { return }
  if @ground.is_open(plot) and not @touched.has(plot) { @touched.push(plot) }
}

pub fn Stroke.is_tap(self) -> Bool {
  @trail.all(point => point.distance_to(@trail[0]) <= tap_slack)
}

fn Stroke.plots(self) -> List<Plot> {
  // A line from the edge of a figure may cross the wrong plot or none, so whom it ends on decides.
  if @start.islander is some(viewer)
      and islander_at(@ground.population, @trail[@trail.size - 1]) is some(hidden)
      and hidden != viewer {
    return [Plot { viewer, hidden }]
  }

  if not @is_tap() { return @touched }
  if @start.tap_target() is some(:plot(plot)) { [plot] } else { [] }
}

// A stroke that meets a hedge first cuts all that it touches, and any other plants. It passes over
// crosses, so one of those never counts as its first plot.
pub fn Stroke.applied_to(self, sketch: Sketch) -> Sketch {
  spec before = sketch.garden.planted
  spec picked = @plots().filter(plot => not sketch.crosses.has(plot))

  claim result.garden.ground == sketch.garden.ground
  claim every plot: Plot { result.crosses.has(plot) == sketch.crosses.has(plot) }
  claim every plot: Plot {
    picked.has(plot) or result.garden.planted.has(plot) == before.has(plot)
  }

  claim every plot in picked {
    is_cutting = before.has(picked[0])
    result.garden.planted.has(plot) == (not is_cutting and sketch.garden.ground.is_open(plot))
  }

  // Any way from one islander to another changes just the hedge that hides the second from the
  // first.
  claim if @start.islander is some(viewer)
      and @trail.last() is some(end)
      and islander_at(@ground.population, end) is some(hidden)
      and viewer != hidden {
    every plot: Plot {
      (result.garden.planted.has(plot) != before.has(plot))
        == (plot == Plot { viewer, hidden }
          and sketch.garden.ground.is_open(plot)
          and not sketch.crosses.has(plot))
    }
  }

  plots = @plots().filter(plot => not sketch.crosses.has(plot))
  first = plots.first() else return sketch
  var garden = sketch.garden
  is_planting = not garden.planted.has(first)
  for plot in plots { garden.set(plot, is_planting) }

  // No hedge has come to a cross, so none is rubbed out.
  prove every plot in sketch.crosses { not plots.has(plot) and not garden.planted.has(plot) }
  sketch.with_garden(garden)
}

// With the pencil, a stroke that meets a cross first rubs out all that it touches, and any other
// crosses out the bare plots.
pub fn Stroke.penciled_on(self, take sketch: Sketch) -> Sketch {
  claim result.garden == old sketch.garden
  claim every plot: Plot {
    @plots().has(plot) or result.crosses.has(plot) == (old sketch).crosses.has(plot)
  }

  claim every plot in @plots() {
    is_rubbing_out = (old sketch).crosses.has(@plots()[0])
    is_bare = result.garden.ground.is_open(plot) and not result.garden.planted.has(plot)
    result.crosses.has(plot) == (not is_rubbing_out and is_bare)
  }

  plots = @plots()
  first = plots.first() else return sketch
  is_crossing_out = not sketch.crosses.has(first)
  for plot in plots { sketch.set_cross(plot, is_crossing_out) }
  sketch
}
