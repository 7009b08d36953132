import random

import ./garden { Garden }
import ./island { Islander, Population, all_plots }
import ./layout { on_plot, spot }

fn stroke_through(ground: Ground, points: [Point]) -> Stroke {
  var stroke = Stroke(ground, Hit(ground.population, points[0], none))
  for point in points[1..] { stroke.extend(point) }
  stroke
}

fn sketch_of(garden: Garden, crosses: [Plot]) -> Sketch {
  var sketch = Sketch(garden)
  for plot in crosses { sketch.set_cross(plot, true) }
  sketch
}

// Returns the hedges that are there afterward.
fn drawn(garden: Garden, points: [Point], crosses: [Plot] = []) -> List<Plot> {
  stroke_through(garden.ground, points).applied_to(sketch_of(garden, crosses)).garden.planted
}

// Returns the crosses that are there afterward.
fn penciled(garden: Garden, points: [Point], crosses: [Plot] = []) -> List<Plot> {
  stroke_through(garden.ground, points).penciled_on(sketch_of(garden, crosses)).crosses
}

test "a tap on a plot, or a line from one islander to another, plants just that hedge" {
  population = each(2..=6)
  empty = Garden(Ground { population }, [])
  for plot in all_plots(population) {
    expect drawn(empty, [on_plot(population, plot, 0.0)]) == [plot]
    expect drawn(empty, [spot(population, plot.viewer), spot(population, plot.hidden)]) == [plot]
  }
}

// Eight points round the edge of an islander's figure.
fn outline(population: Population, who: Islander) -> List<Point> {
  List.filled_by(8, i => spot(population, who).toward(F64(i) * 0.785, 50.0))
}

test "a line between two islanders may begin and end anywhere on them" {
  ground = Ground { population: each(2..=6) }
  for plot in all_plots(ground.population) {
    for from in outline(ground.population, plot.viewer) {
      for to in outline(ground.population, plot.hidden) {
        expect drawn(Garden(ground, []), [from, to]) == [plot]
        expect drawn(Garden(ground, [plot]), [from, to]) == []
        expect drawn(Garden(Ground { ..ground, rocks: [plot] }, []), [from, to]) == []
      }
    }
  }
}

const row = List.filled_by(3, i => Plot { viewer: 0, hidden: i + 1 })
const along_row = row.map(plot => on_plot(6, plot, 0.0))

test "a stroke that goes back over itself doesn't cut what it planted" {
  expect drawn(Garden(Ground { population: 6 }, []), along_row + along_row.reversed()) == row
}

test "the first plot decides whether a stroke plants or cuts" {
  expect drawn(Garden(Ground { population: 6 }, [row[0], row[2]]), along_row) == []
  expect drawn(Garden(Ground { population: 6 }, [row[1]]), along_row) == [row[1], row[0], row[2]]
}

test "a stroke passes over rocks and yews" {
  ground = Ground { population: 6, yews: [row[0]], rocks: [row[1]] }
  expect drawn(Garden(ground, []), along_row) == [row[2]]
  expect drawn(Garden(ground, [row[2]]), along_row) == []
}

test "a stroke passes over a cross, so the plot after it decides" {
  ground = Ground { population: 6 }
  expect drawn(Garden(ground, []), along_row, crosses: [row[0]]) == row[1..]
  expect drawn(Garden(ground, [row[1]]), along_row, crosses: [row[0]]) == []
}

test "any stroke treats crosses as it would rocks" (seed: u32) {
  var rng = random.new(seed)
  ground = Ground { population: rng.between(3, 6) }
  var plots = all_plots(ground.population)
  stops = plots.map(plot => on_plot(ground.population, plot, 0.0))
    + List.filled_by(ground.population, who => spot(ground.population, who))
  rng.shuffle(edit plots)
  (crosses, hedges) = (plots[..plots.size / 3], plots[plots.size / 3..plots.size * 2 / 3])
  points = rng.sample(stops, rng.between(1, 4))
  expect drawn(Garden(ground, hedges), points, crosses: crosses)
    == drawn(Garden(Ground { ..ground, rocks: crosses }, hedges), points)
}

test "with the pencil, the first plot decides whether a stroke crosses out or rubs out" {
  empty = Garden(Ground { population: 6 }, [])
  expect penciled(empty, along_row + along_row.reversed()) == row
  expect penciled(empty, along_row, crosses: [row[0], row[2]]) == []
  expect penciled(empty, along_row, crosses: [row[1]]) == [row[1], row[0], row[2]]
}

test "a hedge counts as a pencil stroke's first plot, but rocks and yews don't" {
  ground = Ground { population: 6 }
  expect penciled(Garden(ground, [row[0]]), along_row, crosses: [row[1]]) == row[1..]
  for closed in [Ground { ..ground, rocks: [row[0]] }, Ground { ..ground, yews: [row[0]] }] {
    expect penciled(Garden(closed, []), along_row) == row[1..]
    expect penciled(Garden(closed, []), along_row, crosses: [row[1]]) == []
  }
}
