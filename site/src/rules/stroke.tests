import ./island { Population, all_plots }
import ./layout { on_plot, spot }

fn drawn(garden: Garden, points: [Point]) -> List<Plot> {
  var stroke = Stroke(garden.ground, points[0])
  for point in points[1..] { stroke.extend(point) }
  stroke.applied_to(garden).planted
}

test "a tap on a plot, or a line from one islander to another, plants just that hedge" {
  population = each(2..=6)
  empty = Garden(Ground { population }, [])
  for plot in all_plots(population) {
    expect drawn(empty, [on_plot(population, plot, 0.0)]) == [plot]
    expect drawn(empty, [spot(population, plot.viewer), spot(population, plot.hidden)]) == [plot]
  }
}

// Eight points round the edge of an islander's figure.
fn outline(population: Population, who: Islander) -> List<Point> {
  List.filled_by(8, i => spot(population, who).toward(F64(i) * 0.785, 50.0))
}

test "it doesn't matter where on the two of them the line begins and ends" {
  ground = Ground { population: each(2..=6) }
  for plot in all_plots(ground.population) {
    for from in outline(ground.population, plot.viewer) {
      for to in outline(ground.population, plot.hidden) {
        expect drawn(Garden(ground, []), [from, to]) == [plot]
        expect drawn(Garden(ground, [plot]), [from, to]) == []
        expect drawn(Garden(Ground { ..ground, rocks: [plot] }, []), [from, to]) == []
      }
    }
  }
}

const row = List.filled_by(3, i => Plot { viewer: 0, hidden: i + 1 })
const along_row = row.map(plot => on_plot(6, plot, 0.0))

test "a stroke that goes back over itself doesn't cut what it planted" {
  expect drawn(Garden(Ground { population: 6 }, []), along_row + along_row.reversed()) == row
}

test "the first plot decides whether a stroke plants or cuts" {
  expect drawn(Garden(Ground { population: 6 }, [row[0], row[2]]), along_row) == []
  expect drawn(Garden(Ground { population: 6 }, [row[1]]), along_row) == [row[1], row[0], row[2]]
}

test "a stroke passes over rocks and old hedges" {
  ground = Ground { population: 6, old_hedges: [row[0]], rocks: [row[1]] }
  expect drawn(Garden(ground, []), along_row) == [row[2]]
  expect drawn(Garden(ground, [row[2]]), along_row) == []
}
