import ./garden { Ground }
import ./island { all_plots }

const hedged = Plot { viewer: 0, hidden: 1 }
const overgrown = Plot { viewer: 1, hidden: 2 }
const stony = Plot { viewer: 2, hidden: 0 }

const bare = [
  Plot { viewer: 0, hidden: 2 },
  Plot { viewer: 1, hidden: 0 },
  Plot { viewer: 2, hidden: 1 },
]

const ground = Ground { population: 3, yews: [overgrown], rocks: [stony] }

fn all_crossed_out() -> Sketch {
  var sketch = Sketch(Garden(ground, [hedged]))
  for plot in all_plots(4) + bare { sketch.set_cross(plot, true) }
  sketch
}

test "only bare plots are crossed out, and only once" {
  sketch = all_crossed_out()
  expect sketch.crosses == bare and sketch.garden == Garden(ground, [hedged])
}

test "rubbing out takes one cross, and never a hedge" {
  var sketch = all_crossed_out()
  sketch.set_cross(bare[1], false)
  sketch.set_cross(hedged, false)
  expect sketch.crosses == [bare[0], bare[2]] and sketch.garden.planted == [hedged]
}

test "a hedge that comes back rubs out just the cross under it" {
  sketch = all_crossed_out().with_garden(Garden(ground, [bare[0]]))
  expect sketch.crosses == [bare[1], bare[2]] and sketch.garden.planted == [bare[0]]
}
