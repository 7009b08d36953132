const open = Plot { viewer: 0, hidden: 1 }
const overgrown = Plot { viewer: 1, hidden: 2 }
const stony = Plot { viewer: 2, hidden: 0 }
const ground = Ground { population: 3, yews: [overgrown], rocks: [stony] }

test "hedges take only on open ground, and only once" {
  nobody_there = Plot { viewer: 0, hidden: 3 }
  own_face = Plot { viewer: 1, hidden: 1 }
  garden = Garden(ground, [open, overgrown, stony, nobody_there, own_face, open])
  expect garden.planted == [open]
  expect garden.island().hedges == [overgrown, open]
  expect [open, overgrown, stony].map(plot => garden.growth(plot)) == [:hedge, :yews, :rocks]
}

test "a planted hedge can be cut, and yews can't" {
  var garden = Garden(ground, [open])
  garden.set(open, false)
  garden.set(overgrown, false)
  expect garden.growth(open) == :bare
  expect garden.island().hedges == [overgrown]
}
