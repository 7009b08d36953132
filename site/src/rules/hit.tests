import ./layout { center, spot }

const bo_from_ada = Plot { viewer: 0, hidden: 1 }
const cy_from_ada = Plot { viewer: 0, hidden: 2 }

test "a tap is for the plot that's drawn there, before an islander or a nearer plot" {
  point = each(spot(6, 0), on_plot(6, bo_from_ada, 0.0), center)
  expect Hit(6, point, cy_from_ada).tap_target() == :plot(cy_from_ada)
}

test "a tap on no plot's drawing is for the islander or the plot that's within reach, if any" {
  expect Hit(6, spot(6, 0), none).tap_target() == :islander(0)
  expect Hit(6, on_plot(6, bo_from_ada, 0.4), none).tap_target() == :plot(bo_from_ada)
  expect Hit(6, center, none).tap_target() is none
}
