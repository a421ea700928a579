pub const upright = Pose { rotation: 0, flipped: false }

pub fn rect(x: Coordinate, y: Coordinate, width: Length, height: Length) -> Rect {
  Rect { x, y, width, height }
}

test "rectangles that only meet at an edge or a corner don't touch" {
  panel = rect(10, 10, 5, 5)
  expect panel.touches(rect(14, 14, 3, 3))
  expect panel.touches(rect(0, 12, 100, 1))
  expect not panel.touches(rect(15, 10, 3, 3))
  expect not panel.touches(rect(7, 7, 3, 3))
}

// Each view was worked out by hand, for a 3 x 2 defect at (10, 20) on a 100 x 60 sheet.
test "one defect, as seen in each of the eight poses" {
  (pose, seen) = each(
    (Pose { rotation: 0, flipped: false }, rect(10, 20, 3, 2)),
    (Pose { rotation: 90, flipped: false }, rect(38, 10, 2, 3)),
    (Pose { rotation: 180, flipped: false }, rect(87, 38, 3, 2)),
    (Pose { rotation: 270, flipped: false }, rect(20, 87, 2, 3)),
    (Pose { rotation: 0, flipped: true }, rect(87, 20, 3, 2)),
    (Pose { rotation: 90, flipped: true }, rect(38, 87, 2, 3)),
    (Pose { rotation: 180, flipped: true }, rect(10, 38, 3, 2)),
    (Pose { rotation: 270, flipped: true }, rect(20, 10, 2, 3)),
  )
  held = Placement.at_origin(Extent { width: 100, height: 60 }, pose)
  expect held.to_own(seen) == rect(10, 20, 3, 2)
}

test "a defect that hangs over a panel's edge isn't clipped" {
  panel = Placement { area: rect(50, 10, 40, 40), pose: upright }
  expect panel.to_own(rect(45, 12, 10, 1)) == rect(-5, 2, 10, 1)
}

test "the largest numbers convert exactly" {
  extent = Extent { width: max_units, height: max_units }
  held = Placement.at_origin(extent, Pose { rotation: 180, flipped: false })
  expect held.to_own(rect(max_units - 1, 1 - max_units, max_units, max_units))
    == rect(1 - max_units, max_units - 1, max_units, max_units)
}

test "a second cut converts like one cut after another" (first: Pose, second: Pose) {
  half = Placement { area: rect(50, 5, 45, 55), pose: first }
  panel = Placement { area: rect(2, 3, 40, 30), pose: second }
  defect = rect(70, 30, 3, 2)
  expect half.nest(panel).to_own(defect) == panel.to_own(half.to_own(defect))
}
