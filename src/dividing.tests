import ./geometry { Coordinate, Length, rect, upright }

fn defect(x: Coordinate, y: Coordinate, width: Length, height: Length) -> Defect {
  Defect { picture: "a.png", area: rect(x, y, width, height) }
}

fn square_at(x: Coordinate) -> Placement { Placement { area: rect(x, 0, 10, 10), pose: upright } }

// There's a gap of two units between these.
const panels: List<Panel> = [
  Panel { name: "A", placement: square_at(0) },
  Panel { name: "B", placement: square_at(12) },
]

test "a scratch across a cut is on both panels, and isn't an offcut" {
  scratch = defect(8, 3, 6, 1)
  expect defects_on(square_at(0), [scratch]) == [defect(8, 3, 6, 1)]
  expect defects_on(square_at(12), [scratch]) == [defect(-4, 3, 6, 1)]
  expect defects_in_offcuts(panels, [scratch]).is_empty()
}

test "a defect that exactly fills the gap is an offcut" {
  chip = defect(10, 0, 2, 10)
  for panel in panels { expect defects_on(panel.placement, [chip]).is_empty() }
  expect defects_in_offcuts(panels, [chip]) == [chip]
}

test "defects keep their order, and repeats are kept" {
  defects = [defect(5, 5, 1, 1), defect(0, 0, 1, 1), defect(5, 5, 1, 1)]
  expect defects_on(square_at(0), defects) == defects
  expect defects_in_offcuts([], defects) == defects
}
