import ./geometry { rect }
import ./sample_json { layout_json, panels_member, piece }

// Reads a layout for a 100 x 60 sheet.
fn layout_of(pieces: [Text]) -> Layout { Layout.parse(layout_json(100, 60, pieces)) }

test "panels may meet each other and the sheet's edges" {
  layout = layout_of([piece("A", 0, 0, 50, 60), piece("오른쪽", 50, 0, 50, 60, [`"rotation":90`])])
  expect layout.extent == Extent { width: 100, height: 60 }
  expect layout.panels.map(panel => panel.name) == ["A", "오른쪽"]
  expect layout.panels[1].placement.own_extent() == Extent { width: 60, height: 50 }
}

test "a panel has to be on the sheet" {
  (x, y) = each((-1, 0), (0, -1), (51, 0), (0, 1))
  expect layout_of([piece("A", x, y, 50, 60)]) fails LayoutError(:outside("A"))
}

test "panels can't overlap or share a name" {
  left = piece("A", 0, 0, 50, 60)
  expect layout_of([left, piece("B", 49, 59, 1, 1)]) fails LayoutError(:overlap("A", "B"))
  expect layout_of([left, piece("A", 50, 0, 1, 1)]) fails LayoutError(:same_name("A"))
}

test "a mistake in a panel is refused" {
  wrong = each(
    piece("", 0, 0, 1, 1),
    piece("../A", 0, 0, 1, 1),
    piece("A\n", 0, 0, 1, 1),
    piece("A", 0, 0, 0, 1),
    piece("A", Int.max_value(), 0, 1, 1),
    piece("A", 0, 0, 1, 1, [`"rotation":45`]),
    piece("A", 0, 0, 1, 1, [`"rotaton":90`]),
  )
  expect layout_of([wrong]) fails json.Error { .. }
}

test "a layout needs a panel" { expect layout_of([]) fails json.Error { .. } }

test "a second cut is laid out in its piece's own coordinates" {
  thirds = panels_member([piece("1", 0, 0, 20, 50), piece("2", 20, 0, 40, 45, [`"flipped":true`])])
  layout =
    layout_of([piece("A", 0, 0, 50, 60), piece("B", 50, 0, 50, 60, [`"rotation":90`, thirds])])
  expect layout.panels.map(panel => panel.name) == ["A", "B-1", "B-2"]
  expect layout.panels[2].placement
    == Placement { area: rect(55, 20, 45, 40), pose: Pose { rotation: 90, flipped: true } }
}

test "a second cut is checked like the first" {
  too_wide = piece("A", 0, 0, 50, 60, [panels_member([piece("1", 0, 0, 51, 1)])])
  expect layout_of([too_wide]) fails LayoutError(:outside("A-1"))

  half = piece("A", 0, 0, 50, 60, [panels_member([piece("1", 0, 0, 1, 1)])])
  expect layout_of([half, piece("A-1", 50, 0, 1, 1)]) fails LayoutError(:same_name("A-1"))
}

test "cuts that are nested absurdly deep are refused" {
  opening = `{"name":"A","x":0,"y":0,"width":1,"height":1,"panels":[`
  expect layout_of([opening.repeat(100_000) + "]}".repeat(100_000)]) fails json.Error { .. }
}
