// Returns a panel's JSON. `more` holds any other members, each after a comma.
fn piece(name: Str, x: Int, y: Int, width: Int, height: Int, more: Str = "") -> Text {
  area = "\"x\":{x},\"y\":{y},\"width\":{width},\"height\":{height}"
  "\{\"name\":{json.quote(name)},{area}{more}}"
}

// Reads a layout for a 100 x 60 sheet.
fn layout_of(pieces: [Text]) -> Layout {
  Layout.parse(`{"width":100,"height":60,"panels":[` + pieces.join(",") + "]}")
}

test "panels may meet each other and the sheet's edges" {
  layout = layout_of([piece("A", 0, 0, 50, 60), piece("오른쪽", 50, 0, 50, 60, `,"rotation":90`)])
  expect layout.extent == Extent { width: 100, height: 60 }
  expect layout.panels.map(panel => panel.name) == ["A", "오른쪽"]
  expect layout.panels[1].placement.own_extent() == Extent { width: 60, height: 50 }
}

test "a panel has to be on the sheet" {
  (x, y) = each((-1, 0), (0, -1), (51, 0), (0, 1))
  expect layout_of([piece("A", x, y, 50, 60)]) fails LayoutError(:outside("A"))
}

test "panels can't overlap or share a name" {
  left = piece("A", 0, 0, 50, 60)
  expect layout_of([left, piece("B", 49, 59, 1, 1)]) fails LayoutError(:overlap("A", "B"))
  expect layout_of([left, piece("A", 50, 0, 1, 1)]) fails LayoutError(:same_name("A"))
}

test "a mistake in a panel is refused" {
  wrong = each(
    piece("", 0, 0, 1, 1),
    piece("../A", 0, 0, 1, 1),
    piece("A\n", 0, 0, 1, 1),
    piece("A", 0, 0, 0, 1),
    piece("A", Int.max_value(), 0, 1, 1),
    piece("A", 0, 0, 1, 1, `,"rotation":45`),
    piece("A", 0, 0, 1, 1, `,"rotaton":90`),
  )
  expect layout_of([wrong]) fails json.Error { .. }
}

test "a layout needs a panel" { expect layout_of([]) fails json.Error { .. } }
