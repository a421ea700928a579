import ./sample_json { layout_json, panels_member, piece }

const nested: Text = layout_json(100, 60, [
  piece("A", 0, 0, 49, 50),
  piece("B", 51, 0, 49, 50, [panels_member([piece("1", 0, 0, 20, 50), piece("2", 25, 0, 20, 50)])]),
  piece("2", 0, 52, 10, 8),
])

const sheet_names: List<Text> = ["G1", "G1-B"]

fn panels_left(names: [Text], sheet: Str) -> List<Text> {
  layout = Layout.parse(nested)
  BrokenPanels(names, sheet_names, layout)
    .left_out_of(layout, sheet).panels
    .map(panel => panel.name)
}

test "a panel is only left out of its own sheet, even if another's folder has the same name" {
  expect panels_left(["G1/G1-B-2"], "G1") == ["A", "B-1", "2"]
  expect panels_left(["G1/G1-B-2"], "G1-B") == ["A", "B-1", "B-2", "2"]
  expect panels_left(["G1-B/G1-B-2"], "G1") == ["A", "B-1", "B-2", "2"]
  expect panels_left(["G1-B/G1-B-2"], "G1-B") == ["A", "B-1", "B-2"]
}

test "panels may be named in any order, twice, or all of them" {
  expect panels_left(["G1/G1-2", "G1/G1-A", "G1/G1-2"], "G1") == ["B-1", "B-2"]
  expect panels_left(["G1/G1-2", "G1/G1-A", "G1/G1-B-1", "G1/G1-B-2"], "G1").is_empty()
}

test "anything but a finished panel's exact name is refused" {
  name = each(
    "",
    "G1",
    "G1/",
    "A",
    "G1-A",
    "G1/A",
    "G1/G1-",
    "G1/G1-a",
    "G1/G1-A/",
    "./G1/G1-A",
    "G1/G1-A ",
    "G1/G1-B",
    "G1/offcuts",
    "G1/G1-offcuts",
    "G2/G2-A",
    "G1-B/G1-A",
  )
  expect panels_left(["G1/G1-A", name], "G1") fails NoSuchPanel { name }
}
