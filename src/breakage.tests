const nested = """
    \{"width": 100, "height": 60, "panels": [
      \{"name": "A", "x": 0, "y": 0, "width": 49, "height": 50},
      \{"name": "B", "x": 51, "y": 0, "width": 49, "height": 50, "panels": [
        \{"name": "1", "x": 0, "y": 0, "width": 20, "height": 50},
        \{"name": "2", "x": 25, "y": 0, "width": 20, "height": 50}]},
      \{"name": "2", "x": 0, "y": 52, "width": 10, "height": 8}
    ]}
    """

const sheet_names: List<Text> = ["G1", "G1-B"]

fn panels_left(names: [Text], sheet: Str) -> List<Text> {
  layout = Layout.parse(nested)
  BrokenPanels(names, sheet_names, layout)
    .left_out_of(layout, sheet).panels
    .map(panel => panel.name)
}

test "a panel is only left out of its own sheet, even if another's folder has the same name" {
  expect panels_left(["G1/G1-B-2"], "G1") == ["A", "B-1", "2"]
  expect panels_left(["G1/G1-B-2"], "G1-B") == ["A", "B-1", "B-2", "2"]
  expect panels_left(["G1-B/G1-B-2"], "G1") == ["A", "B-1", "B-2", "2"]
  expect panels_left(["G1-B/G1-B-2"], "G1-B") == ["A", "B-1", "B-2"]
}

test "panels may be named in any order, twice, or all of them" {
  expect panels_left(["G1/G1-2", "G1/G1-A", "G1/G1-2"], "G1") == ["B-1", "B-2"]
  expect panels_left(["G1/G1-2", "G1/G1-A", "G1/G1-B-1", "G1/G1-B-2"], "G1").is_empty()
}

test "anything but a finished panel's exact name is refused" {
  name = each(
    "",
    "G1",
    "G1/",
    "A",
    "G1-A",
    "G1/A",
    "G1/G1-",
    "G1/G1-a",
    "G1/G1-A/",
    "./G1/G1-A",
    "G1/G1-A ",
    "G1/G1-B",
    "G1/offcuts",
    "G1/G1-offcuts",
    "G2/G2-A",
    "G1-B/G1-A",
  )
  expect panels_left(["G1/G1-A", name], "G1") fails NoSuchPanel { name }
}
