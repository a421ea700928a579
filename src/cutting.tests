// Compares whole cuts with a model that has no coordinate formulas. It numbers every cell of the
// glass, and flips, turns and cuts the grid of numbers itself.
import csv
import system { FakeDisk }
import ./geometry { Pose }

with Fs, Disk, FileInfo, FileControl = FakeDisk.new()

type Grid = List<List<Int>>

fn mirrored(grid: Grid) -> Grid { grid.map(row => row.reversed()) }

// Each clockwise quarter turn makes the columns, read from the bottom up, into rows.
fn turned(grid: Grid, degrees: Int) -> Grid {
  if degrees == 0 { return grid }
  turned(List.filled_by(grid[0].size, x => grid.reversed().map(row => row[x])), degrees - 90)
}

fn put_in(pose: Pose, grid: Grid) -> Grid {
  turned(if pose.flipped { mirrored(grid) } else { grid }, pose.rotation)
}

fn taken_out_of(pose: Pose, grid: Grid) -> Grid {
  back = turned(grid, 360 - pose.rotation)
  if pose.flipped { mirrored(back) } else { back }
}

data Area { x: Int, y: Int, width: Int, height: Int }

// Returns as much of the area as is on the grid.
fn cropped(grid: Grid, area: Area) -> Grid {
  rows = List.filled_by(area.height, down => area.y + down).filter(y => 0 <= y < grid.size)
  columns = List.filled_by(area.width, across => area.x + across).filter(x => 0 <= x < grid[0].size)
  rows.map(y => columns.map(x => grid[y][x]))
}

fn cells(grid: Grid) -> List<Int> { grid.flat_map(row => copy row).sorted() }

data Row { picture: Text, x: Int, y: Int, width: Int, height: Int }

Row is csv.Csv

// Returns the cells under each defect of a table, by its picture.
fn spoiled_cells(table: Str, grid: Grid) -> List<(Text, List<Int>)> {
  csv.decode<Row>(table, ',').map(row => {
    Row { picture, x, y, width, height } = row
    (picture, cells(cropped(grid, Area { x, y, width, height })))
  })
}

// Expects the folder to list just these cells for these pictures, and to have just those pictures.
fn expect_folder(name: Str, grid: Grid, expected: [(Text, List<Int>)]) {
  folder = io.Folder.open_to_read("panels/G/{name}")
  expect spoiled_cells(folder.read_text("defects.csv"), grid) == expected
  expect folder.list_names().filter(file => file.ends_with(".png"))
    == expected.map(defect => defect.0).sorted()
  for (picture, _) in expected { expect folder.read_text(picture) == picture }
}

fn pose_json(pose: Pose) -> Text { "\"rotation\":{pose.rotation},\"flipped\":{pose.flipped}" }

fn piece_json(name: Str, area: Area, pose: Pose, inner: Str = "") -> Text {
  place = "\"x\":{area.x},\"y\":{area.y},\"width\":{area.width},\"height\":{area.height}"
  "\{\"name\":\"{name}\",{place},{pose_json(pose)},\"panels\":[{inner}]}"
}

data Poses { station: Pose, panel: Pose, half: Pose, inner: Pose }
data Spot { x: u8, y: u8, width: Span, height: Span }
type Span = Int where 1 <= it <= 7

// The sheet is 12 x 9. It's cut into a panel and a half, and another panel is cut from the half.
const panel_area = Area { x: 0, y: 1, width: 4, height: 6 }
const half_area = Area { x: 5, y: 0, width: 7, height: 8 }
const inner_area = Area { x: 1, y: 2, width: 3, height: 5 }

test "a cut matches the model" (poses: Poses, spots: [Spot; 6]) {
  sheet = List.filled_by(9, y => List.filled_by(12, x => 12 * y + x))
  view = put_in(poses.station, sheet)
  panel = taken_out_of(poses.panel, cropped(sheet, panel_area))
  half = taken_out_of(poses.half, cropped(sheet, half_area))
  inner = taken_out_of(poses.inner, cropped(half, inner_area))

  var table = "picture,x,y,width,height\n"
  for index, spot in spots {
    (x, y) = (Int(spot.x) % view[0].size, Int(spot.y) % view.size)
    table.add("{index}.png,{x},{y},{spot.width},{spot.height}\n")
    Fs.write_file("sheets/G/{index}.png", "{index}.png")
  }

  Fs.write_file("sheets/G/defects.csv", table)
  Fs.write_file("sheets/G/station.json", "\{{pose_json(poses.station)}}")
  Fs.write_file("sheets/G/glass.json", `{"width":12,"height":9}`)
  pieces = [
    piece_json("A", panel_area, poses.panel),
    piece_json("B", half_area, poses.half, piece_json("1", inner_area, poses.inner)),
  ]
  layout = Layout.parse(`{"width":12,"height":9,"panels":[` + pieces.join(",") + "]}")
  _ = cut(layout, io.Folder.open_to_edit("sheets"), io.Folder.open_or_create("panels"), "G")

  defects = spoiled_cells(table, view)
  for (name, grid) in [("G-A", panel), ("G-B-1", inner)] {
    glass = cells(grid)
    parts = defects.map(((picture, under)) => (picture, under.filter(cell => glass.has(cell))))
    expect_folder(name, grid, parts.filter(part => not part.1.is_empty()))
  }

  used = cells(panel) + cells(inner)
  expect_folder(
    "offcuts",
    sheet,
    defects.filter(defect => not defect.1.any(cell => used.has(cell))),
  )
}
