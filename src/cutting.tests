// Compares whole cuts with a model that has no coordinate formulas. It numbers every cell of the
// glass, and flips, turns and cuts the grid of numbers itself.
import csv
import file_details
import json
import random { Rng }
import system { FakeDisk }
import ./breakage { BrokenPanels }
import ./descriptions { GlassFile }
import ./geometry { Pose }
import ./sample_json { glass_json, layout_json, panels_member, piece, pose_members, station_json }

with Fs, Disk, FileInfo, FileControl = FakeDisk.new()

type Grid = List<List<Int>>

fn numbered_grid(width: Int, height: Int) -> Grid {
  List.filled_by(height, y => List.filled_by(width, x => width * y + x))
}

fn mirrored(grid: Grid) -> Grid { grid.map(row => row.reversed()) }

// Each clockwise quarter turn makes the columns, read from the bottom up, into rows.
fn turned(grid: Grid, degrees: Int) -> Grid {
  if degrees == 0 { return grid }
  turned(List.filled_by(grid[0].size, x => grid.reversed().map(row => row[x])), degrees - 90)
}

fn put_in(pose: Pose, grid: Grid) -> Grid {
  turned(if pose.flipped { mirrored(grid) } else { grid }, pose.rotation)
}

fn taken_out_of(pose: Pose, grid: Grid) -> Grid {
  back = turned(grid, 360 - pose.rotation)
  if pose.flipped { mirrored(back) } else { back }
}

data Area { x: Int, y: Int, width: Int, height: Int }

// Returns as much of the area as is on the grid.
fn cropped(grid: Grid, area: Area) -> Grid {
  rows = List.filled_by(area.height, down => area.y + down).filter(y => 0 <= y < grid.size)
  columns = List.filled_by(area.width, across => area.x + across).filter(x => 0 <= x < grid[0].size)
  rows.map(y => columns.map(x => grid[y][x]))
}

fn cells(grid: Grid) -> List<Int> { grid.flat_map(row => copy row).sorted() }

// Returns the layout's piece for this area. It's cut again if it has any `inner` pieces.
fn Area.as_piece(self, name: Str, pose: Pose, inner: [Text] = []) -> Text {
  piece(name, @x, @y, @width, @height, [pose_members(pose), panels_member(inner)])
}

// A defect, by the cells that it spoils. `size` also counts those that are past an edge.
data Flaw { id: Int, picture: Text, size: Int, cells: List<Int> }

// What a sheet's or a panel's folder should hold. `flaws` are by their inspection's prefix.
data Glass {
  grid: Grid,
  flaws: Map<Text, List<Flaw>> = Map(),
  records: List<Text> = [],
  empty_folders: List<Text> = [],
}

data Row { id: Int, picture: Text, x: Int, y: Int, width: Int, height: Int }

Row is csv.Csv

fn flaws_in(table: Str, grid: Grid) -> List<Flaw> {
  csv.decode<Row>(table, ',').map(row => {
    Row { id, picture, x, y, width, height } = row
    Flaw {
      id,
      picture,
      size: width * height,
      cells: cells(cropped(grid, Area { x, y, width, height })),
    }
  })
}

fn Glass.inspection_files(self) -> List<Text> {
  @flaws.keys().flat_map(prefix => ["{prefix}defects.csv", "{prefix}station.json"])
}

// Returns the part of the glass that has this grid, and the flaws that pass `keep`.
fn Glass.part(self, name: Str, grid: Grid, keep: fn(Flaw) -> Bool) -> Glass {
  history = (@inspection_files() + ["glass.json"]).map(path => "cut-from/{name}/{path}")
  var part = Glass { grid, records: @records + history, empty_folders: @empty_folders }
  own = cells(grid)
  for prefix, flaws in @flaws {
    part.flaws[prefix] = flaws.filter(keep)
      .map(flaw => Flaw { ..flaw, cells: flaw.cells.filter(cell => own.has(cell)) })
  }

  part
}

fn inodes_in(folder: io.Folder) -> Map<Text, Int> {
  files = list_tree(folder).filter(entry => entry.stat.kind is :file)
  Map.of(files, entry => (entry.name, entry.stat.inode))
}

// Returns the inode that each link from this sheet should have, by its path in a new folder.
fn inodes_to_link(from: io.Folder, name: Str) -> Map<Text, Int> {
  var originals = inodes_in(from.subfolder(name))
  for path, inode in copy originals { originals["cut-from/{name}/{path}"] = inode }
  originals
}

// Expects the folder to hold just this glass. `originals` has the inode that each link should have.
fn expect_glass(folder: io.Folder, glass: Glass, is_panel: Bool, originals: Map<Text, Int>) {
  var linked = Set.of(glass.records)
  for prefix, flaws in glass.flaws {
    expect flaws_in(folder.read_text("{prefix}defects.csv"), glass.grid) == flaws
    expect folder.read_text("{prefix}station.json") == "\{\"rotation\":0,\"flipped\":false}\n"
    for flaw in flaws {
      if flaw.picture != "" { linked.add(prefix + flaw.picture) }
    }
  }

  var written = glass.inspection_files()
  if is_panel {
    written.push("glass.json")
    extent = json.decode<GlassFile>(folder.read_text("glass.json"))
    expect (extent.width, extent.height) == (glass.grid[0].size, glass.grid.size)
  }

  found = inodes_in(folder)
  expect found.keys().sorted() == (linked.keys() + written).sorted()
  for path in linked { expect found.get(path) == originals.get(path) }

  // The sheet's empty folders are kept, and the cut makes no more of them.
  folders = list_tree(folder).filter(entry => entry.stat.kind is :folder).map(entry => entry.name)
  expect folders.filter(path => folder.list_names(path).is_empty()) == glass.empty_folders.sorted()
}

// Expects `published` to hold just the panels that have these grids, and the offcuts, of the glass
// that was called `name`. Returns those panels.
fn expect_parts(
  published: io.Folder,
  glass: Glass,
  name: Str,
  grids: Map<Text, Grid>,
  originals: Map<Text, Int>,
) -> Map<Text, Glass> {
  expect published.list_names() == grids.keys() + ["offcuts"]

  var panels = Map<Text, Glass>(), used = List<Int>()
  for folder, grid in grids {
    own = cells(grid)
    used += own
    panel = glass.part(name, grid, flaw => flaw.cells.any(cell => own.has(cell)))
    expect_glass(published.subfolder(folder), panel, true, originals)
    panels[folder] = panel
  }

  scrap = glass.part(name, glass.grid, flaw => not flaw.cells.any(cell => used.has(cell)))
  expect_glass(published.subfolder("offcuts"), scrap, false, originals)
  panels
}

data Poses { station: Pose, panel: Pose, half: Pose, inner: Pose }
data Spot { x: u8, y: u8, width: Span, height: Span }
type Span = Int where 1 <= it <= 7

// The sheet is 12 x 9. It's cut into a panel and a half, and another panel is cut from the half.
const panel_area = Area { x: 0, y: 1, width: 4, height: 6 }
const half_area = Area { x: 5, y: 0, width: 7, height: 8 }
const inner_area = Area { x: 1, y: 2, width: 3, height: 5 }

test "a cut matches the model" (poses: Poses, spots: [Spot; 6]) {
  sheet = numbered_grid(12, 9)
  view = put_in(poses.station, sheet)
  panel = taken_out_of(poses.panel, cropped(sheet, panel_area))
  half = taken_out_of(poses.half, cropped(sheet, half_area))
  inner = taken_out_of(poses.inner, cropped(half, inner_area))

  var table = "id,picture,x,y,width,height\n"
  for index, spot in spots {
    (x, y) = (Int(spot.x) % view[0].size, Int(spot.y) % view.size)
    table.add("{index},{index}.png,{x},{y},{spot.width},{spot.height}\n")
    Fs.write_file("sheets/G/{index}.png", "{index}.png")
  }

  Fs.write_file("sheets/G/defects.csv", table)
  Fs.write_file("sheets/G/station.json", station_json(poses.station))
  Fs.write_file("sheets/G/glass.json", glass_json(12, 9))
  pieces = [
    panel_area.as_piece("A", poses.panel),
    half_area.as_piece("B", poses.half, [inner_area.as_piece("1", poses.inner)]),
  ]
  layout = Layout.parse(layout_json(12, 9, pieces))
  (from, into) = (io.Folder.open_to_edit("sheets"), io.Folder.open_or_create("panels"))
  originals = inodes_to_link(from, "G")
  _ = cut(layout, from, into, "G", [])

  glass = Glass { grid: sheet, flaws: Map.of_pairs([("", flaws_in(table, view))]) }
  grids: Map<Text, Grid> = Map.of_pairs([("G-A", panel), ("G-B-1", inner)])
  _ = expect_parts(into.subfolder("G"), glass, "G", grids, originals)
}

// The rest of this file draws everything at random: the sheet, its layout and its files.

fn any_pose(edit rng: Rng) -> Pose {
  Pose { rotation: 90 * rng.below(4), flipped: rng.below(2) == 0 }
}

// Returns an area that has some cell of the grid, and may reach `overhang` cells past each edge.
fn any_area(edit rng: Rng, grid: Grid, overhang: Int) -> Area {
  (x, width) = any_span(edit rng, grid[0].size, overhang)
  (y, height) = any_span(edit rng, grid.size, overhang)
  Area { x, y, width, height }
}

fn any_span(edit rng: Rng, size: Int, overhang: Int) -> (Int, Int) {
  inside = rng.below(size)
  first = max(inside - rng.below(4), -overhang)
  last = min(inside + rng.below(4), size - 1 + overhang)
  (first, last - first + 1)
}

// Returns the JSON of some pieces of the grid, and adds each finished panel's own grid to `panels`.
fn any_pieces(
  edit rng: Rng,
  grid: Grid,
  name: Str,
  cuts: Int,
  edit panels: Map<Text, Grid>,
) -> List<Text> {
  var pieces = List<Text>(), used = List<Int>()
  for index in 0..6 {
    area = any_area(edit rng, grid, 0)
    glass = cropped(grid, area)
    if cells(glass).any(cell => used.has(cell)) { continue }
    used += cells(glass)

    pose = any_pose(edit rng)
    own = taken_out_of(pose, glass)
    var inner = List<Text>()
    if cuts > 1 and rng.below(3) == 0 {
      inner = any_pieces(edit rng, own, "{name}-{index}", cuts - 1, edit panels)
    } else {
      panels["{name}-{index}"] = own
    }

    pieces.push(area.as_piece("{index}", pose, inner))
  }

  pieces
}

// Has a station inspect the glass, whose folder is `folder`. Its defects may share a picture.
fn inspect(edit rng: Rng, edit glass: Glass, folder: Str, prefix: Str) {
  pose = any_pose(edit rng)
  view = put_in(pose, glass.grid)
  var table = "id,picture,x,y,width,height\n"
  for id in 0..rng.below(8) {
    Area { x, y, width, height } = any_area(edit rng, view, 2)
    picture = ["", "a.png", "b.png", "c.png", "close/d.png"][rng.below(5)]
    table.add("{id},{picture},{x},{y},{width},{height}\n")
    if picture != "" { Fs.write_file("{folder}/{prefix}{picture}", "picture") }
  }

  glass.flaws[prefix] = flaws_in(table, view)

  // Whichever format describes the defects, the same is expected of the cut.
  var station = station_json(pose)
  if rng.below(2) == 0 {
    (format, rewritten) = in_any_format(edit rng, table, view)
    station = station_json(pose, format)
    table = rewritten
  }

  Fs.write_file("{folder}/{prefix}defects.csv", table)
  Fs.write_file("{folder}/{prefix}station.json", station)
}

// A table's unit, by its scale and by how many millionths of it make an eighth of a cell.
table Unit | scale: Str | eighth: Int {
  cell     | "1"        | 125_000
  large    | "1000"     | 125
  odd      | "2.5"      | 50_000
  tiny     | "1e-06"    | 125_000_000_000
}

type Millionths = Decimal(6)

fn Unit.write(self, eighths: Int) -> Text {
  Millionths.units(eighths * @eighth).text().without_trailing_zeros()
}

// Returns any two edges, in eighths of a cell, that have to be widened to just these cells.
fn any_edges(edit rng: Rng, first: Int, count: Int) -> (Int, Int) {
  (start, end) = (8 * first, 8 * (first + count))
  if count <= 2 and rng.below(3) == 0 {
    point = if count == 2 { start + 8 } else { start + 1 + rng.below(7) }
    return (point, point)
  }

  loop {
    (low, high) = (start + 2 * rng.below(4), end - 2 * rng.below(4))
    if low < high { return (low, high) }
  }
}

// One of a table's axes, whose origin is in eighths of a cell.
data Ruler { origin: Int, is_backward: Bool, is_centered: Bool }

// Returns the position and the size that a station reads off for a defect with these edges.
fn Ruler.measure(self, edges: (Int, Int)) -> (Int, Int) {
  marks = [edges.0, edges.1].map(edge => if @is_backward { @origin - edge } else { edge - @origin })
  (if @is_centered { marks.sum() / 2 } else { min(marks[0], marks[1]) }, edges.1 - edges.0)
}

// Returns a table_format, and the defects of a plain table as a station with that one writes them.
fn in_any_format(edit rng: Rng, plain: Str, view: Grid) -> (Text, Text) {
  (right, bottom) = (8 * view[0].size, 8 * view.size)
  (origin, origin_x, origin_y) = [
    ("top-left", 0, 0),
    ("top-right", right, 0),
    ("bottom-left", 0, bottom),
    ("bottom-right", right, bottom),
    ("center", right / 2, bottom / 2),
  ][rng.below(5)]
  is_centered = rng.below(2) == 0
  across = Ruler { origin: origin_x, is_backward: rng.below(2) == 0, is_centered }
  down = Ruler { origin: origin_y, is_backward: rng.below(2) == 0, is_centered }
  (unit, size_unit) = (Unit.all[rng.below(4)], Unit.all[rng.below(4)])

  // The standard headings may be given to the wrong columns.
  names = ["picture", "x", "y", "width", "height"]
  var headings: List<Str> = names[..] + ["Image", "X", "크기"]
  rng.shuffle(edit headings)
  columns = List.filled_by(5, at => "\"{names[at]}\":\"{headings[at]}\"")

  var members: List<Text> = ["\"columns\":\{{columns.join(",")}}", "\"origin\":\"{origin}\""]
  if unit is not :cell { members.push("\"scale\":{unit.scale}") }
  if size_unit != unit { members.push("\"size_scale\":{size_unit.scale}") }
  if across.is_backward { members.push(`"x_axis":"left"`) }
  if down.is_backward { members.push(`"y_axis":"up"`) }
  if is_centered { members.push(`"anchor":"center"`) }

  var table = "{headings[..5].join(",")},id\n"
  for row in csv.decode<Row>(plain, ',') {
    (x, width) = across.measure(any_edges(edit rng, row.x, row.width))
    (y, height) = down.measure(any_edges(edit rng, row.y, row.height))
    numbers = [unit.write(x), unit.write(y), size_unit.write(width), size_unit.write(height)]
    table.add("{row.picture},{numbers.join(",")},{row.id}\n")
  }

  ("\{{members.join(",")}}", table)
}

// Gives the folder and all that's in it any mode that lets it be cut. Returns those by their paths.
fn set_any_modes(edit rng: Rng, folder: io.Folder) -> Map<Text, Int> {
  var modes: Map<Text, Int> = Map.of_pairs([("", 0o700 | rng.below(0o10000))])
  for entry in list_tree(folder) {
    needed = if entry.stat.kind is :folder { 0o700 } else { 0o400 }
    modes[entry.name] = needed | rng.below(0o10000)
  }

  // The runtime won't change a linked file's mode while everyone can write to its folder.
  for path, _ in modes { file_details.set_metadata(folder, path, mode: 0o700) }
  for path in modes.keys().reversed() { file_details.set_metadata(folder, path, mode: modes[path]) }
  modes
}

// Expects just the right mode on all that was cut from the sheet `name`, which had these `modes`.
fn expect_modes(published: io.Folder, name: Str, modes: Map<Text, Int>, umask: Int) {
  expect file_details.metadata_of(published).mode == 0o777 & ~umask & (0o700 | modes[""])
  for entry in list_tree(published) {
    path = entry.name.cut('/').1 else ""
    is_for_sheet = path == "cut-from/{name}" or (path == "cut-from" and not modes.has(path))
    original = modes[if is_for_sheet { "" } else { path.trim_prefix("cut-from/{name}/") }]
    found = file_details.metadata_in(published, entry.name) else panic("it was just listed")
    is_written =
      not path.starts_with("cut-from/") and (path.ends_with(".json") or path.ends_with(".csv"))
    expect found.mode
      == if entry.stat.kind is :folder {
        0o777 & ~umask & (0o700 | original)
      } else if is_written {
        0o666 & ~umask & (0o700 | original)
      } else {
        original
      }
  }
}

// Cuts the glass by a new layout, compares each new folder with the model, and returns the panels.
// In half of the cuts, any of them may break and be thrown away.
fn cut_and_compare(edit rng: Rng, glass: Glass, from: io.Folder, name: Str) -> Map<Text, Glass> {
  originals = inodes_to_link(from, name)

  var grids = Map<Text, Grid>()
  pieces = any_pieces(edit rng, glass.grid, name, 3, edit grids)
  layout = Layout.parse(layout_json(glass.grid[0].size, glass.grid.size, pieces))
  may_break = rng.below(2) == 0
  var broken = List<Text>()
  for folder in grids.keys() {
    if may_break and rng.below(3) == 0 {
      broken.push("{name}/{folder}")
      grids.retain((other, _) => other != folder)
    }
  }

  into = io.Folder.open_or_create("panels")
  modes = set_any_modes(edit rng, from.subfolder(name))
  umask = [0, 0o022, rng.below(0o100)][rng.below(3)]
  Fs.default_umask = umask
  unbroken = BrokenPanels(broken, [name], layout).left_out_of(layout, name)
  _ = cut(unbroken, from, into, name, ["overview.png"])
  expect_modes(into.subfolder(name), name, modes, umask)
  expect not from.exists(name)
  expect_parts(into.subfolder(name), glass, name, grids, originals)
}

test "any sheet, and then one of its panels, is cut as the model says" (seed: u64) {
  var rng = random.new(seed)
  (width, height) = (1 + rng.below(14), 1 + rng.below(14))
  var sheet = Glass { grid: numbered_grid(width, height) }
  Fs.write_file("sheets/G/glass.json", glass_json(width, height))
  for prefix in ["", "aoi/", "aoi/pass 2/"] {
    if rng.below(3) > 0 { inspect(edit rng, edit sheet, "sheets/G", prefix) }
    if rng.below(2) > 0 { sheet.records.push("{prefix}overview.png") }
    if rng.below(3) == 0 { sheet.empty_folders.push("{prefix}close/spare") }
  }

  for path in sheet.records { Fs.write_file("sheets/G/{path}", "record") }
  from = io.Folder.open_to_edit("sheets")
  for path in sheet.empty_folders { from.make_folders("G/{path}") }
  panels = cut_and_compare(edit rng, sheet, from, "G")
  if panels.is_empty() { return }

  name = panels.keys()[rng.below(panels.size)]
  var panel = copy panels[name]
  inspect(edit rng, edit panel, "panels/G/{name}", "edge/")
  _ = cut_and_compare(edit rng, panel, io.Folder.open_to_edit("panels/G"), name)
}
