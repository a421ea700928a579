// The sheets that tests start from. To vary one, write `Sample { ..samples.plain, table }`.
import file_details
import io
import system { FakeDisk }
import ./sample_json { glass_json, layout_json, panels_member, piece, station_json }

pub const header: Text = "picture,x,y,width,height\n"

// A sheet that has at most one inspection, and a layout to cut it by.
pub data Sample {
  layout: Text,
  glass: Text,
  prefix: Text? = "aoi/",  // where the inspection is, or none to leave it out
  station: Text,
  table: Text,
  pictures: List<Text> = [],  // beside the table
  records: List<Text> = [],
}

// Returns the path and the text of each file in the sheet. A picture or a record holds its name.
pub fn Sample.files(self) -> List<(Text, Text)> {
  var files: List<(Text, Text)> = [("glass.json", @glass)]
  if @prefix is some(prefix) {
    files.push(("{prefix}station.json", @station))
    files.push(("{prefix}defects.csv", @table))
    for name in @pictures { files.push((prefix + name, name)) }
  }

  files + @records.map(name => (name, name))
}

// Returns a sheet that was held upright and found clean, with a layout of these pieces.
pub fn blank(width: Int, height: Int, pieces: [Text]) -> Sample {
  Sample {
    layout: layout_json(width, height, pieces),
    glass: glass_json(width, height),
    station: station_json(),
    table: header,
  }
}

// Most tests use this one. It has two panels, with a gap between them and a strip of scrap below.
// Upright, its defects are at (10, 20), at (45, 5) across the cut, and at (70, 55) in the scrap.
pub const usual = Sample {
  layout: layout_json(100, 60, [piece("A", 0, 0, 49, 50), piece("B", 51, 0, 49, 50)]),
  glass: `{"width": 100, "height": 60, "lot": "L7"}`,
  station: `{"rotation": 90, "flipped": false}`,
  table: header + "dust.png,38,10,2,3\nscratch.png,54,45,1,10\nchip.png,4,70,1,1\n",
  pictures: ["dust.png", "scratch.png", "chip.png"],
  records: ["route.log"],
}

// These two are clean. The first one's panels meet, and the second one's don't.
pub const halves = blank(100, 50, [piece("A", 0, 0, 50, 50), piece("B", 50, 0, 45, 50)])
pub const spaced = blank(200, 100, [piece("A", 0, 0, 90, 100), piece("B", 100, 0, 90, 100)])

// This one was held upright, and has a defect on each of its panels.
pub const plain = Sample {
  ..halves,
  table: header + "a.png,10,10,2,2\nb.png,60,10,2,2\n",
  pictures: ["a.png", "b.png"],
}

// This one is clean, and its upside-down right half is cut again.
pub const nested = blank(100, 60, [
  piece("A", 0, 0, 49, 50),
  piece("B", 51, 0, 49, 50, [
    `"rotation":180`,
    panels_member([piece("1", 0, 0, 20, 50), piece("2", 25, 0, 24, 50)]),
  ]),
])

const example_layout: Str = embed "../example/layout.json"
const example_glass: Str = embed "../example/sheets/G1/glass.json"
const example_station: Str = embed "../example/sheets/G1/aoi/station.json"
const example_table: Str = embed "../example/sheets/G1/aoi/defects.csv"

// This is the example that README.md shows.
pub const example = Sample {
  layout: example_layout,
  glass: example_glass,
  station: example_station,
  table: example_table,
  pictures: ["dust.pbm", "scratch.pbm", "chip.pbm"],
  records: ["route.log"],
}

// Returns a disk that has the usual sheet in sheets/G1.
pub fn disk() -> FakeDisk {
  var fake = FakeDisk.new()
  for (path, text) in usual.files() { fake.write_file("sheets/G1/{path}", text) }
  fake
}

// Writes over a file in place, and keeps its modification time, as `cp -p` can.
pub fn overwrite(folder: io.Folder, path: Str, text: Str) {
  modified = folder.stat(path)?.modified
  folder.open_to_write(path).write_at(0, text)
  file_details.set_metadata(folder, path, modified: modified)
}
