// A small sheet that several modules' tests share.
import file_details
import io
import system { FakeDisk }
import ./sample_json { layout_json, piece }

// Two panels, with a gap between them and a strip of scrap below.
pub const layout: Text = layout_json(100, 60, [piece("A", 0, 0, 49, 50), piece("B", 51, 0, 49, 50)])

// Upright, these are at (10, 20), at (45, 5) across the cut, and at (70, 55) in the scrap.
pub const defects = """
    picture,x,y,width,height
    dust.png,38,10,2,3
    scratch.png,54,45,1,10
    chip.png,4,70,1,1

    """

pub const files: List<(Text, Text)> = [
  ("layout.json", layout),
  ("sheets/G1/glass.json", `{"width": 100, "height": 60, "lot": "L7"}`),
  ("sheets/G1/route.log", "washed"),
  ("sheets/G1/aoi/station.json", `{"rotation": 90, "flipped": false}`),
  ("sheets/G1/aoi/defects.csv", defects),
  ("sheets/G1/aoi/dust.png", "dust"),
  ("sheets/G1/aoi/scratch.png", "scratch"),
  ("sheets/G1/aoi/chip.png", "chip"),
]

pub fn disk() -> FakeDisk {
  var fake = FakeDisk.new()
  for (path, text) in files { fake.write_file(path, text) }
  fake
}

// Writes over a file in place, and keeps its modification time, as `cp -p` can.
pub fn overwrite(folder: io.Folder, path: Str, text: Str) {
  modified = folder.stat(path)?.modified
  folder.open_to_write(path).write_at(0, text)
  file_details.set_metadata(folder, path, modified: modified)
}
