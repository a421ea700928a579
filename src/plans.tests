import io
import ./layouts { Layout }
import ./samples

with Fs, Disk, FileInfo, FileControl = samples.disk()

fn sample_plan() -> Plan {
  sheet = Sheet.read(io.Folder.open_to_read("sheets/G1"), "G1", [])
  Plan(sheet, Layout.parse(samples.usual.layout).panels)
}

test "each picture goes where its defect lies" {
  folders = sample_plan().folders
  expect folders.map(folder => "{folder.name}: {folder.pictures.keys().join(" ")}")
    == ["G1-A: aoi/dust.png aoi/scratch.png", "G1-B: aoi/scratch.png", "offcuts: aoi/chip.png"]
  expect folders[1].descriptions.get("aoi/defects.csv")
    == "picture,x,y,width,height\nscratch.png,-6,5,10,1\n"
}

test "the sheet's own descriptions are shared as history" {
  expect sample_plan().shared == [
    Link { from: "route.log", to: "route.log" },
    Link { from: "glass.json", to: "cut-from/G1/glass.json" },
    Link { from: "aoi/defects.csv", to: "cut-from/G1/aoi/defects.csv" },
    Link { from: "aoi/station.json", to: "cut-from/G1/aoi/station.json" },
  ]
}

test "a picture of several defects goes once to each of their folders" {
  more = "dust.png,38,20,1,1\ndust.png,38,90,1,1\ndust.png,0,0,1,1\n,38,30,1,1\n"
  Fs.write_file("sheets/G1/aoi/defects.csv", samples.usual.table + more)
  plan = sample_plan()
  expect plan.folders.map(folder => folder.defect_count) == [4, 2, 2]
  for folder in plan.folders {
    expect plan.links(folder).count(link => link.from == "aoi/dust.png") == 1
  }
}
