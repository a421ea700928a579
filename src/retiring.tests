import system { FakeDisk }

with Fs, Disk, FileInfo, FileControl = FakeDisk.new()

// Makes a sheet with these files, and gives each a home.
fn make_sheet(names: [Str]) {
  io.make_folders("panels/G1/A")
  for name in names {
    Fs.write_file("sheets/G1/{name}", "same bytes")
    file_details.make_hard_link("sheets/G1/{name}", "panels/G1/A/{name}")
  }
}

fn retire_sheet(cut_by: CutBy = Map()) -> Text {
  from = io.Folder.open_to_edit("sheets")
  retire(from.subfolder("G1"), from, io.Folder.open_to_edit("panels"), "G1", cut_by) catch e {
    return "{e}"
  }

  "retired"
}

test "a sheet goes once its files have homes, even one that a crash set aside" {
  make_sheet([".a", aside, glass_file, "z"])
  io.make_folders("sheets/G1/empty/inner")
  expect retire_sheet() == "retired"
  expect not io.exists("sheets/G1") and io.list_names("panels/G1/A").size == 4
}

test "neither a copy nor a link somewhere else is a home, and the sheet stays whole" {
  make_sheet([glass_file, "z"])
  io.rename("panels/G1/A/z", "backup")
  io.save("panels/G1/A/z", "same bytes")
  expect retire_sheet() == `"sheets/G1/z": it has no new home`
  expect io.list_names("sheets/G1") == [glass_file, "z"]
}

test "a file whose home has gone since it was listed is put back" {
  make_sheet(["z"])
  homes = durable_homes(io.Folder.open_to_edit("panels"), "G1")
  io.remove("panels/G1/A/z")
  expect remove_file(io.Folder.open_to_edit("sheets/G1"), "z", homes, Map()) fails _
  expect io.list_names("sheets/G1") == ["z"]
}

test "a file that a crash set aside stays if its home has gone since it was listed" {
  make_sheet([aside])
  homes = durable_homes(io.Folder.open_to_edit("panels"), "G1")
  io.remove("panels/G1/A/{aside}")
  expect remove_aside(io.Folder.open_to_edit("sheets/G1"), none, homes, Map()) fails _
  expect io.list_names("sheets/G1") == [aside]
}

test "a description that has changed, or still may, keeps the sheet whole" {
  make_sheet([glass_file, "z"])
  expect retire_sheet(Map.of_pairs([("z", "some bytes")]))
    == `"sheets/G1/z": it changed while it was being cut`

  cut_by: CutBy = Map.of_pairs([("z", "same bytes")])
  writer = io.open_to_write("sheets/G1/z")
  expect retire_sheet(cut_by) == `"sheets/G1/z": another program has it open for writing`
  expect io.list_names("sheets/G1") == [glass_file, "z"]

  writer.close()
  expect retire_sheet(cut_by) == "retired"
}
