import file_details
import ./inspections { Defect }
import ./sample_json { station_json }
import ./samples

with Fs, Disk, FileInfo, FileControl = samples.disk()

fn read_sample(share: [Ending] = []) -> Sheet {
  Sheet.read(io.Folder.open_to_read("sheets/G1"), "G1", share)
}

fn complaint() -> Text {
  _ = read_sample() catch e { return "{e}" }
  ""
}

test "whatever no table names is a shared record, if it's no picture or was asked for" {
  Fs.write_file("sheets/G1/aoi/overview.png", "")
  Fs.write_file("sheets/G1/aoi/old-defects.csv", "")
  Fs.write_file("sheets/G1/cut-from/G0/aoi/defects.csv", "")
  sheet = read_sample(["overview.png"])
  expect sheet.descriptions.texts.keys() == ["glass.json", "aoi/defects.csv", "aoi/station.json"]
  expect sheet.records
    == ["aoi/old-defects.csv", "aoi/overview.png", "cut-from/G0/aoi/defects.csv", "route.log"]
}

test "an inspection can be at any depth" {
  prefix = each("", "tft/pass 2/")
  Fs.write_file("sheets/G1/{prefix}station.json", `{"rotation": 0, "flipped": true}`)
  Fs.write_file("sheets/G1/{prefix}defects.csv", "picture,x,y,width,height\nimg/a.png,0,0,1,1\n")
  Fs.write_file("sheets/G1/{prefix}img/a.png", "")
  sheet = read_sample()
  expect (try sheet.descriptions.inspections.get(prefix)).defects[0].area.x == 99
  expect sheet.records == ["route.log"]
}

test "an inspection needs both of its descriptions" {
  name = each("station.json", "defects.csv")
  io.remove("sheets/G1/aoi/{name}")
  expect complaint() == "\"sheets/G1/aoi/{name}\": no such file or folder"
}

test "a station has to say whether the sheet was flipped" {
  Fs.write_file("sheets/G1/aoi/station.json", `{"rotation": 90, "fliped": true}`)
  expect complaint() == `"sheets/G1/aoi/station.json": "flipped": is needed`
}

test "a station's file may have unknown members, but its table_format can't" {
  station = `{"rotation": 90, "flipped": false, "maker": "K", "table_format": FORMAT}`
  Fs.write_file("sheets/G1/aoi/station.json", station.replace("FORMAT", `{}`))
  expect complaint() == ""
  Fs.write_file("sheets/G1/aoi/station.json", station.replace("FORMAT", `{"maker": "K"}`))
  expect complaint() == `"sheets/G1/aoi/station.json": "table_format.maker": isn't allowed here`
  Fs.write_file("sheets/G1/aoi/station.json", station.replace("FORMAT", "null"))
  expect complaint() == `"sheets/G1/aoi/station.json": "table_format": is null`
}

test "a listed picture has to be a file of the inspection's" {
  picture = each("gone.png", "../route.log", "/etc/passwd", "station.json", ".")
  Fs.write_file("sheets/G1/aoi/defects.csv", "picture,x,y,width,height\n{picture},0,0,1,1\n")
  expect complaint().ends_with("it's listed as a picture, but there's no such picture")
}

test "a symbolic link is refused" {
  file_details.make_symlink("route.log", "sheets/G1/latest")
  expect complaint() == `"sheets/G1/latest": it isn't a regular file or a folder`
}

// These are in the order that they're noticed. Each is a file, its bytes and part of the complaint.
const mistakes: List<(Text, List<u8>, Text)> = [
  ("z/DEFECTS.CSV", [], `z/DEFECTS.CSV": its name has to be in lowercase`),
  ("a/station.json", [0xff], `a/station.json": it isn't UTF-8`),
  ("b/defects.csv", [0xff], `b/defects.csv": it doesn't end in a line break`),
  ("glass.json", concat([`{"width": 100}`]), `glass.json": "height": is needed`),
  ("c/station.json", concat([`{"tableFormat": 1}`]), `c/station.json": the member tableFormat`),
  ("c/defects.csv", concat(["\"a\nb\"\n"]), `c/defects.csv": line 1: a cell can't hold`),
  ("d/station.json", concat([`{"rotation": 0}`]), `d/station.json": "flipped": is needed`),
  ("e/station.json", concat([`{"tableFormat": 1}`]), `e/station.json": the member tableFormat`),
  ("f/defects.csv", concat([samples.header, "gone.png,0,0,1,1\n"]), `f/gone.png": it's listed`),
  ("a/stray.png", [], `a/stray.png": no row names`),
]

test "a sheet that has several mistakes is refused for the first" {
  for prefix in "abcdef".chars {
    Fs.write_file("sheets/G1/{prefix}/station.json", station_json())
    Fs.write_file("sheets/G1/{prefix}/defects.csv", samples.header)
  }

  sheet = io.Folder.open_to_edit("sheets/G1")
  sheet.make_folders("z")
  made = mistakes[each(0..mistakes.size)..]
  for (path, bytes, _) in made { sheet.save(path, bytes) }
  expect complaint().contains(made[0].2)
}

test "a description that's rewritten at the same size and time counts as a change" {
  (name, text) = each(
    ("aoi/defects.csv", samples.usual.table.replace("38,10", "38,80")),
    ("aoi/station.json", `{"rotation": 90, "flipped":  true}`),
    ("glass.json", `{"width": 120, "height": 60, "lot": "L7"}`),
  )
  folder = io.Folder.open_to_edit("sheets/G1")
  sheet = read_sample()
  expect sheet.check_settled(folder) succeeds

  samples.overwrite(folder, name, text)
  expect list_tree(folder) == sheet.entries
  expect sheet.check_settled(folder) fails _
}

test "a sheet isn't settled while one of its files is open for writing" {
  sheet = read_sample()
  picture = io.open_to_write("sheets/G1/aoi/dust.png")
  expect sheet.check_settled(io.Folder.open_to_read("sheets/G1")) fails _
  picture.close()
  expect sheet.check_settled(io.Folder.open_to_read("sheets/G1")) succeeds
}

// Gives the sample another inspection with this table. The test runs with and without a format.
fn write_table(table: [u8]) {
  station = each(station_json(), station_json(format: `{}`))
  Fs.write_file("sheets/G1/edge/station.json", station)
  io.save("sheets/G1/edge/defects.csv", table)
}

fn defects_read() -> List<Defect> { read_sample().descriptions.inspections["edge/"].defects }

test "wherever a table is cut, it's called cut short unless just whole lines are lost" {
  lines = each(
    ["kind,picture,x,y,height,width", "pit,,1,2,3,45", "dust,,6,7,8,90"],
    ["picture,x,y,width,height,종류", ",1,2,3,4,긁힘", `,5,6,7,8,"이물, 0.6"""`],
  )
  line_break = each("\n", "\r\n")
  table = lines.map(line => line + line_break).join("")
  write_table(table)
  whole = defects_read()

  kept = table.bytes[..each(0..table.size)]
  io.save("sheets/G1/edge/defects.csv", kept)
  if kept.ends_with(line_break) {
    expect defects_read() == whole[..kept.count(byte => byte == '\n') - 1]
  } else {
    expect complaint().starts_with(`"sheets/G1/edge/defects.csv": `)
      and complaint().ends_with("it may be cut short")
  }
}

test "a whole table still has to be UTF-8" {
  write_table(concat(["picture,x,y,width,height,", [0xb1, 0xe2], "\n"]))
  expect complaint() == `"sheets/G1/edge/defects.csv": it isn't UTF-8 text`
}

// What a station may write in a column of its own.
table Remark | text: Str      | has_stray_quote: Bool {
  plain      | "pit"          | false
  comma      | `"dust, fine"` | false
  inches     | `"0.6"" long"` | false
  lone_cr    | "\"one\rtwo\"" | false
  ditto      | `"`            | true
  opening    | `"as above`    | true
  closing    | `0.6"`         | true
}

// A line of a table, with a remark in its first column or its last.
data Line { remark: Remark, is_first: Bool, follows_blank: Bool, ends_in_crlf: Bool }

test "each line is one defect, or else the first one with a stray quote is named" (
  headings: Line,
  rows: List<Line>,
  has_byte_order_mark: Bool,
) {
  var table = if has_byte_order_mark { "\u{feff}" } else { "" }
  var row_lines = List<Int>(), stray_lines = List<Int>()
  for at, line in [headings] + rows.first_items(10) {
    line_break = if line.ends_in_crlf { "\r\n" } else { "\n" }
    if line.follows_blank { table.add(line_break) }
    number = table.count("\n") + 1
    if at > 0 { row_lines.push(number) }
    if line.remark.has_stray_quote { stray_lines.push(number) }

    // A defect's x is the number of its line.
    cells = if at == 0 { "picture,x,y,width,height" } else { ",{number},0,1,1" }
    remark = line.remark.text
    table.add(if line.is_first { "{remark},{cells}," } else { ",{cells},{remark}" })
    table.add(line_break)
  }

  write_table(table)
  if stray_lines.first() is some(number) {
    (start, rest) = complaint().cut_text("line ")
    expect start.starts_with(`"sheets/G1/edge/defects.csv": `)
    expect (try rest).split_in(ascii_set(`: "`)).first() == "{number}"
  } else {
    expect defects_read().map(defect => Int(defect.area.x)) == row_lines
  }
}

test "a ditto mark is named by its own line, even if it makes a later one invalid" {
  later = each(`"`, `"as above`, `"dust, fine"`, "pit")
  write_table("picture,x,y,width,height,kind\n,1,1,1,1,\"\n,2,2,2,2,{later}\n")
  expect complaint().contains("line 2")
}
