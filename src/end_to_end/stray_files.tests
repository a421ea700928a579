// Pictures that no row names, misnamed inspections, and one sheet inside another.
import io
import sim
import server/scenarios { run_command, write_file }
import ../sample_json { glass_json, layout_json, piece, station_json }
import ../samples { Sample, header }
import ./helpers {
  cut_sample, entries_in, expect_refusal, history, inodes, names_in, on_machine, options,
  run_with_preview, text_of, with_sample, write_sheet,
}

// Cuts the sample, and expects a dry run to say the same. If any of its files are `offending`, it
// has to name one of them and change nothing. Otherwise it has to succeed.
fn expect_cut_unless(offending: [Text], flags: Str = "") {
  before = entries_in(".")
  outcome = run_with_preview("{flags} {cut_sample}")
  if offending.is_empty() {
    expect outcome.exit_code == 0
  } else {
    expect outcome.exit_code == 1 and outcome.stdout == ""
    expect offending.any(path => outcome.stderr.contains("\"sheets/G1/{path}\""))
    expect entries_in(".") == before
  }
}

test "a table that's cut short doesn't give clean panels" with scenarios {
  with_sample(() => {
    write_file("sheets/G1/aoi/defects.csv", samples.usual.table.lines()[..2].join("\n") + "\n")
    expect_refusal(each("", "--dry-run ") + cut_sample, `"sheets/G1/aoi/chip.png": no row names`)
  })
}

test "whichever rows are lost, a picture only goes with its defect, unless it's shared"
    with scenarios {
  with_sample(() => {
    ending = each(".jpg", "chip.png", "aoi/dust.png", "G1/aoi/dust.png", ".PNG", "dust", "g")
    var table = header, unnamed = List<Text>()
    for row in samples.usual.table.lines()[1..] {
      if each(true, false) { table.add("{row}\n") } else { unnamed.push("aoi/{row.cut(',').0}") }
    }

    write_file("sheets/G1/aoi/defects.csv", table)
    offending = unnamed.filter(path => not path.ends_with(ending))
    expect_cut_unless(offending, "--share {ending}")
    if offending.is_empty() {
      on_b = inodes("panels/G1/G1-B").keys().filter(path => path.ends_with(".png"))
      expect Set.of(on_b) == Set.of(unnamed + ["aoi/scratch.png"])
    }
  })
}

test "the sheet after one with a lost row is still cut" with scenarios {
  with_sample(samples.plain, () => {
    write_file("sheets/G1/aoi/defects.csv", header + "a.png,10,10,2,2\n")
    write_sheet("sheets/G2", samples.plain)
    before = entries_in("sheets/G1")
    outcome = run_command("{options} G1 G2")
    expect outcome.exit_code == 1 and outcome.stderr.contains("aoi/b.png")
    expect outcome.stdout.lines() == [
      "G2/G2-A: 1 defect, 1 picture, 3 shared records",
      "G2/G2-B: 1 defect, 1 picture, 3 shared records",
      "G2/offcuts: 0 defects, 0 pictures, 3 shared records",
    ]
    expect entries_in("sheets/G1") == before and names_in("panels") == ["G2"]
  })
}

test "an ending is matched in its own letter case" with scenarios {
  with_sample(samples.plain, () => {
    write_file("sheets/G1/macro/0001.JPG", "m")
    expect_refusal("--dry-run --share .jpg {cut_sample}", "macro/0001.JPG")
  })
}

test "shared pictures are records, and a later cut has to share them again" with scenarios {
  with_sample(samples.plain, () => {
    for path in ["aoi/G1_map.bmp", "label.png", "aoi/png.txt"] {
      write_file("sheets/G1/{path}", path)
    }

    first = run_command("--share _map.bmp --share .png {cut_sample}")
    expect first.exit_code == 0
      and first.stdout.lines() == [
        "G1/G1-A: 1 defect, 1 picture, 6 shared records",
        "G1/G1-B: 1 defect, 1 picture, 6 shared records",
        "G1/offcuts: 0 defects, 0 pictures, 6 shared records",
      ]

    halves = [piece("1", 0, 0, 25, 50), piece("2", 25, 0, 25, 50)]
    write_file("half.json", layout_json(50, 50, halves))
    cut_half = "--layout half.json --from panels/G1 --into panels G1-A"
    expect_refusal("--share .png {cut_half}", "G1_map.bmp")
    second = run_command("--share aoi/G1_map.bmp --share label.png {cut_half}")
    expect second.exit_code == 0
      and second.stdout.lines() == [
        "G1-A/G1-A-1: 1 defect, 1 picture, 9 shared records",
        "G1-A/G1-A-2: 0 defects, 0 pictures, 9 shared records",
        "G1-A/offcuts: 0 defects, 0 pictures, 9 shared records",
      ]
  })
}

test "a row may name a file of any kind" with scenarios {
  with_sample(() => {
    write_file("sheets/G1/aoi/pit.raw", "pit")
    write_file("sheets/G1/aoi/defects.csv", samples.usual.table + "pit.raw,38,10,1,1\n")
    expect_cut_unless([])
    expect inodes("panels/G1").keys().filter(path => path.ends_with(".raw")) == ["G1-A/aoi/pit.raw"]
  })
}

// Returns the text with a capital for each bit that's set.
fn with_capitals(text: Str, bits: u16) -> Text {
  List
    .filled_by(text.size, at => {
      letter = text[at..at + 1]
      if ((bits >> at) & 1) == 1 { letter.upper_ascii() } else { copy letter }
    })
    .join("")
}

// The places that a stray file is tried in. Only the sheet's own cut-from is ignored.
table Place  | prefix: Str     | is_ignored: Bool {
  top        | ""              | false
  inspection | "aoi/"          | false
  deep       | "tft/.pass 2/"  | false
  history    | "cut-from/G0/"  | true
  inner      | "aoi/cut-from/" | false
  lookalike  | "cut-from-old/" | false
}

test "a picture that no row names is refused, in any format, letter case and place" (
  capitals: u16,
  place: Place,
  has_stem: Bool,
) with scenarios {
  with_sample(() => {
    pictures = [".png", ".jpg", ".jpeg", ".bmp", ".gif", ".tif", ".tiff", ".pbm", ".pgm", ".ppm"]
    suffix = sim.one_of(pictures[..] + ["png", ".png.txt", ".pngs", ".svg", ".png/log"])
    path = place.prefix + (if has_stem { "v1.2" } else { "" }) + with_capitals(suffix, capitals)
    write_file("sheets/G1/{path}", "stray")
    expect_cut_unless(if pictures.has(suffix) and not place.is_ignored { [path] } else { [] })
  })
}

test "an inspection in capitals isn't skipped, whatever is shared" with scenarios {
  with_sample(samples.plain, () => {
    write_file("sheets/G1/macro/STATION.JSON", station_json())
    write_file("sheets/G1/macro/DEFECTS.CSV", header + ",20,20,3,3\n")
    expect_cut_unless(["macro/DEFECTS.CSV", "macro/STATION.JSON"], "--share .CSV --share .JSON")
  })
}

test "an inspection is read or refused, in any letter case and place" (
  station_capitals: u16,
  table_capitals: u16,
  place: Place,
) with scenarios {
  with_sample(() => {
    station = place.prefix + with_capitals("station.json", station_capitals)
    table = place.prefix + with_capitals("defects.csv", table_capitals)
    write_file("sheets/G1/{station}", station_json())
    write_file("sheets/G1/{table}", header + ",60,40,1,20\n")

    misnamed = [station, table].filter(path => path != path.lower_ascii())
    expect_cut_unless(if place.is_ignored { [] } else { misnamed }, "--share .png")
    if misnamed.is_empty() and not place.is_ignored {
      expect text_of("panels/G1/G1-B/{table}").ends_with("\n,9,40,1,20\n")
    }
  })
}

test "a sheet inside another doesn't spoil its panels" with scenarios {
  with_sample(samples.plain, () => {
    write_sheet("sheets/G1/G2", samples.plain)
    expect_cut_unless(["G2/glass.json"])
  })
}

test "other glass is refused wherever it lies, whatever its size and whatever names it"
    with scenarios {
  with_sample(() => {
    place = each(Place.all)
    other = "{place.prefix}G2"
    match each(0..4) {
      0 => write_file("sheets/G1/{other}/glass.json", "")
      1 => write_sheet("sheets/G1/{other}", samples.plain)
      2 => {
        write_sheet("sheets/G1/{other}", samples.plain)
        write_file("sheets/G1/{other}/glass.json", glass_json(900, 900))
        write_file("sheets/G1/{other}/aoi/defects.csv", header + ",800,800,1,1\n")
      }
      else => {
        write_file("sheets/G1/{other}/glass.json", glass_json(100, 60))
        write_file("sheets/G1/station.json", station_json())
        write_file("sheets/G1/defects.csv", header + "{other}/glass.json,1,1,1,1\n")
      }
    }

    offending: List<Text> = if place.is_ignored { [] } else { ["{other}/glass.json"] }
    expect_cut_unless(offending, "--share glass.json")
  })
}

test "a sheet inside another is refused even if its GLASS.JSON is in capitals" with scenarios {
  with_sample(samples.plain, () => {
    write_sheet("sheets/G1/G2", samples.plain)
    on_machine(() => io.rename("sheets/G1/G2/glass.json", "sheets/G1/G2/GLASS.JSON"))
    expect_cut_unless(["G2/GLASS.JSON"])
  })
}

test "a glass.json in a subfolder is refused in any letter case" (
  capitals: u16,
  place: Place,
  has_stem: Bool,
) with scenarios {
  with_sample(() => {
    path =
      place.prefix + (if has_stem { "old-" } else { "" }) + with_capitals("glass.json", capitals)
    write_file("sheets/G1/{path}", glass_json(100, 60))
    expect_cut_unless(if has_stem or place is :top or place.is_ignored { [] } else { [path] })
  })
}

test "nothing in the sheet's own cut-from is refused" with scenarios {
  with_sample(Sample { ..samples.nested, prefix: none }, () => {
    old_sheet = "sheets/G1/cut-from/G0"
    write_file("{old_sheet}/glass.json", glass_json(100, 60))
    write_file("{old_sheet}/aoi/defects.csv", header + ",1,1,1,\"1\n1\"")
    write_file("{old_sheet}/aoi/STATION.JSON", station_json())
    write_file("{old_sheet}/old.png", "old")

    outcome = run_command(cut_sample)
    expect outcome.exit_code == 0
    expect outcome.stdout.lines() == [
      "G1/G1-A: 0 defects, 0 pictures, 5 shared records",
      "G1/G1-B-1: 0 defects, 0 pictures, 5 shared records",
      "G1/G1-B-2: 0 defects, 0 pictures, 5 shared records",
      "G1/offcuts: 0 defects, 0 pictures, 5 shared records",
    ]
  })
}
