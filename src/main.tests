// These tests run the real main on a simulated machine.
import file_details
import json
import shlex
import tasks
import server/scenarios { CommandResult, power_loss, run_command, write_file }
import ./sample_json { layout_json, piece, station_json }
import ./samples { header }
import ./end_to_end/helpers {
  InPlaceEdit, already_cut, broken_flags, cut_panel, cut_sample, cut_with_pause, drafts, entries_in,
  example_report, expect_finished, expect_nothing_lost, expect_refusal, history, inodes, names_in,
  on_machine, options, prepare_second_cut, sample_report, sample_table, text_of, texts,
  with_formatted_sample, with_sample, write_sheet,
}

test "a wrong command line or layout exits with 2" with scenarios {
  with_sample(() => {
    expect_refusal(options, "SHEET", exit_code: 2)
    for name in ["..", ".G1.draft", "sheets/G1"] {
      expect_refusal("{cut_sample} {name}", "not a path", exit_code: 2)
    }

    expect_refusal(`--share "" ` + cut_sample, "can't be empty", exit_code: 2)

    write_file("layout.json", samples.usual.layout.replace("51", "48"))
    expect_refusal(cut_sample, "panels A and B overlap", exit_code: 2)
  })
}

test "a sheet can't be its own new home" with scenarios {
  with_sample(() => {
    for into in ["sheets", "panels/../sheets/", "sheets/G1", "sheets/G1/aoi/new"] {
      expect_refusal("--layout layout.json --from sheets --into {into} G1", "apart", exit_code: 2)
    }

    expect_refusal("--layout layout.json --from sheets/G1 --into sheets G1", "apart", exit_code: 2)
  })
}

test "a sheet that's inside its own draft isn't cleared away with it" with scenarios {
  with_sample(() => {
    on_machine(() => io.rename("sheets", "panels/.G1.draft"))
    expect_refusal(cut_sample.replace("sheets", "panels/.G1.draft"), "apart", exit_code: 2)
  })
}

test "no file is lost, however --from and --into lie" with scenarios {
  with_sample(() => {
    places = ["top", "top/G1", "top/G1/G1", "top/.G1.draft", "top/.G1.draft/old"]
    (from, into) = (each(places), each(places))
    write_sheet("{from}/G1")
    if each(false, true) and not names_in("top").has("G1") {
      on_machine(() => file_details.make_symlink("/tmp", "top/G1"))
    }

    before = texts("top").values()
    _ = run_command("--layout layout.json --from {from} --into {into} G1")
    expect Set.of(texts("top").values()).has_all(Set.of(before))
  })
}

test "whatever fails, nothing is lost, and another run finishes the cut" with scenarios {
  set_time_limit(120s)
  with_sample(() => {
    outcome = simulate(() => run_command(cut_sample))
    if each(true, false) { power_loss() }
    if outcome.exit_code == 0 { expect_finished() } else { expect_nothing_lost() }

    expect run_command(cut_sample).exit_code == 0
    power_loss()
    expect_finished()
  })
}

// Expects the second cut's folders to be whole, given what panel B held before it.
fn expect_second_cut_whole(panel: Map<Text, Text>) {
  published = texts("panels/G1-B")
  expect published.size == 29 and not published.values().has("")
  for path, text in panel {
    homes = match path {
      "aoi/scratch.png" => ["G1-B-1/{path}"]
      "edge/burr.png" => ["offcuts/{path}"]
      else => {
        is_record = path == "route.log" or path.starts_with("cut-from/")
        place = if is_record { path } else { "cut-from/G1-B/{path}" }
        ["G1-B-1/{place}", "offcuts/{place}"]
      }
    }

    for home in homes { expect published.get(home) == text }
  }
}

// Most of a panel's files have other names already, so a count of links says little here.
test "whatever fails in a later cut, nothing is lost, and the other panels are left alone"
    with scenarios {
  set_time_limit(120s)
  with_sample(() => {
    prepare_second_cut()
    panel = texts("panels/G1/G1-B")
    others = (texts("panels/G1/G1-A"), texts("panels/G1/offcuts"))

    outcome = simulate(() => run_command(cut_panel))
    if each(true, false) { power_loss() }
    if outcome.exit_code == 0 { expect names_in("panels/G1") == ["G1-A", "offcuts"] }
    is_published = names_in("panels").has("G1-B")
    if is_published {
      expect_second_cut_whole(panel)
    } else {
      expect texts("panels/G1/G1-B") == panel
    }

    expect run_command(cut_panel).exit_code == 0
    power_loss()
    expect_second_cut_whole(panel)
    expect names_in("panels") == ["G1", "G1-B"] and names_in("panels/G1") == ["G1-A", "offcuts"]
    expect (texts("panels/G1/G1-A"), texts("panels/G1/offcuts")) == others
  })
}

test "of three runs at once, just one cuts the sheet" with scenarios {
  set_time_limit(120s)
  with_sample(() => {
    outcomes = simulate(only: [], () => tasks.map_index(3, _ => run_command(cut_sample)))
    expect outcomes.all(outcome => outcome.exit_code == 0)
    expect outcomes.map(outcome => outcome.stdout).sorted()
      == [sample_report, already_cut, already_cut]
    expect_finished()
  })
}

test "two runs can't cut one sheet into different places" with scenarios {
  set_time_limit(120s)
  with_sample(() => {
    on_machine(() => io.make_folders("other"))
    outcome = cut_with_pause(() => { _ = run_command(cut_sample.replace("panels", "other")) })
    expect names_in("panels") + names_in("other") == ["G1"] and names_in("sheets").is_empty()
    expect outcome.exit_code == if names_in("panels") == ["G1"] { 0 } else { 1 }
  })
}

test "a file that a station adds or replaces at any moment is kept" with scenarios {
  set_time_limit(120s)
  with_sample(() => {
    name = each("late.log", "route.log")
    _ = cut_with_pause(() => on_machine(() => {
      io.make_folders("sheets/G1")
      io.save("sheets/G1/{name}", "late")
    }))

    expect text_of(
      if names_in("sheets").has("G1") { "sheets/G1/{name}" } else { "panels/G1/G1-A/{name}" }
    ) == "late"
  })
}

// What a station may still do to the sample while it's being cut.
type LateChange = new_log | replaced_log | new_picture | new_inspection

// Returns each file that the change saves, with its text. It saves them in this order.
fn LateChange.files(self) -> List<(Text, Text)> {
  match self {
    :new_log => [("late.log", "late")]
    :replaced_log => [("route.log", "late")]
    :new_picture => [
      ("aoi/late.png", "late"),
      ("aoi/defects.csv", samples.usual.table + "late.png,0,60,20,1\n"),
    ]
    :new_inspection => [
      ("edge/late.png", "late"),
      ("edge/defects.csv", header + "late.png,60,40,1,20\n"),
      ("edge/station.json", station_json()),
    ]
  }
}

fn LateChange.make(self) {
  io.make_folders("sheets/G1")
  sheet = io.Folder.open_to_edit("sheets/G1")
  for (path, text) in @files() {
    if path.cut('/') is (folder, some(_)) { sheet.make_folders(folder) }
    sheet.save(path, text)
  }
}

// Expects the panels to be as they'd be if the change had come before the cut.
fn LateChange.expect_in_panels(self) {
  match self {
    :new_log | :replaced_log => for folder in names_in("panels/G1") {
      expect text_of("panels/G1/{folder}/{@files()[0].0}") == "late"
    }
    :new_picture | :new_inspection => {
      prefix = if self is :new_picture { "aoi" } else { "edge" }
      expect text_of("panels/G1/G1-B/{prefix}/defects.csv").ends_with("late.png,9,40,1,20\n")
      expect inodes("panels/G1").keys().filter(path => path.ends_with("late.png"))
        == ["G1-B/{prefix}/late.png"]
    }
  }
}

test "a late change reaches the panels, or else stays in the sheet" with scenarios {
  set_time_limit(120s)
  with_sample(() => {
    change = each(LateChange.all)
    _ = cut_with_pause(() => on_machine(() => change.make()))

    // Whatever the first run left behind, the next one mustn't clear it away.
    outcome = run_command(cut_sample)
    expect outcome.exit_code == if names_in("sheets").is_empty() { 0 } else { 1 }
    if outcome.exit_code == 0 {
      change.expect_in_panels()
    } else {
      for (path, text) in change.files() { expect text_of("sheets/G1/{path}") == text }
    }
  })
}

// Returns the rows that panel B has if the edit came before the cut.
table rows_on_b(change: InPlaceEdit) -> Str {
  :added_row    => "scratch.png,-6,5,10,1\n,9,40,1,20\n"
  :moved_defect => "dust.png,29,20,3,2\nscratch.png,-6,5,10,1\n"
  :other_pose   => "dust.png,36,20,3,2\nscratch.png,-6,5,10,1\n"
}

fn expect_not_ignored(change: InPlaceEdit) {
  outcome = run_command(cut_sample)
  expect outcome.exit_code == if names_in("sheets").is_empty() { 0 } else { 1 }
  if outcome.exit_code == 0 {
    expect text_of("panels/G1/G1-B/aoi/defects.csv") == header + rows_on_b(change)
  } else {
    expect text_of("sheets/G1/{change.path}") == change.text
  }
}

test "an edit in place reaches the panels, or else stays in the sheet" with scenarios {
  set_time_limit(120s)
  with_sample(() => {
    change = each(InPlaceEdit.all)
    _ = cut_with_pause(() => on_machine(() => change.make()))
    expect_not_ignored(change)
  })
}

// A station that saves by renaming leaves files whose inodes were already linked, as plain records.
test "an inspection that's renamed into place at any moment isn't taken for records"
    with scenarios {
  set_time_limit(120s)
  with_sample(() => {
    write_file("sheets/G1/station.tmp", station_json())
    write_file("sheets/G1/defects.tmp", header + ",60,40,1,20\n")
    _ = cut_with_pause(() => on_machine(() => {
      if io.exists("sheets/G1/station.tmp") and io.exists("sheets/G1/defects.tmp") {
        io.rename("sheets/G1/station.tmp", "sheets/G1/station.json")
        io.rename("sheets/G1/defects.tmp", "sheets/G1/defects.csv")
        io.save("renamed", "")
      }
    }))

    outcome = run_command(cut_sample)
    if not names_in(".").has("renamed") {
      expect outcome.exit_code == 0
    } else if outcome.exit_code == 0 {
      expect text_of("panels/G1/G1-B/defects.csv") == header + ",9,40,1,20\n"
    } else {
      expect outcome.exit_code == 1
        and ["defects.csv", "station.json"].all(name => names_in("sheets/G1").has(name))
    }
  })
}

test "whatever fails, another run finishes the cut of a sheet that has a format" with scenarios {
  set_time_limit(120s)
  with_formatted_sample(plain => {
    _ = simulate(() => run_command(cut_sample))
    if each(true, false) { power_loss() }

    expect run_command(cut_sample).exit_code == 0
    expect names_in("sheets").is_empty() and texts("panels", outside: history) == plain
    expect text_of("panels/G1/offcuts/cut-from/G1/aoi/defects.csv") == sample_table
  })
}

test "whatever fails, a broken panel gets no folder, and the same command finishes the cut"
    with scenarios {
  set_time_limit(120s)
  with_sample(() => {
    command = broken_flags(each("G1-A", "G1-A G1-B").words().list()) + cut_sample
    expect run_command(command.replace("panels", "calm")).exit_code == 0
    write_sheet("sheets/G1")

    _ = simulate(() => run_command(command))
    if each(true, false) { power_loss() }
    expect not entries_in("panels").any(entry => entry.name.contains("G1-A"))
    everything =
      texts("sheets", outside: drafts).values() + texts("panels", outside: drafts).values()
    for (_, text) in samples.usual.files() { expect everything.has(text) }

    expect run_command(command).exit_code == 0
    power_loss()
    expect names_in("sheets").is_empty() and texts("panels") == texts("calm")
  })
}

test "a second --layout doesn't cut the first sheet by the wrong layout" with scenarios {
  with_sample(samples.example, has_into: false, () => {
    write_sheet("sheets/G2", samples.example)
    write_file("other.json", layout_json(1850000, 1500000, [
      piece("A", 925000, 0, 925000, 1500000),
    ]))
    command = "--from sheets --into panels --layout layout.json G1 --layout other.json G2"
    expect_refusal(command, "--layout was given twice", exit_code: 2)
  })
}

test "--layout, --from and --into can't be given twice, in any form or place" with scenarios {
  with_sample(samples.example, has_into: false, () => {
    (name, value) = each(("--layout", "layout.json"), ("--from", "sheets"), ("--into", "panels"))
    first = cut_sample.replace("{name} ", name + each(" ", "="))
    second = name + each(" ", "=") + each(value, "other")
    command = each("", "--dry-run ") + each("{first} {second}", "{second} {first}")

    expect_refusal(command, "{name} was given twice", exit_code: 2)
  })
}

test "the other options may be repeated" with scenarios {
  with_sample(samples.example, () => {
    write_sheet("sheets/G2", samples.example)
    dry_run = each("", "-n -n", "-nn", "--dry-run -n", "--dry-run --dry-run")
    expect run_command("{dry_run} {options} --share _map.bmp --share _map.png G1 G2")
      == CommandResult { stdout: example_report("G1") + example_report("G2") }
    expect names_in("sheets").is_empty() == dry_run.is_empty()
  })
}

test "a sheet's name that isn't UTF-8 exits with 2, and changes nothing" with scenarios {
  with_sample(samples.example, has_into: false, () => {
    name = system.decode_file_name([0xb1, 0xe2, 0xc6, 0xc7])  // 기판 in CP949
    write_sheet("sheets/{name}", samples.example)
    expect_refusal(each("", "--dry-run ") + "{cut_sample} {name}", "has to be UTF-8", exit_code: 2)
  })
}

// Stet itself uses the last of these to stand for a byte that isn't UTF-8.
const name_texts: List<Text> = ["G", "기판", " \"", "\u{85}", "\u{fffd}", "\u{10feb1}"]

// These are CP949, the two halves of 기, a surrogate and an overlong slash.
const name_bytes: List<List<u8>> = [
  [0xb1, 0xe2, 0xc6, 0xc7],
  [0xea],
  [0xb8, 0xb0],
  [0xed, 0xa0, 0x80],
  [0xc0, 0xaf],
]

data Origin { cut_from: Text }

Origin is json.Json

// Returns the path of each folder in the sheet's folder in --into, as the disk has it.
fn published_paths(sheet: Str) -> List<List<u8>> {
  names_in("panels/{sheet}").map(part => system.raw_name_bytes("{sheet}/{part}"))
}

test "whatever bytes a name has, it's refused or else written just as the disk has it"
    with scenarios {
  with_sample(samples.plain, has_into: false, () => {
    pieces = name_texts.map(text => copy text.bytes) + name_bytes
    bytes = each(pieces) + each(pieces)
    sheet = system.decode_file_name(bytes)
    panel = each(name_texts)
    write_file("layout.json", layout_json(100, 50, [piece(panel, 0, 0, 50, 50)]))
    write_sheet("sheets/{sheet}", samples.plain)

    command = "{options} {shlex.join([sheet])}"
    name = bytes.utf8() else {
      expect_refusal(command, "has to be UTF-8", exit_code: 2)
      return
    }

    // A name that's copied from the output can be passed to --broken.
    preview = run_command("--dry-run {command}")
    printed = preview.stdout.lines().map(line => copy line.cut(':').0.bytes)
    broken = shlex.join(["--broken", system.decode_file_name(printed[0])])
    expect run_command("--dry-run {broken} {command}").stdout
      .starts_with("{name}/{name}-{panel}: broken\n")

    expect run_command(command) == preview and preview.exit_code == 0
    expect printed.sorted() == published_paths(sheet).sorted()
    glass = text_of("panels/{system.decode_file_name(printed[0])}/glass.json")
    expect json.decode<Origin>(glass).cut_from == name
    expect run_command(command) == CommandResult { stdout: "{name}: already cut\n" }
  })
}
