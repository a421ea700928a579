// Another run, or a station, acts while a sheet is being cut.
import io
import tasks
import server/scenarios { run_command, write_file }
import ../sample_json { station_json }
import ../samples { header }
import ./helpers {
  InPlaceEdit, already_cut, cut_sample, cut_with_pause, expect_finished, inodes, names_in,
  on_machine, sample_report, text_of, with_sample,
}

test "of three runs at once, just one cuts the sheet" with scenarios {
  set_time_limit(120s)
  with_sample(() => {
    outcomes = simulate(only: [], () => tasks.map_index(3, _ => run_command(cut_sample)))
    expect outcomes.all(outcome => outcome.exit_code == 0)
    expect outcomes.map(outcome => outcome.stdout).sorted()
      == [sample_report, already_cut, already_cut]
    expect_finished()
  })
}

test "two runs can't cut one sheet into different places" with scenarios {
  set_time_limit(120s)
  with_sample(() => {
    on_machine(() => io.make_folders("other"))
    outcome = cut_with_pause(() => { _ = run_command(cut_sample.replace("panels", "other")) })
    expect names_in("panels") + names_in("other") == ["G1"] and names_in("sheets").is_empty()
    expect outcome.exit_code == if names_in("panels") == ["G1"] { 0 } else { 1 }
  })
}

test "a file that a station adds or replaces at any moment is kept" with scenarios {
  set_time_limit(120s)
  with_sample(() => {
    name = each("late.log", "route.log")
    _ = cut_with_pause(() => on_machine(() => {
      io.make_folders("sheets/G1")
      io.save("sheets/G1/{name}", "late")
    }))

    expect text_of(
      if names_in("sheets").has("G1") { "sheets/G1/{name}" } else { "panels/G1/G1-A/{name}" }
    ) == "late"
  })
}

// What a station may still do to the sample while it's being cut.
type LateChange = new_log | replaced_log | new_picture | new_inspection

// Returns each file that the change saves, with its text. It saves them in this order.
fn LateChange.files(self) -> List<(Text, Text)> {
  match self {
    :new_log => [("late.log", "late")]
    :replaced_log => [("route.log", "late")]
    :new_picture => [
      ("aoi/late.png", "late"),
      ("aoi/defects.csv", samples.usual.table + "late.png,0,60,20,1\n"),
    ]
    :new_inspection => [
      ("edge/late.png", "late"),
      ("edge/defects.csv", header + "late.png,60,40,1,20\n"),
      ("edge/station.json", station_json()),
    ]
  }
}

fn LateChange.make(self) {
  io.make_folders("sheets/G1")
  sheet = io.Folder.open_to_edit("sheets/G1")
  for (path, text) in @files() {
    if path.cut('/') is (folder, some(_)) { sheet.make_folders(folder) }
    sheet.save(path, text)
  }
}

// Expects the panels to be as they'd be if the change had come before the cut.
fn LateChange.expect_in_panels(self) {
  match self {
    :new_log | :replaced_log => for folder in names_in("panels/G1") {
      expect text_of("panels/G1/{folder}/{@files()[0].0}") == "late"
    }
    :new_picture | :new_inspection => {
      prefix = if self is :new_picture { "aoi" } else { "edge" }
      expect text_of("panels/G1/G1-B/{prefix}/defects.csv").ends_with("late.png,9,40,1,20\n")
      expect inodes("panels/G1").keys().filter(path => path.ends_with("late.png"))
        == ["G1-B/{prefix}/late.png"]
    }
  }
}

test "a late change reaches the panels, or else stays in the sheet" with scenarios {
  set_time_limit(120s)
  with_sample(() => {
    change = each(LateChange.all)
    _ = cut_with_pause(() => on_machine(() => change.make()))

    // Whatever the first run left behind, the next one mustn't clear it away.
    outcome = run_command(cut_sample)
    expect outcome.exit_code == if names_in("sheets").is_empty() { 0 } else { 1 }
    if outcome.exit_code == 0 {
      change.expect_in_panels()
    } else {
      for (path, text) in change.files() { expect text_of("sheets/G1/{path}") == text }
    }
  })
}

// Returns the rows that panel B has if the edit came before the cut.
table rows_on_b(change: InPlaceEdit) -> Str {
  :added_row    => "scratch.png,-6,5,10,1\n,9,40,1,20\n"
  :moved_defect => "dust.png,29,20,3,2\nscratch.png,-6,5,10,1\n"
  :other_pose   => "dust.png,36,20,3,2\nscratch.png,-6,5,10,1\n"
}

fn expect_not_ignored(change: InPlaceEdit) {
  outcome = run_command(cut_sample)
  expect outcome.exit_code == if names_in("sheets").is_empty() { 0 } else { 1 }
  if outcome.exit_code == 0 {
    expect text_of("panels/G1/G1-B/aoi/defects.csv") == header + rows_on_b(change)
  } else {
    expect text_of("sheets/G1/{change.path}") == change.text
  }
}

test "an edit in place reaches the panels, or else stays in the sheet" with scenarios {
  set_time_limit(120s)
  with_sample(() => {
    change = each(InPlaceEdit.all)
    _ = cut_with_pause(() => on_machine(() => change.make()))
    expect_not_ignored(change)
  })
}

// A station that saves by renaming leaves files whose inodes were already linked, as plain records.
test "an inspection that's renamed into place at any moment isn't taken for records"
    with scenarios {
  set_time_limit(120s)
  with_sample(() => {
    write_file("sheets/G1/station.tmp", station_json())
    write_file("sheets/G1/defects.tmp", header + ",60,40,1,20\n")
    _ = cut_with_pause(() => on_machine(() => {
      if io.exists("sheets/G1/station.tmp") and io.exists("sheets/G1/defects.tmp") {
        io.rename("sheets/G1/station.tmp", "sheets/G1/station.json")
        io.rename("sheets/G1/defects.tmp", "sheets/G1/defects.csv")
        io.save("renamed", "")
      }
    }))

    outcome = run_command(cut_sample)
    if not names_in(".").has("renamed") {
      expect outcome.exit_code == 0
    } else if outcome.exit_code == 0 {
      expect text_of("panels/G1/G1-B/defects.csv") == header + ",9,40,1,20\n"
    } else {
      expect outcome.exit_code == 1
        and ["defects.csv", "station.json"].all(name => names_in("sheets/G1").has(name))
    }
  })
}
