// The permissions of what a cut makes.
import file_details
import io
import server/scenarios { run_command, write_file }
import ./helpers { cut_sample, cut_with_pause, entries_in, on_machine, with_sample }

fn set_mode(path: Str, mode: Int) {
  on_machine(() => file_details.set_metadata(io.Folder.open_to_edit("."), path, mode: mode))
}

fn mode_of(path: Str) -> Int? {
  on_machine(() => file_details.metadata_in(io.Folder.open_to_read("."), path)?.mode)
}

test "a private sheet's panels are private" with scenarios {
  with_sample(() => {
    (mode, expected) = each((0o700, 0o700), (0o750, 0o750), (0o777, 0o755))
    for path in ["sheets/G1", "sheets/G1/aoi"] { set_mode(path, mode) }
    set_mode("sheets/G1/aoi/defects.csv", 0o600)
    expect run_command(cut_sample).exit_code == 0

    expect mode_of("panels") == 0o755 and mode_of("panels/G1") == expected
    for folder in ["panels/G1/G1-A", "panels/G1/G1-B", "panels/G1/offcuts"] {
      for path in ["", "/aoi", "/cut-from", "/cut-from/G1", "/cut-from/G1/aoi"] {
        expect mode_of(folder + path) == expected
      }

      expect mode_of("{folder}/aoi/defects.csv") == 0o600
      expect mode_of("{folder}/aoi/station.json") == 0o644
    }
  })
}

test "a private sheet's draft is private at every moment" with scenarios {
  set_time_limit(120s)
  with_sample(() => {
    set_mode("sheets/G1", 0o700)
    for entry in entries_in("sheets/G1") {
      set_mode("sheets/G1/{entry.name}", if entry.stat.kind is :folder { 0o700 } else { 0o600 })
    }

    outcome = cut_with_pause(
      () => for entry in entries_in("panels") {
        expect mode_of("panels/{entry.name}")
          == if entry.stat.kind is :folder { 0o700 } else { 0o600 }
      }
    )

    expect outcome.exit_code == 0
  })
}

test "a folder that's merged with an inherited one is as private as both" with scenarios {
  with_sample(() => {
    write_file("sheets/G1/cut-from/G1/aoi/notes.txt", "")
    set_mode("sheets/G1", 0o750)
    set_mode("sheets/G1/aoi", 0o705)
    for path in ["cut-from/G1", "cut-from/G1/aoi"] { set_mode("sheets/G1/{path}", 0o711) }
    expect run_command(cut_sample).exit_code == 0
    expect mode_of("panels/G1/G1-A/cut-from") == 0o755
    expect mode_of("panels/G1/G1-A/cut-from/G1") == 0o710
    expect mode_of("panels/G1/G1-A/cut-from/G1/aoi") == 0o701
  })
}
