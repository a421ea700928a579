// What the next run does after a cut has stopped at a known point.
import file_details
import io
import server/scenarios { CommandResult, run_command, write_file }
import ../breakage { BrokenPanels }
import ../geometry { Pose }
import ../layouts { Layout }
import ../plans { Plan }
import ../publishing
import ../retiring
import ../sample_json { layout_json, piece, station_json }
import ../samples
import ../sheets
import ./helpers {
  InPlaceEdit, already_cut, broken_flags, cut_panel, cut_sample, cut_short, entries_in,
  expect_refusal, history, inodes, names_in, on_machine, overwrite, remove, sample_breakages,
  sample_report, sample_station, text_of, texts, with_formatted_sample, with_sample,
}

// Leaves things as a crash does when it comes between publishing and retiring.
fn publish_without_retiring(broken: [Text] = []) {
  on_machine(() => {
    source = io.Folder.open_to_edit("sheets/G1")
    whole = Layout.parse(samples.usual.layout)
    layout = BrokenPanels(broken, ["G1"], whole).left_out_of(whole, "G1")
    plan = Plan(sheets.Sheet.read(source, "G1", []), layout.panels)
    publishing.publish(plan, source, io.Folder.open_to_edit("panels"), "G1", () => {})
  })
}

// Goes on from there, and leaves things as a crash does when retiring has just begun.
fn half_retire() { remove("sheets/G1/glass.json") }

// The panels are on the disk, and the next run has to agree with them.

test "an interrupted cut can only be finished with its own layout" with scenarios {
  with_sample(() => {
    publish_without_retiring()
    write_file(
      "layout.json",
      each(samples.usual.layout.replace("51", "50"), samples.usual.layout.replace("B", "C")),
    )
    expect_refusal(cut_sample, "it doesn't match this sheet and layout")
    write_file("layout.json", samples.usual.layout)
    expect run_command(cut_sample) == CommandResult { stdout: sample_report }
  })
}

test "an interrupted cut isn't finished if its panels lack one of the sheet's folders"
    with scenarios {
  with_sample(() => {
    publish_without_retiring()
    on_machine(() => io.make_folders("sheets/G1/late"))
    expect_refusal(cut_sample, `"panels/G1/G1-A/late": it doesn't match this sheet and layout`)
  })
}

test "an interrupted cut isn't finished if an inspection has been withdrawn" with scenarios {
  with_sample(() => {
    publish_without_retiring()
    on_machine(() => io.remove_tree("sheets/G1/aoi"))
    expect_refusal(cut_sample, "it doesn't match this sheet and layout")
  })
}

test "an interrupted cut is finished just if its sheet has lost no file" with scenarios {
  with_sample(() => {
    publish_without_retiring()
    write_file("panels/G1/G1-A/edge.log", "a panel may have been inspected meanwhile")

    var removed = 0
    for path, _ in inodes("sheets/G1") {
      if path != "glass.json" and each(false, true) {
        remove("sheets/G1/{path}")
        removed += 1
      }
    }

    if removed == 0 {
      expect run_command(cut_sample) == CommandResult { stdout: sample_report }
    } else {
      expect_refusal(cut_sample, "cutsheet: G1: ")
    }
  })
}

test "an interrupted cut of a sheet that has a format is finished, unless that has been edited"
    with scenarios {
  with_formatted_sample(plain => {
    publish_without_retiring()
    is_edited = each(false, true)
    if is_edited {
      edited = sample_station.replace("10", "11")
      overwrite("sheets/G1/aoi/station.json", edited)
    }

    for path in each("", "glass.json", "glass.json aoi/defects.csv", "glass.json aoi/station.json")
        .words() {
      remove("sheets/G1/{path}")
    }

    if is_edited {
      expect_refusal(cut_sample, "it doesn't match this sheet and layout")
    } else {
      expect run_command(cut_sample).exit_code == 0
      expect names_in("sheets").is_empty() and texts("panels", outside: history) == plain
    }
  })
}

test "an interrupted cut is only finished with the same broken panels" with scenarios {
  with_sample(() => {
    (first, second) = (each(sample_breakages), each(sample_breakages))
    publish_without_retiring(first.words().map(panel => "G1/{panel}"))
    is_half_retired = each(false, true)
    if is_half_retired { half_retire() }
    published = entries_in("panels")

    // B has no defect of its own, so leaving it out changes no table, and a half-retired sheet is
    // only checked by those.
    command = broken_flags(second.words().list()) + cut_sample
    if first == second or (is_half_retired and first == "" and second == "G1-B") {
      expect run_command(command).exit_code == 0 and names_in("sheets").is_empty()
    } else {
      expect_refusal(command, "panels/G1")
    }

    expect entries_in("panels") == published
  })
}

test "a draft from before a panel broke leaves no folder for it" with scenarios {
  with_sample(() => {
    publish_without_retiring()
    on_machine(() => io.rename("panels/G1", "panels/.G1.draft"))
    expect run_command("--broken G1/G1-A {cut_sample}").exit_code == 0
    expect names_in("panels") == ["G1"] and names_in("panels/G1") == ["G1-B", "offcuts"]
  })
}

// An earlier version cut the sheet by something that's now refused.

// Expects the sample, whose panels an earlier version made, to be refused until it's half retired.
fn expect_only_finished_if_half_retired(message: Str) {
  expect_refusal(cut_sample, message)
  half_retire()
  expect run_command(cut_sample) == CommandResult { stdout: already_cut }
  expect names_in("sheets").is_empty()
}

// Expects that panel B can be cut again, since what's in its cut-from is just records.
fn expect_history_ignored() {
  write_file("second.json", layout_json(49, 50, [piece("1", 0, 0, 20, 20)]))
  expect run_command(cut_panel).exit_code == 0
}

test "a sheet that would now be refused is only finished if it's half retired" with scenarios {
  with_sample(() => {
    publish_without_retiring()

    // An earlier version shared this file as a record.
    name = each("overview.png", "DEFECTS.CSV", "glass.json")
    write_file("sheets/G1/aoi/{name}", "record")
    on_machine(
      () => for folder in io.list_names("panels/G1") {
        file_details.make_hard_link("sheets/G1/aoi/{name}", "panels/G1/{folder}/aoi/{name}")
      }
    )

    expect_only_finished_if_half_retired("sheets/G1/aoi/{name}")
  })
}

test "a misspelled table_format that an earlier version cut by is only finished if it's half retired"
    with scenarios {
  with_sample(() => {
    publish_without_retiring()
    station = `{"rotation": 90, "flipped": false, "tableFormat": {}}`
    overwrite("sheets/G1/aoi/station.json", station)

    expect_only_finished_if_half_retired("has to be spelled table_format")
    expect_history_ignored()
  })
}

test "a table with no last line break that an earlier version cut by is finished if it's half retired"
    with scenarios {
  with_sample(() => {
    publish_without_retiring()
    on_machine(
      () => io.open_to_write("sheets/G1/aoi/defects.csv").resize(samples.usual.table.size - 1)
    )
    expect_only_finished_if_half_retired(cut_short)
    expect_history_ignored()
  })
}

test "a line break in a cell that an earlier version cut by is finished if it's half retired"
    with scenarios {
  with_sample(() => {
    write_file("sheets/G1/edge/station.json", station_json(Pose { rotation: 0, flipped: true }))
    write_file("sheets/G1/edge/defects.csv", "picture,x,y,width,height,kind\n,80,1,1,1,\"a, b\"\n")
    publish_without_retiring()
    for path in ["sheets/G1/edge/defects.csv", "panels/G1/G1-A/edge/defects.csv"] {
      overwrite(path, text_of(path).replace("a, b", "a,\nb"))
    }

    expect_only_finished_if_half_retired("line 2: a cell can't hold a line break")
    expect_history_ignored()
  })
}

// The sheet is half retired, and has changed since.

test "an edit in place to a half-retired sheet stops the next run" with scenarios {
  with_sample(() => {
    publish_without_retiring()
    half_retire()
    change = each(InPlaceEdit.all)
    on_machine(() => change.make())
    if each(true, false) {
      on_machine(() => io.Folder.open_to_edit("sheets/G1").rename(change.path, retiring.aside))
    }

    expect_refusal(cut_sample, "it doesn't match this sheet and layout")
  })
}

test "an edited table that a crash set aside is kept, even if it's the last description"
    with scenarios {
  with_sample(() => {
    publish_without_retiring()
    on_machine(() => {
      InPlaceEdit.added_row.make()
      sheet = io.Folder.open_to_edit("sheets/G1")
      for path in ["glass.json", "aoi/station.json"] { sheet.remove(path) }
      sheet.rename("aoi/defects.csv", retiring.aside)
    })

    expect_refusal(cut_sample, "it doesn't match this sheet and layout")
  })
}

test "a record that's renamed into place in a half-retired sheet is kept" with scenarios {
  with_sample(() => {
    write_file("sheets/G1/route.tmp", "washed, then dropped")
    publish_without_retiring()
    half_retire()
    on_machine(() => io.rename("sheets/G1/route.tmp", "sheets/G1/route.log"))

    expect_refusal(cut_sample, `"sheets/G1/route.log": it has no new home`)
  })
}

test "no file is retired under a name that it doesn't have in the new folders" with scenarios {
  with_sample(() => {
    publish_without_retiring()
    half_retire()
    paths = inodes("sheets/G1").keys()
    from = each(paths)
    to = each(paths.filter(path => path != from) + ["late.log", "dust.png", "aoi/route.log"])
    keeps_old_name = each(false, true)
    on_machine(() => {
      sheet = io.Folder.open_to_edit("sheets/G1")
      sheet.rename(from, to)
      if keeps_old_name { file_details.make_hard_link_in(sheet, to, from) }
    })

    expect_refusal(cut_sample, "\"sheets/G1/{to}\": ")
  })
}
