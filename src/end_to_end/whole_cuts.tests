// Cuts that nothing interrupts, and sheets that can't be cut where they are.
import file_details
import io
import server/scenarios { CommandResult, main_host, run_command, write_file }
import ../geometry { Pose }
import ../sample_json { glass_json, station_json }
import ../samples { Sample, header }
import ./helpers {
  cut_panel, cut_sample, entries_in, expect_refusal, inodes, names_in, on_machine, options,
  prepare_second_cut, sample_report, text_of, with_sample, write_sheet,
}

test "a sheet is cut into panels that share its files" with scenarios {
  with_sample(() => {
    sheet = inodes("sheets/G1")
    expect run_command(cut_sample) == CommandResult { stdout: sample_report }
    expect names_in("sheets").is_empty() and names_in("panels") == ["G1"]
    expect names_in("panels/G1") == ["G1-A", "G1-B", "offcuts"]

    panel = inodes("panels/G1/G1-B")
    expect panel.keys() == [
      "aoi/defects.csv", "aoi/scratch.png", "aoi/station.json", "cut-from/G1/aoi/defects.csv",
      "cut-from/G1/aoi/station.json", "cut-from/G1/glass.json", "glass.json", "route.log",
    ]
    for path in ["aoi/scratch.png", "route.log"] { expect panel.get(path) == sheet.get(path) }
    expect text_of("panels/G1/offcuts/aoi/defects.csv") == header + "chip.png,70,55,1,1\n"
  })
}

test "a folder of one defect's pictures only goes where they do" with scenarios {
  with_sample(() => {
    write_file("sheets/G1/aoi/0004/top.png", "pit")
    write_file("sheets/G1/aoi/defects.csv", samples.usual.table + "0004/top.png,38,10,1,1\n")
    expect run_command(cut_sample).exit_code == 0
    expect names_in("panels/G1/G1-A/aoi/0004") == ["top.png"]
    expect names_in("panels/G1/G1-B/aoi") == ["defects.csv", "scratch.png", "station.json"]
  })
}

test "a turned and flipped inspection at the top of a sheet is divided by two cuts, just once"
    with scenarios {
  sample = Sample {
    ..samples.nested,
    prefix: "",
    station: station_json(Pose { rotation: 270, flipped: true }),
    table: header + "p.png,10,10,2,2\np.png,5,90,2,3\nq.png,10,75,4,5\nclose/r.raw,48,60,6,2\n",
    pictures: ["p.png", "q.png", "close/r.raw"],
  }

  with_sample(sample, has_into: false, () => {
    outcome = run_command(cut_sample)
    expect outcome.exit_code == 0
      and outcome.stdout.lines() == [
        "G1/G1-A: 1 defect, 1 picture, 3 shared records",
        "G1/G1-B-1: 1 defect, 1 picture, 3 shared records",
        "G1/G1-B-2: 1 defect, 1 picture, 3 shared records",
        "G1/offcuts: 1 defect, 1 picture, 3 shared records",
      ]
    expect text_of("panels/G1/G1-B-1/defects.csv") == header + "p.png,7,43,3,2\n"

    write_file("sheets/G1/late.log", "late")
    expect_refusal(cut_sample, `"sheets/G1/late.log": it has no new home`)
    write_file("sheets/G1/glass.json", sample.glass)
    expect_refusal(cut_sample, "it doesn't match this sheet and layout")
  })
}

test "a dry run refuses a listed picture that's missing" with scenarios {
  with_sample(Sample { ..samples.nested, table: header + "gone.png,10,10,2,2\n" }, () => {
    expect_refusal("-n {cut_sample}", `"sheets/G1/aoi/gone.png": it's listed as a picture`)
  })
}

test "a dry run gives the same report, and changes nothing" with scenarios {
  with_sample(() => {
    before = inodes(".")
    expect run_command("--dry-run " + cut_sample.replace("panels", "new"))
      == CommandResult { stdout: sample_report }
    expect inodes(".") == before and not names_in(".").has("new")
  })
}

test "a panel can be inspected and cut again later" with scenarios {
  with_sample(() => {
    sheet = inodes("sheets/G1")
    prepare_second_cut()
    expect run_command(cut_panel).exit_code == 0
    expect names_in("panels/G1") == ["G1-A", "offcuts"]
    expect text_of("panels/G1-B/G1-B-1/aoi/defects.csv") == header + "scratch.png,-8,3,10,1\n"
    expect text_of("panels/G1-B/offcuts/edge/burr.png") == "burr"

    inherited = inodes("panels/G1-B/G1-B-1")
    expect inherited.get("route.log") == sheet.get("route.log")
    expect inherited.get("cut-from/G1/aoi/defects.csv") == sheet.get("aoi/defects.csv")
    expect inherited.has("cut-from/G1-B/edge/defects.csv")
  })
}

test "a layout for glass of another size is refused" with scenarios {
  with_sample(() => {
    write_file("sheets/G1/glass.json", glass_json(120, 60))
    expect_refusal(cut_sample, "it's 120 x 60, but the layout is for 100 x 60")
  })
}

test "where links can't be made, no draft is left" with scenarios {
  with_sample(() => {
    main_host().edit_disk(disk => disk.supports_links = false)
    expect_refusal(cut_sample, "doesn't support that")
    expect names_in("panels").is_empty()
  })
}

test "a read-only folder stops a cut before it starts, unless it's empty" with scenarios {
  with_sample(() => {
    folder = each("", "G1", "G1/aoi", "G1/old", "G1/old/empty")
    on_machine(() => {
      io.make_folders("sheets/G1/old/empty")
      file_details.set_metadata(io.Folder.open_to_edit("sheets"), folder, mode: 0o555)
    })

    if folder == "G1/old/empty" {
      expect run_command(cut_sample) == CommandResult { stdout: sample_report }
    } else {
      expect_refusal(cut_sample, "access is denied")
    }
  })
}

test "a symbolic link to the sheet isn't taken for its panels" with scenarios {
  with_sample(() => {
    on_machine(() => file_details.make_symlink("../sheets/G1", "panels/G1"))
    expect_refusal(cut_sample, "exists")
  })
}

test "one sheet's trouble doesn't stop the next" with scenarios {
  with_sample(() => {
    outcome = run_command("{options} G0 G1")
    expect outcome.stderr == "cutsheet: G0: \"sheets/G0\": no such file or folder\n"
    expect outcome.exit_code == 1 and names_in("panels") == ["G1"]
  })
}

test "a sheet whose width and height are swapped doesn't stop the next" with scenarios {
  uninspected = Sample { ..samples.nested, prefix: none }
  with_sample(Sample { ..uninspected, glass: glass_json(60, 100) }, () => {
    write_sheet("sheets/G2", uninspected)
    before = entries_in("sheets/G1")
    outcome = run_command("{options} G1 G2")
    expect outcome.exit_code == 1 and outcome.stderr.contains("G1/glass.json")
    expect outcome.stdout.lines() == [
      "G2/G2-A: 0 defects, 0 pictures, 1 shared record",
      "G2/G2-B-1: 0 defects, 0 pictures, 1 shared record",
      "G2/G2-B-2: 0 defects, 0 pictures, 1 shared record",
      "G2/offcuts: 0 defects, 0 pictures, 1 shared record",
    ]
    expect entries_in("sheets/G1") == before
  })
}

test "a name that's too long to look up doesn't stop the next sheet" with scenarios {
  with_sample(() => {
    outcome = run_command("{options} {"G".repeat(300)} G1")
    expect outcome.exit_code == 1 and names_in("panels") == ["G1"]
  })
}

test "an error at any of one sheet's paths doesn't stop the next" with scenarios {
  with_sample(() => {
    write_sheet("sheets/G0")
    denied = each("sheets/G0", "sheets/G0/glass.json", "panels/G0", "panels/.G0.draft")
    main_host().edit_disk(disk => disk.denied = [denied])

    outcome = run_command("{options} G0 G1")
    expect outcome.exit_code == 1 and outcome.stdout == sample_report
  })
}

test "a sheet that's a symbolic link is refused by itself" with scenarios {
  with_sample(() => {
    on_machine(() => file_details.make_symlink("/tmp", "sheets/G0"))
    outcome = run_command("{options} G0 G1")
    expect outcome.stderr.contains("it's a symbolic link")
    expect outcome.exit_code == 1 and names_in("panels") == ["G1"]
  })
}
