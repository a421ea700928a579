// Panels that broke at the cutter.
import server/scenarios { CommandResult, run_command, write_file }
import ../sample_json { layout_json, piece }
import ../samples { Sample, header }
import ./helpers {
  already_cut, broken_flags, cut_sample, entries_in, example_report, expect_refusal, inodes,
  names_in, options, run_with_preview, sample_breakages, text_of, texts, with_sample, write_sheet,
}

test "a broken panel keeps its line, and gets no folder to be cut later" with scenarios {
  with_sample(samples.example, has_into: false, () => {
    command = "--broken G1/G1-B-2 {cut_sample}"
    expect run_with_preview(command)
      == CommandResult { stdout: example_report("G1", b_2: "broken") }
    expect names_in("sheets").is_empty() and names_in("panels/G1") == ["G1-A", "G1-B-1", "offcuts"]
    expect run_command(command) == CommandResult { stdout: already_cut }

    write_file("halves.json", layout_json(745000, 925000, [piece("L", 0, 0, 370000, 925000)]))
    expect_refusal("--layout halves.json --from panels/G1 --into panels G1-B-2", "G1-B-2")
  })
}

test "a defect that's only on broken glass is kept with the offcuts" with scenarios {
  with_sample(() => {
    sheet = inodes("sheets/G1")
    outcome = run_command("--broken G1/G1-A {cut_sample}")
    expect outcome.exit_code == 0
      and outcome.stdout.lines() == [
        "G1/G1-A: broken",
        "G1/G1-B: 1 defect, 1 picture, 4 shared records",
        "G1/offcuts: 2 defects, 2 pictures, 4 shared records",
      ]

    // The scratch is also on B, so it isn't an offcut.
    expect text_of("panels/G1/offcuts/aoi/defects.csv")
      == header + "dust.png,10,20,3,2\nchip.png,70,55,1,1\n"
    expect inodes("panels/G1/offcuts").get("aoi/dust.png") == sheet.get("aoi/dust.png")
    expect names_in("sheets").is_empty()
  })
}

test "naming a panel twice is as naming it once, and other sheets aren't affected" with scenarios {
  first = Sample { ..samples.spaced, table: header + "a.png,10,10,5,5\n", pictures: ["a.png"] }
  second = Sample {
    ..samples.spaced,
    table: header + "b.png,110,10,5,5\n,195,10,2,2\n",
    pictures: ["b.png"],
  }

  with_sample(first, () => {
    write_sheet("sheets/G2", second)
    outcome =
      run_command(each("", "--dry-run ") + "--broken G2/G2-A --broken G2/G2-A {options} G1 G2")
    expect outcome.exit_code == 0
      and outcome.stdout.lines() == [
        "G1/G1-A: 1 defect, 1 picture, 3 shared records",
        "G1/G1-B: 0 defects, 0 pictures, 3 shared records",
        "G1/offcuts: 0 defects, 0 pictures, 3 shared records",
        "G2/G2-A: broken",
        "G2/G2-B: 1 defect, 1 picture, 3 shared records",
        "G2/offcuts: 1 defect, 0 pictures, 3 shared records",
      ]
  })
}

test "every panel of a sheet may be broken" with scenarios {
  station = `{"rotation": 0, "flipped": false, "table": "T7", "table_format": {"scale": 1e3}}`
  with_sample(Sample { ..samples.spaced, station }, () => {
    command = "--broken G1/G1-B --broken G1/G1-A {cut_sample}"
    outcome = run_command(command)
    expect outcome.exit_code == 0
      and outcome.stdout.lines() == [
        "G1/G1-A: broken",
        "G1/G1-B: broken",
        "G1/offcuts: 0 defects, 0 pictures, 3 shared records",
      ]
    expect names_in("sheets").is_empty() and names_in("panels/G1") == ["offcuts"]
    expect run_command(command) == CommandResult { stdout: already_cut }
  })
}

test "a --broken that's no finished panel of the run's exits with 2, and changes nothing"
    with scenarios {
  with_sample(samples.example, has_into: false, () => {
    write_sheet("sheets/G2", samples.plain)
    name = each("G1/G1-B", "G1/offcuts", "G2/G2-A", "G1-A", "G1/G1-패널")
    command = each("", "--dry-run ") + "--broken G1/G1-A --broken {name} {cut_sample}"
    expect_refusal(command, name, exit_code: 2)
  })
}

test "a sheet that's already cut keeps a panel that's said to be broken later" with scenarios {
  with_sample(() => {
    expect run_command(cut_sample).exit_code == 0
    before = entries_in(".")
    expect run_command("--broken G1/G1-A {cut_sample}") == CommandResult { stdout: already_cut }
    expect entries_in(".") == before
  })
}

test "whichever panels break, the others have the same files, and no file is lost" with scenarios {
  with_sample(() => {
    expect run_command(cut_sample.replace("panels", "whole")).exit_code == 0
    write_sheet("sheets/G1")
    originals = inodes("sheets/G1").values()

    broken = each(sample_breakages).words().list()
    expect run_command(broken_flags(broken) + cut_sample).exit_code == 0
    others = names_in("whole/G1").filter(part => part != "offcuts" and not broken.has(part))
    expect names_in("panels/G1") == others + ["offcuts"] and names_in("sheets").is_empty()
    for panel in others {
      expect texts("panels/G1/{panel}") == texts("whole/G1/{panel}")
    }

    expect Set.of(inodes("panels").values()).has_all(Set.of(originals))
  })
}
