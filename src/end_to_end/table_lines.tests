// A table has to end in a line break, and each of its rows has to be one line.
import server/scenarios { CommandResult, run_command }
import ../geometry { Pose }
import ../sample_json { station_json }
import ../samples { Sample }
import ./helpers {
  cut_sample, cut_short, entries_in, example_report, expect_refusal, options, with_sample,
  write_sheet,
}

test "a table that's cut short in its last number refuses just its own sheet" with scenarios {
  with_sample(samples.example, () => {
    table = """
        picture,x,y,height,width
        dust.pbm,1700000,200000,20,30
        chip.pbm,1500000,1490000,600,800
        scratch.pbm,920000,300000,40,150
        """
    write_sheet("sheets/G1", Sample { ..samples.example, table })
    write_sheet("sheets/G2", Sample { ..samples.example, table: table + "00\n" })

    before = entries_in("sheets/G1")
    expect run_command(each("", "--dry-run ") + "{options} G1 G2") == CommandResult {
      exit_code: 1,
      stdout: example_report("G2"),
      stderr: "cutsheet: G1: {cut_short}\n",
    }

    expect entries_in("sheets/G1") == before
  })
}

// Returns the example with this table and no pictures. The test runs with and without a format.
fn example_without_pictures(table: Str) -> Sample {
  flipped = Pose { rotation: 0, flipped: true }
  station = each(station_json(flipped), station_json(flipped, `{}`))
  Sample { ..samples.example, station, table, pictures: [] }
}

test "a table with only headings needs its line break too" with scenarios {
  with_sample(example_without_pictures("picture,x,y,width,height"), () => {
    expect_refusal(each("", "--dry-run ") + cut_sample, cut_short)
  })
}

test "two ditto marks don't swallow a row, and refuse just their own sheet" with scenarios {
  table = """
      picture,x,y,width,height,kind
      ,1500000,1490000,800,600,"
      ,920000,300000,15000,40,"

      """
  with_sample(example_without_pictures(table), () => {
    write_sheet("sheets/G2", samples.example)
    before = entries_in("sheets/G1")
    outcome = run_command(each("", "--dry-run ") + "{options} G1 G2")
    expect outcome.exit_code == 1 and outcome.stdout == example_report("G2")
    expect outcome.stderr.contains(
      `"sheets/G1/aoi/defects.csv": line 2: a cell can't hold a line break`
    )
    expect entries_in("sheets/G1") == before
  })
}

test "quoted commas, doubled quotes and blank lines are still read" with scenarios {
  with_sample(samples.example, () => {
    lines = [
      "picture,x,y,width,height,kind",
      `dust.pbm,1700000,200000,30,20,"dust, fine"`,
      "",
      `scratch.pbm,920000,300000,15000,40,"0.6"" long"`,
      `chip.pbm,1500000,1490000,800,600,""""`,
    ]
    write_sheet("sheets/기판", Sample { ..samples.example, table: lines.join("\r\n") + "\r\n" })
    expect run_command("--broken 기판/기판-B-2 {options} 기판")
      == CommandResult { stdout: example_report("기판", b_2: "broken") }
  })
}
