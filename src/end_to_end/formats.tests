// Tables that have a station's own format.
import server/scenarios { CommandResult, run_command, write_file }
import ../geometry { Pose }
import ../sample_json { layout_json, piece, station_json }
import ../samples { Sample, header }
import ./helpers {
  cut_sample, entries_in, example_report, expect_refusal, history, names_in, options,
  run_with_preview, text_of, texts, with_sample, write_sheet,
}

test "the example's table in millimeters gives just the tables that the example does"
    with scenarios {
  with_sample(samples.example, () => {
    own_station = """
        \{"rotation": 0, "flipped": true, "table_format": \{
          "columns": \{"picture": "Image", "x": "PosX", "y": "PosY", "width": "SizeX",
            "height": "SizeY"},
          "scale": 1000, "size_scale": 1, "origin": "center", "y_axis": "up", "anchor": "center"}}
        """
    own_table = """
        PosX,PosY,SizeX,SizeY,kind,Image
        775.015,549.990,30,20,이물,dust.pbm
        2.5,449.98,15000,40,긁힘,scratch.pbm
        575.4,-740.3,800,600,깨짐,chip.pbm

        """

    expected = CommandResult { stdout: example_report("G1") }
    expect run_command(cut_sample.replace("panels", "plain")) == expected
    write_sheet("sheets/G1", Sample { ..samples.example, station: own_station, table: own_table })
    expect run_command(cut_sample.replace("panels", "own")) == expected

    expect texts("own", outside: history) == texts("plain", outside: history)
    expect text_of("own/G1/G1-A/cut-from/G1/aoi/defects.csv") == own_table
    expect text_of("own/G1/G1-A/cut-from/G1/aoi/station.json") == own_station
  })
}

test "an edge on a cut stays on its side, and a point on a cut goes to both" with scenarios {
  panels = [
    piece("A", 0, 0, 1005, 2000),
    piece("B", 1005, 0, 1002, 2000),
    piece("C", 2007, 0, 1893, 2000),
  ]
  rows = """
      exact.png,1.005,0.1,1.002,0.1
      ,1.0049,0.3,0.0002,0.1
      oncut.png,2.007,0.5,0,0
      ,2.0065,0.7,0,0
      ,3.9,0.9,0.05,0.1
      barely.png,3.899999,1.1,0.05,0.1
      ,4,2,0,0

      """
  sample = Sample {
    ..samples.blank(4000, 2000, panels),
    station: station_json(format: `{"scale": 1000}`),
    table: header + rows,
    pictures: ["exact.png", "oncut.png", "barely.png"],
  }

  with_sample(sample, () => {
    outcome = run_command(cut_sample)
    expect outcome.exit_code == 0
      and outcome.stdout.lines() == [
        "G1/G1-A: 1 defect, 0 pictures, 3 shared records",
        "G1/G1-B: 4 defects, 2 pictures, 3 shared records",
        "G1/G1-C: 2 defects, 2 pictures, 3 shared records",
        "G1/offcuts: 2 defects, 0 pictures, 3 shared records",
      ]
    expect text_of("panels/G1/G1-B/aoi/defects.csv")
      == header + "exact.png,0,100,1002,100\n,-1,300,2,100\noncut.png,1001,499,2,2\n,1001,699,1,2\n"
  })
}

test "each inspection has its own format, and a later cut converts none of them again"
    with scenarios {
  format = `{"columns": {"width": "지름", "height": "지름"}, "scale": 2.5,`
    + ` "origin": "bottom-right", "x_axis": "left", "y_axis": "up"}`
  sample = Sample {
    ..samples.blank(100, 50, [piece("A", 0, 0, 51, 50), piece("B", 51, 0, 44, 50)]),
    station: station_json(Pose { rotation: 90, flipped: false }, format),
    table: "picture,x,y,지름\na.png,4,32,2\nb.png,12,19,1\nc.png,2,0,2\n",
    pictures: ["a.png", "b.png", "c.png"],
  }

  with_sample(sample, () => {
    write_file("sheets/G1/macro/station.json", station_json())
    write_file("sheets/G1/macro/defects.csv", header + ",60,10,2,2\n")

    first = run_command(cut_sample)
    expect first.exit_code == 0
      and first.stdout.lines() == [
        "G1/G1-A: 2 defects, 2 pictures, 5 shared records",
        "G1/G1-B: 2 defects, 1 picture, 5 shared records",
        "G1/offcuts: 1 defect, 1 picture, 5 shared records",
      ]

    write_file("strips.json", layout_json(51, 50, [
      piece("1", 0, 0, 15, 50),
      piece("2", 15, 10, 5, 5),
      piece("3", 20, 0, 5, 50),
      piece("4", 25, 0, 1, 50),
      piece("5", 26, 0, 25, 50),
    ]))
    write_file(
      "panels/G1/G1-A/later/station.json",
      station_json(format: `{"origin": "center", "anchor": "center"}`),
    )
    write_file("panels/G1/G1-A/later/defects.csv", header + ",0,0,1,1\n,0.5,0,0,0\n")

    second = run_command("--layout strips.json --from panels/G1 --into panels G1-A")
    expect second.exit_code == 0
      and second.stdout.lines() == [
        "G1-A/G1-A-1: 0 defects, 0 pictures, 12 shared records",
        "G1-A/G1-A-2: 1 defect, 1 picture, 12 shared records",
        "G1-A/G1-A-3: 0 defects, 0 pictures, 12 shared records",
        "G1-A/G1-A-4: 2 defects, 0 pictures, 12 shared records",
        "G1-A/G1-A-5: 2 defects, 1 picture, 12 shared records",
        "G1-A/offcuts: 0 defects, 0 pictures, 12 shared records",
      ]
    expect text_of("panels/G1-A/G1-A-2/aoi/defects.csv") == header + "a.png,0,0,5,5\n"
  })
}

test "a bad format or table refuses just its own sheet, and a dry run says the same"
    with scenarios {
  with_sample(samples.halves, () => {
    row = header + ",10,10,2,2\n"
    (format, table, complaint) = each(
      (`{"orign": "center"}`, row, `station.json": "table_format.orign": isn't allowed`),
      (`{"scale": 0}`, row, `station.json": "table_format.scale": must be more than 0`),
      (`{"origin": "middle"}`, row, `station.json": "table_format.origin": must be`),
      (
        `{"columns": {"y": "x"}}`,
        "picture,x,width,height\n,10,2,2\n",
        `station.json": "table_format.columns": only`,
      ),
      (`{"columns": {"depth": "x"}}`, row, `station.json": "table_format.columns.depth": isn't`),
      (`{"columns": {"x": "PosX"}}`, row, `defects.csv": the column PosX is missing`),
      (
        `{"columns": {"x": "PosX"}}`,
        "picture,PosX,y,width,height,x\n,10,10,2,2,7\n",
        `defects.csv": the column x has a standard heading`,
      ),
      (`{}`, header + ",10.1234567,10,2,2\n", `defects.csv": line 2: x must be a decimal`),
      (`{}`, header + ",1e1,10,2,2\n", `defects.csv": line 2: x must be a decimal`),
      (`{}`, header + ",10,10,-0.5,2\n", `defects.csv": line 2: width can't be negative`),
      (`{"y_axis": "up"}`, row, `defects.csv": line 2: the defect isn't on the glass`),
    )
    write_sheet("sheets/G1", Sample {
      ..samples.halves,
      station: station_json(format: format),
      table,
    })

    write_sheet("sheets/G6", Sample {
      ..samples.halves,
      station: station_json(format: `{}`),
      table: header + ",49.5,10,0.500001,2\n",
    })

    before = entries_in("sheets/G1")
    outcome = run_with_preview("{options} G1 G6")
    expect outcome.stderr.contains("\"sheets/G1/aoi/{complaint}")
    expect outcome.exit_code == 1
      and outcome.stdout.lines() == [
        "G6/G6-A: 1 defect, 0 pictures, 3 shared records",
        "G6/G6-B: 1 defect, 0 pictures, 3 shared records",
        "G6/offcuts: 0 defects, 0 pictures, 3 shared records",
      ]
    expect entries_in("sheets/G1") == before and names_in("panels") == ["G6"]
  })
}

test "a misspelled table_format is refused by its station.json, whatever the table holds"
    with scenarios {
  station = `{"rotation": 0, "flipped": false, "tableFormat": {"scale": 10}}`
  table = each(header + "a.png,15,5,1,1\n", "Image,X,Y,W,H\na.png,1.5,0.5,1,1\n")
  with_sample(Sample { ..samples.spaced, station, table, pictures: ["a.png"] }, () => {
    expect_refusal(
      each("", "--dry-run ") + cut_sample,
      `"sheets/G1/aoi/station.json": the member tableFormat has to be spelled table_format`,
    )
  })
}

test "a decimal needs a format, and a format may swap x and y" with scenarios {
  with_sample(samples.plain, () => {
    write_sheet("sheets/G2", Sample { ..samples.halves, table: header + ",10.5,10,2,2\n" })
    station = station_json(format: `{"columns": {"x": "y", "y": "x"}}`)
    write_sheet("sheets/G7", Sample { ..samples.halves, station, table: header + ",10,60,2,2\n" })
    outcome = run_command("--dry-run {options} G2 G7")
    expect outcome.stderr.contains("G2/aoi/defects.csv")
    expect outcome.exit_code == 1
      and outcome.stdout.lines() == [
        "G7/G7-A: 0 defects, 0 pictures, 3 shared records",
        "G7/G7-B: 1 defect, 0 pictures, 3 shared records",
        "G7/offcuts: 0 defects, 0 pictures, 3 shared records",
      ]
  })
}

test "a box is exact up to 18 digits, and is refused past them" with scenarios {
  width = 999_999_999_999_999_999
  blank = samples.blank(width, 10, [
    piece("A", 0, 0, width - 2, 10),
    piece("B", width - 2, 0, 1, 10),
    piece("C", width - 1, 0, 1, 10),
  ])
  too_large = Sample {
    ..blank,
    station: station_json(format: `{"size_scale": 999999999999}`),
    table: header + ",0,0,999999999999,1\n",
  }

  largest = Sample {
    ..blank,
    station: station_json(format: `{"scale": 1000000, "size_scale": 1}`),
    table: header + ",999999999999.999997,0,1,1\n",
  }

  with_sample(too_large, () => {
    write_sheet("sheets/G2", largest)
    outcome = run_command("{options} G1 G2")
    expect outcome.stderr.contains(
      `G1/aoi/defects.csv": line 2: the defect's box needs more than 18`
    )
    expect outcome.exit_code == 1
      and outcome.stdout.lines() == [
        "G2/G2-A: 0 defects, 0 pictures, 3 shared records",
        "G2/G2-B: 1 defect, 0 pictures, 3 shared records",
        "G2/G2-C: 0 defects, 0 pictures, 3 shared records",
        "G2/offcuts: 0 defects, 0 pictures, 3 shared records",
      ]
  })
}
