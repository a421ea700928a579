// Tests of the command line: its options, its folders and the bytes in its names. The tests that
// run main for any other subject are in end_to_end/.
import file_details
import json
import shlex
import server/scenarios { CommandResult, run_command, write_file }
import ./end_to_end/helpers {
  cut_sample, example_report, expect_refusal, names_in, on_machine, options, text_of, texts,
  with_sample, write_sheet,
}
import ./sample_json { layout_json, piece }
import ./samples

test "a wrong command line or layout exits with 2" with scenarios {
  with_sample(() => {
    expect_refusal(options, "SHEET", exit_code: 2)
    for name in ["..", ".G1.draft", "sheets/G1"] {
      expect_refusal("{cut_sample} {name}", "not a path", exit_code: 2)
    }

    expect_refusal(`--share "" ` + cut_sample, "can't be empty", exit_code: 2)

    by_a_corner = layout_json(100, 60, [piece("A", 0, 0, 49, 50), piece("B", 48, 49, 10, 10)])
    write_file("layout.json", each(samples.usual.layout.replace("51", "48"), by_a_corner))
    expect_refusal(cut_sample, "panels A and B overlap", exit_code: 2)
  })
}

test "a sheet can't be its own new home" with scenarios {
  with_sample(() => {
    for into in [
      "sheets", "panels/../sheets/", "sheets/G1", "sheets/G1/panels", "sheets/G1/aoi/new",
    ] {
      expect_refusal("--layout layout.json --from sheets --into {into} G1", "apart", exit_code: 2)
    }

    expect_refusal("--layout layout.json --from sheets/G1 --into sheets G1", "apart", exit_code: 2)
  })
}

test "a sheet that's inside its own draft isn't cleared away with it" with scenarios {
  with_sample(() => {
    on_machine(() => io.rename("sheets", "panels/.G1.draft"))
    expect_refusal(cut_sample.replace("sheets", "panels/.G1.draft"), "apart", exit_code: 2)
  })
}

test "no file is lost, however --from and --into lie" with scenarios {
  with_sample(() => {
    places = ["top", "top/G1", "top/G1/G1", "top/.G1.draft", "top/.G1.draft/old"]
    (from, into) = (each(places), each(places))
    write_sheet("{from}/G1")
    if each(false, true) and not names_in("top").has("G1") {
      on_machine(() => file_details.make_symlink("/tmp", "top/G1"))
    }

    before = texts("top").values()
    _ = run_command("--layout layout.json --from {from} --into {into} G1")
    expect Set.of(texts("top").values()).has_all(Set.of(before))
  })
}

test "a second --layout doesn't cut the first sheet by the wrong layout" with scenarios {
  with_sample(samples.example, has_into: false, () => {
    write_sheet("sheets/G2", samples.example)
    write_file("other.json", layout_json(1850000, 1500000, [
      piece("A", 925000, 0, 925000, 1500000),
    ]))
    command = "--from sheets --into panels --layout layout.json G1 --layout other.json G2"
    expect_refusal(command, "--layout was given twice", exit_code: 2)
  })
}

test "--layout, --from and --into can't be given twice, in any form or place" with scenarios {
  with_sample(samples.example, has_into: false, () => {
    (name, value) = each(("--layout", "layout.json"), ("--from", "sheets"), ("--into", "panels"))
    first = cut_sample.replace("{name} ", name + each(" ", "="))
    second = name + each(" ", "=") + each(value, "other")
    command = each("", "--dry-run ") + each("{first} {second}", "{second} {first}")

    expect_refusal(command, "{name} was given twice", exit_code: 2)
  })
}

test "the other options may be repeated" with scenarios {
  with_sample(samples.example, () => {
    write_sheet("sheets/G2", samples.example)
    dry_run = each("", "-n -n", "-nn", "--dry-run -n", "--dry-run --dry-run")
    expect run_command("{dry_run} {options} --share _map.bmp --share _map.png G1 G2")
      == CommandResult { stdout: example_report("G1") + example_report("G2") }
    expect names_in("sheets").is_empty() == dry_run.is_empty()
  })
}

test "a sheet's name that isn't UTF-8 exits with 2, and changes nothing" with scenarios {
  with_sample(samples.example, has_into: false, () => {
    name = system.decode_file_name([0xb1, 0xe2, 0xc6, 0xc7])  // 기판 in CP949
    write_sheet("sheets/{name}", samples.example)
    expect_refusal(each("", "--dry-run ") + "{cut_sample} {name}", "has to be UTF-8", exit_code: 2)
  })
}

// Stet itself uses the last of these to stand for a byte that isn't UTF-8.
const name_texts: List<Text> = ["G", "기판", " \"", "\u{85}", "\u{fffd}", "\u{10feb1}"]

// These are CP949, the two halves of 기, a surrogate and an overlong slash.
const name_bytes: List<List<u8>> = [
  [0xb1, 0xe2, 0xc6, 0xc7],
  [0xea],
  [0xb8, 0xb0],
  [0xed, 0xa0, 0x80],
  [0xc0, 0xaf],
]

data Origin { cut_from: Text }

Origin is json.Json

// Returns the path of each folder in the sheet's folder in --into, as the disk has it.
fn published_paths(sheet: Str) -> List<List<u8>> {
  names_in("panels/{sheet}").map(part => system.raw_name_bytes("{sheet}/{part}"))
}

test "whatever bytes a name has, it's refused or else written just as the disk has it"
    with scenarios {
  with_sample(samples.plain, has_into: false, () => {
    pieces = name_texts.map(text => copy text.bytes) + name_bytes
    bytes = each(pieces) + each(pieces)
    sheet = system.decode_file_name(bytes)
    panel = each(name_texts)
    write_file("layout.json", layout_json(100, 50, [piece(panel, 0, 0, 50, 50)]))
    write_sheet("sheets/{sheet}", samples.plain)

    command = "{options} {shlex.join([sheet])}"
    name = bytes.utf8() else {
      expect_refusal(command, "has to be UTF-8", exit_code: 2)
      return
    }

    // A name that's copied from the output can be passed to --broken.
    preview = run_command("--dry-run {command}")
    printed = preview.stdout.lines().map(line => copy line.cut(':').0.bytes)
    broken = shlex.join(["--broken", system.decode_file_name(printed[0])])
    expect run_command("--dry-run {broken} {command}").stdout
      .starts_with("{name}/{name}-{panel}: broken\n")

    expect run_command(command) == preview and preview.exit_code == 0
    expect printed.sorted() == published_paths(sheet).sorted()
    glass = text_of("panels/{system.decode_file_name(printed[0])}/glass.json")
    expect json.decode<Origin>(glass).cut_from == name
    expect run_command(command) == CommandResult { stdout: "{name}: already cut\n" }
  })
}
