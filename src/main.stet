// cutsheet [--dry-run] [--share ENDING]... [--broken PANEL]...
//          --layout FILE --from FOLDER --into FOLDER SHEET...
import cli
import error
import io
import system
import ./breakage { BrokenPanels }
import ./cutting { Outcome }
import ./file_names { Ending }
import ./folder_names { SheetName, folder_name, full_name, full_name_of_offcuts, offcuts }
import ./layouts { Layout, Panel }
import ./plans { Plan }
import ./publishing { draft_of }

// Divides each glass sheet's inspection folder into folders for the panels that are cut from it.
data Options {
  layout: cli.File,     // where the panels lie on each sheet
  from: cli.File,       // the folder that holds the sheets' folders
  into: cli.File,       // the folder to put the panels in, on the same file system
  dry_run: Bool,        // say what each panel would get, and change nothing
  share: List<Ending>,  // share a picture that no row names, if its path ends with this
  broken: List<Text>,   // make no folder for this panel, named as in the output: G1/G1-B-2
  sheets: SheetNames,
}

Options is cli.Cli {
  layout as "--layout FILE"
  from as "--from FOLDER"
  into as "--into FOLDER"
  dry_run as "-n --dry-run"
  share as "--share ENDING"
  broken as "--broken PANEL"
  sheets as "SHEET"
}

type SheetNames = List<SheetName> where not it.is_empty()

pub fn main() -> u8 {
  options = cli.read<Options>("cutsheet", reject_repeats: true) catch e { return cli.report(e) }
  run(options) catch e { io.report(2, "cutsheet: {e}") }
}

// Returns the exit code, and fails only if it can't start.
fn run(options: Options) -> u8 {
  // **A dry run changes nothing.**
  claim never uses files except [files.read, cut_all]
  claim if options.dry_run { cut_all never called }

  // **A broken panel is never cut,** and all the others are.
  claim before cutting.cut(layout: used, name: sheet) {
    any Layout.parse returned whole {
      every panel: Panel {
        used.panels.has(panel)
          == (whole.panels.has(panel) and not options.broken.has(full_name(sheet, panel)))
      }
    }
  }

  // Nothing changes until each name has been checked.
  claim before cut_all {
    any BrokenPanels.new(names, sheets, _) returned _ {
      names == options.broken and sheets == options.sheets
    }
  }

  source = io.read(options.layout.path())
  layout = Layout.parse(source) catch e { fail error.other("{options.layout}: {e}") }
  broken = BrokenPanels(options.broken, options.sheets, layout)

  // A sheet that can't be looked up is refused by itself, when its turn comes.
  for name in options.sheets {
    check_apart(options, name) catch io.Error(_) {}
  }

  if not options.dry_run { return cut_all(layout, broken, options) }

  from = io.Folder.open_to_read(options.from.path())
  for_each_sheet(options.sheets, layout, broken, name => {
    :cut(cutting.preview(broken.left_out_of(layout, name), from, name, options.share))
  })
}

fn cut_all(layout: Layout, broken: BrokenPanels, options: Options) -> u8 {
  claim before cutting.cut(name: sheet) { check_apart(name: sheet) returned _ }
  claim before cutting.cut(share: endings) { endings == options.share }

  from = io.Folder.open_to_edit(options.from.path())

  // Even if the folder exists, this makes its name durable, which every new home depends on.
  io.make_folders(options.into.path())
  into = io.Folder.open_to_edit(options.into.path())
  for_each_sheet(options.sheets, layout, broken, name => {
    check_apart(options, name)
    cutting.cut(broken.left_out_of(layout, name), from, into, name, options.share)
  })
}

// Reports on each sheet, and returns the exit code. One sheet's trouble doesn't stop the rest.
fn for_each_sheet<E: Shown>(
  names: [SheetName],
  layout: Layout,
  broken: BrokenPanels,
  handle: fn(SheetName) -> Outcome fails E,
) -> u8 {
  var exit_code: u8 = 0
  for name in names {
    outcome = handle(name) catch e {
      exit_code = io.report(1, "cutsheet: {name}: {e}")
      continue
    }

    match outcome {
      :cut(plan) => print_plan(name, layout, broken, plan)
      :already_cut => system.print_name("{name}: already cut")
    }
  }

  exit_code
}

// If the sheet overlapped its panels, a file's old name could pass for its new home. If it were in
// their draft, it would be cleared away with that.
fn check_apart(options: Options, name: Str) {
  (from, into) = (options.from.path(), options.into.path())
  sheet: Path = "{from}/{name}"
  if overlap(sheet, "{into}/{name}") or overlap(sheet, "{into}/{draft_of(name)}") {
    fail error.other("{name}: its folder in --from and its folders in --into have to be apart")
  }
}

// A link is never followed, so where it leads doesn't matter.
fn overlap(first: Path, second: Path) -> Bool {
  if is_link(first) or is_link(second) { return false }
  io.is_within(first, second) or io.is_within(second, first)
}

fn is_link(path: Path) -> Bool {
  io.stat_no_follow(path) is some(found) and found.kind is :link
}

// Prints a line for each of the whole layout's panels, and one for the offcuts.
fn print_plan(name: Str, layout: Layout, broken: BrokenPanels, plan: Plan) {
  records = plan.shared.size.with_noun("shared record", "shared records")
  contents = Map.of(plan.folders, folder => {
    defects = folder.defect_count.with_noun("defect", "defects")
    pictures = folder.pictures.size.with_noun("picture", "pictures")
    (folder.name, "{defects}, {pictures}, {records}")
  })

  for panel in layout.panels {
    summary = if broken.includes(name, panel) {
      "broken"
    } else {
      contents[folder_name(name, panel)]
    }

    system.print_name("{full_name(name, panel)}: {summary}")
  }

  system.print_name("{full_name_of_offcuts(name)}: {contents[offcuts]}")
}
