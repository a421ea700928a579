// The end-to-end tests run the real main on a simulated machine. Each file in this folder has one
// subject, and this one has the helpers that several of them use. "The sample" is `samples.usual`.
import io
import sim
import server/scenarios { CommandResult, main_host, run_command, write_file }
import ../main
import ../sample_json { layout_json, piece }
import ../samples { Sample, header }
import ../trees { list_tree }

// Setting up a sheet, and the commands that cut it.

pub const options = "--layout layout.json --from sheets --into panels"
pub const cut_sample = options + " G1"

// Runs the scene on a machine that has the sample in sheets/G1, and its layout in layout.json.
pub fn with_sample(sample: Sample = samples.usual, has_into: Bool = true, scene: fn()) {
  scenarios.run(main.main, autostart: false, () => {
    write_file("layout.json", sample.layout)
    write_sheet("sheets/G1", sample)
    if has_into { on_machine(() => io.make_folders("panels")) }
    scene()
  })
}

pub fn write_sheet(folder: Str, sample: Sample = samples.usual) {
  for (path, text) in sample.files() { write_file("{folder}/{path}", text) }
}

pub const cut_panel = "--layout second.json --from panels/G1 --into panels G1-B"

// Cuts the sample, and has another station inspect panel B, which is then ready for `cut_panel`.
pub fn prepare_second_cut() {
  expect run_command(cut_sample).exit_code == 0
  write_file("panels/G1/G1-B/edge/station.json", `{"rotation": 180, "flipped": false}`)
  write_file("panels/G1/G1-B/edge/defects.csv", header + "burr.png,0,0,1,1\n")
  write_file("panels/G1/G1-B/edge/burr.png", "burr")
  write_file("second.json", layout_json(49, 50, [piece("1", 2, 2, 20, 20)]))
}

// Returns the flags that say that these panels of the sample are broken.
pub fn broken_flags(panels: [Str]) -> Text { panels.map(panel => "--broken G1/{panel} ").join("") }

pub const sample_breakages: List<Text> = ["", "G1-A", "G1-B", "G1-A G1-B"]

// These describe the sample's own defects, in tens of units from the center of the station's view.
pub const sample_station = """
    \{"rotation": 90, "flipped": false, "table_format": \{
      "columns": \{"picture": "Image"}, "scale": 10, "origin": "center", "y_axis": "up"}}
    """

pub const sample_table = """
    Image,x,y,width,height
    dust.png,0.8,3.7,0.2,0.3
    scratch.png,2.45,-0.5,0,1
    chip.png,-2.59,-2.09,0.08,0.08

    """

// Gives the usual sample a format. The scene is passed the files that its cut makes without one.
pub fn with_formatted_sample(scene: fn(Map<Text, Text>)) {
  with_sample(() => {
    expect run_command(cut_sample.replace("panels", "plain")).exit_code == 0
    write_sheet("sheets/G1", Sample {
      ..samples.usual,
      station: sample_station,
      table: sample_table,
    })

    scene(texts("plain", outside: history))
  })
}

// Looking at the machine's files, and changing them.

pub fn on_machine<T: Owned, E: Shown>(work: fn() -> T fails E) -> T {
  main_host().run_function(() => work() catch e { panic("{e}") })
}

pub fn names_in(folder: Path) -> List<Text> { on_machine(() => io.list_names(folder)) }

// The scene's own `read_file` finds a file with several names under only one of them.
pub fn text_of(path: Str) -> Text {
  on_machine(() => io.Folder.open_to_read(".").read_text(path))
}

pub fn entries_in(folder: Path) -> List<io.Entry> {
  on_machine(() => list_tree(io.Folder.open_to_read(folder)))
}

// Returns the inode of each file below the folder, by its path.
pub fn inodes(folder: Path) -> Map<Text, Int> {
  files = entries_in(folder).filter(entry => entry.stat.kind is :file)
  Map.of(files, entry => (entry.name, entry.stat.inode))
}

pub const drafts = ".draft/"
pub const history = "/cut-from/"

// Returns the text of each file below the folder, by its path, unless that contains `outside`.
pub fn texts(folder: Path, outside: Str? = none) -> Map<Text, Text> {
  paths = inodes(folder).keys().filter(path => not (outside is some(part) and path.contains(part)))
  on_machine(() => Map.of(paths, path => (path, io.Folder.open_to_read(folder).read_text(path))))
}

pub fn remove(path: Str) { on_machine(() => io.Folder.open_to_edit(".").remove(path)) }

// Edits a file in place, and keeps its modification time.
pub fn overwrite(path: Str, text: Str) {
  on_machine(() => samples.overwrite(io.Folder.open_to_edit("."), path, text))
}

// These keep the file's inode, so its link under cut-from/ changes too, and it still has a home.
pub table InPlaceEdit | path: Str          | text: Str {
  added_row           | "aoi/defects.csv"  | samples.usual.table + ",0,60,20,1\n"
  moved_defect        | "aoi/defects.csv"  | samples.usual.table.replace("38,10", "38,80")
  other_pose          | "aoi/station.json" | `{"rotation": 90, "flipped":  true}`
}

pub fn InPlaceEdit.make(self) {
  io.make_folders("sheets/G1/aoi")
  samples.overwrite(io.Folder.open_to_edit("sheets/G1"), @path, @text)
}

// Running a command, and what to expect of it.

// Runs the command, and expects a dry run to have said the same.
pub fn run_with_preview(command: Str) -> CommandResult {
  preview = run_command("--dry-run {command}")
  outcome = run_command(command)
  expect outcome == preview
  outcome
}

// Returns the path and the details of every file and folder. It has no details for panels itself,
// whose time changes when a draft is made and then removed.
fn snapshot() -> List<(Text, io.Entry?)> {
  entries_in(".").map(entry => (entry.name, if entry.name == "panels" { none } else { entry }))
}

// Expects the command to fail with this message, and to leave every file and folder as it was.
pub fn expect_refusal(command: Str, message: Str, exit_code: Int = 1) {
  before = snapshot()
  outcome = run_command(command)
  expect outcome.stderr.contains(message)
  expect outcome.exit_code == exit_code and outcome.stdout == ""
  expect snapshot() == before
}

// This is more than the file operations that it takes to cut the sample.
const max_operations = 900

// Cuts the sample, with a pause for `interfere`. The test runs again for each place to pause.
pub fn cut_with_pause(interfere: concurrent fn()) -> CommandResult {
  operation = each(1..=max_operations)
  (outcome, paused) = sim.pause_at_file_operation(
    operation,
    1m,
    () => run_command(cut_sample),
    _ => {
      interfere()
      true
    },
  )
  if operation == max_operations { expect paused is none }
  if paused is none { interfere() }
  outcome
}

pub const already_cut = "G1: already cut\n"

pub const sample_report = """
    G1/G1-A: 2 defects, 2 pictures, 4 shared records
    G1/G1-B: 1 defect, 1 picture, 4 shared records
    G1/offcuts: 1 defect, 1 picture, 4 shared records

    """

// Returns the output for a copy of the example that has this name. `b_2` is said of panel B-2.
pub fn example_report(name: Str, b_2: Str = "0 defects, 0 pictures, 4 shared records") -> Text {
  """
      {name}/{name}-A: 2 defects, 2 pictures, 4 shared records
      {name}/{name}-B-1: 1 defect, 1 picture, 4 shared records
      {name}/{name}-B-2: {b_2}
      {name}/offcuts: 1 defect, 1 picture, 4 shared records

      """
}

pub const cut_short =
  `"sheets/G1/aoi/defects.csv": it doesn't end in a line break, so it may be cut short`

// Expects that none of the sample's files is lost, and that its panels are whole if they exist.
pub fn expect_nothing_lost() {
  everything = texts(".", outside: drafts).values()
  expect text_of("layout.json") == samples.usual.layout
  for (_, text) in samples.usual.files() { expect everything.has(text) }
  if names_in("panels").has("G1") {
    published = texts("panels/G1", outside: drafts).values()
    expect published.size == 24 and not published.has("")
  } else {
    for (path, text) in samples.usual.files() { expect text_of("sheets/G1/{path}") == text }
  }
}

pub fn expect_finished() {
  expect_nothing_lost()
  expect names_in("sheets").is_empty() and names_in("panels") == ["G1"]
}
