// How a station writes its table: its own headings, units, origin and axes.
import json { Json }

// How many of the sheet's units make one of the table's.
pub type Scale = Decimal(6) where 0 < it < 1_000_000_000_000

// The table's heading for each of the standard columns.
pub data Columns {
  picture: Text = "picture",
  x: Text = "x",
  y: Text = "y",
  width: Text = "width",
  height: Text = "height",
}
  where are_distinct([picture, x, y, width]) and are_distinct([picture, x, y, height]),
    "only width and height may share a column"

fn are_distinct(headings: [Str]) -> Bool {
  headings.all(heading => headings.count(other => other == heading) == 1)
}

pub fn Columns.headings(self) -> List<Text> { [@picture, @x, @y, @width, @height] }

// A point on the glass as the station holds it, in halves of its width and its height.
pub table Origin | halves_right: u8 | halves_down: u8 {
  top_left       | 0                | 0
  top_right      | 2                | 0
  bottom_left    | 0                | 2
  bottom_right   | 2                | 2
  center         | 1                | 1
}

pub Origin is Json { casing = :kebab }

pub type XAxis = right | left
pub type YAxis = down | up

// The part of a defect that a row's x and y give. From a corner, it runs the way that they grow.
pub type Anchor = corner | center

pub data TableFormat {
  columns: Columns = Columns {},
  scale: Scale = 1,
  size_scale: Scale?,  // for widths and heights, in place of `scale`
  origin: Origin = :top_left,
  x_axis: XAxis = :right,
  y_axis: YAxis = :down,
  anchor: Anchor = :corner,
}

pub TableFormat is Json { null_is_none = false }

// `member` is a path below table_format, such as "columns.x", or is empty for the whole of it.
pub data FormatError { member: Text, reason: LogLine }

pub FormatError is Shown {
  fn text(self) -> LogLine {
    path = if @member.is_empty() { "table_format" } else { "table_format.{@member}" }
    "{path}: {@reason}"
  }
}

// Reads the JSON of a station's table_format.
pub fn TableFormat.parse(source: Str) -> TableFormat {
  {
    object = json.parse(source).root()

    // The decoder would take a decimal in quotes.
    for scale in [object.at("scale"), object.at("size_scale")] {
      if scale.value() is :text(_) { fail scale.error("must be a number") }
    }

    // This is strict, since a misspelled "origin" would send defects to the wrong panels.
    object.decode_strict<TableFormat>()
  } catch e {
    fail FormatError { member: e.path, reason: e.reason }
  }
}

pub data Misspelled { member: Text }

pub Misspelled is Shown {
  fn text(self) -> LogLine { "the member {@member} has to be spelled table_format" }
}

// Fails if the JSON of a whole station.json has a member that's nearly named table_format. Ignoring
// it would have the table read as a plain one.
pub fn check_spelling(station: Str) {
  // Other unknown members may be repeated, or nested to any depth.
  lenient = json.Options { allow_duplicates: true, keep_deeper_raw: true }
  for member in json.parse_with(station, lenient).root().entries() {
    letters = member.name.lower_ascii().replace("_", "").replace("-", "").replace(" ", "")
    if letters == "tableformat" and member.name != "table_format" {
      fail Misspelled { member: member.name }
    }
  }
}
