// The table of defects that one inspection found.
import csv
import ./geometry { Coordinate, Length, Placement, Rect }

// `picture` is a path below the inspection's folder. `details` are the row's other cells.
pub data Defect { picture: Text?, area: Rect, details: List<Text> = [] }

// The defects are in the glass's own coordinates, however the station held it.
pub data Inspection { detail_names: List<Text>, defects: List<Defect> }

pub type TableError = missing_column(Text) | off_glass(line: Size)

pub TableError is Shown {
  fn text(self) -> LogLine {
    match self {
      :missing_column(name) => "the column {name} is missing"
      :off_glass(line) => "line {line}: the defect isn't on the glass"
    }
  }
}

data Row { picture: Text?, x: Coordinate, y: Coordinate, width: Length, height: Length }

Row is csv.Csv

const row_names: List<Text> = ["picture", "x", "y", "width", "height"]

// Reads a station's table. `held` says how the glass lay in that station's view.
pub fn Inspection.parse(text: Str, held: Placement) -> Inspection {
  var reader = csv.named_reader(text, ',')
  var detail_columns = List<Int>()
  for column, name in reader.names {
    if not row_names.has(name) { detail_columns.push(column) }
  }

  // An empty file is more likely to be unfinished than to mean that nothing was found.
  for name in row_names {
    if not reader.names.has(name) { fail TableError.missing_column(name) }
  }

  var defects = List<Defect>()
  while reader.next() {
    Row { picture, x, y, width, height } = reader.decode<Row>()
    seen = Rect { x, y, width, height }

    // This isn't an offcut. It means that the station's pose or units are wrong.
    if not held.area.touches(seen) { fail TableError.off_glass(reader.line) }
    details = detail_columns.map(column => reader.row[column])
    defects.push(Defect { picture, area: held.to_own(seen), details })
  }

  Inspection { detail_names: detail_columns.map(column => reader.names[column]), defects }
}

pub fn Inspection.to_csv(self) -> Text {
  var writer = csv.Writer.for_programs(',', line_ending: :lf)
  writer.write_row(row_names + @detail_names)
  for defect in @defects {
    Rect { x, y, width, height } = defect.area
    writer.write_cell(defect.picture else "")
    for number in [x, y, width, height] { writer.write_cell("{number}") }
    for detail in defect.details { writer.write_cell(detail) }
    writer.end_row()
  }

  writer.take_text()
}

// Returns the path of each defect's picture, given the prefix that leads to the inspection.
pub fn Inspection.picture_paths(self, prefix: Str) -> List<Text> {
  @defects.filter_map(defect => defect.picture.map(picture => prefix + picture))
}
