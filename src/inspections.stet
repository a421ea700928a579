// The table of defects that one inspection found.
import csv
import ./geometry { Cell, Coordinate, Extent, Length, Placement, Rect, covers, placed }
import ./measurements { Measurement, Position, Span, is_box_of, parse_decimal }
import ./table_formats { Columns, TableFormat }

// `picture` is a path below the inspection's folder. `details` are the row's other cells.
pub data Defect { picture: Text?, area: Rect, details: List<Text> = [] }

// The defects are in the glass's own coordinates, however the station held it.
pub data Inspection { detail_names: List<Text>, defects: List<Defect> }

pub type TableError =
  | missing_column(Text)
  | repeated_column(Text)
  | unused_column(Text)
  | bad_decimal(line: Size, column: Text)
  | negative_size(line: Size, column: Text)
  | too_large(line: Size)
  | off_glass(line: Size)
  | line_break_in_cell(line: Size)

pub TableError is Shown {
  fn text(self) -> LogLine {
    match self {
      :missing_column(name) => "the column {name} is missing"
      :repeated_column(name) => "more than one column has the heading {name}"
      :unused_column(name) =>
        "the column {name} has a standard heading, but table_format doesn't use it"
      :bad_decimal(line, column) =>
        "line {line}: {column} must be a decimal: 1 to 12 digits, and 1 to 6 after any point"
      :negative_size(line, column) => "line {line}: {column} can't be negative"
      :too_large(line) => "line {line}: the defect's box needs more than 18 digits"
      :off_glass(line) => "line {line}: the defect isn't on the glass"
      :line_break_in_cell(line) =>
        "line {line}: a cell can't hold a line break, since a stray quote may have swallowed a row"
    }
  }
}

// A defect in whole units, from the top left corner of the station's view.
pub data Row { picture: Text?, x: Coordinate, y: Coordinate, width: Length, height: Length }

Row is csv.Csv

const row_names: List<Text> = ["picture", "x", "y", "width", "height"]

// Whether the station's row covers this cell of the glass, which lay in its view as `held` says.
pub spec fn row_covers(row: Row, held: Placement, cell: Cell) -> Bool {
  seen = placed(held, cell)
  row.x <= seen.x < row.x + row.width and row.y <= seen.y < row.y + row.height
}

pub spec fn is_read_from(defect: Defect, row: Row, held: Placement) -> Bool {
  defect.picture == row.picture
    and every cell: Cell { covers(defect.area, cell) == row_covers(row, held, cell) }
}

// Whether none of the table's cells or headings holds a line break.
pub spec fn has_one_line_per_row(text: Str) -> Bool {
  every row in csv.table_of(csv.without_bom(text, true), ',') {
    every cell in row { not cell.has('\n') }
  }
}

// Fails if a row goes on past the end of its line. CSV allows that, but two stray quotes would then
// hide the rows between them.
pub fn check_one_line_per_row(text: Str) {
  claim if succeeds { has_one_line_per_row(text) }

  var reader = csv.reader(text, ',')
  loop {
    // A stray quote may only show as a mistake on a later line.
    has_row = reader.next() catch e {
      if e.line > reader.line { fail TableError.line_break_in_cell(reader.line) }
      fail e
    }

    if not has_row { return }
    if reader.row.any(cell => cell.has('\n')) { fail TableError.line_break_in_cell(reader.line) }
  }
}

// Reads a station's table. `held` says how the glass lay in that station's view.
pub fn Inspection.parse(text: Str, held: Placement, format: TableFormat?) -> Inspection {
  // **Every row is read exactly.** Each becomes one defect, with the same picture and the same
  // glass.
  claim if succeeds {
    every read_row returned row {
      any defect in result.defects { is_read_from(defect, row, held) }
    }
  }

  claim if succeeds {
    every defect in result.defects {
      any read_row returned row { is_read_from(defect, row, held) }
    }
  }

  claim before read_row(_, used, view) { used == format and view == held.area.extent() }

  // None is skipped. The two extra steps are for the header and the end.
  claim if succeeds { last csv.Reader.next returned false }
  claim if succeeds {
    result.defects.size + 2 == csv.Reader.next.calls.size
      and result.defects.size == read_row.calls.size
  }

  var reader = csv.named_reader(text, ',')
  detail_columns = find_details(reader.names, format?.columns else Columns {})

  var defects = List<Defect>()
  while reader.next() {
    invariant defects.size + 1 == csv.Reader.next.calls.size
    invariant defects.size == read_row.calls.size
    invariant every read_row returned row {
      any defect in defects { is_read_from(defect, row, held) }
    }

    Row { picture, x, y, width, height } = read_row(reader, format, held.area.extent())
    seen = Rect { x, y, width, height }

    // This isn't an offcut. It means that the station's pose or units are wrong.
    if not held.area.touches(seen) { fail TableError.off_glass(reader.line) }
    details = detail_columns.map(column => reader.row[column])
    defects.push(Defect { picture, area: held.to_own(seen), details })
  }

  Inspection { detail_names: detail_columns.map(column => reader.names[column]), defects }
}

// Returns the positions of the columns that aren't among `columns`, and fails if the table's
// `headings` don't fit those.
fn find_details(headings: [Text], columns: Columns) -> List<Int> {
  used = columns.headings()
  for name in used {
    if not headings.has(name) { fail TableError.missing_column(name) }

    // The CSV reader lets an empty heading be repeated.
    if headings.count(heading => heading == name) > 1 { fail TableError.repeated_column(name) }
  }

  var detail_columns = List<Int>()
  for column, name in headings {
    if used.has(name) { continue }

    // The new tables would have this heading twice.
    if row_names.has(name) { fail TableError.unused_column(name) }
    detail_columns.push(column)
  }

  detail_columns
}

// Whether the row has the picture, and the box of the numbers, that are under the format's
// headings.
spec fn is_converted_from(row: Row, reader: csv.Reader, format: TableFormat, view: Extent) -> Bool {
  columns = format.columns
  box = Rect { x: row.x, y: row.y, width: row.width, height: row.height }
  reader.get(columns.picture) == (row.picture else "")
    and decimal_under(reader, columns.x) is some(x)
    and decimal_under(reader, columns.y) is some(y)
    and decimal_under(reader, columns.width) is some(width)
    and decimal_under(reader, columns.height) is some(height)
    and width >= 0
    and height >= 0
    and is_box_of(box, Measurement { x, y, width, height }, format, view)
}

spec fn decimal_under(reader: csv.Reader, column: Str) -> Position? {
  parse_decimal(try reader.get(column))
}

// Returns the reader's current row. `view` is the size of the glass as the station held it.
fn read_row(reader: csv.Reader, format: TableFormat?, view: Extent) -> Row {
  claim if succeeds and format is some(own) { is_converted_from(result, reader, own, view) }
  claim if succeeds and format is none {
    csv.Reader.decode<Row>.calls.size == 1
      and any csv.Reader.decode<Row>(_) returned row { row == result }
  }

  if format is some(own) { convert_row(reader, own, view) } else { reader.decode<Row>() }
}

fn convert_row(reader: csv.Reader, format: TableFormat, view: Extent) -> Row {
  columns = format.columns
  measured = Measurement {
    x: decimal_in(reader, columns.x),
    y: decimal_in(reader, columns.y),
    width: size_in(reader, columns.width),
    height: size_in(reader, columns.height),
  }

  Rect { x, y, width, height } =
    measured.to_box(format, view) else fail TableError.too_large(reader.line)
  picture = cell_in(reader, columns.picture)
  Row { picture: if picture.is_empty() { none } else { picture }, x, y, width, height }
}

fn cell_in(reader: csv.Reader, column: Str) -> Str {
  reader.get(column) else panic("the headings were checked, and a row has a cell under each")
}

fn decimal_in(reader: csv.Reader, column: Str) -> Position {
  parse_decimal(cell_in(reader, column)) else fail TableError.bad_decimal(reader.line, column)
}

fn size_in(reader: csv.Reader, column: Str) -> Span {
  Span.of(decimal_in(reader, column)) else fail TableError.negative_size(reader.line, column)
}

// Whether these cells give the defect's picture, coordinates and details, in the columns' order.
pub spec fn is_written_from(cells: [Text], defect: Defect) -> Bool {
  Rect { x, y, width, height } = defect.area
  cells.size >= 5
    and cells[0] == (defect.picture else "")
    and cells[5..] == defect.details
    and parsed_int(cells[1]) == x
    and parsed_int(cells[2]) == y
    and parsed_int(cells[3]) == width
    and parsed_int(cells[4]) == height
}

pub fn Inspection.to_csv(self) -> Text {
  // **Every defect is written exactly.** There's the header, and then a row for each, in order.
  claim csv.Writer.write_row.calls.size == 1 + @defects.size
  claim before csv.Writer.write_row(_, cells) {
    done = csv.Writer.write_row.calls.size
    if done == 0 {
      cells == ["picture", "x", "y", "width", "height"] + @detail_names
    } else {
      done <= @defects.size and is_written_from(cells, @defects[done - 1])
    }
  }

  var writer = csv.Writer.for_programs(',', line_ending: :lf)
  writer.write_row(row_names + @detail_names)
  for defect in @defects { writer.write_row(defect.cells()) }
  writer.take_text()
}

fn Defect.cells(self) -> List<Text> {
  claim is_written_from(result, self)

  Rect { x, y, width, height } = @area
  place: List<Text> = [@picture else "", "{x}", "{y}", "{width}", "{height}"]
  place + @details
}

// Whether `path` is the defect's picture, given the prefix that leads to its inspection.
pub spec fn is_picture_of(path: Str, defect: Defect, prefix: Str) -> Bool {
  defect.picture is some(picture) and path.bytes == prefix.bytes + picture.bytes
}

// Returns the path of each defect's picture, given the prefix that leads to the inspection.
pub fn Inspection.picture_paths(self, prefix: Str) -> List<Text> {
  claim every path: Text {
    result.has(path) == any defect in @defects { is_picture_of(path, defect, prefix) }
  }

  @defects.filter_map(defect => defect.picture.map(picture => prefix + picture))
}
