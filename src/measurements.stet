// Turns the decimals in a station's row into a box of whole sheet units.
import ./geometry { Coordinate, Extent, Length, Rect }
import ./table_formats { Scale, TableFormat }

type Millionths = Decimal(6)

pub type Position = Millionths where -1_000_000_000_000 < it < 1_000_000_000_000
pub type Span = Position where it >= 0

// A row's four numbers, in the table's own units and along its own axes.
pub data Measurement { x: Position, y: Position, width: Span, height: Span }

// Reads an optional sign, 1 to 12 digits, and optionally a point and 1 to 6 more.
pub fn parse_decimal(cell: Str) -> Position? {
  (whole, fraction) = (cell.strip_prefix("-") else cell.trim_prefix("+")).cut('.')
  if not is_digits(whole, 12) { return none }
  if fraction is some(digits) and not is_digits(digits, 6) { return none }
  Position.of(try Millionths.read(cell))
}

fn is_digits(text: Str, max_digits: Int) -> Bool {
  1 <= text.size <= max_digits and text.bytes.all(byte => byte.is_digit())
}

// Edges are worked out in ticks. A number times a scale has 12 decimal places, and a center halves
// that, so every edge is a whole number of them.
const ticks_per_unit = 2_000_000_000_000

fn to_ticks(number: Position, scale: Scale) -> i128 { 2 * i128(number.units) * scale.units }

// One of the table's axes. Its origin is in ticks from the left or the top of the station's view.
data Axis { origin: i128, is_reversed: Bool }

fn Axis.new(length: Length, halves: u8, is_reversed: Bool) -> Axis {
  Axis { origin: i128(length) * halves * (ticks_per_unit / 2), is_reversed }
}

// Returns the smallest box of whole units that holds the defect, in the station's view of the
// glass. It's none if that needs more than 18 digits.
pub fn Measurement.to_box(self, format: TableFormat, view: Extent) -> Rect? {
  across = Axis(view.width, format.origin.halves_right, format.x_axis is :left)
  down = Axis(view.height, format.origin.halves_down, format.y_axis is :up)
  (x, width) = try widen(across.edges(format, @x, @width))
  (y, height) = try widen(down.edges(format, @y, @height))
  Rect { x, y, width, height }
}

// Exactly where a defect starts and ends, in ticks from the left or the top of the station's view.
data Edges { low: i128, high: i128 }

fn Axis.edges(self, format: TableFormat, position: Position, span: Span) -> Edges {
  size = to_ticks(span, format.size_scale else format.scale)
  start = match format.anchor {
    :corner => to_ticks(position, format.scale)
    :center => to_ticks(position, format.scale) - size / 2
  }

  low = if @is_reversed { @origin - start - size } else { @origin + start }
  Edges { low, high: low + size }
}

// Returns the first whole unit that the defect covers, and how many it covers.
fn widen(edges: Edges) -> (Coordinate, Length)? {
  // With a tick more on each side, a size of 0 on the line between two units reaches both.
  margin = if edges.low == edges.high { 1 } else { 0 }
  first = (edges.low - margin).floor_div(ticks_per_unit)
  last = (edges.high + margin - 1).floor_div(ticks_per_unit)
  (try Coordinate.of(first), try Length.of(last - first + 1))
}
