// Turns the decimals in a station's row into a box of whole sheet units.
import ./geometry { Coordinate, Extent, Length, Rect }
import ./table_formats { Anchor, Scale, TableFormat }

type Millionths = Decimal(6)

pub type Position = Millionths where -1_000_000_000_000 < it < 1_000_000_000_000
pub type Span = Position where it >= 0

// A row's four numbers, in the table's own units and along its own axes.
pub data Measurement { x: Position, y: Position, width: Span, height: Span }

// Reads an optional sign, 1 to 12 digits, and optionally a point and 1 to 6 more.
pub fn parse_decimal(cell: Str) -> Position? {
  (whole, fraction) = (cell.strip_prefix("-") else cell.trim_prefix("+")).cut('.')
  if not is_digits(whole, 12) { return none }
  if fraction is some(digits) and not is_digits(digits, 6) { return none }
  Position.of(try Millionths.read(cell))
}

fn is_digits(text: Str, max_digits: Int) -> Bool {
  1 <= text.size <= max_digits and text.bytes.all(byte => byte.is_digit())
}

// Edges are worked out in ticks. A number times a scale has 12 decimal places, and a center halves
// that, so every edge is a whole number of them.
const ticks_per_unit = 2_000_000_000_000

// That product has up to 36 digits, so a sum of a few of them still fits in an i128.
const max_ticks: i128 = 2_000_000_000_000_000_000_000_000_000_000_000_000

type Ticks = i128 where -max_ticks <= it <= max_ticks

fn to_ticks(number: Position, scale: Scale) -> Ticks {
  claim result == 2 * number.units * scale.units

  2 * i128(number.units) * scale.units
}

// One of the table's axes. Its origin is in ticks from the left or the top of the station's view.
data Axis { origin: Ticks, is_reversed: Bool }

fn Axis.new(length: Length, halves: u8, is_reversed: Bool) -> Axis {
  Axis { origin: i128(length) * halves * (ticks_per_unit / 2), is_reversed }
}

// Returns the smallest box of whole units that holds the defect, in the station's view of the
// glass. It's none if that needs more than 18 digits.
pub fn Measurement.to_box(self, format: TableFormat, view: Extent) -> Rect? {
  // **A box is widened just as the rules say,** and is only refused if no Rect can give it.
  claim if result is some(box) { is_box_of(box, self, format, view) }
  claim if result is none {
    every box: Rect { not is_box_of(box, self, format, view) }
  }

  // **No bad glass is left out.** The box holds every point that the row names.
  claim if result is some(box) {
    every point: i128 {
      (if names(reading_across(self, format, view), point) {
        line_at(box.x) <= point <= line_at(box.x + box.width)
      })
        and if names(reading_down(self, format, view), point) {
          line_at(box.y) <= point <= line_at(box.y + box.height)
        }
    }
  }

  across = Axis(view.width, format.origin.halves_right, format.x_axis is :left)
  down = Axis(view.height, format.origin.halves_down, format.y_axis is :up)
  size_scale = format.size_scale else format.scale
  sides = across.edges(format.anchor, to_ticks(@x, format.scale), to_ticks(@width, size_scale))
  ends = down.edges(format.anchor, to_ticks(@y, format.scale), to_ticks(@height, size_scale))
  proof widening_is_exact(reading_across(self, format, view), sides.low, sides.high)
  proof widening_is_exact(reading_down(self, format, view), ends.low, ends.high)

  (x, width) = try widen(sides)
  (y, height) = try widen(ends)
  Rect { x, y, width, height }
}

// Exactly where a defect starts and ends, in ticks from the left or the top of the station's view.
data Edges { low: Edge, high: Edge }
type Edge = i128 where -4 * max_ticks <= it <= 4 * max_ticks

fn Axis.edges(self, anchor: Anchor, position: Ticks, size: Ticks) -> Edges {
  start = match anchor {
    :corner => position
    :center => position - size / 2
  }

  low = if @is_reversed { @origin - start - size } else { @origin + start }
  Edges { low, high: low + size }
}

// Returns the first whole unit that the defect covers, and how many it covers.
fn widen(edges: Edges) -> (Coordinate, Length)? {
  require edges.low <= edges.high
  claim if result is some((first, count)) { is_widened(edges.low, edges.high, first, count) }
  claim if result is none {
    every first: Coordinate {
      every count: Length { not is_widened(edges.low, edges.high, first, count) }
    }
  }

  // With a tick more on each side, a size of 0 on the line between two units reaches both.
  margin = if edges.low == edges.high { 1 } else { 0 }
  first = (edges.low - margin).floor_div(ticks_per_unit)
  last = (edges.high + margin - 1).floor_div(ticks_per_unit)
  (try Coordinate.of(first), try Length.of(last - first + 1))
}

// The rest of this file is for the claims. It says what a row means, without the code above.

// What a row says about one direction of the station's view. Its numbers are in ticks.
spec data Reading { origin: Int, is_reversed: Bool, anchor: Anchor, position: Int, size: Int }

// Where a unit starts. Each of a number and its scale is counted in millionths.
spec fn line_at(unit: Int) -> Int { 2 * 1_000_000 * 1_000_000 * unit }

spec fn reading_across(measured: Measurement, format: TableFormat, view: Extent) -> Reading {
  Reading {
    origin: match format.origin {
      :top_left | :bottom_left => 0
      :top_right | :bottom_right => line_at(view.width)
      :center => line_at(view.width) / 2
    },
    is_reversed: format.x_axis is :left,
    anchor: format.anchor,
    position: 2 * measured.x.units * format.scale.units,
    size: 2 * measured.width.units * (format.size_scale else format.scale).units,
  }
}

spec fn reading_down(measured: Measurement, format: TableFormat, view: Extent) -> Reading {
  Reading {
    origin: match format.origin {
      :top_left | :top_right => 0
      :bottom_left | :bottom_right => line_at(view.height)
      :center => line_at(view.height) / 2
    },
    is_reversed: format.y_axis is :up,
    anchor: format.anchor,
    position: 2 * measured.y.units * format.scale.units,
    size: 2 * measured.height.units * (format.size_scale else format.scale).units,
  }
}

// Defines what a row means: whether this point of the view is in the defect, or on its edge.
spec fn names(reading: Reading, point: Int) -> Bool {
  along = if reading.is_reversed { reading.origin - point } else { point - reading.origin }
  past = along - reading.position
  match reading.anchor {
    :corner => 0 <= past <= reading.size
    :center => -reading.size <= 2 * past <= reading.size
  }
}

// Whether some of the defect is inside this unit. With a size of 0, its boundary will do.
spec fn reaches(reading: Reading, unit: Int) -> Bool {
  any point: i128 {
    names(reading, point)
      and if reading.size == 0 {
        line_at(unit) <= point <= line_at(unit + 1)
      } else {
        line_at(unit) < point < line_at(unit + 1)
      }
  }
}

// Whether the box has just the columns and the rows of cells that the defect reaches.
pub spec fn is_box_of(box: Rect, measured: Measurement, format: TableFormat, view: Extent) -> Bool {
  has_units_of(reading_across(measured, format, view), box.x, box.width)
    and has_units_of(reading_down(measured, format, view), box.y, box.height)
}

spec fn has_units_of(reading: Reading, first: Int, count: Int) -> Bool {
  every unit: Int { reaches(reading, unit) == (first <= unit < first + count) }
}

// Whether the edges lie in the first and the last of these units.
spec fn is_widened(low: Int, high: Int, first: Int, count: Int) -> Bool {
  end = first + count
  if low == high {
    line_at(first) < low <= line_at(first + 1) and line_at(end - 1) <= high < line_at(end)
  } else {
    line_at(first) <= low < line_at(first + 1) and line_at(end - 1) < high <= line_at(end)
  }
}

proof fn widening_is_exact(reading: Reading, low: i128, high: i128) {
  require reading.size == high - low, reading.size == 0 or reading.size >= 2
  require every point: i128 { names(reading, point) == (low <= point <= high) }
  claim every first: Coordinate {
    every count: Length {
      has_units_of(reading, first, count) == is_widened(low, high, first, count)
    }
  }

  prove every unit: Int {
    reaches(reading, unit)
      == if reading.size == 0 {
        line_at(unit) <= low <= line_at(unit + 1)
      } else {
        low < line_at(unit + 1) and line_at(unit) < high
      }
  } by {
    prove if line_at(unit) < high {
      names(reading, if line_at(unit) < low { low } else { line_at(unit) + 1 })
    }
  }
}

// **The format makes no difference.** Two rows that name the same points get the same box.
pub proof fn same_defect_same_box(
  first: (Measurement, TableFormat),
  second: (Measurement, TableFormat),
  view: Extent,
) {
  spec across = (reading_across(first.0, first.1, view), reading_across(second.0, second.1, view))
  spec down = (reading_down(first.0, first.1, view), reading_down(second.0, second.1, view))

  require names_same_points(across.0, across.1), names_same_points(down.0, down.1)

  claim first.0.to_box(first.1, view) == second.0.to_box(second.1, view)

  same_points_same_units(across.0, across.1)
  same_points_same_units(down.0, down.1)
}

proof fn same_points_same_units(first: Reading, second: Reading) {
  require names_same_points(first, second), is_in_range(first), is_in_range(second)
  claim every unit: Int { reaches(first, unit) == reaches(second, unit) }

  // If just one had a size of 0, the other would name a second point.
  prove first.size == 0 or names_two_points(first)
  prove second.size == 0 or names_two_points(second)
}

spec fn is_in_range(reading: Reading) -> Bool {
  -max_ticks <= reading.origin <= max_ticks
    and -max_ticks <= reading.position <= max_ticks
    and (reading.size == 0 or reading.size >= 2)
}

spec fn names_two_points(reading: Reading) -> Bool {
  step = if reading.is_reversed { -1 } else { 1 }
  given = reading.origin + step * reading.position
  names(reading, given) and names(reading, given + step)
}

spec fn names_same_points(first: Reading, second: Reading) -> Bool {
  every point: i128 { names(first, point) == names(second, point) }
}
