// Exact geometry on a grid of square cells, each one unit wide. The origin is the top left corner,
// x grows to the right and y grows downward.

// Any number of 18 digits is allowed, so a sum of a few of them still fits in an Int.
const max_units = 999_999_999_999_999_999

pub type Coordinate = Int where -max_units <= it <= max_units
pub type Length = Int where 1 <= it <= max_units

pub data Extent { width: Length, height: Length }
pub data Rect { x: Coordinate, y: Coordinate, width: Length, height: Length }

pub Extent is Shown {
  fn text(self) -> LogLine { "{@width} x {@height}" }
}

pub spec data Cell { x: Int, y: Int }

pub spec fn covers(rect: Rect, cell: Cell) -> Bool {
  rect.x <= cell.x < rect.x + rect.width and rect.y <= cell.y < rect.y + rect.height
}

pub fn Extent.rect(self) -> Rect { Rect { x: 0, y: 0, width: @width, height: @height } }

pub fn Rect.extent(self) -> Extent { Extent { width: @width, height: @height } }

// Rectangles that only meet at an edge or a corner share no cell, so they don't touch.
pub fn Rect.touches(self, other: Rect) -> Bool {
  claim result == any cell: Cell { covers(self, cell) and covers(other, cell) }

  overlaps_across = @x < other.x + other.width and other.x < @x + @width
  overlaps_down = @y < other.y + other.height and other.y < @y + @height

  // If they share any cell, they share this one.
  spec corner = Cell { x: max(@x, other.x), y: max(@y, other.y) }
  prove if overlaps_across and overlaps_down { covers(self, corner) and covers(other, corner) }

  overlaps_across and overlaps_down
}

pub fn Rect.contains(self, inner: Rect) -> Bool {
  claim result == every cell: Cell {
    if covers(inner, cell) { covers(self, cell) }
  }

  // If any cell is outside, one of these corners is.
  spec last = Cell { x: inner.x + inner.width - 1, y: inner.y + inner.height - 1 }
  prove covers(inner, Cell { x: inner.x, y: inner.y }) and covers(inner, last)

  fits_across = @x <= inner.x and inner.x + inner.width <= @x + @width
  fits_down = @y <= inner.y and inner.y + inner.height <= @y + @height
  fits_across and fits_down
}

pub type Rotation = Int where it is 0 | 90 | 180 | 270, "must be 0, 90, 180 or 270"

// How a piece of glass lies: it's first flipped left to right if `flipped`, and then turned
// clockwise by `rotation` degrees.
pub data Pose { rotation: Rotation, flipped: Bool }

// Returns the extent that a piece has after it's put in this pose, or taken out of it.
fn Pose.turn(self, extent: Extent) -> Extent {
  if @rotation is 90 | 270 { Extent { width: extent.height, height: extent.width } } else { extent }
}

// Where a piece of glass lies in some outer coordinates: a panel on its sheet, or a sheet in a
// station's view. The piece's own coordinates are the ones that it has when it's upright.
pub data Placement { area: Rect, pose: Pose }

// Places a piece with this upright extent at the origin, as a station holds a sheet.
pub fn Placement.at_origin(extent: Extent, pose: Pose) -> Placement {
  claim result.pose == pose and result.area.x == 0 and result.area.y == 0
  claim result.own_extent() == extent

  Placement { area: pose.turn(extent).rect(), pose }
}

pub fn Placement.own_extent(self) -> Extent {
  claim every cell: Cell {
    covers(result.rect(), cell) == covers(@area, placed(self, cell))
  }

  @pose.turn(@area.extent())
}

// A piece of glass with a mark on one cell, for following that cell through a flip and turns.
spec data Marked { width: Int, height: Int, x: Int, y: Int }

spec fn flip(piece: Marked) -> Marked { Marked { ..piece, x: piece.width - 1 - piece.x } }

spec fn quarter_turn(piece: Marked) -> Marked {
  Marked { width: piece.height, height: piece.width, x: piece.height - 1 - piece.y, y: piece.x }
}

// Defines what a placement means: where one of the piece's own cells ends up, one move at a time.
pub spec fn placed(placement: Placement, cell: Cell) -> Cell {
  (area, pose) = (placement.area, placement.pose)
  start = if pose.rotation % 180 == 0 {
    Marked { width: area.width, height: area.height, x: cell.x, y: cell.y }
  } else {
    Marked { width: area.height, height: area.width, x: cell.x, y: cell.y }
  }

  faced = if pose.flipped { flip(start) } else { start }
  once = if pose.rotation >= 90 { quarter_turn(faced) } else { faced }
  twice = if pose.rotation >= 180 { quarter_turn(once) } else { once }
  end = if pose.rotation >= 270 { quarter_turn(twice) } else { twice }
  Cell { x: area.x + end.x, y: area.y + end.y }
}

// Converts a rectangle from the outer coordinates to the piece's own. It isn't clipped, so one that
// hangs over the piece's edge may start below zero.
pub fn Placement.to_own(self, rect: Rect) -> Rect {
  require @area.touches(rect)

  // **Exact coordinates.** A converted rectangle covers the same cells of glass as the original.
  claim every cell: Cell { covers(result, cell) == covers(rect, placed(self, cell)) }

  // It stays on the piece, and neither grows nor shrinks.
  claim @own_extent().rect().touches(result)
  claim (result.width, result.height) == (rect.width, rect.height)
    or (result.width, result.height) == (rect.height, rect.width)

  // These are the distances from each of the area's edges. A pose only changes which is which.
  (left, top) = (rect.x - @area.x, rect.y - @area.y)
  (right, bottom) = (@area.width - left - rect.width, @area.height - top - rect.height)
  (own_left, own_top, own_right) = match @pose.rotation {
    0 => (left, top, right)
    90 => (top, right, bottom)
    180 => (right, bottom, left)
    else => (bottom, left, top)
  }

  Extent { width, height } = @pose.turn(rect.extent())
  Rect { x: if @pose.flipped { own_right } else { own_left }, y: own_top, width, height }
}

// Converts a rectangle on the piece to the outer coordinates.
fn Placement.to_outer(self, rect: Rect) -> Rect {
  require @own_extent().rect().contains(rect)
  claim @area.contains(result) and @to_own(result) == rect

  own = @own_extent()
  left = if @pose.flipped { own.width - rect.x - rect.width } else { rect.x }
  (right, bottom) = (own.width - left - rect.width, own.height - rect.y - rect.height)
  (x, y) = match @pose.rotation {
    0 => (left, rect.y)
    90 => (bottom, left)
    180 => (right, bottom)
    else => (rect.y, right)
  }

  Extent { width, height } = @pose.turn(rect.extent())
  Rect { x: @area.x + x, y: @area.y + y, width, height }
}

// Given where a smaller piece lies on this one, returns where it lies in the outer coordinates.
pub fn Placement.nest(self, inner: Placement) -> Placement {
  require @own_extent().rect().contains(inner.area)

  // **Second cuts are exact.** The combined placement puts each cell where the two would in turn.
  claim every cell: Cell { placed(result, cell) == placed(self, placed(inner, cell)) }
  claim result.own_extent() == inner.own_extent() and @area.contains(result.area)

  // Seen from behind, a clockwise turn goes the other way.
  inner_turn = if @pose.flipped { 360 - inner.pose.rotation } else { inner.pose.rotation }
  pose = Pose {
    rotation: (@pose.rotation + inner_turn) % 360,
    flipped: @pose.flipped != inner.pose.flipped,
  }

  Placement { area: @to_outer(inner.area), pose }
}
