// Cutting layouts, which say where each panel lies on a sheet.
import json { Json }
import ./geometry { Cell, Coordinate, Extent, Length, Placement, Pose, Rect, Rotation, placed }

// `name` is plain text from the layout. Its folder's name comes from `folder_name`.
pub data Panel { name: Text, placement: Placement }

// `panels` are the pieces that are left after the last cut, each placed on the whole sheet.
pub type Layout { pub readonly extent: Extent, pub readonly panels: List<Panel> }
  // **Panels are on the sheet, and apart.** No two share any glass, or a name.
  claim fit_apart(@extent.rect(), @panels)
  claim every j in 0..@panels.size {
    every i in 0..j { @panels[i].name != @panels[j].name }
  }

spec fn fit_apart(area: Rect, panels: [Panel]) -> Bool {
  every j in 0..panels.size {
    area.contains(panels[j].placement.area) and every i in 0..j {
      not panels[i].placement.area.touches(panels[j].placement.area)
    }
  }
}

pub type LayoutError = outside(Text) | overlap(Text, Text) | same_name(Text)

pub LayoutError is Shown {
  fn text(self) -> LogLine {
    match self {
      :outside(name) => "panel {name} doesn't fit in the glass that it's cut from"
      :overlap(first, second) => "panels {first} and {second} overlap"
      :same_name(name) => "two panels are named {name}"
    }
  }
}

// A panel's name becomes part of its folder's.
type PanelName = Text
  where is_folder_name(it), "can't be empty or have a slash or a control character"

pub fn is_folder_name(name: Str) -> Bool {
  not name.is_empty() and name.bytes.all(byte => byte >= ' ' and byte != '/' and byte != 0x7f)
}

data LayoutFile { width: Length, height: Length, panels: List<Piece> }
  where not panels.is_empty(), "needs at least one panel"

LayoutFile is Json

// A piece of glass as the layout's file describes it. If it has `panels`, it's cut again, and
// they're in its own coordinates.
data Piece {
  name: PanelName,
  x: Coordinate,
  y: Coordinate,
  width: Length,
  height: Length,
  rotation: Rotation = 0,
  flipped: Bool = false,
  panels: List<Piece> = [],
}

fn Piece.placement(self) -> Placement {
  Placement {
    area: Rect { x: @x, y: @y, width: @width, height: @height },
    pose: Pose { rotation: @rotation, flipped: @flipped },
  }
}

// A finished panel, with the place where one of its own cells lies.
spec data Traced { name: [u8], extent: Extent, cell: Cell }

spec fn trace_panel(panel: Panel, cell: Cell) -> Traced {
  Traced {
    name: panel.name.bytes,
    extent: panel.placement.own_extent(),
    cell: placed(panel.placement, cell),
  }
}

// Defines what nested pieces mean. It lists the pieces that aren't cut again, and carries this cell
// of each outward through the pieces around it, one at a time.
spec fn trace_pieces(pieces: [Piece], name_prefix: [u8], cell: Cell) -> [Traced] {
  pieces.flat_map(piece => trace_piece(piece, name_prefix + piece.name.bytes, cell))
}

spec fn trace_piece(piece: Piece, name: [u8], cell: Cell) -> [Traced] {
  placement = piece.placement()
  if piece.panels.is_empty() {
    return [Traced { name, extent: placement.own_extent(), cell: placed(placement, cell) }]
  }

  trace_pieces(piece.panels, name + ['-'], cell).map(inner => carry_out(placement, inner))
}

spec fn carry_out(outer: Placement, inner: Traced) -> Traced {
  Traced { ..inner, cell: placed(outer, inner.cell) }
}

pub fn Layout.parse(source: [u8]) -> Layout {
  // **Panels lie where the layout says.** They're just its finished pieces, however deeply those
  // are nested.
  claim if succeeds {
    any json.decode_strict<LayoutFile>(text) returned file {
      text == source
        and result.extent == Extent { width: file.width, height: file.height }
        and every cell: Cell {
          result.panels.map(panel => trace_panel(panel, cell))
            == trace_pieces(file.panels, [], cell)
        }
    }
  }

  // This is strict, since a misspelled "rotation" would give a panel the wrong coordinates.
  file = json.decode_strict<LayoutFile>(source)
  extent = Extent { width: file.width, height: file.height }
  panels = cut(extent, file.panels, "")

  var names = Set<Text>()
  for panel in panels {
    if names.has(panel.name) { fail LayoutError.same_name(panel.name) }
    names.add(panel.name)
  }

  Layout { extent, panels }
}

// Returns a layout of just the panels that pass `keep`, which may be none. The rest is scrap.
pub fn Layout.with_only(self, keep: fn(Panel) -> Bool) -> Layout {
  Layout { extent: @extent, panels: @panels.filter(keep) }
}

// Returns the finished panels that come from glass of this extent, in that glass's coordinates.
fn cut(extent: Extent, pieces: [Piece], name_prefix: Str) -> List<Panel> {
  claim if succeeds { fit_apart(extent.rect(), result) }
  claim if succeeds {
    every cell: Cell {
      result.map(panel => trace_panel(panel, cell)) == trace_pieces(pieces, name_prefix.bytes, cell)
    }
  }

  parts =
    pieces.map(piece => Panel { name: name_prefix + piece.name, placement: piece.placement() })
  check_cut(extent, parts)

  var panels = List<Panel>()
  for index, part in parts {
    // The panels so far are apart from each other, and from the pieces that are still to come.
    invariant fit_apart(extent.rect(), panels)
    invariant every panel in panels {
      every later in index..parts.size {
        not panel.placement.area.touches(parts[later].placement.area)
      }
    }

    panels.append(finish(pieces[index], part.name))
  }

  panels
}

// Returns the finished panels that come from one piece, in the coordinates that it's placed in.
fn finish(piece: Piece, name: Str) -> List<Panel> {
  claim if succeeds { fit_apart(piece.placement().area, result) }
  claim if succeeds {
    every cell: Cell {
      result.map(panel => trace_panel(panel, cell)) == trace_piece(piece, name.bytes, cell)
    }
  }

  placement = piece.placement()
  if piece.panels.is_empty() { return [Panel { name, placement }] }
  nest_all(placement, cut(placement.own_extent(), piece.panels, "{name}-"))
}

fn nest_all(outer: Placement, panels: [Panel]) -> List<Panel> {
  proved require fit_apart(outer.own_extent().rect(), panels)
  claim fit_apart(outer.area, result)
  claim every cell: Cell {
    result.map(panel => trace_panel(panel, cell))
      == panels.map(panel => trace_panel(panel, cell)).map(inner => carry_out(outer, inner))
  }

  panels.map(panel => Panel { name: panel.name, placement: outer.nest(panel.placement) })
}

// Fails unless all of these panels can be cut from one piece of glass of this extent.
fn check_cut(extent: Extent, panels: [Panel]) {
  claim succeeds == fit_apart(extent.rect(), panels)

  for index, panel in panels {
    area = panel.placement.area
    if not extent.rect().contains(area) { fail LayoutError.outside(panel.name) }
    if panels[..index].first_where(earlier => earlier.placement.area.touches(area))
        is some(earlier) {
      fail LayoutError.overlap(earlier.name, panel.name)
    }
  }
}
