// Cutting layouts, which say where each panel lies on a sheet.
import json { Json }
import ./geometry { Coordinate, Extent, Length, Placement, Pose, Rect, Rotation }

pub data Panel { name: Text, placement: Placement }

// `panels` are the pieces that are left after the last cut, each placed on the whole sheet.
pub type Layout { pub readonly extent: Extent, pub readonly panels: List<Panel> }

pub type LayoutError = outside(Text) | overlap(Text, Text) | same_name(Text)

pub LayoutError is Shown {
  fn text(self) -> LogLine {
    match self {
      :outside(name) => "panel {name} doesn't fit in the glass that it's cut from"
      :overlap(first, second) => "panels {first} and {second} overlap"
      :same_name(name) => "two panels are named {name}"
    }
  }
}

// A panel's name becomes part of its folder's.
type PanelName = Text
  where is_folder_name(it), "can't be empty or have a slash or a control character"

pub fn is_folder_name(name: Str) -> Bool {
  not name.is_empty() and name.bytes.all(byte => byte >= ' ' and byte != '/' and byte != 0x7f)
}

data LayoutFile { width: Length, height: Length, panels: List<Piece> }
  where not panels.is_empty(), "needs at least one panel"

LayoutFile is Json

// A piece of glass as the layout's file describes it. If it has `panels`, it's cut again, and
// they're in its own coordinates.
data Piece {
  name: PanelName,
  x: Coordinate,
  y: Coordinate,
  width: Length,
  height: Length,
  rotation: Rotation = 0,
  flipped: Bool = false,
  panels: List<Piece> = [],
}

fn Piece.placement(self) -> Placement {
  Placement {
    area: Rect { x: @x, y: @y, width: @width, height: @height },
    pose: Pose { rotation: @rotation, flipped: @flipped },
  }
}

pub fn Layout.parse(source: [u8]) -> Layout {
  // This is strict, since a misspelled "rotation" would give a panel the wrong coordinates.
  file = json.decode_strict<LayoutFile>(source)
  extent = Extent { width: file.width, height: file.height }
  panels = cut(extent, file.panels, "")

  var names = Set<Text>()
  for panel in panels {
    if names.has(panel.name) { fail LayoutError.same_name(panel.name) }
    names.add(panel.name)
  }

  Layout { extent, panels }
}

// Returns the finished panels that come from glass of this extent, in that glass's coordinates.
fn cut(extent: Extent, pieces: [Piece], name_prefix: Str) -> List<Panel> {
  parts =
    pieces.map(piece => Panel { name: name_prefix + piece.name, placement: piece.placement() })
  check_cut(extent, parts)

  var panels = List<Panel>()
  for index, part in parts {
    second_cut = pieces[index].panels
    if second_cut.is_empty() { panels.push(part) }
    for inner in cut(part.placement.own_extent(), second_cut, "{part.name}-") {
      panels.push(Panel { name: inner.name, placement: part.placement.nest(inner.placement) })
    }
  }

  panels
}

// Fails unless all of these panels can be cut from one piece of glass of this extent.
fn check_cut(extent: Extent, panels: [Panel]) {
  for index, panel in panels {
    area = panel.placement.area
    if not extent.rect().contains(area) { fail LayoutError.outside(panel.name) }
    if panels[..index].first_where(earlier => earlier.placement.area.touches(area))
        is some(earlier) {
      fail LayoutError.overlap(earlier.name, panel.name)
    }
  }
}
