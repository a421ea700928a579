// Decides which panels inherit each defect.
import ./geometry { Cell, Placement, covers, placed }
import ./inspections { Defect, Row, is_read_from, row_covers }
import ./layouts { Panel }

// Whether the defect covers any of the panel's glass.
pub spec fn spoils(defect: Defect, panel: Placement) -> Bool {
  any cell: Cell { covers(panel.area, cell) and covers(defect.area, cell) }
}

// Returns the defect as the panel lists it, in the panel's own coordinates.
fn as_listed(defect: Defect, panel: Placement) -> Defect? {
  claim (result is not none) == spoils(defect, panel)
  claim if result is some(listed) {
    listed.picture == defect.picture and listed.details == defect.details and every cell: Cell {
      covers(listed.area, cell) == covers(defect.area, placed(panel, cell))
    }
  }

  if not panel.area.touches(defect.area) { return none }
  Defect { ..defect, area: panel.to_own(defect.area) }
}

pub fn defects_on(panel: Placement, defects: [Defect]) -> List<Defect> {
  // **Every panel that it touches.** A panel lists each defect that covers any of it, and no other.
  claim every defect in defects {
    if spoils(defect, panel) {
      any listed in result { as_listed(defect, panel) == listed }
    }
  }

  claim every listed in result {
    any defect in defects { as_listed(defect, panel) == listed }
  }

  claim result.size == defects.count(defect => panel.area.touches(defect.area))

  defects.filter_map(defect => as_listed(defect, panel))
}

pub fn defects_in_offcuts(panels: [Panel], defects: [Defect]) -> List<Defect> {
  // **Offcuts.** They get just the defects that are on no panel.
  claim every defect in defects {
    result.has(defect) == not any panel in panels { spoils(defect, panel.placement) }
  }

  claim every defect in result { defects.has(defect) }

  defects.filter(defect => not panels.any(panel => panel.placement.area.touches(defect.area)))
}

// **No defect vanishes.** Wherever it lies, some list still names its picture.
pub proof fn no_defect_vanishes(panels: [Panel], defects: [Defect], defect: Defect) {
  require defects.has(defect)

  claim defects_in_offcuts(panels, defects).has(defect) or any panel in panels {
    any listed in defects_on(panel.placement, defects) { listed.picture == defect.picture }
  }
}

// Whether the station's row covers any of the panel's own cells.
spec fn row_spoils(row: Row, held: Placement, panel: Placement) -> Bool {
  any cell: Cell {
    covers(panel.own_extent().rect(), cell) and row_covers(row, held, placed(panel, cell))
  }
}

// Whether the panel's defect has the picture of the station's row, and names just the same glass.
spec fn is_same_defect(listed: Defect, panel: Placement, row: Row, held: Placement) -> Bool {
  listed.picture == row.picture and every cell: Cell {
    covers(listed.area, cell) == row_covers(row, held, placed(panel, cell))
  }
}

// **From the station's row to the panel's.** Given a table that's read as `Inspection.parse`
// claims, a panel lists just the rows that cover any of its glass, and each names that same glass.
pub proof fn rows_reach_their_panels(
  rows: [Row],
  held: Placement,
  defects: [Defect],
  panel: Placement,
) {
  require every row in rows {
    any defect in defects { is_read_from(defect, row, held) }
  }

  require every defect in defects {
    any row in rows { is_read_from(defect, row, held) }
  }

  claim every row in rows {
    if row_spoils(row, held, panel) {
      any listed in defects_on(panel, defects) { is_same_defect(listed, panel, row, held) }
    }
  }

  claim every listed in defects_on(panel, defects) {
    any row in rows {
      row_spoils(row, held, panel) and is_same_defect(listed, panel, row, held)
    }
  }
}
