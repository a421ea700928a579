// Panels that broke at the cutter. Their glass is scrap, as if the layout had left them out.
import ./folder_names { full_name }
import ./layouts { Layout, Panel }
import ./plans { Link, Plan, new_folders }
import ./sheets { Sheet }

// Each name is a panel's `full_name`, such as G1/G1-B-2.
pub type BrokenPanels { pub readonly names: Set<Text> }

pub data NoSuchPanel { name: Text }

pub NoSuchPanel is Shown {
  fn text(self) -> LogLine {
    "--broken {@name}: it isn't a finished panel of any of this run's sheets"
  }
}

// Fails unless each name is that of a finished panel of one of these sheets.
pub fn BrokenPanels.new(names: [Text], sheet_names: [Text], layout: Layout) -> BrokenPanels {
  claim if succeeds {
    every name in names {
      any sheet in sheet_names {
        any panel in layout.panels { name == full_name(sheet, panel) }
      }
    }
  }

  claim if succeeds {
    every name: Text { result.names.has(name) == names.has(name) }
  }

  for name in names {
    sheet = name.cut('/').0
    if not sheet_names.has(sheet)
        or not layout.panels.any(panel => full_name(sheet, panel) == name) {
      fail NoSuchPanel { name }
    }
  }

  BrokenPanels { names: Set.of(names) }
}

// Returns the layout to cut this sheet by.
pub fn BrokenPanels.left_out_of(self, layout: Layout, sheet: Str) -> Layout {
  claim result.extent == layout.extent
  claim every panel: Panel {
    result.panels.has(panel)
      == (layout.panels.has(panel) and not @names.has(full_name(sheet, panel)))
  }

  layout.with_only(panel => not @includes(sheet, panel))
}

pub fn BrokenPanels.includes(self, sheet: Str, panel: Panel) -> Bool {
  @names.has(full_name(sheet, panel))
}

// **Every other panel has the same files and the same rows,** whichever panels broke.
pub proof fn others_are_unaffected(broken: BrokenPanels, layout: Layout, sheet: Sheet, at: Size) {
  require at < layout.panels.size and not broken.names.has(full_name(sheet.name, layout.panels[at]))

  spec left = broken.left_out_of(layout, sheet.name).panels
  spec folder = new_folders(sheet.name, sheet.descriptions, layout.panels)[at]
  claim new_folders(sheet.name, sheet.descriptions, left).has(folder)

  spec whole = Plan(sheet, layout.panels)
  spec rest = Plan(sheet, left)
  claim every link: Link { rest.shared.has(link) == whole.shared.has(link) }
}
