// Panels that broke at the cutter. Their glass is scrap, as if the layout had left them out.
import ./layouts { Layout, Panel }
import ./plans { folder_name }

// Each name is written as the output has it, such as G1/G1-B-2.
pub type BrokenPanels { pub readonly names: Set<Text> }

pub data NoSuchPanel { name: Text }

pub NoSuchPanel is Shown {
  fn text(self) -> LogLine {
    "--broken {@name}: it isn't a finished panel of any of this run's sheets"
  }
}

// Fails unless each name is that of a finished panel of one of these sheets.
pub fn BrokenPanels.new(names: [Text], sheets: [Text], layout: Layout) -> BrokenPanels {
  for name in names {
    sheet = name.cut('/').0
    if not sheets.has(sheet) or not layout.panels.any(panel => full_name(sheet, panel) == name) {
      fail NoSuchPanel { name }
    }
  }

  BrokenPanels { names: Set.of(names) }
}

// Returns the layout to cut this sheet by.
pub fn BrokenPanels.left_out_of(self, layout: Layout, sheet: Str) -> Layout {
  layout.with_only(panel => not @names.has(full_name(sheet, panel)))
}

fn full_name(sheet: Str, panel: Panel) -> Text { "{sheet}/{folder_name(sheet, panel)}" }
