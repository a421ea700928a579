// The steps of cutting one sheet, in order.
import io
import ./layouts { Layout }
import ./plans { Plan }
import ./publishing
import ./retiring
import ./sheets { Sheet, glass_file, refusal }

// Cuts the sheet whose folder is `name` in `from`. The new folders go under that name in `into`.
pub fn cut(layout: Layout, from: io.Folder, into: io.Folder, name: Str) -> Plan {
  source = from.subfolder(name)
  plan = plan_for(Sheet.read(source, name), layout, source)
  publishing.publish(plan, source, into, name)
  retiring.retire(source, from, into, name)
  plan
}

fn plan_for(sheet: Sheet, layout: Layout, source: io.Folder) -> Plan {
  if sheet.extent != layout.extent {
    fail refusal(source, glass_file, "it's {sheet.extent}, but the layout is for {layout.extent}")
  }

  Plan(sheet, layout.panels)
}
