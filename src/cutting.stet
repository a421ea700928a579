// The steps of cutting one sheet, in order.
import io
import ./layouts { Layout }
import ./plans { Plan }
import ./publishing
import ./retiring
import ./sheets { Sheet, glass_file, refusal }

pub type Outcome = cut(Plan) | already_cut

// Cuts the sheet whose folder is `name` in `from`. The new folders go under that name in `into`.
// It picks up wherever an earlier run stopped, which it can tell from those two folders alone.
pub fn cut(layout: Layout, from: io.Folder, into: io.Folder, name: Str) -> Outcome {
  is_published = into.stat(name) is some(found) and found.kind is :folder
  if is_published and not from.exists(name) {
    from.sync()  // The run that removed the sheet may have been killed before it could do this.
    return :already_cut
  }

  source = from.subfolder(name)
  if is_published and not source.exists(glass_file) {
    retiring.retire(source, from, into, name)
    return :already_cut
  }

  plan = plan_for(Sheet.read(source, name), layout, source)
  if not is_published { publishing.publish(plan, source, into, name) }
  publishing.check_published(plan, source, into.subfolder(name))
  retiring.retire(source, from, into, name)
  :cut(plan)
}

fn plan_for(sheet: Sheet, layout: Layout, source: io.Folder) -> Plan {
  if sheet.extent != layout.extent {
    fail refusal(source, glass_file, "it's {sheet.extent}, but the layout is for {layout.extent}")
  }

  Plan(sheet, layout.panels)
}
