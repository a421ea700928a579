// The steps of cutting one sheet, in order.
import io
import unix { FileControl }
import ./file_names { Ending, describes_inspection, glass_file, history_of, may_be_shared }
import ./folder_names { SheetName, folder_name, offcuts }
import ./layouts { Layout }
import ./plans { Plan }
import ./publishing
import ./refusals { refusal }
import ./retiring { CutBy }
import ./sheets { Sheet }
import ./trees { list_tree }

pub type Outcome = cut(Plan) | already_cut

// How far earlier runs got with a sheet. A cut takes it through these stages in order.
type Stage =
  | uncut(HeldSheet)                               // It has no folder in `into`.
  | published(HeldSheet)                           // It has one, and retiring hasn't begun.
  | half_retired(HeldSheet, published: io.Folder)  // It has lost its glass.json to retiring.
  | gone                                           // Only what was cut from it is left.

// A sheet's folder. Its lock keeps out a run with another `into`, and a station can take it too.
type HeldSheet { folder: io.Folder, lock: io.Lock }

// Cuts the sheet whose folder is `name` in `from`. The new folders go under that name in `into`.
// It picks up wherever an earlier run stopped, which it can tell from those two folders alone.
pub fn cut(
  layout: Layout,
  from: io.Folder,
  into: io.Folder,
  name: SheetName,
  share: [Ending],
) -> Outcome {
  // **No picture goes astray.** A folder gets one for its own defects, or because it was asked for.
  claim before publishing.publish(plan) {
    every link in plan.shared { may_be_shared(link.to, share) }
  }

  // **Only the layout's panels get folders,** along with the offcuts.
  claim before publishing.publish(plan) {
    every folder in plan.folders {
      folder.name == offcuts
        or any panel in layout.panels { folder.name == folder_name(name, panel) }
    }
  }

  // **It's only "already cut"** if something that was cut from it was found in its folder in
  // `into`.
  claim if succeeds and result is :already_cut {
    any io.Folder.subfolder(parent, path) returned published {
      parent.name == into.name and path == name and any has_part_of(sheet, folder) returned true {
        sheet == name and folder.name == published.name
      }
    }
  }

  // **Retiring comes last.** It starts only once the plan has been published, or found on the disk,
  // and the sheet has then been found unchanged. Otherwise the sheet has already lost its
  // glass.json, and something was cut from it.
  claim before retiring.retire {
    (any plan_for returned plan {
      publishing.publish(plan) returned _ or publishing.check_published(plan) returned _
    })
      or (last io.Folder.exists(path: glass_file) returned false
        and has_part_of returned true
        and recover_descriptions returned _)
  }

  claim before retiring.retire {
    (after publishing.publish returned _ { Sheet.check_settled returned _ })
      and after publishing.check_published returned _ { Sheet.check_settled returned _ }
  }

  // That plan is for this sheet and this layout.
  claim before plan_for(planned, used, _) {
    used == layout
      and any Sheet.read(_, asked) returned sheet { asked == name and planned == sheet }
  }

  // Retiring is given the texts that the panels were planned from.
  claim before retiring.retire(_, _, _, retired, cut_by) {
    retired == name
      and ((any plan_for(sheet) returned _ { cut_by == sheet.descriptions.texts })
        or any recover_descriptions returned texts { cut_by == texts })
  }

  // The sheet is also checked before its panels appear.
  claim before io.Folder.rename_new {
    Sheet.check_settled returned _ or recover_descriptions returned _
  }

  claim never uses files except [
    files.read,
    io.Folder.lock,
    io.Folder.sync,
    FileControl.check_write_access_in,
    publishing.publish,
    retiring.retire,
  ]

  // Runs take turns at `into`, since each clears away the draft that it finds there.
  _turn = into.lock()
  stage = find_stage(from, into, name)
  match stage {
    :uncut(held) | :published(held) => {
      source = held.folder
      sheet = Sheet.read(source, name, share)
      plan = plan_for(sheet, layout, source)
      retiring.check_allowed(source, sheet.entries, from)
      if stage is :uncut(_) {
        publishing.publish(plan, source, into, name, () => sheet.check_settled(source))
      } else {
        publishing.check_published(plan, source, into.subfolder(name))
      }

      sheet.check_settled(source)

      // With a copy, the rest of the sheet is freed before retiring lists everything again.
      cut_by = copy sheet.descriptions.texts
      retiring.retire(source, from, into, name, cut_by)
      :cut(plan)
    }
    :half_retired(held, published) => {
      cut_by = recover_descriptions(layout, held.folder, published, name)
      retiring.retire(held.folder, from, into, name, cut_by)
      :already_cut
    }
    :gone => {
      from.sync()  // The run that removed the sheet may have been killed before it could do this.
      :already_cut
    }
  }
}

fn find_stage(from: io.Folder, into: io.Folder, name: Str) -> Stage {
  has_folder = into.stat(name) is some(found) and found.kind is :folder
  if not has_folder { return :uncut(hold(from, name)) }

  remains = if from.exists(name) { hold(from, name) } else { none }
  is_whole = remains is some(held) and held.folder.exists(glass_file)
  if not is_whole {
    published = into.subfolder(name)
    if has_part_of(name, published) {
      return if take remains is some(held) { :half_retired(held, published) } else { :gone }
    }
  }

  // A sheet that no station has written to lacks a glass.json too, but nothing was cut from it. It
  // gets here along with the whole ones, and is refused when it's read.
  :published(remains else fail from.error(name, :missing))
}

fn hold(from: io.Folder, name: Str) -> HeldSheet {
  folder = from.subfolder(name)
  lock = folder.lock(wait: 0s) catch io.Error { reason: :busy, .. } {
    fail refusal(from, name, "another program has it locked")
  }

  HeldSheet { folder, lock }
}

// Whether a panel or the offcuts of this sheet are in the folder. The rest may have moved on.
fn has_part_of(name: Str, folder: io.Folder) -> Bool {
  original = "{history_of(name)}/{glass_file}"
  folder.list().any(part => part.stat.kind is :folder and folder.exists("{part.name}/{original}"))
}

// Returns the texts that a half-retired sheet was cut by, if it may still have any of those files.
// They're read from the new folders. An edit in place would have changed them there too, so this
// fails unless they still give the tables that were published.
fn recover_descriptions(
  layout: Layout,
  source: io.Folder,
  published: io.Folder,
  name: SheetName,
) -> CutBy {
  left = list_tree(source)
  if not left.any(entry => describes_inspection(entry) or entry.name == retiring.aside) {
    return Map()
  }

  history = published.subfolder("{offcuts}/{history_of(name)}")
  descriptions = sheets.read_history(history)
  publishing.check_descriptions(plans.new_folders(name, descriptions, layout.panels), published)
  descriptions.texts
}

// Returns what cutting the sheet would make.
pub fn preview(layout: Layout, from: io.Folder, name: SheetName, share: [Ending]) -> Plan {
  source = from.subfolder(name)
  plan_for(Sheet.read(source, name, share), layout, source)
}

fn plan_for(sheet: Sheet, layout: Layout, source: io.Folder) -> Plan {
  // The plan is for the layout's own panels, and only a sheet of another size is refused.
  claim succeeds == (sheet.descriptions.extent == layout.extent)
  claim if succeeds { identical(result, Plan(sheet, layout.panels)) }

  extent = sheet.descriptions.extent
  if extent != layout.extent {
    fail refusal(source, glass_file, "it's {extent}, but the layout is for {layout.extent}")
  }

  Plan(sheet, layout.panels)
}
