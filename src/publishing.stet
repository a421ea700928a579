// Carries out a plan on the disk. Nothing here changes the sheet's folder.
import file_details
import io
import system
import unix { FileControl }
import ./folder_names { offcuts }
import ./plans { Link, NewFolder, Originals, Plan, whole_sheet }
import ./refusals { refusal }
import ./trees { list_tree }

const mismatch: LogLine = "it doesn't match this sheet and layout"

// Makes the folder `name` in `into`, with all of the plan's folders in it. They're built under a
// hidden name and then renamed, so they appear all at once or not at all. `last_check` can still
// call it off just before then, by failing.
pub fn publish<E>(
  plan: Plan,
  source: io.Folder,
  into: io.Folder,
  name: Str,
  last_check: fn() fails E | io.Error,
) {
  // **Panels appear whole.** They get their name by one rename, once every folder is built and all
  // of that work is synced.
  claim io.Folder.rename_new.calls.size <= 1
  claim if succeeds { io.Folder.rename_new(to: name) returned _ }
  claim before io.Folder.rename_new(parent, from, _) {
    parent.name == into.name
      and from == draft_of(name)
      and (every folder in plan.folders { build(plan, folder) returned _ })
      and build never failed
      and after build returned _ {
        any io.Folder.sync_tree(synced, path) returned _ {
          synced.name == into.name and path == from
        }
      }
  }

  claim before build { io.Folder.rename_new never called }
  claim before build(_, folder) { plan.folders.has(folder) }

  // **Nothing is ever more open than its original.** It's created with its mode, which none of the
  // calls that are listed below can change.
  claim never uses io.Folder.make_folders except [make_folder]
  claim never uses io.Folder.create_new except [write_new]
  claim before make_folder(source: sheet) { sheet.name == source.name }
  claim before write_new(source: sheet) { sheet.name == source.name }

  // **Nothing is overwritten.** Each of these calls needs a free name, and only the draft is
  // removed.
  claim before io.Folder.remove_tree(parent, path) {
    parent.name == into.name and path == draft_of(name)
  }

  claim never uses files except [
    files.read,
    io.Folder.make_folders,
    io.Folder.sync_tree,
    io.Folder.rename_new,
    io.Folder.remove_tree,
    build,
  ]

  draft = draft_of(name)

  // A crash may have left one. It has nothing that can't be made again from the sheet.
  into.remove_tree(draft)
  {
    make_folder(into, draft, source, [whole_sheet])
    for folder in plan.folders { build(plan, folder, source, into.subfolder(draft)) }
    into.sync_tree(draft)
    last_check()
    into.rename_new(draft, name)
  } catch failure {
    into.remove_tree(draft) catch e { Log.line("cutsheet: couldn't remove a draft: {e}") }
    fail failure
  }
}

pub fn draft_of(name: Str) -> Text { ".{name}.draft" }

fn build(plan: Plan, folder: NewFolder, source: io.Folder, draft: io.Folder) {
  // It only succeeds if it has made all that's planned.
  claim if succeeds {
    every path in plan.subfolders(folder) { io.Folder.make_folders(path: path) returned _ }
  }

  claim if succeeds {
    every link in plan.links(folder) { make_link(link) returned _ }
  }

  claim if succeeds {
    every path, text in folder.descriptions { write_new(path: path, text: text) returned _ }
  }

  claim never uses files except [
    files.read,
    io.Folder.make_folders,
    FileControl.link_in,
    io.Folder.create_new,
    io.File.add,
    io.File.close,
  ]

  make_folder(draft, folder.name, source, [whole_sheet])
  target = draft.subfolder(folder.name)
  for path in plan.subfolders(folder) { make_folder(target, path, source, plan.originals_of(path)) }
  for link in plan.links(folder) { make_link(link, source, target) }
  for path, text in folder.descriptions { write_new(target, path, text, source) }
}

// The folder that holds it has to be there already, or it would get this one's mode.
fn make_folder(target: io.Folder, path: Str, source: io.Folder, originals: Originals) {
  claim before io.Folder.make_folders(mode: asked) {
    asked is some(mode) and every original in originals { is_as_private(mode, source, original) }
  }

  target.make_folders(path, mode: allowed_mode(source, originals), durable: false)
}

// This has to be a new file, since writing through a link would change the sheet's own.
fn write_new(target: io.Folder, path: Str, text: Str, source: io.Folder) {
  claim before io.Folder.create_new(_, _, replacing, asked) {
    replacing is none and asked is some(mode) and is_as_private(mode, source, path)
  }

  claim if succeeds {
    io.Folder.create_new(path: path) returned _
      and io.File.add(_, text.bytes) returned _
      and io.File.close returned _
  }

  file = target.create_new(path, replacing: none, mode: 0o666 & allowed_mode(source, [path]))
  file.add(text)
  file.close()
}

// Whether `mode` gives group and others nothing that `path` in the sheet was found to lack.
spec fn is_as_private(mode: Int, source: io.Folder, path: Str) -> Bool {
  any file_details.metadata_in(folder, asked) returned some(original) {
    folder.name == source.name and asked == path and (mode & 0o077 & ~original.mode) == 0
  }
}

// Returns every permission but those for group and others that an original lacks. The system takes
// the umask from that.
fn allowed_mode(source: io.Folder, originals: Originals) -> Int {
  var mode = 0o777
  for path in originals {
    original = file_details.metadata_in(source, path) else fail source.error(path, :missing)
    mode &= 0o700 | original.mode
  }

  mode
}

// This works on open folders, so that no symbolic link is followed on the way to either name.
fn make_link(link: Link, source: io.Folder, target: io.Folder) {
  claim if succeeds { FileControl.link_in returned :done }

  source.with_parent(link.from, (from_folder, from) => {
    target.with_parent(link.to, (to_folder, to) => {
      (from_name, to_name) = (system.raw_name_bytes(from), system.raw_name_bytes(to))
      outcome = FileControl.link_in(from_folder.handle, from_name, to_folder.handle, to_name)
      if outcome is :failed(reason) { fail reason }
    })
  })
}

// Fails unless `published` was made by this plan. If it was there already, it may have come from
// another layout, from another sheet of the same name, or from this one before a change.
pub fn check_published(plan: Plan, source: io.Folder, published: io.Folder) {
  claim if succeeds {
    every folder in plan.folders {
      every link in plan.links(folder) { is_linked(link) returned true }
    }
  }

  claim if succeeds {
    is_linked never returned false and check_descriptions(plan.folders) returned _
  }

  if Set.of(published.list_names()) != Set.of(plan.folders.map(folder => folder.name)) {
    fail refusal(published, "", mismatch)
  }

  for folder in plan.folders {
    target = published.subfolder(folder.name)
    for path in plan.subfolders(folder) {
      if not target.exists(path) { fail refusal(target, path, mismatch) }
    }

    for link in plan.links(folder) {
      if not is_linked(link, source, target) { fail refusal(target, link.to, mismatch) }
    }

    // A record or an inspection that the sheet has lost is still in every new folder. Stations may
    // have added to the panels since, but not to the offcuts.
    if folder.name == offcuts { check_no_other_file(plan, folder, target) }
  }

  check_descriptions(plan.folders, published)
}

fn check_no_other_file(plan: Plan, folder: NewFolder, target: io.Folder) {
  planned = Set.of(plan.files(folder))
  for entry in list_tree(target) {
    if entry.stat.kind is not :folder and not planned.has(entry.name) {
      fail refusal(target, entry.name, mismatch)
    }
  }
}

// Fails unless each of these folders is in `published`, and has just the text that's planned in
// each of its descriptions.
pub fn check_descriptions(folders: [NewFolder], published: io.Folder) {
  for folder in folders {
    target = published.subfolder(folder.name)
    for path, text in folder.descriptions {
      if target.read(path) != text.bytes { fail refusal(target, path, mismatch) }
    }
  }
}

fn is_linked(link: Link, source: io.Folder, target: io.Folder) -> Bool {
  source.stat(link.from) is some(from)
    and target.stat(link.to) is some(to)
    and from.is_same_file(to)
}
