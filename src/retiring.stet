// Removes a sheet's folder once its files live elsewhere. No other module removes a sheet's files.
//
// It finds each file's home on the disk, so a mistake in a plan can't lose a file.
//
// A file is renamed before it's removed, so it has two paths here. `path` is where it is now, and
// `original` is where it belongs in the sheet. That's none if a crash left it set aside, since
// nothing then says where it was.
import file_details
import io
import unix { FileControl }
import ./file_names { describes_inspection, glass_file, history_of }
import ./refusals { being_written, changed, refusal }
import ./trees { list_tree, parents_of }

// A file's device and inode, which all of its hard links share.
type Identity = (Int, Int)

// A file that's in one of the new folders, and the path that it came from in the sheet.
data Home { identity: Identity, original: Text }

// The text that each description had when the panels were planned, by its original path.
pub type CutBy = Map<Text, Text>

// A file has this name in the sheet's folder for the moment before it's removed.
pub const aside = ".cutsheet-removing"

// Fails if the system says that this user can't change a folder that retiring would have to.
// `entries` are those of `source`, which is in `from`.
pub fn check_allowed(source: io.Folder, entries: [io.Entry], from: io.Folder) {
  check_writable(from)
  check_writable(source)
  for path in parents_of(entries.map(entry => entry.name)) {
    check_writable(source.subfolder(path))
  }
}

// An older kernel may not say, and then retiring finds out for itself.
fn check_writable(folder: io.Folder) {
  if FileControl.check_write_access_in(folder.handle, "", false) is :failed(reason) {
    fail folder.error("", reason)
  }
}

// Removes `source`, which is `name` in `from`, if all of its files are below `name` in `into`.
pub fn retire(source: io.Folder, from: io.Folder, into: io.Folder, name: Str, cut_by: CutBy) {
  // **Homes come first.** No file is removed until the new folders are synced, and then only right
  // after a check has found it a home.
  claim before io.Folder.remove { io.Folder.sync_tree(path: name) returned _ }
  claim before io.Folder.remove(path: removed) { last has_home(path: removed) returned true }
  claim before has_home(_, _, _, homes) {
    any durable_homes(parent, listed) returned found {
      parent.name == into.name and listed == name and homes == found
    }
  }

  // Only a file that an earlier run set aside is judged without its own path.
  claim before remove_aside(_, original) {
    if original is none { io.Folder.rename_new never called }
  }

  // **A sheet stays whole** unless every one of its files can go.
  claim before remove_file {
    any list_tree(folder) returned entries {
      folder.name == source.name and every entry in entries {
        entry.stat.kind is :folder or reason_to_stay(path: entry.name) returned none
      }
    }
  }

  // **No late row is dropped.** A description only goes if it still says what the panels were cut
  // by.
  claim before remove_aside(_, _, _, texts) { texts == cut_by }
  claim never uses io.Folder.remove except [remove_aside]
  claim never uses files except [
    files.read,
    io.Folder.sync,
    io.Folder.sync_tree,
    io.Folder.rename_new,
    io.Folder.remove,
    io.Folder.remove_folder_if_empty,
  ]

  homes = durable_homes(into, name)
  entries = list_tree(source)
  files = entries.filter(entry => entry.stat.kind is not :folder).map(entry => entry.name)
  for at, path in files {
    invariant every checked in files[..at] { reason_to_stay(path: checked) returned none }

    original = if path == aside { none } else { some(path[..]) }
    if reason_to_stay(source, path, original, homes, cut_by) is some(reason) {
      fail refusal(source, path, reason)
    }
  }

  prove every entry in entries { entry.stat.kind is :folder or files.has(entry.name) }

  // A table that was out of the sheet when `cut_by` was recovered may have come back edited.
  for entry in entries {
    if describes_inspection(entry) and not cut_by.has(entry.name) {
      fail refusal(source, entry.name, changed)
    }
  }

  // A crash may have left a file set aside.
  if files.has(aside) { remove_aside(source, none, homes, cut_by) }

  // Without this file, what's left can never be mistaken for a whole sheet and cut again.
  if files.has(glass_file) { remove_file(source, glass_file, homes, cut_by) }
  source.sync()

  for path in files {
    if path != aside and path != glass_file { remove_file(source, path, homes, cut_by) }
  }

  // The system only removes empty folders, so a file that has just arrived keeps those above it.
  for entry in reverse entries {
    if entry.stat.kind is :folder {
      _ = source.remove_folder_if_empty(entry.name, durable: false)
    }
  }

  if not from.remove_folder_if_empty(name) {
    fail refusal(from, name, "something arrived while it was being retired, and is still there")
  }
}

// Returns the files below `name` in `into`, once a power failure can no longer take them away.
fn durable_homes(into: io.Folder, name: Str) -> Set<Home> {
  // They're listed first, so that the syncs cover them all, and the folder's own name.
  claim if succeeds {
    after list_tree returned _ {
      (any io.Folder.sync_tree(parent, path) returned _ {
        parent.name == into.name and path == name
      }) and any io.Folder.sync(parent, path) returned _ { parent.name == into.name and path == "" }
    }
  }

  claim if succeeds {
    any io.Folder.subfolder(parent, path) returned published {
      parent.name == into.name and path == name and any list_tree(folder) returned entries {
        folder.name == published.name and every home in result {
          any entry in entries { is_home(entry, home, name) }
        }
      }
    }
  }

  entries = list_tree(into.subfolder(name))
  into.sync_tree(name)
  into.sync()

  var homes = Set<Home>()
  for entry in entries { homes.extend(as_homes(entry, name)) }
  homes
}

// Whether this entry of the new folders is that file, at the same path in one of them or in its
// history of the sheet.
spec fn is_home(entry: io.Entry, home: Home, sheet_name: Str) -> Bool {
  home.identity == (entry.stat.device, entry.stat.inode)
    and entry.name.cut('/').1 is some(path)
    and (path == home.original
      or path.bytes == history_of(sheet_name).bytes + ['/'] + home.original.bytes)
}

fn as_homes(entry: io.Entry, sheet_name: Str) -> List<Home> {
  identity = (entry.stat.device, entry.stat.inode)
  (_, some(path)) = entry.name.cut('/') else return []
  var homes: List<Home> = [Home { identity, original: path }]
  if path.strip_prefix("{history_of(sheet_name)}/") is some(original) {
    homes.push(Home { identity, original })
  }

  homes
}

fn has_home(source: io.Folder, path: Str, original: Str?, homes: Set<Home>) -> Bool {
  // **A home is the file itself, under the same path.** A copy won't do, and nor will a link that
  // was made before a station renamed it. If its original path isn't known, any will do.
  claim if succeeds {
    any file_details.metadata_in(folder, asked) returned some(file) {
      folder.name == source.name
        and asked == path
        and result
          == (file.links >= 2 and any home in homes {
            home.identity == (file.device, file.inode)
              and (original is none or home.original == original)
          })
    }
  }

  file = file_details.metadata_in(source, path) else fail source.error(path, :missing)
  identity = (file.device, file.inode)
  is_listed = match original {
    some(known) => homes.has(Home { identity, original: known })
    none => homes.any(home => home.identity == identity)
  }

  // The count of links catches a file whose homes were removed after they were listed.
  is_listed and file.links > 1
}

// Returns why the file can't go, or none if it can.
fn reason_to_stay(
  source: io.Folder,
  path: Str,
  original: Str?,
  homes: Set<Home>,
  cut_by: CutBy,
) -> LogLine? {
  claim if succeeds and result is none { has_home(_, path, original) returned true }
  claim if succeeds
      and result is none
      and original is some(known)
      and cut_by.get(known) is some(text) {
    any io.Folder.read(_, asked) returned contents { asked == path and contents == text.bytes }
  }

  if not has_home(source, path, original, homes) { return "it has no new home" }

  // A description also has to be unchanged, since a row that's been added to it is on no panel.
  if original is some(known) and cut_by.get(known) is some(text) {
    if source.is_open_for_writing(path) == true { return being_written }
    if source.read(path) != text.bytes { return changed }
  }

  none
}

// A station could replace or edit the file between a check and a removal, so it's renamed first.
fn remove_file(source: io.Folder, original: Str, homes: Set<Home>, cut_by: CutBy) {
  // It's still judged by its original path, which says whether it's a description.
  claim before remove_aside(_, judged_as) {
    judged_as == original and io.Folder.rename_new(_, original, aside) returned _
  }

  source.rename_new(original, aside, durable: false)
  remove_aside(source, original, homes, cut_by)
}

// Removes the file that's set aside if it can go, and otherwise leaves it where this run found it.
fn remove_aside(source: io.Folder, original: Str?, homes: Set<Home>, cut_by: CutBy) {
  claim before io.Folder.remove(_, removed) {
    any reason_to_stay(_, checked, judged_as, _, texts) returned none {
      checked == removed and judged_as == original and texts == cut_by
    }
  }

  if reason_to_stay(source, aside, original, homes, cut_by) is some(reason) {
    found_at = original else aside
    source.rename_new(aside, found_at)
    fail refusal(source, found_at, reason)
  }

  source.remove(aside, durable: false)
}
