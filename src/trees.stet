// Helpers for a folder and everything below it.
import io

// Lists everything below a folder, sorted by path.
pub fn list_tree(folder: io.Folder) -> List<io.Entry> { folder.walk(enter: _ => true) }

// Returns the subfolders that directly hold these paths.
pub fn parents_of(paths: [Text]) -> Set<Text> {
  var parents = Set<Text>()
  for path in paths {
    if path.cut_last('/') is (parent, some(_)) { parents.add(parent) }
  }

  parents
}
