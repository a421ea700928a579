// Tells what a file is from its path in a sheet's folder, and which paths a sheet can't have.
import io

pub const glass_file = "glass.json"
pub const station_file = "station.json"
pub const defects_file = "defects.csv"

// A panel keeps the descriptions of the glass that it came from in this folder. They're in other
// coordinates, so a later cut treats them as plain records.
pub const history_folder = "cut-from"

// Returns the folder, in each new one, that keeps the descriptions of the sheet with this name.
pub fn history_of(sheet_name: Str) -> Text { "{history_folder}/{sheet_name}" }

pub fn is_history(path: Str) -> Bool { path.starts_with("{history_folder}/") }

pub fn describes_inspection(entry: io.Entry) -> Bool {
  entry.stat.kind is :file and inspection_prefix(entry.name) is not none
}

// If this file makes its folder an inspection, returns the path up to the file's name.
pub fn inspection_prefix(path: Str) -> Str? {
  if is_history(path) { return none }
  prefix = try (path.strip_suffix(station_file) else path.strip_suffix(defects_file))
  if prefix.is_empty() or prefix.ends_with("/") { prefix } else { none }
}

const picture_suffixes: List<Text> = [
  ".png", ".jpg", ".jpeg", ".bmp", ".gif", ".tif", ".tiff", ".pbm", ".pgm", ".ppm",
]

// The end of a path, by which the user asks to share a picture that no row names.
pub type Ending = Text where not it.is_empty(), "can't be empty"

// Whether a file with this path may go to every panel, given the endings that the user shares.
pub spec fn may_be_shared(path: Str, share: [Ending]) -> Bool {
  is_history(path) or not has_picture_name(path) or any ending in share { path.ends_with(ending) }
}

fn has_picture_name(path: Str) -> Bool {
  lower = path.lower_ascii()
  picture_suffixes.any(suffix => lower.ends_with(suffix))
}

// Whether the file has the name of one of an inspection's, in any letter case.
pub fn has_inspection_name(path: Str) -> Bool {
  name = file_name(path)
  name.equals_no_case_ascii(station_file) or name.equals_no_case_ascii(defects_file)
}

// Whether the file is a glass.json in a subfolder, in any letter case.
pub fn describes_other_glass(path: Str) -> Bool {
  path.has('/') and file_name(path).equals_no_case_ascii(glass_file)
}

fn file_name(path: Str) -> Str { path.cut_last('/').1 else path }

// Returns why a sheet can't have a file with this path, or none if it can.
pub fn name_problem(path: Str) -> LogLine? {
  if is_history(path) { return none }
  if describes_other_glass(path) { return "another sheet can't be inside this one" }
  if has_inspection_name(path) and inspection_prefix(path) is none {
    return "its name has to be in lowercase"
  }

  none
}

// Whether a file that no row names may be the picture of a defect whose row was lost.
pub fn is_stray_picture(path: Str, share: [Ending]) -> Bool {
  has_picture_name(path)
    and not is_history(path)
    and not share.any(ending => path.ends_with(ending))
}
