// Reads a sheet's folder, and sorts its files into descriptions, pictures and shared records.
import error
import io
import json { Json }
import ./geometry { Extent, Length, Placement, Pose, Rotation }
import ./inspections { Inspection }

pub const glass_file = "glass.json"
pub const station_file = "station.json"
pub const defects_file = "defects.csv"

// A panel keeps the descriptions of the glass that it came from in this folder. They're in other
// coordinates, so a later cut treats them as plain records.
pub const history_folder = "cut-from"

pub data GlassFile { width: Length, height: Length }
pub GlassFile is Json

// Neither field has a default, since a wrong guess would send pictures to the wrong panels.
pub data StationFile { rotation: Rotation, flipped: Bool }
pub StationFile is Json

// All paths are relative to the sheet's folder.
pub data Sheet {
  name: Text,
  extent: Extent,
  entries: List<io.Entry>,             // everything that was in the folder when it was read
  inspections: Map<Text, Inspection>,  // by their paths' prefix, such as "aoi/"
  descriptions: Set<Text>,             // the files that give coordinates their meaning
  records: List<Text>,                 // the files that are neither descriptions nor pictures
}

// Lists everything below a folder, sorted by path.
pub fn list_tree(folder: io.Folder) -> List<io.Entry> { folder.walk(enter: _ => true) }

// Returns a failure that's about one path in a folder.
pub fn refusal(folder: io.Folder, path: Str, reason: LogLine) -> error.Error {
  error.other("{folder.name_of(path)}: {reason}")
}

pub fn Sheet.read(folder: io.Folder, name: Str) -> Sheet {
  entries = list_tree(folder)
  files = regular_files(folder, entries)
  glass = read_as(folder, glass_file, text => json.decode<GlassFile>(text))
  extent = Extent { width: glass.width, height: glass.height }

  var inspections = Map<Text, Inspection>(), descriptions = Set<Text>()
  descriptions.add(glass_file)
  for path in files {
    prefix = inspection_prefix(path) else continue
    descriptions.add(path)
    if not inspections.has(prefix) {
      inspections[prefix] = read_inspection(folder, prefix, extent)
    }
  }

  var pictures = Set<Text>()
  for prefix, inspection in inspections { pictures.extend(inspection.picture_paths(prefix)) }
  for picture in pictures {
    if not files.has(picture) or descriptions.has(picture) {
      fail refusal(folder, picture, "it's listed as a picture, but there's no such picture")
    }
  }

  records = files.keys().filter(path => not descriptions.has(path) and not pictures.has(path))
  Sheet { name, extent, entries, inspections, descriptions, records }
}

// Fails if a station is still at work in the folder, or has changed it since it was read.
pub fn Sheet.check_settled(self, folder: io.Folder) {
  for entry in @entries {
    // Linux only tells a file's owner or root, and only on a local disk.
    if folder.is_open_for_writing(entry.name) == true {
      fail refusal(folder, entry.name, "another program has it open for writing")
    }
  }

  if list_tree(folder) != @entries {
    fail refusal(folder, "", "it changed while it was being cut")
  }
}

// A symbolic link could lead somewhere else from a panel's folder, so it's refused like a pipe.
fn regular_files(folder: io.Folder, entries: [io.Entry]) -> Set<Text> {
  var files = Set<Text>()
  for entry in entries {
    match entry.stat.kind {
      :file => files.add(entry.name)
      :folder => {}
      else => fail refusal(folder, entry.name, "it isn't a regular file or a folder")
    }
  }

  files
}

// If this file makes its folder an inspection, returns the path up to the file's name.
fn inspection_prefix(path: Str) -> Str? {
  if path.starts_with("{history_folder}/") { return none }
  prefix = try (path.strip_suffix(station_file) else path.strip_suffix(defects_file))
  if prefix.is_empty() or prefix.ends_with("/") { prefix } else { none }
}

fn read_inspection(folder: io.Folder, prefix: Str, extent: Extent) -> Inspection {
  station = read_as(folder, prefix + station_file, text => json.decode<StationFile>(text))
  held = Placement.at_origin(extent, Pose { rotation: station.rotation, flipped: station.flipped })
  read_as(folder, prefix + defects_file, text => Inspection.parse(text, held))
}

// Parses a file, and names it in any failure.
fn read_as<T: Owned, E: Shown>(folder: io.Folder, path: Str, parse: fn(Str) -> T fails E) -> T {
  text = folder.read_text(path)
  parse(text) catch e { fail refusal(folder, path, "{e}") }
}
