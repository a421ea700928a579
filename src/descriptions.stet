// Reads the files that give a sheet's coordinates their meaning: its glass.json, and each
// inspection's station.json and defects.csv.
import io
import json { Json }
import ./file_names {
  defects_file, describes_inspection, glass_file, inspection_prefix, station_file,
}
import ./geometry { Extent, Length, Placement, Pose, Rotation }
import ./inspections { Inspection, is_picture_of }
import ./refusals { refusal }
import ./table_formats { TableFormat }

pub data GlassFile { width: Length, height: Length }
pub GlassFile is Json

// The pose has no default, since a wrong guess would send pictures to the wrong panels. The format
// is read by itself, since an unknown member is a mistake there, and not in the rest of the file.
pub data StationFile { rotation: Rotation, flipped: Bool, table_format: json.RawJson? }
pub StationFile is Json

fn StationFile.format(self) -> TableFormat? { TableFormat.parse((try @table_format).text()) }

// What a sheet's descriptions said when they were read.
pub type Descriptions {
  pub readonly texts: Map<Text, Text>,  // by path
  pub readonly extent: Extent,
  pub readonly inspections: Map<Text, Inspection>,  // by their paths' prefix, such as "aoi/"
}

// Whether any row of any inspection names this file.
pub spec fn is_picture(path: Str, descriptions: Descriptions) -> Bool {
  any prefix, inspection in descriptions.inspections {
    any defect in inspection.defects { is_picture_of(path, defect, prefix) }
  }
}

pub fn Descriptions.pictures(self) -> Set<Text> {
  claim every path: Text { result.has(path) == is_picture(path, self) }

  var pictures = Set<Text>()
  for prefix, inspection in @inspections { pictures.extend(inspection.picture_paths(prefix)) }
  pictures
}

// Reads the descriptions that are among these entries of the folder's, and fails if one can't be
// understood. The caller's checks come first, since they may give the better reason:
// - `check_bytes` gets the path and the bytes of each inspection's file, before they're decoded.
// - `check_texts` gets all of the texts and each inspection's prefix, before that's parsed.
pub fn Descriptions.read<E>(
  folder: io.Folder,
  entries: [io.Entry],
  check_bytes: fn(Str, [u8]) fails E,
  check_texts: fn(Map<Text, Text>, Str) fails E,
) -> Descriptions {
  // **No inspection is left out,** and each is read with its own station's pose and format.
  claim if succeeds {
    every entry in entries {
      if entry.stat.kind is :file and inspection_prefix(entry.name) is some(prefix) {
        result.inspections.has(prefix) and result.texts.has(entry.name)
      }
    }
  }

  claim if succeeds {
    every prefix, inspection in result.inspections {
      is_parsed_from(inspection, result.texts, prefix, result.extent)
    }
  }

  var texts = Map<Text, Text>()
  texts[glass_file] = folder.read_text(glass_file)
  for at, entry in entries {
    invariant every done in entries[..at] {
      if describes_inspection(done) { texts.has(done.name) }
    }

    if describes_inspection(entry) {
      bytes = folder.read(entry.name)
      check_bytes(entry.name, bytes)
      texts[entry.name] = bytes.into_text() else fail folder.error(entry.name, :not_utf8)
    }
  }

  glass = parse_as(folder, texts, glass_file, text => json.decode<GlassFile>(text))
  extent = Extent { width: glass.width, height: glass.height }

  var inspections = Map<Text, Inspection>()
  for path, _ in texts {
    invariant every done, _ in texts {
      if not _rest.has(done) and inspection_prefix(done) is some(prefix) { inspections.has(prefix) }
    }

    if inspection_prefix(path) is some(prefix) and not inspections.has(prefix) {
      check_texts(texts, prefix)
      inspections[prefix] = parse_inspection(folder, texts, prefix, extent)
    }
  }

  Descriptions { texts, extent, inspections }
}

spec fn is_parsed_from(
  inspection: Inspection,
  texts: Map<Text, Text>,
  prefix: Str,
  extent: Extent,
) -> Bool {
  texts.get(prefix + station_file) is some(station_text)
    and texts.get(prefix + defects_file) is some(table)
    and json.decode<StationFile>(station_text) returns station
    and station.format() returns format
    and Inspection.parse(
      table,
      Placement.at_origin(extent, Pose { rotation: station.rotation, flipped: station.flipped }),
      format,
    ) returns parsed
    and parsed == inspection
}

fn parse_inspection(
  folder: io.Folder,
  texts: Map<Text, Text>,
  prefix: Str,
  extent: Extent,
) -> Inspection {
  claim if succeeds { is_parsed_from(result, texts, prefix, extent) }

  station = parse_as(folder, texts, prefix + station_file, text => json.decode<StationFile>(text))
  format = station.format() catch e { fail refusal(folder, prefix + station_file, "{e}") }
  held = Placement.at_origin(extent, Pose { rotation: station.rotation, flipped: station.flipped })
  parse_as(folder, texts, prefix + defects_file, text => Inspection.parse(text, held, format))
}

// Parses one of the texts that were read from the folder, and names its file in any failure.
pub fn parse_as<T: Owned, E: Shown>(
  folder: io.Folder,
  texts: Map<Text, Text>,
  path: Str,
  parse: fn(Str) -> T fails E,
) -> T {
  text = texts.get(path) else fail folder.error(path, :missing)
  parse(text) catch e { fail refusal(folder, path, "{e}") }
}
