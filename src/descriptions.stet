// Reads the files that give a sheet's coordinates their meaning: its glass.json, and each
// inspection's station.json and defects.csv.
import io
import json { Json }
import ./file_names {
  defects_file, describes_inspection, glass_file, inspection_prefix, station_file,
}
import ./geometry { Extent, Length, Placement, Pose, Rotation }
import ./inspections { Inspection, check_one_line_per_row, has_one_line_per_row, is_picture_of }
import ./refusals { refusal }
import ./table_formats { TableFormat, check_spelling }

pub data GlassFile { width: Length, height: Length }
pub GlassFile is Json

// The pose has no default, since a wrong guess would send pictures to the wrong panels. The format
// is read by itself, since it can't have unknown members and the rest of the file can.
pub data StationFile { rotation: Rotation, flipped: Bool, table_format: json.RawJson? }
pub StationFile is Json

fn StationFile.format(self) -> TableFormat? { TableFormat.parse((try @table_format).text()) }

// What those files said when they were read.
pub type Descriptions {
  pub readonly texts: Map<Text, Text>,  // by path
  pub readonly extent: Extent,
  pub readonly inspections: Map<Text, Inspection>,  // by their paths' prefix, such as "aoi/"
}

// Whether any row of any inspection names this file.
pub spec fn is_picture(path: Str, descriptions: Descriptions) -> Bool {
  any prefix, inspection in descriptions.inspections {
    any defect in inspection.defects { is_picture_of(path, defect, prefix) }
  }
}

pub fn Descriptions.pictures(self) -> Set<Text> {
  claim every path: Text { result.has(path) == is_picture(path, self) }

  var pictures = Set<Text>()
  for prefix, inspection in @inspections { pictures.extend(inspection.picture_paths(prefix)) }
  pictures
}

// Reads the descriptions that are among these entries of the folder's. Unless `is_strict`, it also
// accepts those that an earlier version would have cut by.
pub fn Descriptions.read(
  folder: io.Folder,
  entries: [io.Entry],
  is_strict: Bool = true,
) -> Descriptions {
  // **No inspection is left out,** and each is read with its own station's pose and format.
  claim if succeeds {
    every entry in entries {
      if entry.stat.kind is :file and inspection_prefix(entry.name) is some(prefix) {
        result.inspections.has(prefix) and result.texts.has(entry.name)
      }
    }
  }

  claim if succeeds {
    every prefix, inspection in result.inspections {
      is_parsed_from(inspection, result.texts, prefix, result.extent)
    }
  }

  claim if succeeds and is_strict {
    every path, text in result.texts {
      if path.ends_with(defects_file) { text.ends_with("\n") }
    }
  }

  claim if succeeds and is_strict {
    every prefix, _ in result.inspections {
      result.texts.get(prefix + defects_file) is some(table) and has_one_line_per_row(table)
    }
  }

  var texts = Map<Text, Text>()
  texts[glass_file] = folder.read_text(glass_file)
  for at, entry in entries {
    invariant every done in entries[..at] {
      if describes_inspection(done) { texts.has(done.name) }
    }

    if describes_inspection(entry) {
      texts[entry.name] = read_description(folder, entry.name, is_strict)
    }
  }

  glass = parse_as(folder, texts, glass_file, text => json.decode<GlassFile>(text))
  extent = Extent { width: glass.width, height: glass.height }

  var inspections = Map<Text, Inspection>()
  for path, _ in texts {
    invariant every done, _ in texts {
      if not _rest.has(done) and inspection_prefix(done) is some(prefix) { inspections.has(prefix) }
    }

    if inspection_prefix(path) is some(prefix) and not inspections.has(prefix) {
      // These come first, since the table may not even be readable if it fails one of them.
      if is_strict {
        parse_as(folder, texts, prefix + station_file, check_spelling)
        parse_as(folder, texts, prefix + defects_file, check_one_line_per_row)
      }

      inspections[prefix] = parse_inspection(folder, texts, prefix, extent)
    }
  }

  Descriptions { texts, extent, inspections }
}

fn read_description(folder: io.Folder, path: Str, is_strict: Bool) -> Text {
  bytes = folder.read(path)

  // This goes by the bytes, since a table may be cut short in the middle of a character.
  if is_strict and path.ends_with(defects_file) and not bytes.ends_with("\n") {
    fail refusal(folder, path, "it doesn't end in a line break, so it may be cut short")
  }

  bytes.into_text() else fail folder.error(path, :not_utf8)
}

spec fn is_parsed_from(
  inspection: Inspection,
  texts: Map<Text, Text>,
  prefix: Str,
  extent: Extent,
) -> Bool {
  texts.get(prefix + station_file) is some(station_text)
    and texts.get(prefix + defects_file) is some(table)
    and json.decode<StationFile>(station_text) returns station
    and station.format() returns format
    and Inspection.parse(
      table,
      Placement.at_origin(extent, Pose { rotation: station.rotation, flipped: station.flipped }),
      format,
    ) returns parsed
    and parsed == inspection
}

fn parse_inspection(
  folder: io.Folder,
  texts: Map<Text, Text>,
  prefix: Str,
  extent: Extent,
) -> Inspection {
  claim if succeeds { is_parsed_from(result, texts, prefix, extent) }

  station = parse_as(folder, texts, prefix + station_file, text => json.decode<StationFile>(text))
  format = station.format() catch e { fail refusal(folder, prefix + station_file, "{e}") }
  held = Placement.at_origin(extent, Pose { rotation: station.rotation, flipped: station.flipped })
  parse_as(folder, texts, prefix + defects_file, text => Inspection.parse(text, held, format))
}

// Parses one of the texts that were read from the folder, and names its file in any failure.
fn parse_as<T: Owned, E: Shown>(
  folder: io.Folder,
  texts: Map<Text, Text>,
  path: Str,
  parse: fn(Str) -> T fails E,
) -> T {
  text = texts.get(path) else fail folder.error(path, :missing)
  parse(text) catch e { fail refusal(folder, path, "{e}") }
}
