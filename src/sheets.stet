// Reads a sheet's folder, and sorts its files into descriptions, pictures and shared records.
//
// A whole sheet has to pass every check in `Sheet.read`. It's too late to refuse the cut of a
// half-retired one, so `read_history` only needs descriptions that can be understood.
import io
import ./descriptions { Descriptions, is_picture, parse_as }
import ./file_names {
  Ending, defects_file, describes_other_glass, has_inspection_name, is_history, is_stray_picture,
  may_be_shared, name_problem, station_file,
}
import ./folder_names { SheetName }
import ./inspections { check_one_line_per_row, has_one_line_per_row }
import ./refusals { being_written, changed, refusal }
import ./table_formats { check_spelling }
import ./trees { list_tree }

// All paths are relative to the sheet's folder.
pub type Sheet {
  pub readonly name: SheetName,
  pub readonly entries: List<io.Entry>,  // everything that was in the folder when it was read
  pub readonly descriptions: Descriptions,
  pub readonly records: List<Text>,
}
  // **Every file is accounted for.** The records are just those that are neither descriptions nor
  // defects' pictures.
  claim every entry in @entries {
    entry.stat.kind is :folder
      or @records.has(entry.name)
      or @descriptions.texts.has(entry.name)
      or is_picture(entry.name, @descriptions)
  }
  claim every path in @records {
    not @descriptions.texts.has(path) and not is_picture(path, @descriptions)
  }
  // **No inspection passes for records,** however its files' names are capitalized.
  claim every path in @records { is_history(path) or not has_inspection_name(path) }
  // **A table's rows are whole lines.** None is cut short, and none swallows the next.
  claim every prefix, _ in @descriptions.inspections {
    @descriptions.texts.get(prefix + defects_file) is some(table)
      and table.ends_with("\n")
      and has_one_line_per_row(table)
  }
  // **It's one piece of glass,** so each of its inspections is of that glass.
  claim every entry in @entries {
    entry.stat.kind is :folder or is_history(entry.name) or not describes_other_glass(entry.name)
  }

pub fn Sheet.read(folder: io.Folder, name: SheetName, share: [Ending]) -> Sheet {
  claim if succeeds { result.name == name }
  claim if succeeds {
    every path in result.records { may_be_shared(path, share) }
  }

  claim if succeeds {
    any list_tree(listed) returned entries {
      listed.name == folder.name and entries == result.entries
    }
  }

  entries = list_tree(folder)
  files = regular_files(folder, entries)

  // This comes first, since a misnamed inspection or another sheet's may not even be readable.
  for path in files {
    if name_problem(path) is some(reason) { fail refusal(folder, path, reason) }
  }

  descriptions = read_checked(folder, entries)
  prove every path in files {
    is_history(path) or not has_inspection_name(path) or descriptions.texts.has(path)
  }

  pictures = descriptions.pictures()
  for picture in pictures {
    if not files.has(picture) or descriptions.texts.has(picture) {
      fail refusal(folder, picture, "it's listed as a picture, but there's no such picture")
    }
  }

  records = files.keys().filter(path => not descriptions.texts.has(path) and not pictures.has(path))
  if records.first_where(path => is_stray_picture(path, share)) is some(path) {
    fail refusal(folder, path, "no row names this picture, and no --share matches it")
  }

  Sheet { name, entries, descriptions, records }
}

// Reads a whole sheet's descriptions. It also refuses three things that can be understood, but may
// hide a defect: a table that's cut short, a misspelled table_format, and a line break in a cell.
fn read_checked(folder: io.Folder, entries: [io.Entry]) -> Descriptions {
  claim if succeeds {
    every path, text in result.texts {
      if path.ends_with(defects_file) { text.ends_with("\n") }
    }
  }

  claim if succeeds {
    every prefix, _ in result.inspections {
      result.texts.get(prefix + defects_file) is some(table) and has_one_line_per_row(table)
    }
  }

  Descriptions.read(
    folder,
    entries,
    check_bytes: (path, bytes) => {
      // This goes by the bytes, since a table may be cut short in the middle of a character.
      if path.ends_with(defects_file) and not bytes.ends_with("\n") {
        fail refusal(folder, path, "it doesn't end in a line break, so it may be cut short")
      }
    },
    check_texts: (texts, prefix) => {
      parse_as(folder, texts, prefix + station_file, check_spelling)
      parse_as(folder, texts, prefix + defects_file, check_one_line_per_row)
    },
  )
}

// Reads the descriptions that a half-retired sheet was cut by, from a new folder's history of it.
// An earlier version may have cut by what's now refused, and that cut still has to be finished.
pub fn read_history(history: io.Folder) -> Descriptions {
  Descriptions.read(
    history,
    list_tree(history),
    check_bytes: (_, _) => {},
    check_texts: (_, _) => {},
  )
}

// Fails if a station is still at work in the folder, or has changed it since it was read.
pub fn Sheet.check_settled(self, folder: io.Folder) {
  for entry in @entries {
    // Linux only tells a file's owner or root, and only on a local disk.
    if folder.is_open_for_writing(entry.name) == true {
      fail refusal(folder, entry.name, being_written)
    }
  }

  // A rewrite can keep a file's size and time, so the descriptions are read again too.
  if list_tree(folder) != @entries { fail refusal(folder, "", changed) }
  for path, text in @descriptions.texts {
    if folder.read(path) != text.bytes { fail refusal(folder, path, changed) }
  }
}

// A symbolic link could lead somewhere else from a panel's folder, so it's refused like a pipe.
fn regular_files(folder: io.Folder, entries: [io.Entry]) -> Set<Text> {
  claim if succeeds {
    every entry in entries { entry.stat.kind is :folder or result.has(entry.name) }
  }

  claim if succeeds {
    every path in result {
      any entry in entries { entry.stat.kind is :file and entry.name == path }
    }
  }

  var files = Set<Text>()
  for entry in entries {
    match entry.stat.kind {
      :file => files.add(entry.name)
      :folder => {}
      else => fail refusal(folder, entry.name, "it isn't a regular file or a folder")
    }
  }

  files
}
