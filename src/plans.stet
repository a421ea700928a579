// Works out what each new folder will hold, without touching the disk.
import json { Json }
import ./descriptions { Descriptions, StationFile, is_picture }
import ./dividing { spoils }
import ./file_names {
  defects_file, glass_file, history_folder, history_of, is_history, station_file,
}
import ./folder_names { SheetName, folder_name, offcuts, plain_text_of }
import ./geometry { Length, Placement }
import ./inspections { Defect, Inspection, is_picture_of }
import ./layouts { Panel }
import ./sheets { Sheet }
import ./trees { parents_of }

// A hard link, from a path in the sheet's folder to one in a new folder.
pub data Link { from: Text, to: Text }

pub data NewFolder {
  name: Text,
  defect_count: Int = 0,
  pictures: Set<Text> = Set(),
  descriptions: Map<Text, Text> = Map(),  // the text of each file that's written anew, by its path
}

// Each of the `folders` gets the sheet's `empty_folders` and all of the `shared` links.
pub data Plan {
  empty_folders: List<Text>,
  shared: List<Link>,
  folders: List<NewFolder>,
  history_originals: Map<Text, Originals>,  // any other subfolder's original has the same path
}

// The paths in the sheet that something new stands for, and takes its permissions from.
pub type Originals = List<Text> where not it.is_empty()

// The path of the sheet's own folder.
pub const whole_sheet = ""

// A panel's glass.json is like a sheet's, so that the panel can be cut again.
data PanelGlassFile { width: Length, height: Length, cut_from: Text, placement: Placement }

PanelGlassFile is Json

// A new table is already upright and in whole units, however its station wrote it.
const upright_station: Text =
  json.encode(StationFile { rotation: 0, flipped: false, table_format: none }) + "\n"

pub fn Plan.new(sheet: Sheet, panels: [Panel]) -> Plan {
  // **Every file has a home.** It's linked into every folder, or is a picture of at least one.
  claim every entry in sheet.entries {
    entry.stat.kind is :folder
      or (any link in result.shared { link.from == entry.name })
      or any folder in result.folders { folder.pictures.has(entry.name) }
  }

  // **Every folder has every shared record,** and the sheet's own descriptions as its history.
  claim every path in sheet.records { result.shared.has(Link { from: path, to: path }) }
  claim every path, _ in sheet.descriptions.texts {
    any link in result.shared {
      link.from == path and link.to == history_of(sheet.name) + "/" + path
    }
  }

  // No defect's picture is among what's shared, so a folder has only those that are its own.
  claim every link in result.shared {
    (sheet.records.has(link.from) and link.to == link.from)
      or (sheet.descriptions.texts.has(link.from)
        and is_history(link.to)
        and link.to == history_of(sheet.name) + "/" + link.from)
  }

  claim result.folders == new_folders(sheet.name, sheet.descriptions, panels)

  history = history_of(sheet.name)
  shared = sheet.records.map(path => Link { from: path, to: path })
    + sheet.descriptions.texts.keys().map(path => Link { from: path, to: "{history}/{path}" })

  parents = parents_of(sheet.entries.map(entry => entry.name))
  empty_folders = sheet.entries
    .filter(entry => entry.stat.kind is :folder and not parents.has(entry.name))
    .map(entry => entry.name)

  folders = new_folders(sheet.name, sheet.descriptions, panels)
  Plan { empty_folders, shared, folders, history_originals: history_originals(sheet) }
}

// Returns the originals of the subfolders that hold the sheet's history, by their new paths.
fn history_originals(sheet: Sheet) -> Map<Text, Originals> {
  history = history_of(sheet.name)
  var originals = Map<Text, Originals>()
  for path in [history_folder, history] { originals[path] = [whole_sheet] }
  for path in with_ancestors(parents_of(sheet.descriptions.texts.keys()).keys()) {
    originals["{history}/{path}"] = [path]
  }

  // A panel brings a history of its own. If that has a folder with the same path, they're merged.
  for entry in sheet.entries {
    if edit originals.get(entry.name) is some(paths) {
      paths = if entry.name == history_folder { [entry.name] } else { paths + [entry.name] }
    }
  }

  originals
}

// Returns the originals of one of a new folder's subfolders.
pub fn Plan.originals_of(self, subfolder: Str) -> Originals {
  @history_originals.get(subfolder) else [subfolder]
}

// Returns every subfolder to make in a new folder, with each after the one that holds it. It
// doesn't get all of the sheet's, since a station may make one for each defect.
pub fn Plan.subfolders(self, folder: NewFolder) -> List<Text> {
  with_ancestors(@empty_folders + parents_of(@files(folder)).keys())
}

// Returns these folders and all that are above them, with each after the one that holds it.
fn with_ancestors(folders: [Text]) -> List<Text> {
  var all = Set<Text>()
  for path in folders {
    for at, byte in path.bytes {
      if byte == '/' { all.add(path[..at]) }
    }

    all.add(path)
  }

  all.keys()
}

// Returns the path of every file in a new folder.
pub fn Plan.files(self, folder: NewFolder) -> List<Text> {
  @links(folder).map(link => link.to) + folder.descriptions.keys()
}

pub fn Plan.links(self, folder: NewFolder) -> List<Link> {
  claim every link: Link {
    result.has(link)
      == (@shared.has(link) or (link.from == link.to and folder.pictures.has(link.from)))
  }

  @shared + folder.pictures.keys().map(path => Link { from: path, to: path })
}

// Plans a folder for each panel, and then one for the offcuts.
pub fn new_folders(sheet_name: SheetName, sheet: Descriptions, panels: [Panel]) -> List<NewFolder> {
  claim result.size == panels.size + 1
  claim every at, panel in panels { result[at].name == folder_name(sheet_name, panel) }
  claim result[panels.size].name == offcuts

  // A panel's folder doesn't depend on the other panels.
  claim every at, panel in panels { result[at] == panel_folder(sheet_name, sheet, panel) }

  claim every path: Text {
    if is_picture(path, sheet) {
      any folder in result { folder.pictures.has(path) }
    }
  }

  // **A panel has just the pictures of the defects that touch it,** and the offcuts have the rest.
  claim every at, panel in panels {
    every path: Text {
      result[at].pictures.has(path) == any prefix, whole in sheet.inspections {
        any defect in whole.defects {
          is_picture_of(path, defect, prefix) and spoils(defect, panel.placement)
        }
      }
    }
  }

  claim every path: Text {
    result[panels.size].pictures.has(path) == any prefix, whole in sheet.inspections {
      any defect in whole.defects {
        is_picture_of(path, defect, prefix)
          and not any panel in panels { spoils(defect, panel.placement) }
      }
    }
  }

  // **Each table lists just those defects.**
  claim every at, panel in panels {
    every prefix, whole in sheet.inspections {
      result[at].descriptions.get(prefix + defects_file)
        == table_of(whole, dividing.defects_on(panel.placement, whole.defects))
    }
  }

  claim every prefix, whole in sheet.inspections {
    result[panels.size].descriptions.get(prefix + defects_file)
      == table_of(whole, dividing.defects_in_offcuts(panels, whole.defects))
  }

  // **No table is converted twice.** The station.json beside it gives no turn, flip or format.
  claim every folder in result {
    every prefix, _ in sheet.inspections { has_plain_station(folder, prefix) }
  }

  var folders = panels.map(panel => panel_folder(sheet_name, sheet, panel))
  folders.push(new_folder(offcuts, sheet, all => dividing.defects_in_offcuts(panels, all)))
  folders
}

spec fn has_plain_station(folder: NewFolder, prefix: Str) -> Bool {
  folder.descriptions.get(prefix + station_file) == "\{\"rotation\":0,\"flipped\":false}\n"
}

fn panel_folder(sheet_name: SheetName, sheet: Descriptions, panel: Panel) -> NewFolder {
  (name, placement) = (folder_name(sheet_name, panel), panel.placement)
  var folder = new_folder(name, sheet, all => dividing.defects_on(placement, all))
  own = placement.own_extent()
  cut_from = plain_text_of(sheet_name)
  glass = PanelGlassFile { width: own.width, height: own.height, cut_from, placement }
  folder.descriptions[glass_file] = json.encode(glass) + "\n"
  folder
}

// Plans a folder that has the defects that `select` returns from each of the sheet's inspections.
// It has a table even where that's none, to show that the glass was inspected and found clean.
fn new_folder(name: Str, sheet: Descriptions, select: fn([Defect]) -> List<Defect>) -> NewFolder {
  claim result.name == name
  claim every path: Text {
    result.pictures.has(path) == any prefix, whole in sheet.inspections {
      any defect in select(whole.defects) { is_picture_of(path, defect, prefix) }
    }
  }

  claim every prefix, whole in sheet.inspections {
    result.descriptions.get(prefix + defects_file) == table_of(whole, select(whole.defects))
  }

  claim every prefix, _ in sheet.inspections { has_plain_station(result, prefix) }

  var folder = NewFolder { name }
  for prefix, whole in sheet.inspections {
    invariant every path: Text {
      folder.pictures.has(path) == any done, inspection in sheet.inspections {
        not _rest.has(done)
          and any defect in select(inspection.defects) { is_picture_of(path, defect, done) }
      }
    }

    invariant every done, inspection in sheet.inspections {
      _rest.has(done)
        or folder.descriptions.get(done + defects_file)
          == table_of(inspection, select(inspection.defects))
    }

    invariant every done, _ in sheet.inspections {
      _rest.has(done) or has_plain_station(folder, done)
    }

    part = Inspection { detail_names: whole.detail_names, defects: select(whole.defects) }
    folder.defect_count += part.defects.size
    folder.pictures.extend(part.picture_paths(prefix))
    folder.descriptions[prefix + station_file] = upright_station
    folder.descriptions[prefix + defects_file] = part.to_csv()
  }

  folder
}

fn table_of(whole: Inspection, defects: [Defect]) -> Text {
  Inspection { detail_names: whole.detail_names, defects }.to_csv()
}
