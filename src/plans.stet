// Works out what each new folder will hold, without touching the disk.
import json { Json }
import ./dividing
import ./geometry { Length, Placement }
import ./inspections { Defect, Inspection }
import ./layouts { Panel }
import ./sheets {
  Descriptions, Sheet, StationFile, defects_file, glass_file, history_folder, station_file,
}

// A hard link, from a path in the sheet's folder to one in a new folder.
pub data Link { from: Text, to: Text }

pub data NewFolder {
  name: Text,
  defect_count: Int = 0,
  pictures: Set<Text> = Set(),
  descriptions: Map<Text, Text> = Map(),  // the text of each file that's written anew, by its path
}

// Each of the `folders` gets all of the `subfolders` and all of the `shared` links.
pub data Plan { subfolders: List<Text>, shared: List<Link>, folders: List<NewFolder> }

// A panel's glass.json is like a sheet's, so that the panel can be cut again.
data PanelGlassFile { width: Length, height: Length, cut_from: Text, placement: Placement }

PanelGlassFile is Json

pub const offcuts = "offcuts"

// Returns the folder, in each new one, that keeps the descriptions of the sheet with this name.
pub fn history_of(sheet_name: Str) -> Text { "{history_folder}/{sheet_name}" }

pub fn Plan.new(sheet: Sheet, panels: [Panel]) -> Plan {
  history = history_of(sheet.name)
  shared = sheet.records.map(path => Link { from: path, to: path })
    + sheet.descriptions.texts.keys().map(path => Link { from: path, to: "{history}/{path}" })

  var subfolders =
    sheet.entries.filter(entry => entry.stat.kind is :folder).map(entry => entry.name)
  subfolders.push(history)
  for prefix, _ in sheet.descriptions.inspections {
    subfolders.push("{history}/{prefix}".trim_suffix("/"))
  }

  Plan { subfolders, shared, folders: new_folders(sheet.name, sheet.descriptions, panels) }
}

pub fn Plan.links(self, folder: NewFolder) -> List<Link> {
  @shared + folder.pictures.keys().map(path => Link { from: path, to: path })
}

// Plans a folder for each panel, and then one for the offcuts.
pub fn new_folders(sheet_name: Str, sheet: Descriptions, panels: [Panel]) -> List<NewFolder> {
  var folders = panels.map(panel => panel_folder(sheet_name, sheet, panel))
  folders.push(new_folder(offcuts, sheet, all => dividing.defects_in_offcuts(panels, all)))
  folders
}

fn panel_folder(sheet_name: Str, sheet: Descriptions, panel: Panel) -> NewFolder {
  Panel { name, placement } = panel
  var folder = new_folder("{sheet_name}-{name}", sheet, all => dividing.defects_on(placement, all))
  own = placement.own_extent()
  glass = PanelGlassFile { width: own.width, height: own.height, cut_from: sheet_name, placement }
  folder.descriptions[glass_file] = json.encode(glass) + "\n"
  folder
}

// Plans a folder that has the defects that `select` returns from each of the sheet's inspections.
// It has a table even where that's none, to show that the glass was inspected and found clean.
fn new_folder(name: Str, sheet: Descriptions, select: fn([Defect]) -> List<Defect>) -> NewFolder {
  upright_station = json.encode(StationFile { rotation: 0, flipped: false }) + "\n"
  var folder = NewFolder { name }
  for prefix, whole in sheet.inspections {
    part = Inspection { detail_names: whole.detail_names, defects: select(whole.defects) }
    folder.defect_count += part.defects.size
    folder.pictures.extend(part.picture_paths(prefix))
    folder.descriptions[prefix + station_file] = upright_station
    folder.descriptions[prefix + defects_file] = part.to_csv()
  }

  folder
}
