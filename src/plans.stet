// Works out what each new folder will hold, without touching the disk.
import json { Json }
import ./dividing
import ./geometry { Length, Placement }
import ./inspections { Defect, Inspection }
import ./layouts { Panel }
import ./sheets { Sheet, StationFile, defects_file, glass_file, history_folder, station_file }

// A hard link, from a path in the sheet's folder to one in a new folder.
pub data Link { from: Text, to: Text }

pub data NewFolder {
  name: Text,
  defect_count: Int = 0,
  pictures: Set<Text> = Set(),
  descriptions: Map<Text, Text> = Map(),  // the text of each file that's written anew, by its path
}

// Each of the `folders` gets all of the `subfolders` and all of the `shared` links.
pub data Plan { subfolders: List<Text>, shared: List<Link>, folders: List<NewFolder> }

// A panel's glass.json is like a sheet's, so that the panel can be cut again.
data PanelGlassFile { width: Length, height: Length, cut_from: Text, placement: Placement }

PanelGlassFile is Json

pub fn Plan.new(sheet: Sheet, panels: [Panel]) -> Plan {
  history = "{history_folder}/{sheet.name}"
  shared = sheet.records.map(path => Link { from: path, to: path })
    + sheet.descriptions.texts.keys().map(path => Link { from: path, to: "{history}/{path}" })

  var subfolders =
    sheet.entries.filter(entry => entry.stat.kind is :folder).map(entry => entry.name)
  subfolders.push(history)
  for prefix, _ in sheet.descriptions.inspections {
    subfolders.push("{history}/{prefix}".trim_suffix("/"))
  }

  var folders = panels.map(panel => panel_folder(sheet, panel))
  folders.push(new_folder("offcuts", sheet, all => dividing.defects_in_offcuts(panels, all)))
  Plan { subfolders, shared, folders }
}

pub fn Plan.links(self, folder: NewFolder) -> List<Link> {
  @shared + folder.pictures.keys().map(path => Link { from: path, to: path })
}

fn panel_folder(sheet: Sheet, panel: Panel) -> NewFolder {
  Panel { name, placement } = panel
  var folder = new_folder("{sheet.name}-{name}", sheet, all => dividing.defects_on(placement, all))
  own = placement.own_extent()
  glass = PanelGlassFile { width: own.width, height: own.height, cut_from: sheet.name, placement }
  folder.descriptions[glass_file] = json.encode(glass) + "\n"
  folder
}

// Plans a folder that has the defects that `select` returns from each of the sheet's inspections.
// It has a table even where that's none, to show that the glass was inspected and found clean.
fn new_folder(name: Str, sheet: Sheet, select: fn([Defect]) -> List<Defect>) -> NewFolder {
  upright_station = json.encode(StationFile { rotation: 0, flipped: false }) + "\n"
  var folder = NewFolder { name }
  for prefix, whole in sheet.descriptions.inspections {
    part = Inspection { detail_names: whole.detail_names, defects: select(whole.defects) }
    folder.defect_count += part.defects.size
    folder.pictures.extend(part.picture_paths(prefix))
    folder.descriptions[prefix + station_file] = upright_station
    folder.descriptions[prefix + defects_file] = part.to_csv()
  }

  folder
}
