// The names of sheets, and of the folders that are cut from them.
//
// A name is a file name everywhere: on the command line, on the disk and in the output. Stet keeps
// escapes in those, for bytes that aren't UTF-8 and for a few private characters. Only JSON has
// plain text, in a layout's panels and in `cut_from`, and only this module converts between them.
import system
import ./layouts { Panel, is_folder_name }

// Names that start with a dot are kept for drafts. A name also goes into JSON, which is UTF-8.
pub type SheetName = Text
  where is_folder_name(it) and not it.starts_with("."),
    "must be a visible folder's name, not a path",
    system.raw_name_bytes(it).utf8() is not none, "has to be UTF-8"

// Returns the name without its escapes, for writing in JSON.
pub fn plain_text_of(sheet: SheetName) -> Text {
  system.raw_name_bytes(sheet).into_text() else panic("a SheetName is UTF-8")
}

pub const offcuts = "offcuts"

pub fn folder_name(sheet: Str, panel: Panel) -> Text {
  "{sheet}-{system.decode_file_name(panel.name)}"
}

// Returns the name that the output gives the panel, and that --broken takes, such as G1/G1-B-2.
pub fn full_name(sheet: Str, panel: Panel) -> Text { "{sheet}/{folder_name(sheet, panel)}" }

pub fn full_name_of_offcuts(sheet: Str) -> Text { "{sheet}/{offcuts}" }
