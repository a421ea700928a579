// Writes the JSON of layouts, sheets and stations, for every module's tests.
import json
import ./geometry { Pose, upright }

// Each of `members` is a name and its value, such as `"rotation":90`.
fn object(members: [Text]) -> Text { "\{{members.join(",")}}" }

fn extent_members(width: Int, height: Int) -> Text { "\"width\":{width},\"height\":{height}" }

pub fn pose_members(pose: Pose) -> Text {
  "\"rotation\":{pose.rotation},\"flipped\":{pose.flipped}"
}

pub fn panels_member(pieces: [Text]) -> Text { "\"panels\":[{pieces.join(",")}]" }

// Returns one piece of a layout. `more` holds any other members.
pub fn piece(name: Str, x: Int, y: Int, width: Int, height: Int, more: [Text] = []) -> Text {
  place = "\"name\":{json.quote(name)},\"x\":{x},\"y\":{y}"
  object([place, extent_members(width, height)] + more)
}

pub fn layout_json(width: Int, height: Int, pieces: [Text]) -> Text {
  object([extent_members(width, height), panels_member(pieces)])
}

pub fn glass_json(width: Int, height: Int) -> Text { object([extent_members(width, height)]) }

// `format` is the JSON of its table_format, if it has one.
pub fn station_json(pose: Pose = upright, format: Str? = none) -> Text {
  var members: List<Text> = [pose_members(pose)]
  if format is some(own) { members.push("\"table_format\":{own}") }
  object(members)
}
