import ./geometry { Extent, Pose, upright }

const header = "picture,x,y,width,height\n"

// Reads the table of a 100 x 60 sheet.
fn parse(text: Str, pose: Pose = upright) -> Inspection {
  Inspection.parse(text, Placement.at_origin(Extent { width: 100, height: 60 }, pose))
}

test "a table is turned upright, and keeps its other columns" {
  text = "\u{feff}종류,y,x,picture,width,height\r\n\"긁힘, deep\",10,38,a.png,2,3\r\n,0,0,,1,1\r\n"
  inspection = parse(text, Pose { rotation: 90, flipped: false })
  expect inspection.defects[1].picture is none
  expect inspection.to_csv()
    == "picture,x,y,width,height,종류\na.png,10,20,3,2,\"긁힘, deep\"\n,0,59,1,1,\n"
}

test "a chip may hang over the edge, but a defect has to touch the glass" {
  expect parse(header + "a.png,-2,59,3,5\n").defects.size == 1
  expect parse(header + "a.png,0,0,1,1\nb.png,0,60,1,1\n") fails TableError(:off_glass(3))
  expect parse(header + "a.png,80,0,1,1\n", Pose {
    rotation: 270,
    flipped: false,
  }) fails TableError(:off_glass(2))
}

test "numbers have to be whole and in range" {
  cells = each("1.5,0,1,1", ",0,1,1", "0,0,0,1", "0,0,1,-1", "0,0,1000000000000000000,1")
  expect parse("{header}a.png,{cells}\n") fails csv.RecordError { line: 2, .. }
}

test "a table with no defects still needs its columns" {
  expect parse(header).defects.is_empty()
  expect parse("") fails TableError(:missing_column("picture"))
  expect parse("picture,x,y,width\n") fails TableError(:missing_column("height"))
}

test "what's written reads back the same" (picture: Text, detail: Text, x: u8, width: Length) {
  area = Rect { x: x % 100, y: 0, width, height: 1 }
  defect = Defect { picture: picture + ".png", area, details: [detail] }
  inspection = Inspection { detail_names: ["note"], defects: [defect] }
  expect parse(inspection.to_csv()) == inspection
}
