import ./geometry { Extent, Pose, upright }

const header = "picture,x,y,width,height\n"

// Reads the table of a 100 x 60 sheet.
fn parse(text: Str, pose: Pose = upright, format: Str? = none) -> Inspection {
  held = Placement.at_origin(Extent { width: 100, height: 60 }, pose)
  Inspection.parse(text, held, format.map(members => TableFormat.parse("\{{members}}")))
}

test "a table is turned upright, and keeps its other columns" {
  text = "\u{feff}종류,y,x,picture,width,height\r\n\"긁힘, deep\",10,38,a.png,2,3\r\n,0,0,,1,1\r\n"
  inspection = parse(text, Pose { rotation: 90, flipped: false })
  expect inspection.defects[1].picture is none
  expect inspection.to_csv()
    == "picture,x,y,width,height,종류\na.png,10,20,3,2,\"긁힘, deep\"\n,0,59,1,1,\n"
}

test "a chip may hang over the edge, but a defect has to touch the glass" {
  expect parse(header + "a.png,-2,59,3,5\n").defects.size == 1
  expect parse(header + "a.png,0,0,1,1\nb.png,0,60,1,1\n") fails TableError(:off_glass(3))
  expect parse(header + "a.png,80,0,1,1\n", Pose {
    rotation: 270,
    flipped: false,
  }) fails TableError(:off_glass(2))
}

test "numbers have to be whole and in range" {
  cells = each("1.5,0,1,1", ",0,1,1", "0,0,0,1", "0,0,1,-1", "0,0,1000000000000000000,1")
  expect parse("{header}a.png,{cells}\n") fails csv.RecordError { line: 2, .. }
}

test "a table with no defects still needs its columns" {
  expect parse(header).defects.is_empty()
  expect parse("") fails TableError(:missing_column("picture"))
  expect parse("picture,x,y,width\n") fails TableError(:missing_column("height"))
}

test "what's written reads back the same" (picture: Text, detail: Text, x: u8, width: Length) {
  area = Rect { x: x % 100, y: 0, width, height: 1 }
  defect = Defect { picture: picture + ".png", area, details: [detail] }
  inspection = Inspection { detail_names: ["note"], defects: [defect] }
  expect parse(inspection.to_csv()) == inspection
}

test "a station's own columns get the standard headings, and its others are left as they are" {
  format = `"columns": {"picture": "Image", "x": "y", "y": "x", "width": "D", "height": "D"}`
  text = "\u{feff}X,x,D,,y,Image,\r\n+01.50,20,1.5,a,10,a.png,\"b, c\"\r\n,0,0,,0.5,,\r\n"
  inspection = parse(text, format: format)
  expect inspection.defects[1].picture is none
  expect inspection.to_csv()
    == "picture,x,y,width,height,X,,\na.png,10,20,2,2,+01.50,a,\"b, c\"\n,0,-1,1,2,,,\n"
}

test "the origin and the axes are those of the glass as the station holds it" {
  turned = Pose { rotation: 90, flipped: false }
  format = `"origin": "bottom-right", "x_axis": "left", "y_axis": "up"`
  expect parse(header + "a.png,20,87,2,3\n", turned, format)
    == parse(header + "a.png,38,10,2,3\n", turned)
}

test "a table needs each of its format's columns once, and no other with a standard heading" {
  format = `"columns": {"x": "PosX"}`
  expect parse(each(header, "picture,posx,y,width,height\n"), format: format) fails TableError(
    :missing_column("PosX")
  )
  expect parse("picture,PosX,y,width,height,x\n", format: format) fails TableError(
    :unused_column("x")
  )
  expect parse(header, format: `"columns": {"height": "width"}`) fails TableError(
    :unused_column("height")
  )

  unnamed = `"columns": {"picture": ""}`
  expect parse(",x,y,width,height\na.png,0,0,1,1", format: unnamed).defects[0].picture == "a.png"
  expect parse(",x,y,width,height,\n", format: unnamed) fails TableError(:repeated_column(""))
}

test "with a format, a bad row is refused by its line" {
  (cells, problem) = each(
    ("1e1,0,1,1", TableError.bad_decimal(3, "x")),
    ("0,,1,1", TableError.bad_decimal(3, "y")),
    ("0,0, 1,1", TableError.bad_decimal(3, "width")),
    ("0,0,1,1000000000000", TableError.bad_decimal(3, "height")),
    ("0,0,-0.000001,1", TableError.negative_size(3, "width")),
    ("0,0,1,-1", TableError.negative_size(3, "height")),
    ("0,0,999999999999,1", TableError.too_large(3)),
    ("100,0,1,1", TableError.off_glass(3)),
    ("0,-0.000001,0,0", TableError.off_glass(3)),
  )
  text = "{header},100,60,-0,0\n,{cells}\n"
  expect parse(text, format: `"size_scale": 10000000`) fails TableError(problem)
}
