fn complaint(source: Str) -> Text {
  _ = TableFormat.parse(source) catch e { return "{e}" }
  ""
}

test "every member is optional" {
  defaults = `{"scale": 1, "origin": "top-left", "x_axis": "right", "y_axis": "down",`
    + ` "anchor": "corner", "columns": {}}`
  expect TableFormat.parse("\{}") == TableFormat.parse(defaults)
  expect TableFormat.parse("\{}").columns.headings() == ["picture", "x", "y", "width", "height"]
}

test "every member is read" {
  source = `{"columns": {"picture": "Image", "y": "PosY"}, "scale": 2.5, "size_scale": 1000,`
    + ` "origin": "bottom-right", "x_axis": "left", "y_axis": "up", "anchor": "center"}`
  expect TableFormat.parse(source) == TableFormat {
    columns: Columns { picture: "Image", y: "PosY" },
    scale: 2.5,
    size_scale: 1000,
    origin: :bottom_right,
    x_axis: :left,
    y_axis: :up,
    anchor: :center,
  }
}

test "a scale is read exactly, however JSON spells it" {
  (number, millionths) = each(
    ("999999999999.999999", 999_999_999_999_999_999),
    ("0.000001", 1),
    ("1e-06", 1),
    ("1E3", 1_000_000_000),
    ("1.0000000", 1_000_000),
  )
  expect TableFormat.parse("\{\"scale\": {number}}").scale.units == millionths
}

test "a scale has to be a number above 0, with no more digits than it may have" {
  name = each("scale", "size_scale")
  value =
    each("0", "-1", "0.0000001", "1.0000001", "1e-7", "1000000000000", `"2"`, "null", "true", "[2]")
  expect TableFormat.parse("\{\"{name}\": {value}}") fails FormatError { member: name, .. }
}

test "an unknown member or a bad value is refused by its name" {
  (source, member) = each(
    ("null", ""),
    ("[]", ""),
    (`"mm"`, ""),
    (`{"orign": "center"}`, "orign"),
    (`{"origin": "middle"}`, "origin"),
    (`{"origin": "top_left"}`, "origin"),
    (`{"origin": null}`, "origin"),
    (`{"x_axis": "up"}`, "x_axis"),
    (`{"y_axis": "left"}`, "y_axis"),
    (`{"anchor": "Center"}`, "anchor"),
    (`{"columns": null}`, "columns"),
    (`{"columns": {"depth": "z"}}`, "columns.depth"),
    (`{"columns": {"x": 1}}`, "columns.x"),
    (`{"columns": {"x": null}}`, "columns.x"),
  )
  expect TableFormat.parse(source) fails FormatError { member, .. }
}

test "a member can't be given twice" {
  expect TableFormat.parse(
    each(`{"scale": 1, "scale": 2}`, `{"columns": {"x": "a", "x": "b"}}`)
  ) fails _
}

test "only width and height may share a column" {
  names = Columns {}.headings()
  first = each(names)
  second = each(names.filter(name => name != first))
  columns = each("\"{first}\": \"{second}\"", "\"{first}\": \"A\", \"{second}\": \"A\"")
  expect complaint("\{\"columns\": \{{columns}}}")
    == if [first, second].sorted() == ["height", "width"] {
      ""
    } else {
      `"table_format.columns": only width and height may share a column`
    }
}

test "a member that's nearly named table_format is refused, whatever is beside it" {
  member = each(
    "tableFormat",
    "tableformat",
    "Table_Format",
    "TABLE-FORMAT",
    "table format",
    "table__format",
    " table_format",
    "_t-a b_leforma-T ",
  )
  rest = each("null", `{"scale": 10}`, `1, "table_format": {}`)
  expect check_spelling("\{\"a\": 1, \"a\": 2, \"{member}\": {rest}}") fails Misspelled { member }
}

test "a member's name is judged by what its escapes mean" {
  expect check_spelling(`{"table\u0046ormat": {}}`) fails Misspelled { member: "tableFormat" }
  expect check_spelling(`{"table\u005fformat": {}}`) succeeds
}

test "no other member is taken for a misspelled table_format" {
  members = each(
    `"table_format": {}`,
    `"table": "T7", "format": 1, "": 1`,
    `"table_formats": {}, "tabel_format": {}, "table.format": {}`,
    `"note": "tableFormat", "note": {"tableFormat": {}}`,
    `"deep": ` + "[".repeat(200) + "]".repeat(200),
  )
  expect check_spelling("\{{members}}") succeeds
}
