import ./geometry { rect }

// Returns the box of a row with these four cells, on glass that the station sees as `view`.
fn box_of(cells: Str, format: Str = "", view: Extent = Extent { width: 100, height: 60 }) -> Rect? {
  [x, y, width, height] = cells.split(',').map(cell => parse_decimal(cell) else panic("bad cell"))
    else panic("a row has four numbers")
  Measurement { x, y, width, height }.to_box(TableFormat.parse("\{{format}}"), view)
}

test "a decimal is read exactly" {
  (cell, millionths) = each(
    ("0", 0),
    ("-0", 0),
    ("+1.005", 1_005_000),
    ("-0.5", -500_000),
    ("000000000007.000001", 7_000_001),
    ("-999999999999.999999", -999_999_999_999_999_999),
  )
  expect parse_decimal(cell)?.units == millionths
}

test "a decimal has no other spelling" {
  for cell in "|-|+|.5|5.|-.5|1e1|1.0e1| 1|1 |1,5|1.2.3|+-1|-+1|--1|1.-1|1_0|0x1|NaN|１".split(
    '|'
  ) {
    expect parse_decimal(cell) is none
  }
}

test "a decimal's zeros count toward its digits" {
  expect parse_decimal(each("1000000000000", "0000000000001", "0.1234567", "1.0000000")) is none
}

test "every decimal reads back" (number: Position) { expect parse_decimal("{number}") == number }

test "a box is widened to whole units, and an edge that's on one stays there" {
  expect box_of("1004.9,1005,0.2,1") == rect(1004, 1005, 2, 1)
  expect box_of("-0.5,-2,0.5,0.000001") == rect(-1, -2, 1, 1)
  expect box_of("1.005,2.007,1.002,0.001", `"scale": 1000`) == rect(1005, 2007, 1002, 1)
}

test "a size of 0 covers the unit that it's in, or both if it's on a line" {
  expect box_of("7.5,7,0,0") == rect(7, 6, 1, 2)
  expect box_of("-7.5,0,0,0", `"anchor": "center"`) == rect(-8, -1, 1, 2)
  expect box_of("0.000001,-0.000001,0,0", `"scale": 0.000001`) == rect(0, -1, 1, 1)
}

test "the least size, about its center, crosses the line that it's on" {
  least = `"size_scale": 0.000001, "anchor": "center"`
  expect box_of("5,5.000001,0.000001,0.000001", least) == rect(4, 5, 2, 1)
}

// Each row was worked out by hand, for a 4 x 2 defect at (10, 20) on a 100 x 60 view.
test "one defect, as each origin, axis and anchor describes it" {
  (cells, format) = each(
    ("10,20,4,2", ""),
    ("-90,20,4,2", `"origin": "top-right"`),
    ("86,20,4,2", `"origin": "top-right", "x_axis": "left"`),
    ("10,-40,4,2", `"origin": "bottom-left"`),
    ("10,38,4,2", `"origin": "bottom-left", "y_axis": "up"`),
    ("86,38,4,2", `"origin": "bottom-right", "x_axis": "left", "y_axis": "up"`),
    ("-14,-22,4,2", `"x_axis": "left", "y_axis": "up"`),
    ("-40,-10,4,2", `"origin": "center"`),
    ("38,9,4,2", `"origin": "center", "x_axis": "left", "y_axis": "up", "anchor": "center"`),
    ("4,8,1.6,0.8", `"scale": 2.5`),
    ("1.2,2.1,8,4", `"scale": 10, "size_scale": 0.5, "anchor": "center"`),
  )
  expect box_of(cells, format) == rect(10, 20, 4, 2)
}

test "the center of an odd size is in the middle of a unit" {
  expect box_of("0,0,0,0", `"origin": "center"`, Extent { width: 51, height: 50 })
    == rect(25, 24, 1, 2)
}

test "a box may have 18 digits, and no more" {
  million = `"scale": 1000000`
  expect box_of("999999999999.999999,0,0.000001,999999999999.999999", million)
    == rect(999_999_999_999_999_999, 0, 1, 999_999_999_999_999_999)
  expect box_of("0.5,0,999999999999.999999,1", `"size_scale": 1000000`) is none

  largest = "999999999999.999999"
  expect box_of("-{largest},{largest},{largest},{largest}", "\"scale\": {largest}") is none
}

test "huge numbers that cancel still give an exact box" {
  format = `"scale": 999999999999.999999, "size_scale": 0.5, "origin": "top-right"`
  view = Extent { width: 999_999_999_999_999_999, height: 10 }
  expect box_of("-1000000,0,1,1", format, view) == rect(0, 0, 1, 1)
}
