const header =
  "NCOLS 3\nnrows 2\nxllcorner 1000\nyllcorner 2000\ncellsize 100\nNODATA_value 99999\n"

const valley = "{header}10 20 30.5\n-40 99999 60\n"

fn refusal(text: Str) -> Text {
  _ = parse(text) catch e { return e.reason }
  "accepted"
}

test "the first row is the northern one" {
  terrain = parse(valley)
  expect terrain.grid == Grid { west: 1000.0, south: 2000.0, cell_size: 100.0, columns: 3, rows: 2 }
  expect terrain.elevation(Point { x: 1250.0, y: 2150.0 }) == 30.5
  expect terrain.elevation(Point { x: 1250.0, y: 2050.0 }) == 60.0
}

test "depths, and gaps at the edge, are the surface of the sea" {
  expect parse(valley).elevation(Point { x: each(1050.0, 1150.0), y: 2050.0 }) == 0.0
  expect parse(valley.replace("-40", "-0.5")).elevation(Point { x: 1050.0, y: 2050.0 }) == 0.0
}

// The ways in which grids mark a gap: a line for the header, and the word in its cells.
const gap_marks: List<(Text, Text)> = [
  ("NODATA_value 99999", "99999"),
  ("NODATA_value -32768", "-32768.0"),
  ("NODATA_value -3.4028234663852886e+38", "-3.4028235e+38"),
  ("NODATA_value nan", "nan"),
  ("NODATA_value NaN", "-nan"),
  ("", "-9999"),
]

// These three functions are about a grid of 6 by 5 cells.
fn is_on_edge(cell: Int) -> Bool { cell % 6 is 0 | 5 or cell / 6 is 0 | 4 }

fn steps_between(one: Int, other: Int) -> Int {
  (one % 6 - other % 6).abs() + (one / 6 - other / 6).abs()
}

fn gaps_open_to_the_edge(gaps: [Int]) -> List<Int> {
  var open = gaps.filter(is_on_edge)
  for _ in gaps {
    open = gaps.filter(gap => open.any(other => steps_between(gap, other) <= 1))
  }

  open
}

test "a gap is the sea if it reaches the edge, and otherwise as high as the nearest ground" (
  is_gap: [Bool; 30],
  is_walled: Bool,
) {
  (mark_line, mark) = gap_marks[each(0..gap_marks.size)]

  // A wall of ground around the edge makes large inland gaps likely. No two heights are the same.
  cells = List.filled_by(30, cell => cell)
  gaps = cells.filter(cell => is_gap[cell] and not (is_walled and is_on_edge(cell)))
  ground = cells.filter(cell => not gaps.has(cell))
  words = cells.map(cell => if gaps.has(cell) { mark } else { "{1000 + cell}" }).join(" ")
  land = parse("ncols 6\nnrows 5\nxllcorner 0\nyllcorner 0\ncellsize 30\n{mark_line}\n{words}")

  sea = gaps_open_to_the_edge(gaps)
  for cell in cells {
    found = land.elevation(land.grid.center(cell))
    if sea.has(cell) {
      expect found == 0.0
    } else {
      least = ground.map(other => steps_between(cell, other)).min()
      expect ground.any(other => steps_between(cell, other) == least and found == F64(1000 + other))
    }
  }
}

test "a grid of floats may mark its gaps with nan, as GDAL does" {
  expect parse(valley.replace("99999", "nan")) == parse(valley)

  // Only gaps may be marked that way.
  expect refusal(valley.replace("99999", "nan").replace("30.5", "inf")).starts_with("line 7: inf ")
  expect refusal(valley.replace("xllcorner 1000", "xllcorner nan")) == "xllcorner must be a number"
}

test "a grid may be placed by a cell's center, and come from Windows" {
  text = valley.replace("xllcorner 1000", "xllcenter 1050").replace("\n", "\r\n\r\n")
  expect parse("\u{feff}{text}") == parse(valley)
  expect parse(valley.replace("yllcorner 2000", "yllcenter 2050")) == parse(valley)
}

test "a damaged grid is refused with the reason" {
  expect refusal("") == "the header has no cellsize"
  expect refusal("{header}1 2 3 4 5") == "expected 6 elevations, but found 5"
  expect refusal("{valley}7") == "expected 6 elevations, but found 7"
  expect refusal("{header}1 2 nan") == "line 7: nan isn't an elevation of up to 9000 meters"
  expect refusal("{header}14000") == "line 7: 14000 isn't an elevation of up to 9000 meters"
  expect refusal("nrows 2\n{valley}") == "the header has nrows twice"
  expect refusal("nrows\n") == "nrows must be a number"
  expect refusal(valley.replace("NCOLS 3", "ncols 2.5")).starts_with("ncols must be a whole number")
  expect refusal(valley.replace("cellsize 100", "cellsize 0.001")).ends_with("a grid in degrees")
  expect refusal(valley.replace("2000", "1e300")) == "yllcorner must be a coordinate in meters"
}

test "a header that says two things is refused, and not read as one of them" {
  expect refusal(valley.replace("cellsize 100", "cellsize 100 250"))
    == "cellsize must be one number"
  expect refusal("yllcenter 7000\n{valley}") == "the header has both yllcorner and yllcenter"
}

test "no change to a grid makes its reader panic" (at: u8, inserted: Text) {
  split = Int(at) % valley.size
  _ = refusal("{valley[..split]}{inserted}{valley[split + 1..]}")
}
