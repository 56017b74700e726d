import ./squares { Squares }

const map = Grid { west: 0.0, south: 0.0, cell_size: 10.0, columns: 4, rows: 2 }

test "a town is in one cell, and other columns are ignored" {
  towns = parse_towns("people,name,x_m,y_m\n300,\"Ayr, Upper\",35,15\n20,Bay,0,0\n", map)
  expect towns.map(town => "{town.name} {town.cells}") == ["Ayr, Upper [3]", "Bay [4]"]
}

test "a road is in every cell that it crosses, and not in those between its parts" {
  roads = parse_roads("name,x_m,y_m\nA,5,5\nA,5,15\nB,1,1\nB,39,2\nA,35,15\nA,35,5\n", map)
  expect roads.map(road => "{road.name} {road.cells}") == ["A [4, 0, 3, 7]", "B [4, 5, 6, 7]"]
}

test "a road is in the cells of every bend, even if a later point is off the map" {
  bends = "name,x_m,y_m\nA,5,5\nA,5,15\nA,25,15\nA,25,5\n"
  expect parse_roads(bends, map).map(road => road.cells) == [[4, 0, 1, 2, 6]]
  expect parse_roads("{bends}A,25,-1", map).map(road => road.cells) == [[4, 0, 1, 2, 6]]
}

test "a town that's off the map is refused, but a road to it isn't" {
  text = "name,x_m,y_m\nA,5,5\nA,40,5\n"
  expect parse_towns(text, map) fails BadInput { reason: "A is off the map at 40, 5" }
  expect parse_roads(text, map).map(road => road.cells) == [[4, 5, 6, 7]]
}

expect parse_roads("name,x_m,y_m\nA,5,5\n", map) fails BadInput {
  reason: "a part of A has only one point",
}

fn first_road(rows: Str, on: Grid = map) -> Place { parse_roads("name,x_m,y_m\n{rows}", on)[0] }

fn Place.outline(self) -> List<Text> {
  @lines.map(line => line.map(point => "{point.x},{point.y}").join(" "))
}

test "a road that leaves the map and comes back has nothing along the edge in between" {
  road = first_road("A,5,5\nA,5,15\nA,5,25\nA,35,25\nA,35,15")
  expect road.cells == [4, 0, 3]
  expect road.outline() == ["5,5 5,15 5,20", "35,20 35,15"]
}

test "a cut road's line is unbroken where it bends on the map" {
  road = first_road("A,1.0001,5\nA,5.0001,5\nA,15.0001,5\nA,16.0001,5\nA,50,5")
  expect road.outline() == ["1.0001,5 5.0001,5 15.0001,5 16.0001,5 40,5"]
}

test "parts that meet end to start are drawn as one line only if the road is cut" {
  rows = "A,5,5\nA,15,5\nB,1,1\nB,2,2\nA,15,5\nA,25,5"
  expect first_road(rows).outline() == ["5,5 15,5", "15,5 25,5"]
  expect first_road("{rows}\nA,50,5").outline() == ["5,5 15,5 25,5 40,5"]
}

test "a part of a road may be wholly off the map, but not all of its parts" {
  outside = "A,50,5\nA,60,5\nB,1,1\nB,2,2\nA,-5,18\nA,5,28"
  expect first_road(outside) fails BadInput { reason: "no part of A is on the map" }

  road = first_road("{outside}\nA,5,-1e8")
  expect road.cells == [0, 4] and road.outline() == ["5,20 5,0"]
}

test "a road's coordinate has to be finite" {
  expect first_road("A,5,5\nA,{each("nan", "inf", "-inf", "1e999")},5") fails BadInput { .. }
}

test "a road through a corner gets no cell that holds none of it, whether it's cut or not" {
  large = Grid { ..map, cell_size: 1000.0 }
  expect first_road("A,1100,100\nA,2100,1100", large).cells == [5, 2]
  expect first_road("A,1100,100\nA,2100,1100\nA,2100,3000", large).cells == [5, 2]
}

test "a road has the cells that a larger map, which holds all of it, gives it there" (
  first: (u8, u8),
  second: (u8, u8),
  others: List<(u8, u8)>,
) {
  large = Grid { west: 0.0, south: 0.0, cell_size: 30.0, columns: 9, rows: 9 }
  small = Grid { ..large, west: 30.0, south: 60.0, columns: 5, rows: 4 }

  // The fractions keep the road from going through a corner.
  var rows = ""
  for at, (x, y) in [first, second] + others {
    rows.add("A,{F64(x) + F64(at + 1).sin().abs()},{F64(y) + F64(at + 1).cos().abs()}\n")
  }

  expected = first_road(rows, large).cells
    .filter(cell => 1 <= cell % 9 <= 5 and 3 <= cell / 9 <= 6)
    .map(cell => (cell / 9 - 3) * 5 + cell % 9 - 1)
  if expected.is_empty() {
    expect first_road(rows, small) fails BadInput { reason: "no part of A is on the map" }
  } else {
    expect first_road(rows, small).cells == expected
  }
}

type Row = Int where 0 <= it <= 5

test "a usual stand-in for no data is refused by its road's name, wherever it is" (
  points: [(i8, i8); 6],
  spoiled: Row,
  is_x: Bool,
) {
  // The last is the lowest double as a GIS rounds it, which no double can hold.
  stand_in = each(
    "-9999",
    "-9999.000",
    "-9.999e3",
    "999999999",
    "-2147483648",
    "1e20",
    "-3.4028235e38",
    "nan",
    "-inf",
    "-1.79769313486232e308",
  )

  names = ["A", "A", "B", "B", "A", "A"]
  var rows = "A,5,5\nA,6,6\nB,5,5\nB,6,6\n"
  for at, (x, y) in points {
    var coordinates: List<Text> = ["{x}", "{y}"]
    if at == spoiled { coordinates[Int(not is_x)] = stand_in }
    rows.add("{names[at]},{coordinates.join(",")}\n")
  }

  outcome = first_road(rows).name catch e { e.reason }
  expect outcome.starts_with("{names[spoiled]} has a ")
}

test "a road's coordinate may be 1e8 m from 0, and no more" {
  sign = each("", "-")
  expect first_road("A,5,5\nA,{sign}1e8,{sign}1e8").is_cut
  expect first_road("A,5,5\nA,{sign}100000000.0001,5") fails BadInput { .. }
  expect first_road("A,5,5\nA,5,{sign}100000000.0001") fails BadInput { .. }
}

test "-9999 is real in a point that's on the map, and any other number is real off it too" {
  around = Grid { ..map, west: -10_000.0 }
  expect first_road("A,-9999,5\nA,-9995,50", around).cells == [4, 0]
  expect first_road("A,-9999,5\nA,-9999,50", around) fails BadInput { .. }
  expect first_road("A,5,5\nA,{each("-9999.0001", "-9998", "-10000", "9999")},5").is_cut
}

test "a road through a cell's southwest corner gets that cell, whichever way it's listed" {
  large = Grid { ..map, cell_size: 1000.0, columns: 10, rows: 10 }
  rows = each("A,2100,7900\nA,6900,3100", "A,6900,3100\nA,2100,7900")
  expect first_road(rows, large).cells.has(45)
}

// A distance from the map's edge that's on or beside a cell's side or middle. It's written with a
// `blur`, in tenths of a millimeter, that rounding should take away.
data Distance { halves: Halves, nudge: Nudge, blur: Blur }
type Halves = Int where -1 <= it <= 9
type Nudge = Int where -1 <= it <= 1
type Blur = Int where -4 <= it <= 4
type Millimeters = Int where -90_000_000_000 <= it <= 90_000_000_000
type Meters = Int where 1 <= it <= 5000

fn Distance.millimeters(self, side: Meters) -> Int { @halves * side * 500 + @nudge }

test "every place gets exactly the cells that hold it, whichever way a road is listed" (
  corner: [(Millimeters, Blur); 2],
  side: Meters,
  points: [(Distance, Distance); 3],
) {
  edges = corner.map(((edge, blur)) => F64(edge * 10 + blur) / 10_000.0)
  on = Grid { west: edges[0], south: edges[1], cell_size: F64(side), columns: 4, rows: 4 }
  model = Squares { west: 0, south: 0, side: side * 1000, columns: 4, rows: 4 }  // in millimeters
  line = points.map(((x, y)) => (x.millimeters(side), y.millimeters(side)))
  var rows = List<Text>(), is_cut = false
  for at, (x, y) in line {
    east = (corner[0].0 + x) * 10 + points[at].0.blur
    north = (corner[1].0 + y) * 10 + points[at].1.blur
    rows.push("A,{east}e-4,{north}e-4\n")

    (town, holding) = ("name,x_m,y_m\n{rows[at]}", model.cells_of([(x, y), (x, y)]))
    if holding.is_empty() {
      expect parse_towns(town, on) fails BadInput { .. }
      is_cut = true
    } else {
      expect parse_towns(town, on)[0].cells == holding
    }
  }

  expected = model.cells_of(line)
  for listed in [rows.join(""), rows.reversed().join("")] {
    if expected.is_empty() {
      expect first_road(listed, on) fails BadInput { .. }
    } else if not listed.contains(",-99990000e-4") {  // That's -9999, which has its own tests.
      road = first_road(listed, on)
      expect road.cells.sorted() == expected and road.is_cut == is_cut
    }
  }
}
