import ./grid { Grid }
import ./squares { Squares }

const four_by_three = Grid { west: 0.0, south: 0.0, cell_size: 10.0, columns: 4, rows: 3 }

fn piece(from: (F64, F64), to: (F64, F64), map: Grid = four_by_three) -> Piece? {
  on_map(ExactGrid.new(map), Point { x: from.0, y: from.1 }, Point { x: to.0, y: to.1 })
}

fn cells(from: (F64, F64), to: (F64, F64), map: Grid = four_by_three) -> List<Size> {
  piece(from, to, map)?.cells else []
}

test "a stretch is cut at the edges that it crosses" {
  expect piece((50.0, 35.0), (-10.0, 5.0)) == Piece {
    from: Point { x: 40.0, y: 30.0 },
    to: Point { x: 0.0, y: 10.0 },
    cells: [3, 2, 5, 4],
  }
}

test "the west and south edges are on the map, and the east and north edges aren't" {
  expect cells((0.0, -5.0), (0.0, 35.0)) == [8, 4, 0]
  expect cells((45.0, 0.0), (-5.0, 0.0)) == [11, 10, 9, 8]
  expect piece((40.0, -5.0), (40.0, 35.0)) is none
  expect piece((-5.0, 30.0), (45.0, 30.0)) is none
  expect cells((-5.0, 15.0), (0.0, 15.0)) == [4]
  expect piece((45.0, 15.0), (40.0, 15.0)) is none
}

test "of the map's corners, it holds only the southwest one" {
  expect cells((-7.0, 7.0), (3.0, -3.0)) == [8]
  expect piece((-7.0, 23.0), (3.0, 33.0)) is none
  expect piece((33.0, -7.0), (43.0, 3.0)) is none
  expect piece((33.0, 37.0), (43.0, 27.0)) is none
}

test "a stretch is the same on the map with its ends as far away as they may be" {
  far = each(100.0, 9e7, 1e8)
  expect piece((-far, 15.0), (far, 15.0)) == piece((0.0, 15.0), (40.0, 15.0))
  expect piece((far, far), (-far, -far)) == piece((30.0, 30.0), (0.0, 0.0))
  expect cells((-far, -far), (far, far)) == [8, 5, 2]

  // These cross the south edge at its west end, at the slightest of slopes.
  expect cells((-far, -0.001), (far, 0.001)) == [8, 9, 10, 11]
  expect cells((-far, 0.001), (far, -0.001)) == [8]
}

test "an edge is where the decimals put it" {
  (west, east) = each((0.1, 40.1), (0.3, 40.3), (524_280.7, 524_320.7))
  map = Grid { ..four_by_three, west }
  expect cells((west, -5.0), (west, 35.0), map) == [8, 4, 0]
  expect piece((east, -5.0), (east, 35.0), map) is none
}

const lopsided = Grid { west: -5.0, south: -2.0, cell_size: 3.0, columns: 4, rows: 3 }
const model = Squares { west: -5, south: -2, side: 3, columns: 4, rows: 3 }

fn found_cells(from: (Int, Int), to: (Int, Int)) -> List<Size> {
  cells((F64(from.0), F64(from.1)), (F64(to.0), F64(to.1)), lopsided).sorted()
}

test "every stretch between points on, beside and beyond the cells' sides has the model's cells" {
  var points = List<(Int, Int)>()
  for x in [-8, -6, -5, -4, -2, 0, 4, 7, 10] {
    for y in [-5, -2, -1, 1, 3, 4, 7, 8] { points.push((x, y)) }
  }

  for from in points {
    for to in points { expect found_cells(from, to) == model.cells_of([from, to]) }
  }
}

type Near = Int where -12 <= it <= 12

test "a line has the model's cells, however far it goes on" (
  x: Near,
  y: Near,
  east: Near,
  north: Near,
) {
  (near, far) = (20, 70_000_000_000_001)
  expect found_cells((x - far * east, y - far * north), (x + far * east, y + far * north))
    == model.cells_of([(x - near * east, y - near * north), (x + near * east, y + near * north)])
}

test "a line has every cell that a walk along it steps in, and no more than it must" (
  ends: [u8; 4],
) {
  map = Grid { west: -3.0, south: -7.0, cell_size: 30.0, columns: 9, rows: 9 }

  // The fractions keep the line from running along a side or through a corner.
  from = Point { x: F64(ends[0]) + 0.2137, y: F64(ends[1]) + 0.5519 }
  to = Point { x: F64(ends[2]) + 0.8311, y: F64(ends[3]) + 0.1043 }
  found = Set.of(cells((from.x, from.y), (to.x, to.y), map))
  for step in 0..=500 {
    part = F64(step) / 500.0
    point = Point { x: from.x + part * (to.x - from.x), y: from.y + part * (to.y - from.y) }
    expect found.has(map.nearest_cell(point))
  }

  // A straight line enters one new cell for each side that it crosses.
  (first, last) = (map.nearest_cell(from), map.nearest_cell(to))
  expect found.size == 1 + (first % 9 - last % 9).abs() + (first / 9 - last / 9).abs()
}

test "a line along a side, or of no length, still has cells" {
  expect cells((10.0, 20.0), (10.0, 20.0)) == [1]
  expect cells((10.0, 20.0), (20.0, 20.0)) == [1, 2]
}
