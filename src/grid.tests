const three_by_two = Grid { west: 100.0, south: -50.0, cell_size: 10.0, columns: 3, rows: 2 }

test "cells are numbered from the northwest corner" {
  expect three_by_two.nearest_cell(Point { x: 101.0, y: -31.0 }) == 0
  expect three_by_two.nearest_cell(Point { x: 129.0, y: -31.0 }) == 2
  expect three_by_two.nearest_cell(Point { x: 100.0, y: -50.0 }) == 3
  expect three_by_two.nearest_cell(Point { x: 110.0, y: -40.0 }) == 1
  expect three_by_two.nearest_cell(Point { x: 900.0, y: -900.0 }) == 5
}

test "a grid holds its west and south edges, and nothing beyond it" {
  expect three_by_two.holds(Point { x: 100.0, y: -50.0 })
  (x, y) = each((99.9, -40.0), (130.0, -40.0), (110.0, -50.1), (110.0, -30.0))
  expect not three_by_two.holds(Point { x, y })
}

test "a box meets a grid if it spans it, and not if it's wholly to one side" {
  expect three_by_two.meets_box(Point { x: 900.0, y: -900.0 }, Point { x: -900.0, y: 900.0 })
  (x, y) = each((99.9, -40.0), (130.0, -40.0), (110.0, -50.1), (110.0, -30.0))
  farther = Point { x: x + (x - 110.0), y: y + (y + 40.0) }
  expect not three_by_two.meets_box(Point { x, y }, farther)
  expect three_by_two.meets_box(farther, Point { x: 110.0, y: -40.0 })
}

expect three_by_two.gap_to(Point { x: 110.0, y: -40.0 }) == 0.0
expect three_by_two.gap_to(Point { x: 90.0, y: -25.0 }) == 10.0
expect three_by_two.gap_to(Point { x: 135.0, y: -70.0 }) == 20.0

test "a line has every cell that a walk along it steps in, and no more than it must" (
  ends: [u8; 4],
) {
  grid = Grid { west: -3.0, south: -7.0, cell_size: 30.0, columns: 9, rows: 9 }

  // The fractions keep the line from running along a side or through a corner.
  from = Point { x: F64(ends[0]) + 0.2137, y: F64(ends[1]) + 0.5519 }
  to = Point { x: F64(ends[2]) + 0.8311, y: F64(ends[3]) + 0.1043 }
  found = Set.of(grid.cells_along(from, to))
  for step in 0..=500 {
    part = F64(step) / 500.0
    point = Point { x: from.x + part * (to.x - from.x), y: from.y + part * (to.y - from.y) }
    expect found.has(grid.nearest_cell(point))
  }

  // A straight line enters one new cell for each side that it crosses.
  (first, last) = (grid.nearest_cell(from), grid.nearest_cell(to))
  expect found.size == 1 + (first % 9 - last % 9).abs() + (first / 9 - last / 9).abs()
}

test "a line along a side, or of no length, still has cells" {
  corner = Point { x: 110.0, y: -40.0 }
  expect Set.of(three_by_two.cells_along(corner, corner)).keys() == [1]
  expect Set.of(three_by_two.cells_along(corner, Point { x: 120.0, y: -40.0 })).keys() == [1, 2]
}

expect three_by_two.center(2) == Point { x: 125.0, y: -35.0 }
