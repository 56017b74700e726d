const three_by_two = Grid { west: 100.0, south: -50.0, cell_size: 10.0, columns: 3, rows: 2 }

test "cells are numbered from the northwest corner" {
  expect three_by_two.nearest_cell(Point { x: 101.0, y: -31.0 }) == 0
  expect three_by_two.nearest_cell(Point { x: 129.0, y: -31.0 }) == 2
  expect three_by_two.nearest_cell(Point { x: 100.0, y: -50.0 }) == 3
  expect three_by_two.nearest_cell(Point { x: 110.0, y: -40.0 }) == 1
  expect three_by_two.nearest_cell(Point { x: 900.0, y: -900.0 }) == 5
}

test "a grid holds its west and south edges, and nothing beyond it" {
  expect three_by_two.holds(Point { x: 100.0, y: -50.0 })
  (x, y) = each((99.9, -40.0), (130.0, -40.0), (110.0, -50.1), (110.0, -30.0))
  expect not three_by_two.holds(Point { x, y })
}

test "a box meets a grid if it spans it, and not if it's wholly to one side" {
  expect three_by_two.meets_box(Point { x: 900.0, y: -900.0 }, Point { x: -900.0, y: 900.0 })
  (x, y) = each((99.9, -40.0), (130.0, -40.0), (110.0, -50.1), (110.0, -30.0))
  farther = Point { x: x + (x - 110.0), y: y + (y + 40.0) }
  expect not three_by_two.meets_box(Point { x, y }, farther)
  expect three_by_two.meets_box(farther, Point { x: 110.0, y: -40.0 })
}

test "a line that passes a corner doesn't meet the grid, though its box does" {
  (y, meets) = each((-59.0, true), (-61.0, false))
  (one, other) = (Point { x: 90.0, y: -40.0 }, Point { x: 110.0, y })
  expect three_by_two.meets_line(one, other) == meets
  expect three_by_two.meets_line(other, one) == meets
}

expect three_by_two.gap_to(Point { x: 110.0, y: -40.0 }) == 0.0
expect three_by_two.gap_to(Point { x: 90.0, y: -25.0 }) == 10.0
expect three_by_two.gap_to(Point { x: 135.0, y: -70.0 }) == 20.0

expect three_by_two.center(2) == Point { x: 125.0, y: -35.0 }
