import ./places
import ./samples

test "a map covers the terrain in whole cells" {
  land = Grid { west: 5.0, south: 7.0, cell_size: 30.0, columns: 4001, rows: 1000 }
  expect usual_cell_size(land) == 2000
  expect usual_cell_size(samples.plain().grid) == 1000
  expect map_over(land, 2000) == Grid { ..land, cell_size: 2000.0, columns: 61, rows: 15 }
  expect map_over(land, 2) fails BadInput {
    reason: "cells of 2 m make a map of over 4000000 cells",
  }
}

test "a town on the east edge is off the map, though the terrain's cells have decimals" {
  land = Grid { west: 0.0, south: 0.0, cell_size: 1.1, columns: 100, rows: 1 }
  expect places.parse_towns("name,x_m,y_m\nBrink,110,0", map_over(land, 10)) fails BadInput {
    reason: "Brink is off the map at 110, 0",
  }
}

test "the usual cell size goes by the terrain's longer side" {
  tall = Grid { west: 0.0, south: 0.0, cell_size: 1000.0, columns: 3, rows: 1000 }
  expect usual_cell_size(tall) == 2000 and usual_cell_size(Grid { ..tall, rows: 1001 }) == 5000
}

type Side = Int where 1 <= it <= 5000

test "the usual cells are over 2,000 m only where a smaller round size needs over 500 of them" (
  columns: Side,
  rows: Side,
) {
  land = Grid {
    west: 0.0,
    south: 0.0,
    cell_size: each(1.0, 30.0, 1000.0, 100_000.0),
    columns,
    rows,
  }

  across = max(land.width(), land.height()).to_int() else panic("a side is finite")
  sizes = List.filled_by(19, at => [1, 2, 5][at % 3] * 10.pow(at / 3))
  fine = sizes.first_where(size => size <= 2000 and across.ceil_div(size) <= 100)
  coarse = sizes.first_where(size => size >= 2000 and across.ceil_div(size) <= 500)
  expect (fine else coarse) == usual_cell_size(land)
}

type Centimeters = Int where 100 <= it <= 100_000

test "a map has the fewest cells that cover the terrain" (centimeters: Centimeters, count: Side) {
  // The terrain's width is a whole number of the first size of cell.
  (columns, size) = (100 * (count % 50 + 1), each(centimeters, 1000))
  land = Grid {
    west: 0.0,
    south: 0.0,
    cell_size: F64(centimeters) / 100.0,
    columns,
    rows: count % 500 + 1,
  }

  map = map_over(land, size)
  for (cells, terrain_cells) in [(map.columns, land.columns), (map.rows, land.rows)] {
    expect (cells - 1) * size * 100 < terrain_cells * centimeters <= cells * size * 100
  }
}

test "a map may have 4,000,000 cells, and no more" {
  strip = Grid { west: 0.0, south: 0.0, cell_size: 1.0, columns: 4_000_000, rows: 1 }
  expect map_over(strip, 1) == strip
  expect map_over(Grid { ..strip, columns: 4_000_001 }, 1) fails BadInput { .. }
}
