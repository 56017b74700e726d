// Chooses the size of a map's cells, and how many it takes to cover the terrain.
import ./grid { Grid }
import ./input { BadInput }
import ./loads { CellSize }

// A map this large takes a few gigabytes. A larger one usually means that a size was in kilometers.
const max_map_cells = 4_000_000

// Larger cells than this can average a narrow plume away.
pub const max_fine_cell_size = 2000

// Returns the smallest of 1, 2, 5, 10, 20… meters that fits the terrain in 100 cells each way, or
// in 500 where the next size would be too coarse.
pub fn usual_cell_size(land: Grid) -> CellSize {
  for power in 0..6 {
    for digit in [1, 2, 5] {
      size = digit * 10.pow(power)
      most_cells = if size < max_fine_cell_size { 100.0 } else { 500.0 }
      if most_cells * F64(size) >= max(land.width(), land.height()) { return size }
    }
  }

  1_000_000
}

// The map starts at the terrain's southwest corner, and is rounded up to whole cells.
pub fn map_over(land: Grid, cell_size: CellSize) -> Grid {
  claim if succeeds { result.cell_size == F64(cell_size) }

  columns = cells_to_cover(land.columns, land.cell_size, cell_size)
  rows = cells_to_cover(land.rows, land.cell_size, cell_size)
  if columns * rows > max_map_cells {
    fail BadInput { reason: "cells of {cell_size} m make a map of over {max_map_cells} cells" }
  }

  Grid { ..land, cell_size: F64(cell_size), columns: Int(columns), rows: Int(rows) }
}

// It goes by the decimal digits, since in floats 100 cells of 1.1 m are a hair over 110 m.
fn cells_to_cover(count: Size, side: F64, cell_size: CellSize) -> i128 {
  (digits, exponent) = side.decimal_digits() else panic("a cell's side is finite")
  length = i128(count) * digits * 10.pow(max(exponent, 0))
  cell = i128(cell_size) * 10.pow(max(-exponent, 0))
  (length + cell - 1) / cell
}
