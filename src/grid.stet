// A rectangle of square cells. Cells are numbered along each row from the northwest corner, which
// is the order of an ESRI ASCII grid. It works in floats, which suits flights and pictures. Towns
// and roads are placed by exact_grid.stet.

pub data Point { x: F64, y: F64 }

pub data Grid { west: F64, south: F64, cell_size: F64, columns: Size, rows: Size }
  where cell_size > 0.0, columns >= 1, rows >= 1

pub fn Grid.cell_count(self) -> Size { @columns * @rows }
pub fn Grid.width(self) -> F64 { F64(@columns) * @cell_size }
pub fn Grid.height(self) -> F64 { F64(@rows) * @cell_size }

// The column is counted from the west, and the row from the south.
pub fn Grid.cell_number(self, column: Size, from_south: Size) -> Size {
  (@rows - 1 - from_south) * @columns + column
}

// The west and south edges are inside the grid, and the other two are outside.
pub fn Grid.holds(self, point: Point) -> Bool {
  0.0 <= point.x - @west < @width() and 0.0 <= point.y - @south < @height()
}

// Whether the grid overlaps the rectangle that has these opposite corners.
fn Grid.meets_box(self, one: Point, other: Point) -> Bool {
  max(one.x, other.x) >= @west
    and min(one.x, other.x) < @west + @width()
    and max(one.y, other.y) >= @south
    and min(one.y, other.y) < @south + @height()
}

// Whether the straight line between two points passes over the grid. One whose box overlaps it
// does, unless all four of its corners are to one side.
pub fn Grid.meets_line(self, from: Point, to: Point) -> Bool {
  if not @meets_box(from, to) { return false }

  (east, north) = (@west + @width(), @south + @height())
  turns = [(@west, @south), (east, @south), (@west, north), (east, north)].map(((x, y)) => {
    (to.x - from.x) * (y - from.y) - (to.y - from.y) * (x - from.x)
  })

  turns.any(turn => turn >= 0.0) and turns.any(turn => turn <= 0.0)
}

// Returns how far a point is outside the grid, along the axis where that's farther, or 0 if it
// isn't.
pub fn Grid.gap_to(self, point: Point) -> F64 {
  across = max(@west - point.x, point.x - @west - @width())
  along = max(@south - point.y, point.y - @south - @height())
  max(max(across, along), 0.0)
}

// Returns the cell that holds a point, or for a point outside the grid, the nearest on its edge.
pub fn Grid.nearest_cell(self, point: Point) -> Size {
  claim result < @columns * @rows

  column = ((point.x - @west) / @cell_size).to_int_clamped(0, @columns - 1)
  from_south = ((point.y - @south) / @cell_size).to_int_clamped(0, @rows - 1)
  @cell_number(column, from_south)
}

// Returns the cells to the west, east, north and south. The cell itself stands in for any that
// would be past the edge.
pub fn Grid.neighbors(self, cell: Size) -> [Size; 4] {
  (row, column) = (cell / @columns, cell % @columns)
  [
    if column > 0 { cell - 1 } else { cell },
    if column < @columns - 1 { cell + 1 } else { cell },
    if row > 0 { cell - @columns } else { cell },
    if row < @rows - 1 { cell + @columns } else { cell },
  ]
}

pub fn Grid.is_on_edge(self, cell: Size) -> Bool { @neighbors(cell).has(cell) }

pub fn Grid.center(self, cell: Size) -> Point {
  Point {
    x: @west + (F64(cell % @columns) + 0.5) * @cell_size,
    y: @south + (F64(@rows - cell / @columns) - 0.5) * @cell_size,
  }
}
