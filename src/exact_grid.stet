// A grid in whole millimeters, for placing towns and roads. A float can't say which side of a
// cell's edge they're on.
import ./grid { Grid, Point }

// `floats` is private, so that no place is judged by it.
pub type ExactGrid { floats: Grid, west: Int, south: Int, pub readonly side: Int }

pub fn ExactGrid.new(map: Grid) -> ExactGrid {
  ExactGrid {
    floats: map,
    west: millimeters(map.west),
    south: millimeters(map.south),
    side: millimeters(map.cell_size),
  }
}

type Meters = Decimal(3)

// It goes by the decimal digits, as whoever wrote them meant.
fn millimeters(meters: F64) -> Int {
  (Meters.from_float(meters, :half_up) else panic("a coordinate is within its range")).units
}

pub fn ExactGrid.columns(self) -> Size { @floats.columns }
pub fn ExactGrid.rows(self) -> Size { @floats.rows }

pub fn ExactGrid.cell_number(self, column: Size, from_south: Size) -> Size {
  @floats.cell_number(column, from_south)
}

// Returns how many millimeters a point is east and north of the southwest corner.
pub fn ExactGrid.offset(self, point: Point) -> (Int, Int) {
  (millimeters(point.x) - @west, millimeters(point.y) - @south)
}

// Returns the cell that holds a point, or none if it's outside the grid.
pub fn ExactGrid.cell_of(self, point: Point) -> Size? {
  (east, north) = @offset(point)
  (column, from_south) = (east.floor_div(@side), north.floor_div(@side))
  if not (0 <= column < @columns() and 0 <= from_south < @rows()) { return none }
  @cell_number(column, from_south)
}

// Returns the point that's this many cells east and north of the southwest corner. It's rounded, so
// it's only fit for drawing.
pub fn ExactGrid.point_at(self, east: F64, north: F64) -> Point {
  Point { x: @floats.west + east * @floats.cell_size, y: @floats.south + north * @floats.cell_size }
}
