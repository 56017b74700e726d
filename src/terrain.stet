// The height of the ground, read from an ESRI ASCII grid.
import ./gaps
import ./grid { Grid, Point }
import ./input { BadInput, Coordinate }

// No ground on Earth is higher, so a grid that is must be in feet or have a wrong NODATA_value.
const highest_ground = 9000.0

pub type Terrain { pub readonly grid: Grid, elevations: List<F32>, pub readonly summit: F64 }

// Each cell is flat. Beyond the grid, the ground keeps the height of the nearest edge.
pub fn Terrain.elevation(self, point: Point) -> F64 { @elevations[@grid.nearest_cell(point)] }

type Header { values: Map<Text, F64> = Map() }

const header_names: List<Text> = [
  "ncols", "nrows", "xllcorner", "yllcorner", "xllcenter", "yllcenter", "cellsize", "nodata_value",
]

// A grid of floats may mark its gaps with nan or an infinity.
fn any_float(word: Str) -> F64? { word.to_float() else word.bytes.to_inf_or_nan() }

fn Header.set(edit self, name: Str, value: Str) {
  if @values.has(name) { fail BadInput { reason: "the header has {name} twice" } }
  number = if name == "nodata_value" { any_float(value) } else { value.to_float() }
  @values[name] = number else fail BadInput { reason: "{name} must be a number" }
}

fn Header.get(self, name: Str) -> F64 {
  @values.get(name) else fail BadInput { reason: "the header has no {name}" }
}

fn Header.count(self, name: Str) -> Size {
  number = @get(name)
  if number == number.floor() and number.to_int(1, 1 << 24) is some(count) { return count }
  fail BadInput { reason: "{name} must be a whole number from 1 to {1 << 24}" }
}

// A header places the grid by either the corner or the center of its southwest cell.
fn Header.edge(self, axis: Str, cell_size: F64) -> F64 {
  if @values.has("{axis}llcorner") and @values.has("{axis}llcenter") {
    fail BadInput { reason: "the header has both {axis}llcorner and {axis}llcenter" }
  }

  edge = if @values.get("{axis}llcenter") is some(center) {
    center - cell_size / 2.0
  } else {
    @get("{axis}llcorner")
  }

  Coordinate.of(edge) else fail BadInput { reason: "{axis}llcorner must be a coordinate in meters" }
}

fn Header.grid(self) -> Grid {
  cell_size = @get("cellsize")
  if not (1.0 <= cell_size <= 1e6) {
    fail BadInput { reason: "cellsize must be 1 to 1000000 meters, so project a grid in degrees" }
  }

  Grid {
    west: @edge("x", cell_size),
    south: @edge("y", cell_size),
    cell_size,
    columns: @count("ncols"),
    rows: @count("nrows"),
  }
}

// The format's usual mark for a gap. A lower number is taken for one too, since a header may round
// the lowest float differently from the cells. A real depth there is filled from the sea around it.
const usual_gap_mark = -9999.0

// Returns none for a gap. Where a grid gives the sea's depth, ash lands on its surface.
fn read_elevation(word: Str, gap_mark: F64?, line_number: Int) -> F32? {
  if any_float(word) is some(number) {
    if number == gap_mark or number <= usual_gap_mark { return none }
    if number.is_nan() and gap_mark?.is_nan() == true { return none }
    if number < 0.0 { return 0.0 }
    if number <= highest_ground { return F32(number) }
  }

  fail BadInput {
    reason: "line {line_number}: {word.first_bytes(20)} isn't an elevation of up to 9000 meters",
  }
}

pub fn parse(text: Str) -> Terrain {
  var header = Header {}, elevations = List<F32?>(), gap_mark: F64? = none
  for index, line in text.trim_prefix("\u{feff}").lines() {
    name = (line.words().first() else continue).lower_ascii()
    if elevations.is_empty() and header_names.has(name) {
      if line.words().count() > 2 { fail BadInput { reason: "{name} must be one number" } }
      header.set(name, line.words().get(1) else "")
      gap_mark = header.values.get("nodata_value")
      continue
    }

    for word in line.words() { elevations.push(read_elevation(word, gap_mark, index + 1)) }
  }

  grid = header.grid()
  if elevations.size != grid.cell_count() {
    fail BadInput { reason: "expected {grid.cell_count()} elevations, but found {elevations.size}" }
  }

  filled = gaps.fill(grid, elevations)
  summit = filled.max_by(elevation => elevation) else panic("a grid has a cell")
  Terrain { grid, elevations: filled, summit }
}
