// Towns and roads, and the cells of the map that each one lies in.
import csv
import ./exact_grid { ExactGrid }
import ./grid { Grid, Point }
import ./input { BadInput, Coordinate, Name }
import ./stretch { Piece }

pub type Kind = town | road

// A town is one line of one point. A whole road has a line for each part, and a cut road has one
// for each unbroken length that's on the map.
pub data Place {
  kind: Kind,
  name: Text,
  lines: List<List<Point>>,
  cells: List<Size>,
  is_cut: Bool = false,  // whether some of it is off the map
} where cells.size >= 1

data TownRow is csv.Csv { name: Name, x_m: Coordinate, y_m: Coordinate }

data RoadRow is csv.Csv { name: Name, x_m: AnyNumber, y_m: AnyNumber }

// It's read even if no F64 can hold it, so that its road can be refused by name.
data AnyNumber { value: F64 }

AnyNumber is Shown, FromText {
  misfit = "must be a number"

  fn text(self) -> Text { "{@value}" }

  fn read(text: Str) -> AnyNumber? {
    value = text.parse_float() catch e {
      if e is :too_large { F64.infinity() } else { try text.bytes.to_inf_or_nan() }
    }

    AnyNumber { value }
  }
}

const no_data = -9999.0

// A stand-in for a missing coordinate would bend the road away from the ash that falls on it.
fn RoadRow.point(self, map: ExactGrid) -> Point {
  point = Point { x: @x_m.value, y: @y_m.value }
  if Coordinate.of(point.x) is none or Coordinate.of(point.y) is none {
    fail BadInput { reason: "{@name} has a coordinate that isn't within 1e8 m of 0" }
  }

  if (point.x == no_data or point.y == no_data) and map.cell_of(point) is none {
    fail BadInput { reason: "{@name} has a point off the map with -9999, which stands for no data" }
  }

  point
}

// No load is worked out beyond the map, and a town there mustn't look as if it gets none.
pub fn parse_towns(text: Str, grid: Grid) -> List<Place> {
  map = ExactGrid.new(grid)
  input.read_rows<TownRow>(text).map(row => {
    point = Point { x: row.x_m, y: row.y_m }
    cell = map.cell_of(point)
      else fail BadInput { reason: "{row.name} is off the map at {row.x_m}, {row.y_m}" }
    Place { kind: :town, name: row.name, lines: [[point]], cells: [cell] }
  })
}

// Neighboring rows with one name are a line. If the name comes again later, that's another part of
// the same road.
pub fn parse_roads(text: Str, grid: Grid) -> List<Place> {
  map = ExactGrid.new(grid)
  rows = input.read_rows<RoadRow>(text)
  var lines_by_name = Map<Text, List<List<Point>>>()
  for part in rows.chunks_by(row => row.name[..]) {
    name = part[0].name
    if part.size < 2 {
      fail BadInput { reason: "a part of {name} has only one point" }
    }

    lines_by_name.get_or_insert(name, []).push(part.map(row => row.point(map)))
  }

  lines_by_name.map((name, parts) => road_on_map(name, parts, map))
}

// Keeps what the map holds of a road.
fn road_on_map(name: Str, parts: [List<Point>], map: ExactGrid) -> Place {
  is_cut = parts.any(part => part.any(point => map.cell_of(point) is none))

  // A whole road's lines are its parts. Building them from pieces, as a cut road's are, would join
  // two parts that meet, and so move the name that goes beside the first.
  var lines = if is_cut { List<List<Point>>() } else { copy parts }
  var cells = Set<Size>()
  for part in parts {
    for at in 1..part.size {
      piece = stretch.on_map(map, part[at - 1], part[at]) else continue
      cells.extend(piece.cells)
      if is_cut { add_piece(edit lines, piece) }
    }
  }

  if cells.is_empty() { fail BadInput { reason: "no part of {name} is on the map" } }
  Place { kind: :road, name, lines, cells: cells.keys(), is_cut }
}

// A piece goes on from the last line if it starts where that ends, and otherwise begins another.
fn add_piece(edit lines: List<List<Point>>, piece: Piece) {
  if lines.last()?.last() != piece.from { lines.push([piece.from]) }
  lines[lines.size - 1].push(piece.to)
}
