// Towns and roads, and the cells of the map that each one lies in.
import csv
import ./grid { Grid, Point }
import ./input { BadInput, Coordinate, Name }

pub type Kind = town | road

// A town is one line of one point. A road has a line for each of its separate parts.
pub data Place { kind: Kind, name: Text, lines: List<List<Point>>, cells: List<Size> }
  where cells.size >= 1

data Row is csv.Csv { name: Name, x_m: Coordinate, y_m: Coordinate }

// No load is worked out beyond the map, and a place there mustn't look as if it gets none.
fn Row.point_on(self, map: Grid) -> Point {
  point = Point { x: @x_m, y: @y_m }
  if not map.holds(point) {
    fail BadInput { reason: "{@name} is off the map at {@x_m}, {@y_m}" }
  }

  point
}

pub fn parse_towns(text: Str, map: Grid) -> List<Place> {
  input.read_rows<Row>(text).map(row => {
    point = row.point_on(map)
    Place { kind: :town, name: row.name, lines: [[point]], cells: [map.nearest_cell(point)] }
  })
}

// Neighboring rows with one name are a line. If the name comes again later, that's another part of
// the same road.
pub fn parse_roads(text: Str, map: Grid) -> List<Place> {
  rows = input.read_rows<Row>(text)
  var lines_by_name = Map<Text, List<List<Point>>>()
  for part in rows.chunks_by(row => row.name[..]) {
    name = part[0].name
    if part.size < 2 {
      fail BadInput { reason: "a part of {name} has only one point" }
    }

    lines_by_name.get_or_insert(name, []).push(part.map(row => row.point_on(map)))
  }

  lines_by_name.map((name, lines) => {
    Place { kind: :road, name, lines, cells: cells_under(lines, map) }
  })
}

fn cells_under(lines: [List<Point>], map: Grid) -> List<Size> {
  var cells = Set<Size>()
  for line in lines {
    for at in 1..line.size { cells.extend(map.cells_along(line[at - 1], line[at])) }
  }

  cells.keys()
}
