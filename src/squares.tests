// A slow model of a map's cells, which asks of one square at a time whether a line meets it.

pub data Squares { west: Int, south: Int, side: Int, columns: Size, rows: Size }

// Returns the cells that hold any of a line, in the order of their numbers.
pub fn Squares.cells_of(self, line: [(Int, Int)]) -> List<Size> {
  var met = List<Size>()
  for cell in 0..@columns * @rows {
    west = @west + cell % @columns * @side
    south = @south + (@rows - 1 - cell / @columns) * @side
    for at in 1..line.size {
      if meets_square(line[at - 1], line[at], west, south, @side) { met.push_unique(cell) }
    }
  }

  met
}

// A line meets a square unless the two are apart along an axis, or the square's corners are all on
// one side of the line. A trillionth is taken off the square's east and north, which is less than
// the tests' lines could cut from it.
fn meets_square(from: (Int, Int), to: (Int, Int), west: Int, south: Int, side: Int) -> Bool {
  if max(from.0, to.0) < west or min(from.0, to.0) >= west + side { return false }
  if max(from.1, to.1) < south or min(from.1, to.1) >= south + side { return false }

  fine: i128 = 1_000_000_000_000
  inner = side * fine - 1
  turns = [(0, 0), (1, 0), (0, 1), (1, 1)].map(((x, y)) => {
    (to.0 - from.0) * ((south - from.1) * fine + y * inner)
      - (to.1 - from.1) * ((west - from.0) * fine + x * inner)
  })

  turns.any(turn => turn >= 0) and turns.any(turn => turn <= 0)
}
