// A slow model, which asks of one square at a time whether a line meets it. It does unless the two
// are apart along an axis, or the square's corners are all on one side of the line. A trillionth is
// taken off the square's east and north, which is less than the tests' lines could cut from it.
pub fn meets_square(from: (Int, Int), to: (Int, Int), west: Int, south: Int, side: Int) -> Bool {
  if max(from.0, to.0) < west or min(from.0, to.0) >= west + side { return false }
  if max(from.1, to.1) < south or min(from.1, to.1) >= south + side { return false }

  fine: i128 = 1_000_000_000_000
  inner = side * fine - 1
  turns = [(0, 0), (1, 0), (0, 1), (1, 1)].map(((x, y)) => {
    (to.0 - from.0) * ((south - from.1) * fine + y * inner)
      - (to.1 - from.1) * ((west - from.0) * fine + x * inner)
  })

  turns.any(turn => turn >= 0) and turns.any(turn => turn <= 0)
}
