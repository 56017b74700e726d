// Finds what the map holds of a straight stretch of road. Its ends are taken to the nearest
// millimeter. From there it works in whole numbers of any size, since rounding would move a stretch
// whose ends are far away, or one that just touches a corner.
//
// A stretch is divided into equal steps, so fine that it meets each side of a cell at an even step.
// That leaves an odd step between any two sides, so each cell that it passes through holds a step.
import big { Integer }
import ./exact_grid { ExactGrid }
import ./grid { Point }

// The part of a stretch that's on the map, and its cells in order. An end may be on any edge.
pub data Piece { from: Point, to: Point, cells: List<Size> }

// Returns none if the map holds no point of the stretch.
pub fn on_map(map: ExactGrid, from: Point, to: Point) -> Piece? {
  // Most stretches stay in one cell, and need no search.
  (first, last) = (map.cell_of(from), map.cell_of(to))
  if first is some(cell) and last == cell { return Piece { from, to, cells: [cell] } }

  stretch = Stretch.new(map, from, to)
  steps = stretch.steps_on_map()
  if not is_less(steps.first, steps.end) { return none }

  // An odd step here is just past an edge or the stretch's end, so the cut is at the step before.
  Piece {
    from: if first is none { stretch.point_at(even_step(steps.first)) } else { from },
    to: if last is none { stretch.point_at(even_step(steps.end)) } else { to },
    cells: stretch.cells_at(steps),
  }
}

// The steps from `first` up to `end`, which is left out.
data Steps { first: Integer, end: Integer }

spec fn Steps.has(self, step: Integer) -> Bool { @first.value() <= step.value() < @end.value() }

// A stretch's course east or north. At step n it's `start + n * pace` from the map's west or south
// edge, and a cell is `side` long.
data Axis { start: Integer, pace: Integer, side: Integer }

// Whether a step's column or row is at least `low` and below `high`.
spec fn Axis.is_between(self, step: Integer, low: Int, high: Int) -> Bool {
  low * @side.value() <= @start.value() + step.value() * @pace.value() < high * @side.value()
}

fn Axis.position(self, step: Integer) -> Integer { @start.add(step.mul(@pace)) }

// Returns the column, or the row counted from the south, of a step that's on the map.
fn Axis.index_at(self, step: Integer) -> Size {
  claim if @side.value() > 0 { @is_between(step, result, result + 1) }

  floor_div(@position(step), @side).to_int() else panic("the step is on the map")
}

// Returns the first step that has crossed the west or south side of the cells at `index`. They hold
// that side, so a step right on it has crossed only if it's going east or north.
fn Axis.step_across(self, index: Int) -> Integer {
  claim every step: Integer {
    is_short = @start.value() + step.value() * @pace.value() < index * @side.value()
    (step.value() >= result.value()) == (is_short == (@pace.value() < 0))
  }

  gap = @side.mul_int(index).sub(@start)
  last_before = floor_div(if @pace.negative { gap } else { gap.sub_int(1) }, @pace)
  last_before.add_int(1)
}

fn Axis.narrow(self, steps: Steps, low: Int, high: Int) -> Steps {
  claim every step: Integer {
    result.has(step) == (steps.has(step) and @is_between(step, low, high))
  }

  if @pace.is_zero() {
    is_between = not is_less(@start, @side.mul_int(low)) and is_less(@start, @side.mul_int(high))
    return if is_between { steps } else { Steps { ..steps, end: steps.first } }
  }

  (near, far) = if @pace.negative { (high, low) } else { (low, high) }
  (first, end) = (@step_across(near), @step_across(far))
  Steps {
    first: if is_less(steps.first, first) { first } else { steps.first },
    end: if is_less(end, steps.end) { end } else { steps.end },
  }
}

// Its ends are at step 0 and at `last_step`.
data Stretch { map: ExactGrid, east: Axis, north: Axis, last_step: Integer }

fn Stretch.new(map: ExactGrid, from: Point, to: Point) -> Stretch {
  ((from_x, from_y), (to_x, to_y)) = (map.offset(from), map.offset(to))
  (east, north) = (Integer.from_int(to_x - from_x), Integer.from_int(to_y - from_y))

  var last_step = Integer.from_int(2)
  if not east.is_zero() { last_step = last_step.mul(east.abs()) }
  if not north.is_zero() { last_step = last_step.mul(north.abs()) }

  // Lengths are multiplied by the number of steps, so that each step is a whole number long.
  side = last_step.mul_int(map.side)
  Stretch {
    map,
    east: Axis { start: last_step.mul_int(from_x), pace: east, side },
    north: Axis { start: last_step.mul_int(from_y), pace: north, side },
    last_step,
  }
}

spec fn Stretch.is_on_map(self, step: Integer) -> Bool {
  @east.is_between(step, 0, @map.columns()) and @north.is_between(step, 0, @map.rows())
}

spec fn Stretch.is_in(self, step: Integer, column: Int, from_south: Int) -> Bool {
  @east.is_between(step, column, column + 1) and @north.is_between(step, from_south, from_south + 1)
}

spec fn Stretch.cell_number(self, column: Int, from_south: Int) -> Int {
  (@map.rows() - 1 - from_south) * @map.columns() + column
}

spec fn Stretch.visits(self, steps: Steps, cell: Int) -> Bool {
  any step: Integer, column: Int, from_south: Int {
    steps.has(step)
      and @is_in(step, column, from_south)
      and cell == @cell_number(column, from_south)
  }
}

fn Stretch.steps_on_map(self) -> Steps {
  claim every step: Integer {
    result.has(step) == (0 <= step.value() <= @last_step.value() and @is_on_map(step))
  }

  all = Steps { first: Integer.from_int(0), end: @last_step.add_int(1) }
  @north.narrow(@east.narrow(all, 0, @map.columns()), 0, @map.rows())
}

// Returns the cells of some steps that are on the map.
fn Stretch.cells_at(self, steps: Steps) -> List<Size> {
  require @east.side.sign() > 0, @north.side.sign() > 0

  // Every cell that holds one of the steps counts, and no other does.
  claim every step: Integer, column: Int, from_south: Int {
    if steps.has(step) and @is_in(step, column, from_south) {
      any cell in result { cell == @cell_number(column, from_south) }
    }
  }

  claim every cell in result { @visits(steps, cell) }

  var cells = List<Size>(), left = steps
  while is_less(left.first, left.end) {
    invariant every cell in cells { @visits(steps, cell) }
    invariant every step: Integer, x: Int, y: Int {
      if steps.has(step) and not left.has(step) and @is_in(step, x, y) {
        any cell in cells { cell == @cell_number(x, y) }
      }
    }

    (column, from_south) = (@east.index_at(left.first), @north.index_at(left.first))
    prove steps.has(left.first) and @is_in(left.first, column, from_south)
    cells.push(@map.cell_number(column, from_south))
    in_cell = @north.narrow(@east.narrow(left, column, column + 1), from_south, from_south + 1)
    prove in_cell.has(left.first)
    left = Steps { ..left, first: in_cell.end }
  }

  cells
}

fn Stretch.point_at(self, step: Integer) -> Point {
  @map.point_at(@east.cells_from_edge(step), @north.cells_from_edge(step))
}

fn Axis.cells_from_edge(self, step: Integer) -> F64 {
  @position(step).divide_to_float(@side) else panic("the step is on the map or its edge")
}

fn is_less(one: Integer, other: Integer) -> Bool { one.compare(other) < 0 }
fn even_step(step: Integer) -> Integer { step.shr(1).shl(1) }

fn floor_div(dividend: Integer, divisor: Integer) -> Integer {
  (dividend.div_rem_floor(divisor) else panic("the divisor isn't 0")).quotient
}
