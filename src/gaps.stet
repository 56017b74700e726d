// Gives a height to the cells that a terrain has no data for.
import ./grid { Grid }

// A gap that reaches the grid's edge is the sea. Any other is a lake or a hole in the survey, and
// takes the height of the nearest ground. At sea level it would be a pit, which ash can't leave if
// the vent is in it, and flies over if a town is.
pub fn fill(grid: Grid, take heights: List<F32?>) -> List<F32> {
  require heights.size == grid.cell_count()

  sea = cells_where(grid, cell => heights[cell] is none and grid.is_on_edge(cell))
  for cell in sea { heights[cell] = 0.0 }
  spread(grid, edit heights, sea)

  rims = cells_where(grid, cell => {
    heights[cell] is not none and grid.neighbors(cell).any(next => heights[next] is none)
  })

  spread(grid, edit heights, rims)
  heights.map(height => height else panic("a gap touches either the edge or the ground"))
}

fn cells_where(grid: Grid, is_chosen: fn(Size) -> Bool) -> List<Size> {
  var cells = List<Size>()
  for cell in 0..grid.cell_count() {
    if is_chosen(cell) { cells.push(cell) }
  }

  cells
}

// Gives each gap that these cells lead to the height of the nearest of them.
fn spread(grid: Grid, edit heights: List<F32?>, take from: List<Size>) {
  var waiting = Deque.of(from)
  while waiting.pop_front() is some(cell) {
    for next in grid.neighbors(cell) {
      if heights[next] is none {
        heights[next] = heights[cell]
        waiting.push_back(next)
      }
    }
  }
}
