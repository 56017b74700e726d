// Repeats an eruption under seeded choices of weather, and gathers the results.
import random
import ./deposit
import ./eruption { Eruption, Hours }
import ./exposure { Exposure }
import ./flight { Sky }
import ./grid { Grid }
import ./input { BadInput }
import ./loads { CellSize, Scale, Threshold }
import ./places { Place }
import ./terrain { Terrain }
import ./winds { Profile }

// A map this large takes a few gigabytes. A larger one usually means that a size was in kilometers.
const max_map_cells = 4_000_000

// Returns the smallest of 1, 2, 5, 10, 20… meters that fits the terrain in 100 cells each way.
pub fn usual_cell_size(land: Grid) -> CellSize {
  for power in 0..6 {
    for digit in [1, 2, 5] {
      size = digit * 10.pow(power)
      if 100.0 * F64(size) >= max(land.width(), land.height()) { return size }
    }
  }

  1_000_000
}

// The map starts at the terrain's southwest corner, and is rounded up to whole cells.
pub fn map_over(land: Grid, cell_size: CellSize) -> Grid {
  side = F64(cell_size)
  (columns, rows) = ((land.width() / side).ceil(), (land.height() / side).ceil())
  if columns * rows > F64(max_map_cells) {
    fail BadInput { reason: "cells of {cell_size} m make a map of over {max_map_cells} cells" }
  }

  Grid {
    ..land,
    cell_size: side,
    columns: columns.to_int() else panic("the count was checked"),
    rows: rows.to_int() else panic("the count was checked"),
  }
}

pub type RunCount = Int where 1 <= it <= 1_000_000

// All that a study depends on.
pub data Plan {
  eruption: Eruption,
  terrain: Terrain,
  profiles: List<Profile>,
  places: List<Place>,
  map: Grid,
  scale: Scale,
  thresholds: List<Threshold>,
  runs: RunCount,
  hours: Hours,
  seed: Int,
} where map.cell_size == F64(scale.cell_size)

// One run's weather, and the fates of its parcels. `profile` is an index into the plan's.
pub data Run { profile: Size, landed: Size, airborne: Size, off_map: Size }

// `cells` follows the order of the plan's map, and `places` that of its places.
pub data Study { runs: List<Run>, cells: List<Exposure>, places: List<Exposure> }

pub fn carry_out(plan: Plan) -> Study {
  claim result.runs.size == plan.runs
  claim every run in result.runs {
    run.landed + run.airborne + run.off_map == plan.scale.parcels
  }

  unexposed = Exposure.new(plan.scale, plan.thresholds)
  var runs = List<Run>()
  var at_cells = List.filled(plan.map.cell_count(), unexposed)
  var at_places = List.filled(plan.places.size, unexposed)
  var rng = random.new(plan.seed)
  for profile in winds.deal(plan.profiles.size, plan.runs, edit rng) {
    sky = Sky.new(plan.eruption, plan.terrain, plan.map, plan.profiles[profile], plan.hours)
    fallen = deposit.drop_parcels(sky, plan.scale.parcels, rng.next())
    for cell, edit at_cell in at_cells { at_cell.record(fallen, [cell]) }
    for index, edit at_place in at_places { at_place.record(fallen, plan.places[index].cells) }
    runs.push(Run {
      profile,
      landed: fallen.landed.sum(),
      airborne: fallen.airborne,
      off_map: fallen.off_map,
    })
  }

  Study { runs, cells: at_cells, places: at_places }
}
