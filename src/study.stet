// Repeats an eruption under seeded choices of weather, and gathers the results.
import random
import ./blend { Blend }
import ./deposit { Deposit }
import ./dose { Dose }
import ./eruption { Eruption, Hours, Weight }
import ./exposure { Exposure }
import ./flight { Sky }
import ./grid { Grid }
import ./loads { CellSize, ParcelCount, Scale, Threshold }
import ./places { Place }
import ./terrain { Terrain }
import ./winds { Profile }

pub type RunCount = Int where 1 <= it <= 1_000_000

// All that a study depends on besides its eruptions, which share it.
pub data Plan {
  terrain: Terrain,
  profiles: List<Profile>,
  places: List<Place>,
  map: Grid,
  cell_size: CellSize,
  thresholds: List<Threshold>,
  runs: RunCount,        // of each eruption
  parcels: ParcelCount,  // in each run
  hours: Hours,
  seed: Int,
} where map.cell_size == F64(cell_size)

// Every eruption has as many parcels, so a larger one's are heavier.
pub fn Plan.scale_for(self, source: Eruption) -> Scale {
  claim result.parcels == @parcels and result.cell_size == @cell_size

  mass = source.mass_kg.round().to_int() else panic("a mass is within its range")
  Scale { mass, parcels: @parcels, cell_size: @cell_size }
}

// Flies the parcels of one run. `profile` is an index into the plan's.
fn Plan.drop_ash(self, source: Eruption, profile: Size, seed: u64) -> Deposit {
  sky = Sky.new(source, @terrain, @map, @profiles[profile], @hours)
  deposit.drop_parcels(sky, @parcels, seed)
}

// One run's weather, the seed of its turbulence, and the fates of its parcels.
pub data Run { profile: Size, seed: u64, landed: Size, airborne: Size, off_map: Size }

// One eruption and its runs, in order.
pub data Series { eruption: Eruption, runs: List<Run> }

// There's a series for each eruption. `cells` follows the order of the plan's map, and `places`
// that of its places.
pub data Study<T = Exposure> { series: List<Series>, cells: List<T>, places: List<T> }

// The runs of a study that has just one eruption. Any other study has none.
spec fn lone_runs(found: Study) -> [Run] {
  if found.series is [lone] { lone.runs } else { [] }
}

pub fn carry_out(plan: Plan, source: Eruption) -> Study uses nothing {
  claim lone_runs(result).size == plan.runs
  claim every run in lone_runs(result) { run.landed + run.airborne + run.off_map == plan.parcels }

  // No date is used twice until all have been used once.
  claim every later, run in lone_runs(result) {
    every earlier in later - later % plan.profiles.size..later {
      lone_runs(result)[earlier].profile != run.profile
    }
  }

  // A run's counts are those of the ash that fell in its own weather.
  claim every run in lone_runs(result) {
    fallen = plan.drop_ash(source, run.profile, run.seed)
    run.landed == fallen.landed.sum()
      and run.airborne == fallen.airborne
      and run.off_map == fallen.off_map
  }

  // Each cell and place is judged by the plan's thresholds, and has one dose for each run.
  claim result.cells.size == plan.map.columns * plan.map.rows
  claim result.places.size == plan.places.size
  claim every at_cell in result.cells {
    at_cell.is_judged_by(plan.scale_for(source), plan.thresholds)
      and at_cell.doses.size == plan.runs
  }

  claim every at_place in result.places {
    at_place.is_judged_by(plan.scale_for(source), plan.thresholds)
      and at_place.doses.size == plan.runs
  }

  // That dose is what the run's ash did there.
  claim every number, run in lone_runs(result) {
    every cell, at_cell in result.cells {
      at_cell.doses[number].is_of_cell(plan.drop_ash(source, run.profile, run.seed), cell)
    }
  }

  claim every number, run in lone_runs(result) {
    every index, at_place in result.places {
      place = plan.places[index]
      at_place.doses[number].is_of_place(plan.drop_ash(source, run.profile, run.seed), place)
    }
  }

  scale = plan.scale_for(source)
  unexposed = Exposure.new(scale, plan.thresholds)
  var runs = List<Run>()
  var at_cells = List.filled(plan.map.cell_count(), unexposed)
  var at_places = List.filled(plan.places.size, unexposed)
  var rng = random.new(plan.seed)
  picks = winds.deal(plan.profiles.size, plan.runs, edit rng)
  for done, profile in picks {
    invariant runs.size == done and every number, run in runs { run.profile == picks[number] }
    invariant at_cells.size == plan.map.columns * plan.map.rows
      and at_places.size == plan.places.size
    invariant every at_cell in at_cells {
      at_cell.is_judged_by(scale, plan.thresholds) and at_cell.doses.size == done
    }

    invariant every at_place in at_places {
      at_place.is_judged_by(scale, plan.thresholds) and at_place.doses.size == done
    }

    invariant every number, run in runs {
      every cell, at_cell in at_cells {
        at_cell.doses[number].is_of_cell(plan.drop_ash(source, run.profile, run.seed), cell)
      }
    }

    invariant every number, run in runs {
      every index, at_place in at_places {
        place = plan.places[index]
        at_place.doses[number].is_of_place(plan.drop_ash(source, run.profile, run.seed), place)
      }
    }

    seed = rng.next()
    fallen = plan.drop_ash(source, profile, seed)
    record_at_cells(edit at_cells, fallen)
    record_at_places(edit at_places, plan.places, fallen)
    runs.push(Run {
      profile,
      seed,
      landed: fallen.landed.sum(),
      airborne: fallen.airborne,
      off_map: fallen.off_map,
    })
  }

  Study { series: [Series { eruption: source, runs }], cells: at_cells, places: at_places }
}

fn record_at_cells(edit at_cells: List<Exposure>, fallen: Deposit) {
  claim at_cells.size == (old at_cells).size
  claim every cell, at_cell in at_cells {
    before = (old at_cells)[cell]
    dose = at_cell.doses[before.doses.size]
    at_cell.follows(before, dose) and dose.is_of_cell(fallen, cell)
  }

  for cell, edit at_cell in at_cells { at_cell.record(Dose.at_cell(fallen, cell)) }
}

fn record_at_places(edit at_places: List<Exposure>, places: [Place], fallen: Deposit) {
  require at_places.size == places.size

  claim at_places.size == (old at_places).size
  claim every index, at_place in at_places {
    before = (old at_places)[index]
    dose = at_place.doses[before.doses.size]
    at_place.follows(before, dose) and dose.is_of_place(fallen, places[index])
  }

  for index, edit at_place in at_places { at_place.record(Dose.at_place(fallen, places[index])) }
}

// Nobody is told that a place is clear if any run could have put any part of it over the threshold,
// with all of the ash that was still in the air and four more parcels.
pub proof fn no_place_at_risk_is_clear(plan: Plan, source: Eruption, index: Size, at: Size) {
  require index < plan.places.size, at < plan.thresholds.size

  claim if carry_out(plan, source) returns found {
    every run in lone_runs(found) {
      fallen = plan.drop_ash(source, run.profile, run.seed)
      most = fallen.worst_count(plan.places[index].cells) + run.airborne + 4
      if plan.scale_for(source).is_over(most, plan.thresholds[at]) {
        found.places[index].odds.tallies[at].status() != :clear
      }
    }
  }
}

// Nor that a cut road is, if the ash that left the map could have done so too.
pub proof fn no_cut_road_at_risk_is_clear(plan: Plan, source: Eruption, index: Size, at: Size) {
  require index < plan.places.size, at < plan.thresholds.size, plan.places[index].is_cut

  claim if carry_out(plan, source) returns found {
    every run in lone_runs(found) {
      fallen = plan.drop_ash(source, run.profile, run.seed)
      most = fallen.worst_count(plan.places[index].cells) + run.airborne + run.off_map + 4
      if plan.scale_for(source).is_over(most, plan.thresholds[at]) {
        found.places[index].odds.tallies[at].status() != :clear
      }
    }
  }
}

// Each cell of a map is judged as a town is.
pub proof fn no_cell_at_risk_is_clear(plan: Plan, source: Eruption, cell: Size, at: Size) {
  require cell < plan.map.columns * plan.map.rows, at < plan.thresholds.size

  claim if carry_out(plan, source) returns found {
    every run in lone_runs(found) {
      most = plan.drop_ash(source, run.profile, run.seed).count_in(cell) + run.airborne + 4
      if plan.scale_for(source).is_over(most, plan.thresholds[at]) {
        found.cells[cell].odds.tallies[at].status() != :clear
      }
    }
  }
}

// Carries out the plan for each eruption, and blends their results. Each own study is shown to
// `report` and then dropped, since it may take gigabytes.
pub fn weigh<E>(
  plan: Plan,
  sources: [Eruption],
  report: fn(Eruption, Study) fails E,
) -> Study<Blend> {
  require not sources.is_empty()

  // Each cell and place blends every eruption once, with its weight and what it gives alone there.
  claim if succeeds {
    every cell, blended in result.cells {
      blended.parts.size == sources.size and every at, source in sources {
        is_part(blended.parts[at], source, carry_out(plan, source).cells[cell])
      }
    }
  }

  claim if succeeds {
    every index, blended in result.places {
      blended.parts.size == sources.size and every at, source in sources {
        is_part(blended.parts[at], source, carry_out(plan, source).places[index])
      }
    }
  }

  empty = Blend.new(plan.thresholds)
  var series = List<Series>()
  var at_cells = List.filled(plan.map.cell_count(), empty)
  var at_places = List.filled(plan.places.size, empty)
  for done, source in sources {
    invariant at_cells.size == plan.map.columns * plan.map.rows
      and at_places.size == plan.places.size
    invariant every cell, blended in at_cells {
      blended.parts.size == done and every at in 0..done {
        is_part(blended.parts[at], sources[at], carry_out(plan, sources[at]).cells[cell])
      }
    }

    invariant every index, blended in at_places {
      blended.parts.size == done and every at in 0..done {
        is_part(blended.parts[at], sources[at], carry_out(plan, sources[at]).places[index])
      }
    }

    own = carry_out(plan, source)
    report(source, own)
    series.extend(own.series)
    blend_in(edit at_cells, own.cells, source.given_weight())
    blend_in(edit at_places, own.places, source.given_weight())
  }

  Study { series, cells: at_cells, places: at_places }
}

spec fn is_part(part: blend.Part, source: Eruption, own: Exposure) -> Bool {
  source.weight == part.weight and identical(part.own, own)
}

fn blend_in(edit blends: List<Blend>, own: [Exposure], weight: Weight) {
  require blends.size == own.size

  claim blends.size == own.size
  claim every at, blended in blends {
    identical(blended.parts, (old blends)[at].parts + [blend.Part { own: own[at], weight }])
  }

  for at, edit blended in blends { blended.add(own[at], weight) }
}
