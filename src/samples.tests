// Inputs that several modules' tests share.
import ./blend { Blend }
import ./deposit { Deposit }
import ./dose { Dose }
import ./eruption { Eruption, Grain }
import ./exposure { Exposure }
import ./grid { Grid }
import ./loads { ParcelCount }
import ./map_size
import ./places
import ./study { Plan, Run, Series, Study }
import ./terrain { Terrain }
import ./winds { Profile }

// Ground of 100 by 100 km with (0, 0) in the middle, whose height depends only on the kilometer
// east of there.
pub fn ground(elevation: fn(Int) -> Int) -> Terrain {
  row = List.filled_by(100, column => "{elevation(column - 50)} ").join("")
  header = "ncols 100\nnrows 100\nxllcorner -50000\nyllcorner -50000\ncellsize 1000\n"
  terrain.parse("{header}{"{row}\n".repeat(100)}") catch e { panic("{e.reason}") }
}

pub fn plain() -> Terrain { ground(_ => 0) }

// Each row has a date, a height, a speed and a bearing.
pub fn profiles(rows: Str) -> List<Profile> {
  winds.parse("date,height_m,speed_m_s,from_degrees\n{rows}") catch e { panic("{e.reason}") }
}

// A blast of half-millimeter grains, which fall at about 2.5 m/s, with no turbulence.
pub fn blast() -> Eruption {
  Eruption {
    vent_x_m: 0.0,
    vent_y_m: 0.0,
    mass_kg: 1e10,
    plume_height_m: 5000.0,
    duration_hours: 0.0,
    grains: [Grain { diameter_mm: 0.5, density_kg_m3: 2000.0, percent: 100.0 }],
    horizontal_diffusion_m2_s: 0.0,
    vertical_diffusion_m2_s: 0.0,
  }
}

// The blast that goes with `plan`, whose vent is between Westby and Eastby.
pub fn source() -> Eruption { Eruption { ..blast(), vent_y_m: 5000.0 } }

// Three dates with a west wind and one with an east wind. No date blows ash north.
pub fn plan(parcels: ParcelCount) -> Plan {
  map = map_size.map_over(plain().grid, 10_000) catch e { panic("{e.reason}") }
  towns = "name,x_m,y_m\nEastby,15000,5000\nWestby,-15000,5000\nNorthby,5000,45000"
  roads = "name,x_m,y_m\nCrossing,-15000,5000\nCrossing,15000,5000"
  Plan {
    terrain: plain(),
    profiles: profiles("a,0,12,270\nb,0,12,270\nc,0,12,270\nd,0,12,90"),
    places: (places.parse_towns(towns, map) + places.parse_roads(roads, map)) catch e {
      panic("{e.reason}")
    },
    map,
    cell_size: 10_000,
    thresholds: [1, 200],
    runs: 4,
    parcels,
    hours: 48.0,
    seed: 1,
  }
}

// Results for `plan(1000)` that are set by hand, so that tests of the output don't depend on the
// flights. Each parcel is 0.1 kg/m2. Eastby gets 600 on three dates, and Westby gets 8 on the last.
pub fn results() -> Study {
  given = plan(1000)
  unexposed = Exposure.new(given.scale_for(source()), given.thresholds)
  var cells = List.filled(100, unexposed), at_places = List.filled(4, unexposed), runs = List<Run>()
  for profile in 0..4 {
    (town, landed, time) = if profile < 3 { (0, 600, 930.0) } else { (1, 8, 4000.0) }
    var fallen = Deposit.new(100)
    for _ in 0..landed { fallen.record(:landed(given.places[town].cells[0], time)) }
    for cell, edit at_cell in cells { at_cell.record(Dose.at_cell(fallen, cell)) }
    for at, edit at_place in at_places { at_place.record(Dose.at_place(fallen, given.places[at])) }
    runs.push(Run { profile, seed: 0, landed, airborne: 0, off_map: 1000 - landed })
  }

  Study { series: [Series { eruption: source(), runs }], cells, places: at_places }
}

// A plan whose map isn't square and isn't centered, so that a swapped axis shows. Upton is in the
// first of its six cells, and Downham in the last.
pub fn lopsided_plan() -> Plan {
  map = Grid { west: -10_000.0, south: -5000.0, cell_size: 10_000.0, columns: 3, rows: 2 }
  towns = "name,x_m,y_m\nUpton,-7000,12000\nDownham,17000,-2000"
  Plan {
    ..plan(1000),
    places: places.parse_towns(towns, map) catch e { panic("{e.reason}") },
    map,
    thresholds: [5, 20],
    runs: 21,
  }
}

// Its results, set by hand so that a chance and the two ends of its range all differ. A load of
// 5 kg/m2 is 50 parcels, so 45 and 55 leave a run unsettled.
pub fn lopsided_results() -> Study {
  given = lopsided_plan()
  var cells = List.filled(6, Exposure.new(given.scale_for(source()), given.thresholds))
  var runs = List<Run>()
  counts = [(300, 100), (300, 55), (300, 55), (55, 45), (45, 45)]
  for number in 0..21 {
    (upton, downham) = counts.get(number) else (0, 0)
    (landed, airborne) = (upton + downham, Int(number == 20))
    var fallen = Deposit.new(6)
    for _ in 0..upton { fallen.record(:landed(0, 3599.0)) }
    for _ in 0..downham { fallen.record(:landed(5, 3600.0)) }
    for _ in 0..airborne { fallen.record(:airborne) }
    for cell, edit at_cell in cells { at_cell.record(Dose.at_cell(fallen, cell)) }
    off_map = 1000 - landed - airborne
    runs.push(Run { profile: number % 4, seed: 0, landed, airborne, off_map })
  }

  Study { series: [Series { eruption: source(), runs }], places: [cells[0], cells[5]], cells }
}

// Results for `plan(1000)` with two eruptions. The first has a share of a quarter and `results()`.
// The second is 45 km to the east, and all of its ash left the map.
pub fn weighted_results() -> Study<Blend> {
  (given, found) = (plan(1000), results())
  rare = Eruption { ..source(), name: "rare", weight: 1 }
  usual = Eruption { ..source(), name: "Usual", weight: 3, vent_x_m: 45_000.0 }
  runs = found.series[0].runs
  lost = runs.map(run => Run { ..run, landed: 0, off_map: 1000 })
  var missed = Exposure.new(given.scale_for(usual), given.thresholds)
  for _ in runs { missed.record(Dose.at_cell(Deposit.new(1), 0)) }
  Study {
    series: [Series { eruption: rare, runs }, Series { eruption: usual, runs: lost }],
    cells: found.cells.map(own => one_to_three(own, missed)),
    places: found.places.map(own => one_to_three(own, missed)),
  }
}

fn one_to_three(rare: Exposure, usual: Exposure) -> Blend {
  var both = Blend.new(rare.odds.tallies.map(tally => tally.threshold))
  both.add(rare, 1)
  both.add(usual, 3)
  both
}
