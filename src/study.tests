import ./eruption { Grain }
import ./exposure { Estimate, Figures, Measure }
import ./flight { Fate }
import ./map_size
import ./places
import ./samples

fn Study.runs(self) -> List<Run> { @series.flat_map(own => own.runs) }

fn study_blast(plan: Plan) -> Study { carry_out(plan, samples.source()) }

fn outcomes(found: Study, threshold: Size) -> List<Text> {
  found.places.map(place => {
    tally = place.odds.tallies[threshold]
    "{tally.chance()} {tally.status().name}"
  })
}

test "a town's chance is how often the wind blows its way, and a road's is for any part of it" {
  found = study_blast(Plan { ..samples.plan(1000), seed: each(1, 2, -3) })
  expect outcomes(found, 0) == ["75.0 exposed", "25.0 exposed", "0.0 clear", "100.0 exposed"]

  // All of the ash in one cell would be 100 kg/m2.
  expect outcomes(found, 1).all(outcome => outcome == "0.0 clear")
}

test "with too few parcels, a town that got none is uncertain" {
  expect outcomes(study_blast(samples.plan(100)), 0)[2] == "0.0 uncertain"
}

test "a run that's cut short clears no town" {
  found = study_blast(Plan { ..samples.plan(1000), hours: 0.01 })
  expect outcomes(found, 0)[..3].all(outcome => outcome == "0.0 uncertain")
}

test "the loads on the map add up to the erupted mass, when it all lands there" {
  found = study_blast(samples.plan(1000))
  expect found.runs().all(run => run.landed == 1000)
  mass = found.cells.sum(cell => (cell.mean_load().value else 0.0) * 1e8)
  expect mass.is_near(1e10, 1.0)
}

test "a town has the results of the cell that it's in" {
  plan = samples.plan(200)
  found = study_blast(plan)
  expect found.places[0] == found.cells[plan.places[0].cells[0]]
}

test "ash can't arrive sooner than the wind could bring it" {
  // Eastby's cell begins 10 km from the vent. At 12 m/s that's 14 minutes, less the plume's width.
  minutes = study_blast(samples.plan(1000)).places[0].earliest_arrival().value else panic("no ash")
  expect 11.0 <= minutes <= 14.0
}

test "a month-long eruption's first ash takes only as long as the wind needs to bring it" {
  month = Eruption { ..samples.source(), duration_hours: 720.0 }
  arrival = carry_out(samples.plan(1000), month).places[0].earliest_arrival()
  expect not arrival.is_uncertain and 11.0 <= (arrival.value else panic("no ash")) <= 14.0
}

test "a seed repeats a study, and two runs of one date differ" {
  plan = Plan { ..samples.plan(200), profiles: samples.profiles("a,0,30,270") }
  expect study_blast(plan) == study_blast(plan)
  expect study_blast(plan) != study_blast(Plan { ..plan, seed: 2 })
  expect Set.of(study_blast(plan).runs().map(run => run.landed)).size > 1
}

type Parcels = Int where 1 <= it <= 150
type Runs = Int where 1 <= it <= 5
type Minutes = Int where 0 <= it <= 90
type Grams = Int where 1 <= it <= 60_000

// An eruption of stones and sand. All of it in one of `mixed_plan`'s cells would be 100 kg/m2,
// divided by `lighter`.
fn mixed_eruption(lighter: Int = 1) -> Eruption {
  stones = Grain { diameter_mm: 2.0, density_kg_m3: 2000.0, percent: 50.0 }
  Eruption {
    ..samples.blast(),
    mass_kg: F64(90_000_000_000 / lighter),
    duration_hours: 0.5,
    grains: [stones, Grain { ..stones, diameter_mm: 0.25 }],
    horizontal_diffusion_m2_s: 20_000.0,
  }
}

// A small study in which its parcels meet all three fates. Its map, of 4 by 4 cells, overhangs the
// terrain, and its thresholds are unsorted and may be equal. Of its two cut roads, one passes the
// vent, and the other is far from any ash.
fn mixed_plan(seed: Int, parcels: Parcels, runs: Runs, minutes: Minutes, grams: [Grams]) -> Plan {
  map = map_size.map_over(samples.plain().grid, 30_000)
  towns = "name,x_m,y_m\nVent,0,0\nEast,20000,0\nOuter,65000,0"
  roads = "name,x_m,y_m\nLong,-45000,0\nLong,65000,0\nBent,20000,0\nBent,20000,30000\nBent,0,30000"
  cut_roads = "Through,-60000,0\nThrough,90000,0\nRemote,-45000,65000\nRemote,-45000,90000"
  Plan {
    terrain: samples.plain(),
    profiles: samples.profiles("a,0,25,270\nb,0,20,90\nc,0,5,270\nc,5000,20,200"),
    places: places.parse_towns(towns, map) + places.parse_roads("{roads}\n{cut_roads}", map),
    map,
    cell_size: 30_000,
    thresholds: grams.map(count => Threshold.units(count)),
    runs,
    parcels,
    hours: F64(minutes) / 60.0,
    seed,
  }
}

// The slow and obvious run, which keeps every parcel's fate.
fn model_fates(plan: Plan, source: Eruption, run: Run) -> List<Fate> {
  sky = Sky.new(source, plan.terrain, plan.map, plan.profiles[run.profile], plan.hours)
  List.filled_by(plan.parcels, parcel => {
    var rng = random.stream(run.seed, parcel)
    sky.release_and_fly(edit rng)
  })
}

// Returns two counts for each run: the parcels in a place's worst cell, and those together with the
// ones that add doubt to it.
fn model_counts(runs: [List<Fate>], cells: [Size], is_cut: Bool) -> (List<Int>, List<Int>) {
  landed: List<Int> = runs.map(fates => {
    cells.map(cell => fates.count(fate => fate is :landed(at, _) and at == cell)).max() else 0
  })

  reaches = List.filled_by(runs.size, at => {
    landed[at] + runs[at].count(fate => fate is :airborne or (is_cut and fate is :off_map))
  })

  (landed, reaches)
}

// Works out a place's results from the fates, by the rules in NOTES.md and README.md.
fn expect_model_results(
  found: Exposure,
  plan: Plan,
  source: Eruption,
  runs: [List<Fate>],
  cells: [Size],
  is_cut: Bool,
) {
  (landed, reaches) = model_counts(runs, cells, is_cut)
  fewest = landed.map(count => F64(count + 1) - (2.0 * F64(count + 1).sqrt()).ceil())
  most = reaches.map(reach => F64(reach + 2) + (2.0 * F64(reach + 1).sqrt()).ceil())
  all_grams = source.mass_kg / 900_000.0  // on a square meter, if it all fell in one cell

  // A place that got no ash is judged by 1 kg/m2 too.
  var is_all_clear = most.all(count => count <= F64(1000 * plan.parcels) / all_grams)
  expect found.odds.tallies.map(tally => tally.threshold) == plan.thresholds
  for tally in found.odds.tallies {
    limit = F64(tally.threshold.units * plan.parcels) / all_grams
    surely = fewest.count(count => count > limit)
    over = landed.count(count => F64(count) > limit)
    maybe = most.count(count => count > limit)
    expect (tally.runs, tally.surely_over, tally.over, tally.maybe_over)
      == (runs.size, surely, over, maybe)
    is_all_clear = is_all_clear and maybe == 0
  }

  (total, worst) = (landed.sum(), landed.max() else 0)
  per_parcel = all_grams / 1000.0 / F64(plan.parcels)
  expect (found.mean_load().value else -1.0).is_near(F64(total) * per_parcel / F64(runs.size), 1e-9)
  expect (found.worst_load().value else -1.0).is_near(F64(worst) * per_parcel, 1e-9)

  times = runs.flat_map(fates => fates.filter_map(fate => {
    if fate is :landed(cell, time) and cells.has(cell) { time } else { none }
  }))

  expect found.earliest_arrival().value == times.min_by(time => time).map(at => (at / 60.0).floor())

  // Ash in the air may add to a load, but it can't undo an arrival. Ash off the map can do both.
  may_be_sooner = is_cut and runs.any(fates => fates.has(:off_map))
  for (estimate, parcels, is_in_doubt) in [
    (found.mean_load(), total, reaches.sum() > 2 * total),
    (found.worst_load(), worst, reaches.any(reach => reach > 2 * worst)),
    (found.earliest_arrival(), total, may_be_sooner),
  ] {
    is_firm = if parcels == 0 { is_all_clear } else { parcels >= 10 and not is_in_doubt }
    expect estimate.is_uncertain == not is_firm
  }
}

fn expect_model_study(plan: Plan, source: Eruption) -> Study {
  found = carry_out(plan, source)
  runs = found.runs().map(run => model_fates(plan, source, run))
  for at, run in found.runs() {
    expect run.airborne == runs[at].count(fate => fate is :airborne)
    expect run.off_map == runs[at].count(fate => fate is :off_map)
  }

  for cell in 0..16 {
    expect_model_results(found.cells[cell], plan, source, runs, [cell], is_cut: false)
  }

  for at, place in plan.places {
    expect_model_results(found.places[at], plan, source, runs, place.cells, place.is_cut)
  }

  found
}

test "a study matches a slow model" (
  seed: Int,
  parcels: Parcels,
  runs: Runs,
  minutes: Minutes,
  grams: [Grams; 3],
) {
  // Only the lighter eruption has parcels that are small enough to clear a place of 1 kg/m2.
  plan = mixed_plan(seed, parcels, runs, minutes, grams)
  _ = expect_model_study(plan, mixed_eruption(lighter: each(1, 20)))
}

test "whatever the hours and thresholds, a firm load is near to what the usual hours give" (
  seed: Int,
  parcels: Parcels,
  runs: Runs,
  minutes: Minutes,
  grams: Grams,
) {
  plan = mixed_plan(seed, parcels, runs, minutes, [grams])
  source = mixed_eruption(lighter: each(1, 20))
  short = carry_out(plan, source)
  usual = carry_out(Plan { ..plan, hours: 48.0 }, source)
  in_full = usual.cells + usual.places
  for at, cut_short in short.cells + short.places {
    for measure in [Measure.mean_load_kg_m2, :worst_load_kg_m2] {
      estimate = cut_short.measure(measure)
      if estimate.is_uncertain { continue }
      load = estimate.value else panic("a load has a value")
      final_load = in_full[at].measure(measure).value else panic("a load has a value")
      expect final_load <= if load == 0.0 { 1.0 } else { 2.0 * load }
    }
  }
}

type EastKilometers = Int where 10 <= it <= 99

test "no road is clear of a load that a wider map shows it getting" (
  seed: Int,
  parcels: Parcels,
  runs: Runs,
  grams: [Grams; 3],
  east: EastKilometers,
) {
  // The road leaves the narrow map far from any ash, and then passes east of it.
  plan = Plan { ..mixed_plan(seed, parcels, runs, 0, grams), hours: 48.0 }
  (narrow, wider) = (Grid { ..plan.map, columns: 2 }, Grid { ..plan.map, columns: 5 })
  road = "name,x_m,y_m\nA,-45000,65000\nA,{east}e3,65000\nA,{east}e3,-45000"
  source = mixed_eruption()
  cut = carry_out(Plan { ..plan, map: narrow, places: places.parse_roads(road, narrow) }, source)
  whole = carry_out(Plan { ..plan, map: wider, places: places.parse_roads(road, wider) }, source)
  for at, tally in whole.places[0].odds.tallies {
    if tally.surely_over > 0 { expect cut.places[0].odds.tallies[at].status() != :clear }
  }
}

// A date's winds are steady, so the ash of an eruption's first moment flies as a blast's does.
test "the first ash arrives as early everywhere, however long the eruption goes on" (
  seed: Int,
  parcels: Parcels,
  runs: Runs,
  duration_hours: Hours,
) {
  plan = Plan { ..mixed_plan(seed, parcels, runs, 0, [1000]), hours: 48.0 }
  blast = carry_out(plan, Eruption { ..mixed_eruption(), duration_hours: 0.0 })
  long = carry_out(plan, Eruption { ..mixed_eruption(), duration_hours })
  expect (long.cells + long.places).map(exposure => exposure.earliest_arrival())
    == (blast.cells + blast.places).map(exposure => exposure.earliest_arrival())
}

test "a study with every fate and every status matches the slow model" {
  found = expect_model_study(mixed_plan(1, 150, 5, 40, [40_000, 2000, 12_000]), mixed_eruption())
  expect found.runs().any(run => run.airborne > 0) and found.runs().any(run => run.off_map > 0)
  statuses = found.places.flat_map(place => place.odds.tallies.map(tally => tally.status()))
  expect Set.of(statuses).size == 3
}

// How one of several eruptions differs from `mixed_eruption`. Its mass is halved `halvings` times.
data Variation { weight: Thousandths, halvings: Halvings, vent_km: VentKilometers }
type Thousandths = Int where 1 <= it <= 1000
type Halvings = Int where 0 <= it <= 8
type VentKilometers = Int where -45 <= it <= 45
type Variations = List<Variation> where 2 <= it.size <= 4

fn varied(variations: [Variation], weight_factor: Thousandths = 1) -> List<Eruption> {
  variations.map(variation => Eruption {
    ..mixed_eruption(lighter: 1 << variation.halvings),
    weight: Weight.units(variation.weight * weight_factor),
    vent_x_m: F64(variation.vent_km * 1000),
  })
}

// One eruption at one place. `landed` and `reaches` have a count for each run.
data Part { weight: Int, mass: i128, own: Exposure, landed: List<Int>, reaches: List<Int> }

fn model_part(
  source: Eruption,
  own: Exposure,
  runs: [List<Fate>],
  cells: [Size],
  is_cut: Bool,
) -> Part {
  (landed, reaches) = model_counts(runs, cells, is_cut)
  mass = source.mass_kg.to_int() else panic("a mass is within its range")
  Part { weight: source.given_weight().units, mass, own, landed, reaches }
}

// This and the next work out a place's combined figures by the rules in README.md.
fn expect_model_chances(found: Blend, plan: Plan, parts: [Part]) {
  whole = parts.sum(part => part.weight) * plan.runs
  expect found.tallies.map(tally => tally.threshold) == plan.thresholds
  for at, tally in found.tallies {
    low = parts.sum(part => part.weight * part.own.odds.tallies[at].surely_over)
    middle = parts.sum(part => part.weight * part.own.odds.tallies[at].over)
    high = parts.sum(part => part.weight * part.own.odds.tallies[at].maybe_over)
    for (shown, count) in [
      (tally.lowest_chance(), low),
      (tally.chance(), middle),
      (tally.highest_chance(), high),
    ] {
      tenths = count.mul_div(1000, whole, :half_up) else panic("a share is at most 1")
      expect shown.units == max(tenths, Int(count > 0))
    }

    is_clear = parts.all(part => part.own.odds.tallies[at].status() == :clear)
    expect (tally.status() == :clear) == is_clear
    expect (tally.status() == :exposed) == (low > 0 and 10 * (high - low) <= whole)
  }
}

fn expect_model_measures(found: Blend, parts: [Part]) {
  total_weight = F64(parts.sum(part => part.weight))
  var mean = 0.0, worst = 0.0
  var sum: i128 = 0, sum_at_most: i128 = 0, greatest: i128 = 0, greatest_at_most: i128 = 0
  for part in parts {
    (own_mean, own_worst) = (part.own.mean_load(), part.own.worst_load())
    mean += F64(part.weight) / total_weight * (own_mean.value else panic("a load has a value"))
    worst = max(worst, own_worst.value else panic("a load has a value"))
    for run, reach in part.reaches {
      more = if part.reaches.find_max_by(count => count) == run { 10 } else { 0 }
      sum += part.weight * part.mass * part.landed[run]
      sum_at_most += part.weight * part.mass * (reach + more * Int(own_mean.is_uncertain))
      greatest = max(greatest, part.mass * part.landed[run])
      greatest_at_most =
        max(greatest_at_most, part.mass * (reach + more * Int(own_worst.is_uncertain)))
    }
  }

  expect (found.mean_load().value else -1.0).is_near(mean, 1e-9)
  expect found.worst_load().value == worst
  for (measure, amount, at_most) in [
    (Measure.mean_load_kg_m2, sum, sum_at_most),
    (Measure.worst_load_kg_m2, greatest, greatest_at_most),
  ] {
    is_each_firm = parts.all(part => not part.own.measure(measure).is_uncertain)
    is_firm = if amount == 0 { is_each_firm } else { at_most <= 2 * amount }
    expect found.measure(measure).is_uncertain == not is_firm
  }

  arrivals = parts.map(part => part.own.earliest_arrival())
  expect found.earliest_arrival() == Estimate {
    value: arrivals.filter_map(arrival => arrival.value).min_by(minutes => minutes),
    is_uncertain: arrivals.any(arrival => arrival.is_uncertain),
  }
}

test "a weighted study matches a slow model" (
  seed: Int,
  parcels: Parcels,
  runs: Runs,
  minutes: Minutes,
  grams: [Grams; 2],
  variations: Variations,
) {
  plan = mixed_plan(seed, parcels, runs, minutes, grams)
  sources = varied(variations)
  var reported = List<Study>()
  found = weigh(plan, sources, (_, own) => reported.push(own))
  expect reported == sources.map(alone => carry_out(plan, alone))
  expect found.series == reported.flat_map(own => own.series)
  expect Set.of(reported.map(own => own.runs().map(run => run.profile))).size == 1

  fates = found.series.map(own => own.runs.map(run => model_fates(plan, own.eruption, run)))
  exposures = reported.map(own => own.cells + own.places)
  for index, blended in found.cells + found.places {
    cells: List<Size> = if index < 16 { [index] } else { plan.places[index - 16].cells }
    is_cut = index >= 16 and plan.places[index - 16].is_cut
    parts = List.filled_by(
      sources.size,
      at => model_part(sources[at], exposures[at][index], fates[at], cells, is_cut),
    )
    expect_model_chances(blended, plan, parts)
    expect_model_measures(blended, parts)
  }
}

// All that the results show of each cell and place.
fn shown(found: Study<any Figures + Copy>) -> List<(List<Text>, List<Estimate>)> {
  (found.cells + found.places).map(place => {
    chances = place.by_threshold().map(tally => {
      "{tally.lowest_chance()} {tally.chance()} {tally.highest_chance()} {tally.status().name}"
    })

    (chances, Measure.all.map(measure => place.measure(measure)))
  })
}

test "reordering the eruptions, or scaling their weights, changes nothing that's shown" (
  seed: Int,
  parcels: Parcels,
  runs: Runs,
  minutes: Minutes,
  variations: Variations,
  factor: Thousandths,
) {
  plan = mixed_plan(seed, parcels, runs, minutes, [1000, 10_000])
  var others = varied(variations, factor), rng = random.new(seed)
  rng.shuffle(edit others)
  expect shown(weigh(plan, others, (_, _) => {}))
    == shown(weigh(plan, varied(variations), (_, _) => {}))
}

test "weighing an eruption against itself gives its own chances and marks" (
  seed: Int,
  parcels: Parcels,
  runs: Runs,
  minutes: Minutes,
  variation: Variation,
  weight: Thousandths,
) {
  plan = mixed_plan(seed, parcels, runs, minutes, [1000, 10_000])
  twins = varied([variation, Variation { ..variation, weight }])
  alone = shown(carry_out(plan, twins[0]))
  for at, (chances, estimates) in shown(weigh(plan, twins, (_, _) => {})) {
    expect chances == alone[at].0
    expect estimates.map(one => one.is_uncertain) == alone[at].1.map(one => one.is_uncertain)
  }
}
