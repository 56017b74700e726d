import ./samples

const header =
  "ncols 10\nnrows 10\nxllcorner -50000\nyllcorner -50000\ncellsize 10000\nNODATA_value -9999\n"

// The samples' results only have ash in Westby's and Eastby's cells, which are in the fifth row.
fn sample_grid(elsewhere: Str, westby: Str, eastby: Str) -> Text {
  var rows = List.filled(10, List.filled(10, "{elsewhere}"))
  rows[4][3] = westby
  rows[4][6] = eastby
  "{header}{rows.map(row => "{row.join(" ")}\n").join("")}"
}

fn sample(subject: Subject) -> Raster { Raster.new(samples.plan(1000), samples.results(), subject) }

expect subjects(samples.plan(1000)).map(subject => subject.file_stem()) == [
  "chance_over_1_kg_m2",
  "chance_over_200_kg_m2",
  "mean_load_kg_m2",
  "worst_load_kg_m2",
  "earliest_arrival_minutes",
]

test "an uncertain chance of 0 is a gap, and is marked" {
  expect sample(:chance(0, 1)).values() == sample_grid("0.0", "-9999", "75.0")
  expect sample(:chance(0, 1)).uncertainty() == sample_grid("0", "1", "0")
  expect sample(:chance(1, 200)).values() == sample_grid("0.0", "0.0", "0.0")
}

test "an uncertain load keeps its value, and is marked" {
  expect sample(:measure(:mean_load_kg_m2)).values() == sample_grid("0", "0.200", "45.0")
  expect sample(:measure(:worst_load_kg_m2)).values() == sample_grid("0", "0.800", "60.0")
  expect sample(:measure(:worst_load_kg_m2)).uncertainty() == sample_grid("0", "1", "0")
}

test "a cell that got no ash has no arrival time" {
  expect sample(:measure(:earliest_arrival_minutes)).values() == sample_grid("-9999", "66", "15")
}

type Few = Int where 0 <= it <= 3

test "a grid has every value, except an uncertain one that would be read as no ash" (
  cells: [(Few?, Bool); 6],
) {
  plan = samples.lopsided_plan()
  estimates = cells.map(((value, is_uncertain)) => Estimate {
    value: value.map(few => F64(few)),
    is_uncertain,
  })

  for subject in subjects(plan) {
    // No ash came to this cell, so it has the value that means that.
    no_ash = Raster.new(plan, samples.lopsided_results(), subject).estimates[1].value
    text = Raster { subject, grid: plan.map, estimates }.values()
    for at, word in text.words().list().last_items(6) {
      estimate = estimates[at]
      is_gap = estimate.value is none or (estimate.is_uncertain and estimate.value == no_ash)
      expect word.to_float() == if is_gap { -9999.0 } else { estimate.value }
    }
  }
}

test "a grid says where it is, and each threshold's map has that threshold's chances" {
  (plan, found) = (samples.lopsided_plan(), samples.lopsided_results())
  placed = "ncols 3\nnrows 2\nxllcorner -10000\nyllcorner -5000\ncellsize 10000\nNODATA_value -9999"
  maps = subjects(plan).map(subject => Raster.new(plan, found, subject))
  expect maps[0].values() == "{placed}\n19.0 0.0 0.0\n0.0 0.0 14.3\n"
  expect maps[0].uncertainty() == "{placed}\n0 0 0\n0 0 1\n"
  expect maps[1].values() == "{placed}\n14.3 0.0 0.0\n0.0 0.0 0.0\n"
  expect maps[1].uncertainty() == "{placed}\n0 0 0\n0 0 0\n"
}

test "a blend's map has the combined chances, and keeps its gaps and marks" {
  map = Raster.new(samples.plan(1000), samples.weighted_results(), :chance(0, 1))
  expect map.values() == sample_grid("0.0", "-9999", "18.8")
  expect map.uncertainty() == sample_grid("0", "1", "0")
}
