import random

// Each parcel adds 1 kg/m2 to a cell.
const unit = Scale { mass: 1000, parcels: 1000, cell_size: 1 }

// Returns the chance, its range and its status after runs that landed these counts.
fn outcome(threshold: Threshold, counts: [Size], airborne: Size = 0) -> Text {
  var odds = Odds.new(unit, [threshold])
  for count in counts { odds.record(count, airborne) }
  tally = odds.tallies[0]
  "{tally.chance()} ({tally.lowest_chance()} to {tally.highest_chance()}) {tally.status().name}"
}

test "counts far from the threshold give a firm chance" {
  expect outcome(50, [0, 3, 200]) == "33.3 (33.3 to 33.3) exposed"
  expect outcome(50, [0, 3, 20]) == "0.0 (0.0 to 0.0) clear"
}

test "no parcels at all isn't clear, if a few would be over the threshold" {
  expect outcome(each(0.5, 3.999), [0, 0]) == "0.0 (0.0 to 100.0) uncertain"
  expect outcome(4, [0, 0]) == "0.0 (0.0 to 0.0) clear"
}

test "one stray parcel doesn't make a firm chance" {
  expect outcome(0.5, [1]) == "100.0 (0.0 to 100.0) uncertain"
}

test "a tie isn't over the threshold, and isn't clear" {
  expect outcome(50, [50]) == "0.0 (0.0 to 100.0) uncertain"
}

test "ash that's still in the air keeps a place from being clear" {
  expect outcome(50, [0], airborne: 100) == "0.0 (0.0 to 100.0) uncertain"
}

test "a run is settled only once its count is far enough from the threshold" {
  expect outcome(50, [35]) == "0.0 (0.0 to 0.0) clear"
  expect outcome(50, [36]) == "0.0 (0.0 to 100.0) uncertain"
  expect outcome(50, [66]) == "100.0 (0.0 to 100.0) uncertain"
  expect outcome(50, [67]) == "100.0 (100.0 to 100.0) exposed"
}

test "airborne ash raises the high end of the range, and nothing else" {
  expect outcome(50, [20], airborne: 15) == "0.0 (0.0 to 0.0) clear"
  expect outcome(50, [20], airborne: 16) == "0.0 (0.0 to 100.0) uncertain"
  expect outcome(50, [66], airborne: 500) == "100.0 (0.0 to 100.0) uncertain"
  expect outcome(50, [67], airborne: 500) == "100.0 (100.0 to 100.0) exposed"
}

test "a chance is uncertain once over a tenth of the runs are unsettled" {
  expect outcome(50, [200, 55, 0, 0, 0, 0, 0, 0, 0, 0]) == "20.0 (10.0 to 20.0) exposed"
  expect outcome(50, [200, 55, 0, 0, 0, 0, 0, 0, 0]) == "22.2 (11.1 to 22.2) uncertain"
}

expect outcome(50, []) == "0.0 (0.0 to 0.0) uncertain"
expect percent(1, 1_000_000) == 0.1
expect percent(2, 3) == 66.7

test "a place that's truly just over a threshold is seldom called clear, even by one run" {
  true_load = each(1, 4, 5, 12, 60)
  threshold = Threshold.units(1000 * true_load - 1)
  var rng = random.new(1), cleared = 0
  for _ in 0..1000 {
    var landed = 0
    for _ in 0..1000 { landed += Int(rng.below(1000) < true_load) }
    cleared += Int(outcome(threshold, [landed]).ends_with("clear"))
  }

  expect cleared <= 25
}
