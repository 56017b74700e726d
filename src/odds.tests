import random

// Each parcel adds 1 kg/m2 to a cell.
const unit = Scale { mass: 1000, parcels: 1000, cell_size: 1 }

fn tally_of(threshold: Threshold, counts: [Size], airborne: Size = 0) -> Tally {
  var odds = Odds.new(unit, [threshold])
  for count in counts { odds.record(count, airborne) }
  odds.tallies[0]
}

fn describe(tally: Tally) -> Text {
  "{tally.chance()} ({tally.lowest_chance()} to {tally.highest_chance()}) {tally.status().name}"
}

// Returns the chance, its range and its status after runs that landed these counts.
fn outcome(threshold: Threshold, counts: [Size], airborne: Size = 0) -> Text {
  describe(tally_of(threshold, counts, airborne))
}

test "counts far from the threshold give a firm chance" {
  expect outcome(50, [0, 3, 200]) == "33.3 (33.3 to 33.3) exposed"
  expect outcome(50, [0, 3, 20]) == "0.0 (0.0 to 0.0) clear"
}

test "no parcels at all isn't clear, if a few would be over the threshold" {
  expect outcome(each(0.5, 3.999), [0, 0]) == "0.0 (0.0 to 100.0) uncertain"
  expect outcome(4, [0, 0]) == "0.0 (0.0 to 0.0) clear"
}

test "one stray parcel doesn't make a firm chance" {
  expect outcome(0.5, [1]) == "100.0 (0.0 to 100.0) uncertain"
}

test "a tie isn't over the threshold, and isn't clear" {
  expect outcome(50, [50]) == "0.0 (0.0 to 100.0) uncertain"
}

test "ash that's still in the air keeps a place from being clear" {
  expect outcome(50, [0], airborne: 100) == "0.0 (0.0 to 100.0) uncertain"
}

test "a run is settled only once its count is far enough from the threshold" {
  expect outcome(50, [35]) == "0.0 (0.0 to 0.0) clear"
  expect outcome(50, [36]) == "0.0 (0.0 to 100.0) uncertain"
  expect outcome(50, [66]) == "100.0 (0.0 to 100.0) uncertain"
  expect outcome(50, [67]) == "100.0 (100.0 to 100.0) exposed"
}

test "airborne ash raises the high end of the range, and nothing else" {
  expect outcome(50, [20], airborne: 15) == "0.0 (0.0 to 0.0) clear"
  expect outcome(50, [20], airborne: 16) == "0.0 (0.0 to 100.0) uncertain"
  expect outcome(50, [66], airborne: 500) == "100.0 (0.0 to 100.0) uncertain"
  expect outcome(50, [67], airborne: 500) == "100.0 (100.0 to 100.0) exposed"
}

test "a chance is uncertain once over a tenth of the runs are unsettled" {
  expect outcome(50, [200, 55, 0, 0, 0, 0, 0, 0, 0, 0]) == "20.0 (10.0 to 20.0) exposed"
  expect outcome(50, [200, 55, 0, 0, 0, 0, 0, 0, 0]) == "22.2 (11.1 to 22.2) uncertain"
}

expect outcome(50, []) == "0.0 (0.0 to 0.0) uncertain"
expect percent(1, 1_000_000) == 0.1
expect percent(2, 3) == 66.7

test "a place that's truly just over a threshold is seldom called clear, even by one run" {
  true_load = each(1, 4, 5, 12, 60)
  threshold = Threshold.units(1000 * true_load - 1)
  var rng = random.new(1), cleared = 0
  for _ in 0..1000 {
    var landed = 0
    for _ in 0..1000 { landed += Int(rng.below(1000) < true_load) }
    cleared += Int(outcome(threshold, [landed]).ends_with("clear"))
  }

  expect cleared <= 25
}

// Each eruption has a weight and its runs' counts. The threshold is 50 parcels.
fn blended(eruptions: [(Size, List<Size>)]) -> Text {
  var tally = Tally.new(50)
  for (weight, counts) in eruptions { tally = tally.plus(tally_of(50, counts), weight) }
  describe(tally)
}

test "a blended chance is rounded only once" {
  // Half of 66.7 would round to 33.4.
  expect blended([(1, [200, 200, 0]), (1, [0, 0, 0])]) == "33.3 (33.3 to 33.3) exposed"
  expect blended([(3, [200, 55, 45, 0]), (1, [200, 0, 0, 0])]) == "43.8 (25.0 to 62.5) uncertain"
}

test "a blend is clear only if even its least likely eruption is" {
  expect blended([(1_000_000, [0]), (1, [0])]) == "0.0 (0.0 to 0.0) clear"
  expect blended([(1_000_000, [0]), (1, [45])]) == "0.0 (0.0 to 0.1) uncertain"
  expect blended([(1_000_000, [0]), (1, [200])]) == "0.1 (0.1 to 0.1) exposed"
}

test "a blend is exposed by the width of its range before rounding" {
  expect blended([(900_000, [200]), (100_000, [45])]) == "90.0 (90.0 to 100.0) exposed"
  expect blended([(899_999, [200]), (100_000, [45])]) == "90.0 (90.0 to 100.0) uncertain"
}
