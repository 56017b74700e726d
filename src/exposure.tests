import ./deposit { Deposit }
import ./flight { Fate }
import ./places { Place }

// Each parcel adds 2 kg/m2 to a cell.
const scale = Scale { mass: 2000, parcels: 1000, cell_size: 1 }

const village = Place { kind: :town, name: "A", lines: [], cells: [0] }
const whole_road = Place { ..village, kind: :road, cells: [0, 1] }
const cut_road = Place { ..village, kind: :road, is_cut: true }

// Each landing is a cell, a number of parcels and their time in seconds.
fn run_with(landings: [(Size, Size, F64)]) -> Deposit {
  var run = Deposit.new(3)
  for (cell, count, time) in landings {
    for _ in 0..count { run.record(:landed(cell, time)) }
  }

  run
}

test "a road has its worst cell's load and its earliest cell's arrival, over all the runs" {
  var road = Exposure.new(scale, [25, 70])
  road.record(Dose.at_place(run_with([(0, 30, 900.0), (1, 20, 179.0), (2, 99, 1.0)]), whole_road))
  road.record(Dose.at_place(run_with([(1, 10, 500.0)]), whole_road))
  expect road.mean_load() == Estimate { value: 40.0, is_uncertain: false }
  expect road.worst_load() == Estimate { value: 60.0, is_uncertain: false }
  expect road.earliest_arrival() == Estimate { value: 2.0, is_uncertain: false }
  expect road.odds.tallies.map(tally => tally.over) == [1, 0]
}

test "the worst load rests on one run's parcels, and the others on all of them" {
  var town = Exposure.new(scale, [100])
  town.record(Dose.at_place(run_with([(0, 9, 60.0)]), village))
  expect town.mean_load().is_uncertain and town.earliest_arrival().is_uncertain
  town.record(Dose.at_place(run_with([(0, 1, 60.0)]), village))
  expect not town.mean_load().is_uncertain and not town.earliest_arrival().is_uncertain
  expect town.worst_load().is_uncertain
}

test "getting no ash is uncertain unless every threshold is ruled out" {
  (lowest, is_uncertain): (Threshold, Bool) = each((0.1, true), (0.8, false))
  var town = Exposure.new(Scale { ..scale, mass: 200 }, [lowest, 100])
  town.record(Dose.at_place(run_with([]), village))
  expect town.mean_load() == Estimate { value: 0.0, is_uncertain }
  expect town.earliest_arrival() == Estimate { value: none, is_uncertain }
}

test "getting no ash is uncertain unless 1 kg/m2 is ruled out too, in every run" {
  // Four parcels of 250 kg are just 1 kg/m2, and one that's airborne adds two to those four.
  (mass, airborne, is_uncertain) = each((250, 0, false), (251, 0, true), (250, 1, true))
  var town = Exposure.new(Scale { ..scale, mass }, [100]), run = run_with([])
  for _ in 0..airborne { run.record(:airborne) }
  town.record(Dose.at_place(run, village))
  town.record(Dose.at_place(run_with([]), village))
  expect town.odds.tallies[0].status() == :clear
  expect Measure.all.all(measure => town.measure(measure).is_uncertain == is_uncertain)
}

test "a load is firm if airborne ash could just double it, each run's in its own run" {
  // The runs land 30 and 10 parcels. Each case has their airborne ones, and then the two marks.
  (airborne, is_mean_uncertain, is_worst_uncertain) = each(
    ([30, 10], false, false),
    ([30, 11], true, false),
    ([31, 0], false, true),
    ([0, 50], true, false),
    ([0, 51], true, true),
  )

  var road = Exposure.new(scale, [100])
  for at, landed in [30, 10] {
    var run = run_with([(0, 5, 60.0), (1, landed, 60.0)])
    for _ in 0..airborne[at] { run.record(:airborne) }
    road.record(Dose.at_place(run, whole_road))
  }

  expect road.mean_load() == Estimate { value: 40.0, is_uncertain: is_mean_uncertain }
  expect road.worst_load() == Estimate { value: 60.0, is_uncertain: is_worst_uncertain }
  expect road.earliest_arrival() == Estimate { value: 1.0, is_uncertain: false }
}

test "a run's airborne ash keeps a town from being clear, and ash off the map doesn't" {
  (fate, maybe_over): (Fate, Size) = each((:airborne, 1), (:off_map, 0))
  var town = Exposure.new(scale, [100]), run = run_with([])
  for _ in 0..100 { run.record(fate) }
  town.record(Dose.at_place(run, village))
  town.record(Dose.at_place(run_with([]), village))
  expect town.odds.tallies.map(tally => (tally.over, tally.maybe_over)) == [(0, maybe_over)]
}

test "one parcel off the map makes a cut road's time uncertain, but not a missing one" {
  (landed, arrival) = each(
    (50, Estimate { value: 1.0, is_uncertain: true }),
    (0, Estimate { value: none, is_uncertain: false }),
  )

  var road = Exposure.new(Scale { ..scale, mass: 100 }, [100]), run = run_with([])
  run.record(:off_map)
  road.record(Dose.at_place(run, cut_road))
  road.record(Dose.at_place(run_with([(0, landed, 60.0)]), cut_road))
  expect road.earliest_arrival() == arrival
}
