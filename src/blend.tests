import ./deposit { Deposit }
import ./dose { Dose }
import ./loads { Scale }

// One eruption's results at a town. Each run has its landed parcels, and then its airborne ones.
fn own(grams_per_parcel: Int, runs: [(Size, Size)], seconds: F64 = 60.0) -> Exposure {
  var town = Exposure.new(Scale { mass: grams_per_parcel, parcels: 1000, cell_size: 1 }, [100])
  for (landed, airborne) in runs {
    var run = Deposit.new(1)
    for _ in 0..landed { run.record(:landed(0, seconds)) }
    for _ in 0..airborne { run.record(:airborne) }
    town.record(Dose.at_cell(run, 0))
  }

  town
}

fn blend_of(first: Exposure, second: Exposure, second_weight: Weight = 1) -> Blend {
  var town = Blend.new([100])
  town.add(first, 1)
  town.add(second, second_weight)
  town
}

test "the mean load is weighted, and the worst load and the arrival aren't" {
  rare = own(8000, [(20, 0), (10, 0)], 179.0)
  town = blend_of(rare, own(1000, [(30, 0), (50, 0)], 600.0), 3)
  expect town.mean_load() == Estimate { value: 60.0, is_uncertain: false }
  expect town.worst_load() == Estimate { value: 160.0, is_uncertain: false }
  expect town.earliest_arrival() == Estimate { value: 2.0, is_uncertain: false }
}

test "a load of 0, or any arrival, is firm only if every eruption's own is" {
  // Four parcels of 250 g are just 1 kg/m2.
  (grams, is_uncertain) = each((250, false), (251, true))
  missed = own(grams, [(0, 0)])
  spared = blend_of(missed, own(1, [(0, 0)]), 1000)
  expect spared.mean_load() == Estimate { value: 0.0, is_uncertain }
  expect spared.worst_load() == Estimate { value: 0.0, is_uncertain }
  expect spared.earliest_arrival() == Estimate { value: none, is_uncertain }
  expect blend_of(missed, own(1, [(500, 0)]), 1000).earliest_arrival()
    == Estimate { value: 1.0, is_uncertain }
}

test "a load is firm if ten more of an uncertain eruption's own parcels would just double it" {
  (grams, is_mean_uncertain, is_worst_uncertain) =
    each((20_000, false, false), (20_001, false, true), (40_000, false, true), (40_001, true, true))

  town = blend_of(own(1000, [(100, 0)]), own(grams, [(0, 0)]), 0.25)
  expect town.mean_load() == Estimate { value: 80.0, is_uncertain: is_mean_uncertain }
  expect town.worst_load() == Estimate { value: 100.0, is_uncertain: is_worst_uncertain }
}

test "a firm eruption's airborne parcels count, but it gets no ten more" {
  (airborne, is_uncertain) = each((11, false), (12, true))
  town = blend_of(own(1000, [(20, airborne)]), own(1000, [(1, 0)]))
  expect town.mean_load() == Estimate { value: 10.5, is_uncertain }
}

test "the ten more parcels go to the run that's worst once its airborne ones have landed" {
  (airborne, is_uncertain) = each((30, false), (31, true))
  town = blend_of(own(1000, [(20, 0), (0, 0)]), own(1000, [(5, 0), (0, airborne)]))
  expect town.worst_load() == Estimate { value: 20.0, is_uncertain }
}

test "the few parcels of several eruptions don't add up to a firm load" {
  town = blend_of(own(1000, [(9, 0)]), own(1000, [(9, 0)]))
  expect town.mean_load().is_uncertain and town.worst_load().is_uncertain
}
