// Each parcel adds 0.25 kg/m2 to a cell.
const quarter = Scale { mass: 1_000_000_000, parcels: 1000, cell_size: 2000 }

expect quarter.load(6) == 1.5

test "a load that only equals a threshold isn't over it" {
  expect quarter.limit(1) == 4
  expect quarter.limit(0.999) == 3
  expect quarter.limit(0.001) == 0
}

test "the largest and smallest scales don't overflow" {
  expect Scale { mass: 1, parcels: 1_000_000_000, cell_size: 1_000_000 }.limit(1_000_000) > 1 << 62
  heaviest = Scale { mass: 100_000_000_000_000_000, parcels: 1, cell_size: 1 }
  expect heaviest.limit(0.001) == 0 and heaviest.parcels_to_clear(0.001) > 1 << 62
}

test "the advised number of parcels is the least that can clear an empty cell" {
  threshold: Threshold = each(0.007, 0.3, 1, 50)
  needed = Int(quarter.parcels_to_clear(threshold))
  expect Scale { ..quarter, parcels: needed }.limit(threshold) >= most_plausible(0)
  expect Scale { ..quarter, parcels: needed - 1 }.limit(threshold) < most_plausible(0)
}

// The chance that a Poisson count with this mean is `count` or less.
fn poisson_at_most(count: Int, mean: F64) -> F64 {
  List.filled_by(count + 1, k => (F64(k) * mean.ln() - mean - F64(k + 1).ln_gamma()).exp()).sum()
}

test "the plausible range covers the exact 95% interval, and is little wider" {
  for count in 0..300 {
    expect poisson_at_most(count, F64(most_plausible(count))) <= 0.025
    expect poisson_at_most(count, F64(most_plausible(count) - 2)) > 0.025
    fewest = fewest_plausible(count)
    if fewest > 0 {
      expect 1.0 - poisson_at_most(count - 1, F64(fewest)) <= 0.025
    }

    if count > 0 {
      expect 1.0 - poisson_at_most(count - 1, F64(fewest + 3)) > 0.025
    }
  }
}
