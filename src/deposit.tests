import ./eruption { Eruption, Grain }
import ./samples

test "each cell keeps its count and its earliest landing" {
  var deposit = Deposit.new(3)
  fates: List<Fate> = [:landed(2, 50.0), :airborne, :landed(2, 20.0), :off_map, :landed(2, 70.0)]
  for fate in fates { deposit.record(fate) }
  expect deposit == Deposit {
    released: 5,
    landed: [0, 0, 3],
    airborne: 1,
    off_map: 1,
    first_landing: [none, none, 20.0],
  }
}

// In an hour of this wind the stones land, and the dust either leaves the map or stays over it.
fn drop_mixture(parcels: Size, seed: u64, batch_size: Size) -> Deposit {
  stones = Grain { diameter_mm: 8.0, density_kg_m3: 1000.0, percent: 50.0 }
  source = Eruption { ..samples.blast(), grains: [stones, Grain { ..stones, diameter_mm: 0.01 }] }
  land = samples.plain()
  sky = Sky.new(source, land, land.grid, samples.profiles("a,0,0,270\na,5000,20,270")[0], 1.0)
  drop_parcels(sky, parcels, seed, batch_size)
}

test "a run's parcels meet all three fates, and add up" {
  deposit = drop_mixture(2000, 1, 300)
  expect 900 < deposit.landed.sum() < 1100
  expect deposit.airborne > 200 and deposit.off_map > 200
  expect deposit.landed.sum() + deposit.airborne + deposit.off_map == 2000
}

test "a deposit depends on the seed, and not on the batches" {
  expect drop_mixture(500, 1, each(1, 7, 499, 501)) == drop_mixture(500, 1, 500)
  expect drop_mixture(500, 2, 500) != drop_mixture(500, 1, 500)
}
