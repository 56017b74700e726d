import ./samples

fn outcomes(found: Study, threshold: Size) -> List<Text> {
  found.places.map(place => {
    tally = place.odds.tallies[threshold]
    "{tally.chance()} {tally.status().name}"
  })
}

test "a town's chance is how often the wind blows its way, and a road's is for any part of it" {
  found = carry_out(Plan { ..samples.plan(1000), seed: each(1, 2, -3) })
  expect outcomes(found, 0) == ["75.0 exposed", "25.0 exposed", "0.0 clear", "100.0 exposed"]

  // All of the ash in one cell would be 100 kg/m2.
  expect outcomes(found, 1).all(outcome => outcome == "0.0 clear")
}

test "with too few parcels, a town that got none is uncertain" {
  expect outcomes(carry_out(samples.plan(100)), 0)[2] == "0.0 uncertain"
}

test "a run that's cut short clears no town" {
  found = carry_out(Plan { ..samples.plan(1000), hours: 0.01 })
  expect outcomes(found, 0)[..3].all(outcome => outcome == "0.0 uncertain")
}

test "the loads on the map add up to the erupted mass, when it all lands there" {
  found = carry_out(samples.plan(1000))
  expect found.runs.all(run => run.landed == 1000)
  mass = found.cells.sum(cell => (cell.mean_load().value else 0.0) * 1e8)
  expect mass.is_near(1e10, 1.0)
}

test "a town has the results of the cell that it's in" {
  plan = samples.plan(200)
  found = carry_out(plan)
  expect found.places[0] == found.cells[plan.places[0].cells[0]]
}

test "ash can't arrive sooner than the wind could bring it" {
  // Eastby's cell begins 10 km from the vent. At 12 m/s that's 14 minutes, less the plume's width.
  minutes = carry_out(samples.plan(1000)).places[0].earliest_arrival().value else panic("no ash")
  expect 11.0 <= minutes <= 14.0
}

test "a seed repeats a study, and two runs of one date differ" {
  plan = Plan { ..samples.plan(200), profiles: samples.profiles("a,0,30,270") }
  expect carry_out(plan) == carry_out(plan)
  expect carry_out(plan) != carry_out(Plan { ..plan, seed: 2 })
  expect Set.of(carry_out(plan).runs.map(run => run.landed)).size > 1
}

test "a map covers the terrain in whole cells" {
  land = Grid { west: 5.0, south: 7.0, cell_size: 30.0, columns: 4001, rows: 1000 }
  expect usual_cell_size(land) == 2000
  expect usual_cell_size(samples.plain().grid) == 1000
  expect map_over(land, 2000) == Grid { ..land, cell_size: 2000.0, columns: 61, rows: 15 }
  expect map_over(land, 2) fails BadInput {
    reason: "cells of 2 m make a map of over 4000000 cells",
  }
}
