import ./grid { Grid }
import ./loads { CellSize, ParcelCount, Scale }
import ./odds { Odds }
import ./samples

test "the summary has the counts, the chances and the caveats" {
  expect text(samples.plan(1000), samples.results()) == """
    4 runs of 1,000 parcels, on 4 of 4 dates, with seed 1 and cells of 10000 m.
    4,000 released = 1,808 landed + 0 airborne + 2,192 off the map.

    Chance of a load over  1 kg/m2                 200 kg/m2  Earliest ash
    Eastby                 75.0%                   clear      15 min
    Westby                 uncertain, 0.0-25.0%    clear      uncertain, 1 h 6 min
    Northby                clear                   clear      none
    Crossing (road)        uncertain, 75.0-100.0%  clear      15 min

    - Clear means that no run was over the load. Weather unlike the 4 dates tried still could.
    - Cells of 10000 m can hide a narrow plume, so a place may get more than is shown.
    - Uncertain means that too few parcels landed to tell. More --parcels will help.
    - On 4 dates the winds stop below the plume's top. The highest is used above that.

    """
}

test "a study that's too small or too short says what it needs" {
  plan = Plan { ..samples.plan(100), hours: 0.01, profiles: samples.profiles("a,5000,12,270") }
  found = study.carry_out(plan, samples.source())
  expect caveats(plan, found)[3..] == [
    "Nowhere can be clear of 1 kg/m2 without --parcels 400.",
    "4 runs ended with ash in the air, which adds doubt. More --hours will let it land.",
  ]

  expect chances(plan, found).lines()[3].words().list()
    == ["Northby", "uncertain,", "0.0-100.0%", "clear", "uncertain"]
}

test "a study with no towns or roads has no table" {
  plan = Plan { ..samples.plan(10), places: [] }
  expect text(plan, study.carry_out(plan, samples.source())).lines()[3].starts_with("- Clear means")
}

test "a firm chance is shown without a narrow range, and one airborne parcel is reported" {
  expect text(samples.lopsided_plan(), samples.lopsided_results()).lines()[..6] == [
    "21 runs of 1,000 parcels, on 4 of 4 dates, with seed 1 and cells of 10000 m.",
    "21,000 released = 1,300 landed + 1 airborne + 19,699 off the map.",
    "",
    "Chance of a load over  5 kg/m2               20 kg/m2  Earliest ash",
    "Upton                  19.0%                 14.3%     59 min",
    "Downham                uncertain, 4.8-23.8%  clear     1 h 0 min",
  ]

  expect caveats(samples.lopsided_plan(), samples.lopsided_results())
    .has("1 run ended with ash in the air, which adds doubt. More --hours will let it land.")
}

type Few = Int where 0 <= it <= 6

test "a chance is shown alone only if it could at most be double" (
  surely: Few,
  barely: Few,
  nearly: Few,
) {
  // Each parcel is 1 kg/m2, so 55 and 45 leave a run unsettled. Each of the 100 runs is 1%.
  var found = Odds.new(Scale { mass: 1000, parcels: 1000, cell_size: 1 }, [50])
  (over, maybe) = (surely + barely, surely + barely + nearly)
  for (count, runs) in [(200, surely), (55, barely), (45, nearly), (0, 100 - maybe)] {
    for _ in 0..runs { found.record(count, 0) }
  }

  expect chance_text(found.tallies[0]) == match found.tallies[0].status() {
    :clear => "clear"
    :uncertain => "uncertain, {surely}.0-{maybe}.0%"
    :exposed if nearly <= over => "{over}.0%"
    :exposed => "{over}.0%, up to {maybe}.0%"
  }
}

test "more parcels are advised only until there are enough" {
  parcels = each(399, 400)
  notes = caveats(samples.plan(parcels), samples.results())
  expect notes.any(note => note.starts_with("Nowhere can be clear")) == (parcels == 399)
}

fn notes_with_cells(cell_size: CellSize, parcels: ParcelCount) -> List<Text> {
  plan = samples.plan(parcels)
  map = Grid { ..plan.map, cell_size: F64(cell_size) }
  caveats(Plan { ..plan, map, cell_size }, samples.results())
}

test "all cells of over 2,000 m get a warning, and nothing else speaks of cells" (
  drawn: CellSize,
  parcels: ParcelCount,
) {
  size: CellSize = each(drawn, 2000, 2001)
  notes = notes_with_cells(size, parcels)
  warning = "Cells of {size} m can hide a narrow plume, so a place may get more than is shown."
  expect (notes[1] == warning) == (size > 2000)
  expect notes.count(note => note.lower_ascii().contains("cell")) == Int(size > 2000)
}

test "the plume's top is measured from the vent's height, to see if the winds reach it" {
  profiles = samples.profiles("a,5999,12,270\nb,6000,12,270")
  plan = Plan { ..samples.plan(1000), terrain: samples.ground(_ => 1000), profiles }
  expect caveats(plan, samples.results()).last()?.starts_with("On 1 date the winds stop") == true
}

test "a weighted summary has a line for each eruption, and goes by the combined figures" {
  expect text(samples.plan(1000), samples.weighted_results()) == """
    2 eruptions, each with 4 runs of 1,000 parcels, on 4 of 4 dates, with seed 1 and cells of 10000 m.
    rare (25.0%): 4,000 released = 1,808 landed + 0 airborne + 2,192 off the map.
    Usual (75.0%): 4,000 released = 0 landed + 0 airborne + 4,000 off the map.

    Chance of a load over  1 kg/m2              200 kg/m2  Earliest ash
    Eastby                 18.8%                clear      15 min
    Westby                 uncertain, 0.0-6.3%  clear      uncertain, 1 h 6 min
    Northby                clear                clear      none
    Crossing (road)        18.8%                clear      15 min

    - Clear means that no run was over the load. Weather unlike the 4 dates tried still could.
    - Cells of 10000 m can hide a narrow plume, so a place may get more than is shown.
    - Uncertain means that too few parcels landed to tell. More --parcels will help.
    - On 4 dates the winds stop below the plume's top. The highest is used above that.
    - The chances are weighted, and assume that one of these eruptions happens.

    """
}

test "the notes go by the heaviest eruption, and by the highest top rather than the tallest plume" {
  // The first is the heavier and the taller, but the second's vent is on a mountain.
  plan = Plan {
    ..samples.plan(1000),
    terrain: samples.ground(east => if east < 20 { 0 } else { 2000 }),
    profiles: samples.profiles("a,6500,12,270\nb,7000,12,270"),
  }

  var found = samples.weighted_results()
  found.series[0].eruption.mass_kg *= 3.0
  found.series[0].eruption.plume_height_m = 6000.0
  if each(false, true) { found.series.reverse() }
  expect caveats(plan, found)[3..5] == [
    "Nowhere can be clear of 1 kg/m2 without --parcels 1200.",
    "On 1 date the winds stop below the plume's top. The highest is used above that.",
  ]
}
