// The marks and warnings that say how far a figure can be trusted.
import server/scenarios { read_file, run_command }
import ../main { with_tool }
import ./inputs { Ground, Source, level_ground, write_eruption, write_terrain, write_winds }
import ./scenes { files, puff, write_puff, write_spot }

// The same blast in the middle of a plateau that's 600 km across.
fn write_wide_puff() {
  write_puff("Dale,306500,301000")
  write_eruption(Source { ..puff, vent: (301_300, 301_000) })
  write_terrain(Ground { ..level_ground(6, 6, 800), cell_size: 100_000 })
}

test "a wide terrain's usual cells don't hide the plume" with scenarios {
  with_tool(() => {
    write_wide_puff()
    expect run_command("{files} --out o").stdout.lines() == [
      "1 run of 100,000 parcels, on 1 of 1 date, with seed 1 and cells of 2000 m.",
      "100,000 released = 100,000 landed + 0 airborne + 0 off the map.",
      "",
      "Chance of a load over  1 kg/m2  10 kg/m2  100 kg/m2  Earliest ash",
      "Dale                   100.0%   100.0%    clear      7 min",
      "",
      "- Clear means that no run was over the load. Weather unlike the 1 date tried still could.",
    ]
  })
}

test "large cells get a warning, and larger ones aren't advised" with scenarios {
  with_tool(() => {
    write_wide_puff()
    options = "--cell 10000 --parcels 100 --threshold 0.05 --threshold 10"
    expect run_command("{files} --out o {options}").stdout.lines()[3..] == [
      "Chance of a load over  0.05 kg/m2  10 kg/m2  Earliest ash",
      "Dale                   100.0%      clear     1 min",
      "",
      "- Clear means that no run was over the load. Weather unlike the 1 date tried still could.",
      "- Cells of 10000 m can hide a narrow plume, so a place may get more than is shown.",
      "- Nowhere can be clear of 0.05 kg/m2 without --parcels 160.",
    ]
  })
}

// Returns what a saved grid has for one kilometer along the middle of the strip.
fn strip_cell(stem: Str, kilometer: Size) -> Text {
  grid = read_file("o/{stem}.asc") else panic("no {stem}")
  grid.lines()[7].words().list()[kilometer]
}

test "a town isn't told that no ash comes, when there are too few parcels to tell" with scenarios {
  with_tool(() => {
    write_puff("Mill,4500,1500")
    options = "--cell 1000 --parcels 20 --threshold 100"
    expect run_command("{files} --out o {options}").stdout.lines()[3..] == [
      "Chance of a load over  100 kg/m2  Earliest ash",
      "Mill                   clear      uncertain",
      "",
      "- Clear means that no run was over the load. Weather unlike the 1 date tried still could.",
    ]

    expect (read_file("o/places.csv") else "").lines()[1..] == [
      "town,Mill,mean_load_kg_m2,0,uncertain",
      "town,Mill,worst_load_kg_m2,0,uncertain",
      "town,Mill,earliest_arrival_minutes,,uncertain",
    ]

    for stem in ["mean_load_kg_m2", "worst_load_kg_m2", "earliest_arrival_minutes"] {
      expect strip_cell(stem, 4) == "-9999" and strip_cell("{stem}.uncertain", 4) == "1"
      expect read_file("o/{stem}.svg")?.contains("M0 50H800V100H0ZM0 100H800V150H0Z' fill='url(#h")
        == true
    }

    expect read_file("o/chance_over_1_kg_m2.asc") is none
  })
}

test "a load isn't firm while most of the ash is still falling" with scenarios {
  with_tool(() => {
    write_puff("Dale,6500,1500")
    write_eruption(Source { ..puff, hours: 0.15 })
    expect run_command("{files} --out o --cell 1000 --hours 0").stdout.lines()[1..] == [
      "100,000 released = 19,795 landed + 80,205 airborne + 0 off the map.",
      "",
      "Chance of a load over  1 kg/m2  10 kg/m2               100 kg/m2              Earliest ash",
      "Dale                   100.0%   uncertain, 0.0-100.0%  uncertain, 0.0-100.0%  7 min",
      "",
      "- Clear means that no run was over the load. Weather unlike the 1 date tried still could.",
      "- Uncertain means that too few parcels landed to tell. More --parcels will help.",
      "- 1 run ended with ash in the air, which adds doubt. More --hours will let it land.",
    ]

    expect (read_file("o/places.csv") else "").lines()[1..] == [
      "town,Dale,mean_load_kg_m2,1.46,uncertain",
      "town,Dale,worst_load_kg_m2,1.46,uncertain",
      "town,Dale,earliest_arrival_minutes,7,firm",
    ]

    for stem in ["mean_load_kg_m2", "worst_load_kg_m2"] {
      expect strip_cell(stem, 6) == "1.46" and strip_cell("{stem}.uncertain", 6) == "1"
    }

    expect strip_cell("earliest_arrival_minutes.uncertain", 6) == "0"
  })
}

test "the summary shows how high a firm chance's range goes, if that's far" with scenarios {
  with_tool(() => {
    write_puff("Dale,6500,1500\nBrow,8500,1500")
    winds = List.filled_by(20, at => "d{at + 1},5000,{[10, 12, 12].get(at) else 2},270")
    write_winds(winds.join("\n"))
    options = "--cell 1000 --parcels 1000 --threshold 25"
    expect run_command("{files} --out o {options}").stdout.lines()[3..] == [
      "Chance of a load over  25 kg/m2           Earliest ash",
      "Dale                   5.0%, up to 15.0%  6 min",
      "Brow                   15.0%              9 min",
      "",
      "- Clear means that no run was over the load. Weather unlike the 20 dates tried still could.",
    ]

    expect read_file("o/odds.csv")?.lines().get(1) == "town,Dale,25,exposed,5.0,5.0,15.0"
  })
}

test "the grid of arrivals has a marked 0 where a few parcels came at once" with scenarios {
  with_tool(() => {
    write_spot(140, "Side,530000.2,5500")
    expect run_command("{files} --cell 1000 --parcels 5 --out o").exit_code == 0

    // These are the vent's cell, and the one to its west.
    for (ending, cells) in [("asc", "-9999 0"), ("uncertain.asc", "1 1")] {
      grid = read_file("o/earliest_arrival_minutes.{ending}") else ""
      expect grid.lines()[10].words().list()[129..131].join(" ") == cells
    }
  })
}
