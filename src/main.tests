// These tests run the real main on a simulated machine.
import server/scenarios { CommandResult, check_all_or_nothing, read_file, run_command, write_file }

const eruption_json = """
  \{
    "vent_x_m": 15000, "vent_y_m": 5000, "mass_kg": 1e9, "plume_height_m": 3000, "duration_hours": 1,
    "grains": [\{"diameter_mm": 0.5, "density_kg_m3": 2000, "percent": 100}]
  }
  """

const terrain_asc = "ncols 4\nnrows 1\nxllcorner 0\nyllcorner 0\ncellsize 10000\n0 500 0 0\n"
const winds_header = "date,height_m,speed_m_s,from_degrees\n"
const winds_csv = "{winds_header}west,9000,12,270\neast,9000,12,90\n"

const files = "--eruption e.json --terrain t.asc --winds w.csv --towns towns.csv"
const small = "{files} --cell 10000 --parcels 200"

fn with_tool(scene: fn()) {
  scenarios.run(
    main,
    autostart: false,
    files: [
      ("e.json", eruption_json),
      ("t.asc", terrain_asc),
      ("w.csv", winds_csv),
      ("towns.csv", "name,x_m,y_m\nEastby,25000,5000\n"),
      ("roads.csv", "name,x_m,y_m\nCoast,5000,5000\nCoast,35000,5000\n"),
    ],
    scene,
  )
}

test "a study saves its tables and maps, and prints its summary" with scenarios {
  with_tool(() => {
    result = run_command("{small} --roads roads.csv --out o")
    expect result == CommandResult { stdout: read_file("o/summary.txt") else "no summary" }
    expect result.stdout.starts_with("2 runs of 200 parcels, on 2 of 2 dates")
    expect read_file("o/odds.csv")?.lines().filter(line => line.contains(",1,"))
      == ["town,Eastby,1,exposed,50.0,50.0,50.0", "road,Coast,1,exposed,100.0,100.0,100.0"]
    expect read_file("o/runs.csv")?.lines().size == 3
    expect read_file("o/places.csv")?.lines().size == 7
    expect read_file("o/places.csv")?.starts_with("kind,name,measure,value,status\n") == true
    expect read_file("o/chance_over_1_kg_m2.asc")?.lines().last() == "50.0 100.0 50.0 50.0"
    expect read_file("o/chance_over_100_kg_m2.uncertain.asc")?.lines().last() == "0 0 0 0"
    expect read_file("o/earliest_arrival_minutes.svg")?.contains(">Eastby</text>") == true
  })
}

// Runs a study into a folder, and returns the rows of its runs.csv without the header.
fn run_rows(options: Str, out: Str = "o") -> List<Text> {
  expect run_command("{options} --out {out}").exit_code == 0
  (read_file("{out}/runs.csv") else "").lines()[1..].map(row => "{row}")
}

test "--seed chooses the dates and the turbulence, and is 1 if it's left out" with scenarios {
  with_tool(() => {
    expect run_rows("{small} --seed 1", "first") == run_rows(small, "usual")

    // With one date, only the parcels' own random numbers are left to differ.
    write_file("w.csv", "{winds_header}west,9000,30,270\n")
    expect run_rows("{small} --seed 1", "one") != run_rows("{small} --seed -7", "other")
    expect read_file("other/summary.txt")?.contains("with seed -7 ") == true

    // With no wind, every parcel lands, so only the dates are left to differ.
    write_file("w.csv", calm_dates(20))
    expect run_rows("{small} --runs 3", "calm") != run_rows("{small} --runs 3 --seed 2", "calm2")
  })
}

fn calm_dates(count: Size) -> Text {
  "{winds_header}{List.filled_by(count, day => "{day},9000,0,0\n").join("")}"
}

test "--runs sets the number of runs, even to more or fewer than the dates" with scenarios {
  (runs, overview) = each(
    (1, "1 run of 200 parcels, on 1 of 2 dates"),
    (5, "5 runs of 200 parcels, on 2 of 2 dates"),
  )

  with_tool(() => {
    expect run_rows("{small} --runs {runs}").size == runs
    expect read_file("o/summary.txt")?.starts_with(overview) == true
  })
}

test "--hours counts from the end of the eruption" with scenarios {
  with_tool(() => {
    // The eruption lasts an hour, and its ash takes about a quarter of an hour to fall.
    write_file("w.csv", calm_dates(1))
    expect run_rows("{small} --hours 0.5", "long") == ["1,0,200,200,0,0"]

    airborne = run_rows("{small} --hours 0", "short")[0].split(',').get(4)?.to_int() else -1
    expect 25 <= airborne <= 75
  })
}

test "--hours is 48 if it's left out" with scenarios {
  with_tool(() => {
    // Some of this dust lands in each hour around the 48th.
    write_file("e.json", eruption_json.replace("0.5,", "0.025,"))
    write_file("t.asc", "ncols 1\nnrows 1\nxllcenter 0\nyllcenter 0\ncellsize 1000000\n0\n")
    write_file("w.csv", calm_dates(1))
    dust = "{files} --cell 1000000 --parcels 500"
    usual = run_rows(dust)
    for hours in [47, 48, 49] {
      expect (run_rows("{dust} --hours {hours}", "o{hours}") == usual) == (hours == 48)
    }
  })
}

test "each row of runs.csv has the date whose wind that run met" with scenarios {
  with_tool(() => {
    // In whatever order these are dealt, two rounds of them aren't in sorted order.
    write_file("w.csv", "{winds_header}calm,9000,0,0\ngale,9000,100,0\n")
    rows = run_rows("{small} --runs 4").map(row => row.split(',').list())
    expect rows.map(row => row[0]) == ["1", "2", "3", "4"]
    expect rows.count(row => row[1] == "calm") == 2
    for row in rows {
      expect if row[1] == "calm" { row[3] == "200" } else { (row[5].to_int() else 0) > 190 }
    }
  })
}

// These cells make a map of 60 by 30 km, from a terrain of 40 by 10 km.
const overhanging = "{files} --cell 30000 --parcels 200"

test "ash that lands past the terrain's edge, but within the map's, is on the map" with scenarios {
  with_tool(() => {
    // This wind carries most of the ash 5 to 20 km north, and the terrain ends after 5.
    write_file("w.csv", "{winds_header}south,9000,15,180\n")
    expect run_rows(overhanging) == ["1,south,200,200,0,0"]
  })
}

test "places may be anywhere on the map, but the vent has to be on the terrain" with scenarios {
  with_tool(() => {
    write_file("towns.csv", "name,x_m,y_m\nOuter,59999,29999\n")
    write_file("roads.csv", "name,x_m,y_m\nSpur,5000,5000\nSpur,5000,29999\n")
    expect run_command("{overhanging} --roads roads.csv --out o").exit_code == 0

    write_file("towns.csv", "name,x_m,y_m\nOuter,60000,29999\n")
    expect run_command("{overhanging} --out p").stderr.contains("Outer is off the map")

    write_file("e.json", eruption_json.replace("15000", "45000"))
    expect run_command("{overhanging} --out p").stderr.contains("the vent is outside the terrain")
  })
}

test "a town isn't clear while ash beyond the map's edge is on its way back" with scenarios {
  with_tool(() => {
    // The upper wind takes the ash off the map's west edge, and the lower one returns it.
    blast = eruption_json.replace(`"duration_hours": 1`, `"duration_hours": 0, "suzuki": 30`)
    write_file("e.json", blast)
    write_file("w.csv", "{winds_header}a,1500,60,270\na,1600,60,90\n")
    write_file("towns.csv", "name,x_m,y_m\nHome,15000,5000\n")
    for (hours, status) in [("48", "exposed"), ("0.1", "uncertain")] {
      _ = run_command("{small} --hours {hours} --out o{hours}")
      expect read_file("o{hours}/odds.csv")?.contains("town,Home,1,{status},") == true
    }
  })
}

test "a town isn't clear while turbulence may bring ash back from beyond the edge" with scenarios {
  with_tool(() => {
    // The low wind takes the ash off the map's east edge, and some mixes up into one that returns
    // it.
    write_file(
      "e.json",
      """
        \{"vent_x_m": 39900, "vent_y_m": 5000, "mass_kg": 1e11, "plume_height_m": 1000, "suzuki": 100,
        "duration_hours": 0, "horizontal_diffusion_m2_s": 100, "vertical_diffusion_m2_s": 200,
        "grains": [\{"diameter_mm": 0.08, "density_kg_m3": 2000, "percent": 100}]}
        """,
    )
    write_file("w.csv", "{winds_header}a,1800,6,270\na,1900,30,90\n")
    write_file("towns.csv", "name,x_m,y_m\nHome,35000,5000\n")
    options = "{files} --cell 10000 --parcels 6000 --threshold 5"
    for (hours, status) in [("48", "exposed"), ("0.05", "uncertain")] {
      expect run_command("{options} --hours {hours} --out o{hours}").exit_code == 0
      expect read_file("o{hours}/odds.csv")?.contains("town,Home,5,{status},") == true
    }
  })
}

test "a hole in the terrain, at the vent or at a town, doesn't clear the town" with scenarios {
  header = "ncols 5\nnrows 3\nxllcorner 0\nyllcorner -10000\ncellsize 10000\nNODATA_value -9999\n"
  plateau = "3000 3000 3000 3000 3000\n"
  holed = each("3000 -9999 3000 3000 3000\n", "3000 3000 3000 -9999 3000\n")
  with_tool(() => {
    write_file("t.asc", "{header}{plateau}{holed}{plateau}")
    write_file("w.csv", "{winds_header}west,9000,24,270\n")
    write_file("towns.csv", "name,x_m,y_m\nHighby,35000,5000\n")
    expect run_command("{small} --out o").exit_code == 0
    expect read_file("o/odds.csv")?.lines().get(1) == "town,Highby,1,exposed,100.0,100.0,100.0"
  })
}

// A small blast of fine sand with no turbulence, from 1,300 m along a strip of 16 by 3 km.
const puff_json = """
  \{
    "vent_x_m": 1300, "vent_y_m": 1500, "mass_kg": 2e8, "plume_height_m": 1000, "duration_hours": 0,
    "horizontal_diffusion_m2_s": 0, "vertical_diffusion_m2_s": 0,
    "grains": [\{"diameter_mm": 0.25, "density_kg_m3": 1900, "percent": 100}]
  }
  """

// Writes the files for that blast in a west wind. The strip's ground is at 800 m, except for some
// of its kilometers.
fn write_puff(towns: Str, kilometers: [Size] = [], elevation: Int = 800) {
  row = List.filled_by(16, at => "{if kilometers.has(at) { elevation } else { 800 }} ").join("")
  header = "ncols 16\nnrows 3\nxllcorner 0\nyllcorner 0\ncellsize 1000\nNODATA_value -9999\n"
  write_file("e.json", puff_json)
  write_file("t.asc", "{header}{"{row}\n".repeat(3)}")
  write_file("w.csv", "{winds_header}a,5000,10,270\n")
  write_file("towns.csv", "name,x_m,y_m\n{towns}\n")
}

test "a town in a valley gets ash, and the far rim doesn't get its share" with scenarios {
  with_tool(() => {
    write_puff("Upton,500,1500\nDale,6500,1500\nBrow,8500,1500", [5, 6, 7], 0)
    expect run_command("{files} --out o --cell 1000") == CommandResult {
      stdout: """
        1 run of 100,000 parcels, on 1 of 1 date, with seed 1 and cells of 1000 m.
        100,000 released = 100,000 landed + 0 airborne + 0 off the map.

        Chance of a load over  1 kg/m2  10 kg/m2  100 kg/m2  Earliest ash
        Upton                  clear    clear     clear      none
        Dale                   100.0%   100.0%    clear      7 min
        Brow                   100.0%   100.0%    clear      10 min

        - Clear means that no run was over the load. Weather unlike the 1 date tried still could.

        """,
    }
  })
}

test "a town behind a ridge gets ash" with scenarios {
  with_tool(() => {
    write_puff("Crest,3500,1500\nLee,4500,1500", [3], 1300)
    expect run_command("{files} --out o --cell 1000").stdout.lines()[1..6] == [
      "100,000 released = 100,000 landed + 0 airborne + 0 off the map.",
      "",
      "Chance of a load over  1 kg/m2  10 kg/m2  100 kg/m2  Earliest ash",
      "Crest                  100.0%   100.0%    clear      2 min",
      "Lee                    100.0%   100.0%    clear      4 min",
    ]
  })
}

test "a town gets ash at the foot of high ground that was clipped off" with scenarios {
  with_tool(() => {
    write_puff("Dale,6500,1500", List.filled_by(11, at => at + 5), -9999)
    expect run_command("{files} --out o --cell 1000").stdout.lines()[1..5] == [
      "100,000 released = 100,000 landed + 0 airborne + 0 off the map.",
      "",
      "Chance of a load over  1 kg/m2  10 kg/m2  100 kg/m2  Earliest ash",
      "Dale                   100.0%   100.0%    clear      7 min",
    ]
  })
}

// The same blast in the middle of a plateau that's 600 km across.
fn write_wide_puff() {
  write_puff("Dale,306500,301000")
  write_file("e.json", puff_json.replace("1300", "301300").replace("1500", "301000"))
  header = "ncols 6\nnrows 6\nxllcorner 0\nyllcorner 0\ncellsize 100000\nNODATA_value -9999\n"
  write_file("t.asc", "{header}{"800 800 800 800 800 800\n".repeat(6)}")
}

test "a wide terrain's usual cells don't hide the plume" with scenarios {
  with_tool(() => {
    write_wide_puff()
    expect run_command("{files} --out o").stdout.lines() == [
      "1 run of 100,000 parcels, on 1 of 1 date, with seed 1 and cells of 2000 m.",
      "100,000 released = 100,000 landed + 0 airborne + 0 off the map.",
      "",
      "Chance of a load over  1 kg/m2  10 kg/m2  100 kg/m2  Earliest ash",
      "Dale                   100.0%   100.0%    clear      7 min",
      "",
      "- Clear means that no run was over the load. Weather unlike the 1 date tried still could.",
    ]
  })
}

test "large cells get a warning, and larger ones aren't advised" with scenarios {
  with_tool(() => {
    write_wide_puff()
    options = "--cell 10000 --parcels 100 --threshold 0.05 --threshold 10"
    expect run_command("{files} --out o {options}").stdout.lines()[3..] == [
      "Chance of a load over  0.05 kg/m2  10 kg/m2  Earliest ash",
      "Dale                   100.0%      clear     1 min",
      "",
      "- Clear means that no run was over the load. Weather unlike the 1 date tried still could.",
      "- Cells of 10000 m can hide a narrow plume, so a place may get more than is shown.",
      "- Nowhere can be clear of 0.05 kg/m2 without --parcels 160.",
    ]
  })
}

// Returns what a saved grid has for one kilometer along the middle of the strip.
fn strip_cell(stem: Str, kilometer: Size) -> Text {
  grid = read_file("o/{stem}.asc") else panic("no {stem}")
  grid.lines()[7].words().list()[kilometer]
}

test "a town isn't told that no ash comes, when there are too few parcels to tell" with scenarios {
  with_tool(() => {
    write_puff("Mill,4500,1500")
    options = "--cell 1000 --parcels 20 --threshold 100"
    expect run_command("{files} --out o {options}").stdout.lines()[3..] == [
      "Chance of a load over  100 kg/m2  Earliest ash",
      "Mill                   clear      uncertain",
      "",
      "- Clear means that no run was over the load. Weather unlike the 1 date tried still could.",
    ]

    expect (read_file("o/places.csv") else "").lines()[1..] == [
      "town,Mill,mean_load_kg_m2,0,uncertain",
      "town,Mill,worst_load_kg_m2,0,uncertain",
      "town,Mill,earliest_arrival_minutes,,uncertain",
    ]

    for stem in ["mean_load_kg_m2", "worst_load_kg_m2", "earliest_arrival_minutes"] {
      expect strip_cell(stem, 4) == "-9999" and strip_cell("{stem}.uncertain", 4) == "1"
      expect read_file("o/{stem}.svg")?.contains("M0 50H800V100H0ZM0 100H800V150H0Z' fill='url(#h")
        == true
    }

    expect read_file("o/chance_over_1_kg_m2.asc") is none
  })
}

test "a load isn't firm while most of the ash is still falling" with scenarios {
  with_tool(() => {
    write_puff("Dale,6500,1500")
    write_file("e.json", puff_json.replace(`"duration_hours": 0`, `"duration_hours": 0.15`))
    expect run_command("{files} --out o --cell 1000 --hours 0").stdout.lines()[1..] == [
      "100,000 released = 19,795 landed + 80,205 airborne + 0 off the map.",
      "",
      "Chance of a load over  1 kg/m2  10 kg/m2               100 kg/m2              Earliest ash",
      "Dale                   100.0%   uncertain, 0.0-100.0%  uncertain, 0.0-100.0%  7 min",
      "",
      "- Clear means that no run was over the load. Weather unlike the 1 date tried still could.",
      "- Uncertain means that too few parcels landed to tell. More --parcels will help.",
      "- 1 run ended with ash in the air, which adds doubt. More --hours will let it land.",
    ]

    expect (read_file("o/places.csv") else "").lines()[1..] == [
      "town,Dale,mean_load_kg_m2,1.46,uncertain",
      "town,Dale,worst_load_kg_m2,1.46,uncertain",
      "town,Dale,earliest_arrival_minutes,7,firm",
    ]

    for stem in ["mean_load_kg_m2", "worst_load_kg_m2"] {
      expect strip_cell(stem, 6) == "1.46" and strip_cell("{stem}.uncertain", 6) == "1"
    }

    expect strip_cell("earliest_arrival_minutes.uncertain", 6) == "0"
  })
}

test "the summary shows how high a firm chance's range goes, if that's far" with scenarios {
  with_tool(() => {
    write_puff("Dale,6500,1500\nBrow,8500,1500")
    winds = List.filled_by(20, at => "d{at + 1},5000,{[10, 12, 12].get(at) else 2},270\n")
    write_file("w.csv", "{winds_header}{winds.join("")}")
    options = "--cell 1000 --parcels 1000 --threshold 25"
    expect run_command("{files} --out o {options}").stdout.lines()[3..] == [
      "Chance of a load over  25 kg/m2           Earliest ash",
      "Dale                   5.0%, up to 15.0%  6 min",
      "Brow                   15.0%              9 min",
      "",
      "- Clear means that no run was over the load. Weather unlike the 20 dates tried still could.",
    ]

    expect read_file("o/odds.csv")?.lines().get(1) == "town,Dale,25,exposed,5.0,5.0,15.0"
  })
}

test "thresholds are sorted, and each is used once" with scenarios {
  with_tool(() => {
    _ = run_command("{small} --threshold 20 --threshold 0.5 --threshold 20.0 --out o")
    rows = (read_file("o/odds.csv") else "").lines()[1..]
    expect rows.map(row => row.split(',').get(2) else "") == ["0.5", "20"]
  })
}

test "bad input is refused before anything is saved" with scenarios {
  (name, text, reason) = each(
    ("t.asc", "{terrain_asc}7", "expected 4 elevations, but found 5"),
    ("w.csv", "{winds_csv}a,1,2,400", "from_degrees: must be 0 to 360, on line 4"),
    ("towns.csv", "name,x_m,y_m\nFar,0,-1", "Far is off the map at 0, -1"),
    ("e.json", eruption_json.replace("15000", "40000"), "the vent is outside the terrain"),
  )

  with_tool(() => {
    write_file(name, text)
    expect run_command("{small} --out o")
      == CommandResult { exit_code: 2, stderr: "ashfall: {name}: {reason}\n" }
    expect read_file("o/summary.txt") is none
  })
}

test "a bad option is refused, and named" with scenarios {
  (option, named) = each(
    ("--runs 0", "--runs"),
    ("--parcels 0", "--parcels"),
    ("--threshold 0", "--threshold"),
    ("--threshold 0.0015", "--threshold"),
    ("--hours nan", "--hours"),
    ("--cell 2", "cells of 2 m"),
    ("--roads missing.csv", "missing.csv: no such file"),
  )

  with_tool(() => {
    result = run_command("{files} --out o {option}")
    expect result.exit_code == 2 and result.stdout == "" and result.stderr.contains(named)
  })
}

test "results never replace earlier ones, or an input" with scenarios {
  with_tool(() => {
    expect run_command("{small} --out o").exit_code == 0
    before = read_file("o/summary.txt")
    expect run_command("{small} --seed 2 --out {each("o", "t.asc", ".")}").exit_code == 3
    expect read_file("o/summary.txt") == before and read_file("t.asc") == terrain_asc
  })
}

test "whatever fails, the results are all there or not there at all" with scenarios {
  set_time_limit(120s)
  with_tool(() => check_all_or_nothing("{files} --cell 10000 --parcels 2 --threshold 1 --out o"))
}
