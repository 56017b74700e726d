// Options and inputs that are refused.
import server/scenarios { CommandResult, read_file, run_command, write_file }
import ../main { with_tool }
import ./inputs {
  Source, level_ground, winds_csv, write_eruption, write_roads, write_terrain, write_towns,
  write_winds,
}
import ./scenes {
  coast, coast_winds, coastal, files, large, on_plateau, overhanging, pair, quick,
  run_without_writing, small, spot, study_roads, two_loads, with_coast, with_plateau, write_spot,
}

test "a bad option is refused, and named" with scenarios {
  (option, named) = each(
    ("--runs 0", "--runs"),
    ("--parcels 0", "--parcels"),
    ("--threshold 0", "--threshold"),
    ("--threshold 0.0015", "--threshold"),
    ("--hours nan", "--hours"),
    ("--cell 2", "cells of 2 m"),
    ("--roads missing.csv", "missing.csv: no such file"),
  )

  with_coast(() => {
    result = run_command("{files} --out o {option}")
    expect result.exit_code == 2 and result.stdout == "" and result.stderr.contains(named)
  })
}

test "a map of over 4,000,000 cells is refused, and nothing is written" with scenarios {
  with_plateau(() => {
    options = "--eruption large.json --terrain t.asc --winds w.csv --cell 6 --parcels 100"
    expect run_without_writing("{options} --out o") == CommandResult {
      exit_code: 2,
      stderr: "ashfall: cells of 6 m make a map of over 4000000 cells\n",
    }
  })
}

test "a second file of winds doesn't replace the first" with scenarios {
  with_plateau(() => {
    write_terrain(level_ground(10, 9, 800))
    write_towns("Mill,8500,4500")
    write_winds("jan,5000,10,270\napr,5000,7,270")
    write_winds("jul,5000,5,90", "w2.csv")
    expect run_command("--eruption large.json {two_loads} --winds w2.csv --parcels 4000 --out o")
      == CommandResult { exit_code: 2, stderr: "ashfall: --winds can only be given once\n" }
  })
}

test "every input file that's named is read, or else its option is refused" with scenarios {
  (joiner, is_first) = (each(" ", "="), each(true, false))
  with_coast(() => {
    write_eruption(large)
    usual = "{quick} --roads roads.csv --out o"
    inputs = run_command("--help").stdout.lines().filter(line => line.contains(" PATH "))
    expect inputs.size >= 5
    for line in inputs {
      option = line.words().list()[0]
      extra = "{option}{joiner}missing"
      reason = if line.contains("(can be repeated)") {
        "missing: no such file or folder"
      } else {
        "{option} can only be given once"
      }

      expect run_command(if is_first { "{extra} {usual}" } else { "{usual} {extra}" })
        == CommandResult { exit_code: 2, stderr: "ashfall: {reason}\n" }
      expect read_file("o/summary.txt") is none
    }
  })
}

test "bad input is refused before anything is saved" with scenarios {
  (name, text, reason) = each(
    ("t.asc", "{coast.asc()}7", "expected 4 elevations, but found 5"),
    ("w.csv", winds_csv("{coast_winds}\na,1,2,400"), "from_degrees: must be 0 to 360, on line 4"),
    ("towns.csv", "name,x_m,y_m\nFar,0,-1", "Far is off the map at 0, -1"),
    (
      "e.json",
      Source { ..coastal, vent: (40_000, 5000) }.json(),
      "the vent is outside the terrain",
    ),
  )

  with_coast(() => {
    write_file(name, text)
    expect run_command("{quick} --out o")
      == CommandResult { exit_code: 2, stderr: "ashfall: {name}: {reason}\n" }
    expect read_file("o/summary.txt") is none
  })
}

test "a study has from one to twenty eruptions" with scenarios {
  with_plateau(() => {
    for at in 1..=21 { write_eruption(small.named("{at}", 1000.0), "{at}.json") }

    twenty = List.filled_by(20, at => "--eruption {at + 1}.json").join(" ")
    options = "{on_plateau} --parcels 1 --runs 1 --threshold 1 --out o"
    expect run_command(options)
      == CommandResult { exit_code: 2, stderr: "ashfall: --eruption is needed (see --help)\n" }
    expect run_command("{twenty} --eruption 21.json {options}") == CommandResult {
      exit_code: 2,
      stderr: "ashfall: 21.json: a study can have 20 eruptions at most\n",
    }

    expect run_command("{twenty} {options}").stdout.lines()[20].starts_with("20 (5.0%): 1 released")
  })
}

test "an eruption that can't be weighed is refused, whether it's first or last" with scenarios {
  (source, reason) = each(
    (Source { ..small, weight: none }, "each of several eruptions needs a weight"),
    (Source { ..small, name: none }, "each of several eruptions needs a name"),
    (Source { ..small, weight: 0.0 }, `"weight": must be 0.001 to 1000`),
    (Source { ..small, vent: (20_000, 0) }, "the vent is outside the terrain"),
  )

  eruptions = each(pair, "--eruption large.json --eruption small.json")
  with_plateau(() => {
    write_eruption(source, "small.json")
    expect run_command("{eruptions} {on_plateau} --parcels 100 --out o")
      == CommandResult { exit_code: 2, stderr: "ashfall: small.json: {reason}\n" }
    expect read_file("o/summary.txt") is none
  })
}

test "a name that's repeated in any case is the later file's fault" with scenarios {
  name = each("small", "Small")
  with_plateau(() => {
    write_eruption(small.named(name, 1.0), "third.json")
    expect run_command("{pair} --eruption third.json {on_plateau} --out o") == CommandResult {
      exit_code: 2,
      stderr: "ashfall: third.json: an earlier eruption has the name {name} too, ignoring case\n",
    }
  })
}

test "places may be anywhere on the map, but the vent has to be on the terrain" with scenarios {
  with_coast(() => {
    write_towns("Outer,59999,29999")
    write_roads("Spur,5000,5000\nSpur,5000,29999")
    expect run_command("{overhanging} --roads roads.csv --out o").exit_code == 0

    write_towns("Outer,60000,29999")
    expect run_command("{overhanging} --out p").stderr.contains("Outer is off the map")

    write_eruption(Source { ..coastal, vent: (45_000, 5000) })
    expect run_command("{overhanging} --out p").stderr.contains("the vent is outside the terrain")
  })
}

test "a later eruption's vent past the terrain is refused, and nothing is written" with scenarios {
  with_plateau(() => {
    // The terrain ends at 20 km, and the map at 21.
    write_eruption(Source { ..large, vent: (20_500, 4500) }, "far.json")
    options = "--terrain t.asc --winds w.csv --cell 3000 --parcels 100"
    expect run_without_writing("--eruption small.json --eruption far.json {options} --out o")
      == CommandResult {
        exit_code: 2,
        stderr: "ashfall: far.json: the vent is outside the terrain\n",
      }
  })
}

test "a town off the map is refused, though a road may run off it" with scenarios {
  with_plateau(() => {
    write_towns("Mill,8500,4500\nFarhaven,21000,4500", "far.csv")
    expect study_roads("Pass,7500,-3000\nPass,7500,12000", "--eruption small.json --towns far.csv")
      == CommandResult {
        exit_code: 2,
        stderr: "ashfall: far.csv: Farhaven is off the map at 21000, 4500\n",
      }
  })
}

test "a town on the east edge is refused, though the edge has decimals" with scenarios {
  with_tool(() => {
    write_spot(130, "Brink,530000.2,5500")
    write_eruption(Source { ..spot, vent: (528_500, 5500) })
    expect run_command("{files} --cell 1000 --out o") == CommandResult {
      exit_code: 2,
      stderr: "ashfall: towns.csv: Brink is off the map at 530000.2, 5500\n",
    }
  })
}

test "a road with nothing on the map is refused, and named" with scenarios {
  (name, rows) = each(
    ("Bypass", "Lane,7500,1500\nLane,7500,7500\nBypass,-3000,7000\nBypass,2000,13000"),
    ("Ridgeway", "Ridgeway,-5000,9000\nRidgeway,25000,9000"),
  )

  with_plateau(() => {
    expect study_roads(rows) == CommandResult {
      exit_code: 2,
      stderr: "ashfall: roads.csv: no part of {name} is on the map\n",
    }

    expect read_file("o/summary.txt") is none
  })
}

test "a road with a coordinate that stands for no data is refused, and named" with scenarios {
  (point, reason) = each(
    ("-9999,-9999", "has a point off the map with -9999, which stands for no data"),
    ("-3.4e38,4500", "has a coordinate that isn't within 1e8 m of 0"),
  )

  with_plateau(() => {
    write_terrain(level_ground(10, 9, 800))
    rows = "Lane,7500,1500\nLane,7500,7500\nSpur,1500,500\nSpur,{point}\nSpur,1500,8500"
    expect study_roads(rows, "--eruption large.json")
      == CommandResult { exit_code: 2, stderr: "ashfall: roads.csv: Spur {reason}\n" }
    expect read_file("o/summary.txt") is none
  })
}
