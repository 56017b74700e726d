// Ash that passes the terrain's edge or the map's.
import server/scenarios { CommandResult, read_file, run_command }
import ../main { with_tool }
import ./inputs {
  Ground, Source, level_ground, write_eruption, write_terrain, write_towns, write_winds,
}
import ./scenes { coastal, files, overhanging, quick, run_rows, with_coast }

test "ash that lands past the terrain's edge, but within the map's, is on the map" with scenarios {
  with_coast(() => {
    // This wind carries most of the ash 5 to 20 km north, and the terrain ends after 5.
    write_winds("south,9000,15,180")
    expect run_rows(overhanging) == ["1,south,200,200,0,0"]
  })
}

test "a town isn't clear while ash beyond the map's edge is on its way back" with scenarios {
  with_coast(() => {
    // The upper wind takes the ash off the map's west edge, and the lower one returns it.
    write_eruption(Source { ..coastal, hours: 0.0, suzuki: 30 })
    write_winds("a,1500,60,270\na,1600,60,90")
    write_towns("Home,15000,5000")
    for (hours, status) in [("48", "exposed"), ("0.1", "uncertain")] {
      _ = run_command("{quick} --hours {hours} --out o{hours}")
      expect read_file("o{hours}/odds.csv")?.contains("town,Home,1,{status},") == true
    }
  })
}

test "a town isn't clear while turbulence may bring ash back from beyond the edge" with scenarios {
  with_coast(() => {
    // The low wind takes the ash off the map's east edge, and some mixes up into one that returns
    // it.
    write_eruption(Source {
      vent: (39_900, 5000),
      mass: 1e11,
      height: 1000,
      hours: 0.0,
      grains: [(0.08, 2000)],
      suzuki: 100,
      horizontal_diffusion: 100,
      vertical_diffusion: 200,
    })

    write_winds("a,1800,6,270\na,1900,30,90")
    write_towns("Home,35000,5000")
    options = "{files} --cell 10000 --parcels 6000 --threshold 5"
    for (hours, status) in [("48", "exposed"), ("0.05", "uncertain")] {
      expect run_command("{options} --hours {hours} --out o{hours}").exit_code == 0
      expect read_file("o{hours}/odds.csv")?.contains("town,Home,5,{status},") == true
    }
  })
}

test "very fine ash that the wind takes away leaves a town clear in the usual hours"
    with scenarios {
  hours = each("", " --hours 500")
  with_tool(() => {
    grains: List<(F64, Int)> = [(2.0, 1600), (0.002, 2500)]
    write_eruption(Source { vent: (60_000, 50_000), mass: 4e9, height: 9000, grains })
    write_terrain(Ground { ..level_ground(12, 10, 0), cell_size: 10_000 })
    write_winds("d,4500,10,135\nd,5000,10,270")
    write_towns("Farm,18500,500")
    expect run_command("{files} --cell 2000 --parcels 10000 --out o{hours}") == CommandResult {
      stdout: """
        1 run of 10,000 parcels, on 1 of 1 date, with seed 1 and cells of 2000 m.
        10,000 released = 5,150 landed + 0 airborne + 4,850 off the map.

        Chance of a load over  1 kg/m2  10 kg/m2  100 kg/m2  Earliest ash
        Farm                   clear    clear     clear      none

        - Clear means that no run was over the load. Weather unlike the 1 date tried still could.
        - On 1 date the winds stop below the plume's top. The highest is used above that.

        """,
    }
  })
}
