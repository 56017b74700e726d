// The cells that towns and roads get, and the doubt in a cut road.
import server/scenarios { CommandResult, read_file, run_command }
import ../main { with_tool }
import ./inputs {
  Ground, Source, level_ground, write_eruption, write_roads, write_terrain, write_towns,
  write_winds,
}
import ./scenes { files, large, pair, small, spot, study_roads, with_plateau, write_spot }

test "a place on a buried cell's side or corner is buried only if the cell holds it"
    with scenarios {
  with_tool(() => {
    write_spot(140, "Side,530000.2,5500\nShort,530000.199,5500\nPast,531000.2,5500")
    write_roads("""
      Along,530000.2,1000\nAlong,530000.2,9000
      Down,527100.2,7900\nDown,531900.2,3100
      Up,531900.2,3100\nUp,527100.2,7900
      Miss,528100.2,8900\nMiss,532900.2,4100
      """)
    expect run_command("{files} --roads roads.csv --cell 1000 --out o") == CommandResult {
      stdout: """
        1 run of 100,000 parcels, on 1 of 1 date, with seed 1 and cells of 1000 m.
        100,000 released = 100,000 landed + 0 airborne + 0 off the map.

        Chance of a load over  1 kg/m2  10 kg/m2  100 kg/m2  Earliest ash
        Side                   100.0%   100.0%    100.0%     0 min
        Short                  clear    clear     clear      none
        Past                   clear    clear     clear      none
        Along (road)           100.0%   100.0%    100.0%     0 min
        Down (road)            100.0%   100.0%    100.0%     0 min
        Up (road)              100.0%   100.0%    100.0%     0 min
        Miss (road)            clear    clear     clear      none

        - Clear means that no run was over the load. Weather unlike the 1 date tried still could.

        """,
    }
  })
}

test "west of 0, half a millimeter rounds away from 0, and -9999 on the map is real"
    with scenarios {
  with_tool(() => {
    write_eruption(Source { ..spot, vent: (-9500, 500) })
    write_terrain(Ground { ..level_ground(14, 6, 0), west: -12_000.0, south: -3000.0 })
    write_winds("d,5000,0,0")
    write_towns("""
      Inside,-10000.0004,500\nOutside,-10000.0005,500
      Under,-9500,999.9994\nAbove,-9500,999.9995
      """)
    write_roads("""
      Real,-9999,-2500\nReal,-9999,2500
      Apart,-11500,500\nApart,-10500,500
      Spur,1500,500\nSpur,2500,500
      Apart,-8500,500\nApart,-7500,500
      """)
    expect run_command("{files} --roads roads.csv --cell 1000 --parcels 20000 --out o")
      == CommandResult {
        stdout: """
          1 run of 20,000 parcels, on 1 of 1 date, with seed 1 and cells of 1000 m.
          20,000 released = 20,000 landed + 0 airborne + 0 off the map.

          Chance of a load over  1 kg/m2  10 kg/m2  100 kg/m2  Earliest ash
          Inside                 100.0%   100.0%    100.0%     0 min
          Outside                clear    clear     clear      none
          Under                  100.0%   100.0%    100.0%     0 min
          Above                  clear    clear     clear      none
          Real (road)            100.0%   100.0%    100.0%     0 min
          Apart (road)           clear    clear     clear      none
          Spur (cut road)        clear    clear     clear      none

          - Clear means that no run was over the load. Weather unlike the 1 date tried still could.
          - A cut road runs off the map. Any ash that leaves the map adds doubt to it, which needs a wider terrain, not more --parcels.

          """,
      }
  })
}

test "a road may run past the map's edge at both ends" with scenarios {
  with_plateau(() => {
    rows = "Pass,7500,-3000\nPass,7500,2500\nPass,7500,12000\nLane,7500,1500\nLane,7500,7500"
    expect study_roads(rows) == CommandResult {
      stdout: """
        4 runs of 4,000 parcels, on 4 of 4 dates, with seed 1 and cells of 1000 m.
        16,000 released = 16,000 landed + 0 airborne + 0 off the map.

        Chance of a load over  1 kg/m2  10 kg/m2  Earliest ash
        Mill                   75.0%    clear     1 min
        Pass (cut road)        75.0%    clear     0 min
        Lane (road)            75.0%    clear     0 min

        - Clear means that no run was over the load. Weather unlike the 4 dates tried still could.
        - A cut road runs off the map. Any ash that leaves the map adds doubt to it, which needs a wider terrain, not more --parcels.

        """,
    }
  })
}

test "a stretch counts where it crosses the map, though both its ends are outside" with scenarios {
  with_plateau(() => {
    rows = "Trunk,-90000000,4500\nTrunk,90000000,4500\nSlant,4100,-5500\nSlant,6100,14500"
    expect study_roads(rows, "--eruption small.json") == CommandResult {
      stdout: """
        4 runs of 4,000 parcels, on 4 of 4 dates, with seed 1 and cells of 1000 m.
        16,000 released = 16,000 landed + 0 airborne + 0 off the map.

        Chance of a load over  1 kg/m2  10 kg/m2  Earliest ash
        Trunk (cut road)       100.0%   25.0%     0 min
        Slant (cut road)       25.0%    25.0%     1 min

        - Clear means that no run was over the load. Weather unlike the 4 dates tried still could.
        - A cut road runs off the map. Any ash that leaves the map adds doubt to it, which needs a wider terrain, not more --parcels.

        """,
    }
  })
}

test "a road may leave the map and come back" with scenarios {
  with_plateau(() => {
    rows = "Loop,5500,4500\nLoop,5500,11000\nLoop,15500,11000\nLoop,15500,4500\nLane,7500,1500\nLane,7500,7500"
    expect study_roads(rows, "--eruption small.json") == CommandResult {
      stdout: """
        4 runs of 4,000 parcels, on 4 of 4 dates, with seed 1 and cells of 1000 m.
        16,000 released = 16,000 landed + 0 airborne + 0 off the map.

        Chance of a load over  1 kg/m2  10 kg/m2  Earliest ash
        Loop (cut road)        25.0%    25.0%     1 min
        Lane (road)            75.0%    clear     0 min

        - Clear means that no run was over the load. Weather unlike the 4 dates tried still could.
        - A cut road runs off the map. Any ash that leaves the map adds doubt to it, which needs a wider terrain, not more --parcels.

        """,
    }
  })
}

test "a part of a road may lie wholly off the map, with several eruptions too" with scenarios {
  with_plateau(() => {
    write_eruption(Source { ..large, mass: 2e8, height: 1600 }, "large.json")
    rows = "Coast,25000,1000\nCoast,30000,8000\nLane,7500,1500\nLane,7500,7500\nCoast,11500,4500\nCoast,26000,4500"
    expect study_roads(rows, "{pair} --towns towns.csv") == CommandResult {
      stdout: """
        2 eruptions, each with 4 runs of 4,000 parcels, on 4 of 4 dates, with seed 1 and cells of 1000 m.
        small (75.0%): 16,000 released = 16,000 landed + 0 airborne + 0 off the map.
        large (25.0%): 16,000 released = 16,000 landed + 0 airborne + 0 off the map.

        Chance of a load over  1 kg/m2  10 kg/m2  Earliest ash
        Mill                   75.0%    18.8%     1 min
        Coast (cut road)       18.8%    18.8%     5 min
        Lane (road)            75.0%    18.8%     0 min

        - Clear means that no run was over the load. Weather unlike the 4 dates tried still could.
        - The chances are weighted, and assume that one of these eruptions happens.
        - A cut road runs off the map. Any ash that leaves the map adds doubt to it, which needs a wider terrain, not more --parcels.

        """,
    }
  })
}

test "a road along the south edge is on the map" with scenarios {
  with_plateau(() => {
    rows = "Shore,-5000,0\nShore,25000,0"
    expect study_roads(rows) == CommandResult {
      stdout: """
        4 runs of 4,000 parcels, on 4 of 4 dates, with seed 1 and cells of 1000 m.
        16,000 released = 16,000 landed + 0 airborne + 0 off the map.

        Chance of a load over  1 kg/m2  10 kg/m2  Earliest ash
        Mill                   75.0%    clear     1 min
        Shore (cut road)       clear    clear     none

        - Clear means that no run was over the load. Weather unlike the 4 dates tried still could.
        - A cut road runs off the map. Any ash that leaves the map adds doubt to it, which needs a wider terrain, not more --parcels.

        """,
    }
  })
}

const pass_and_lane = "Pass,7500,-3000\nPass,7500,12000\nLane,7500,1500\nLane,7500,7500"

test "a road isn't clear while ash buries it beyond the map's edge" with scenarios {
  with_plateau(() => {
    write_terrain(level_ground(10, 9, 800))
    write_towns("Farm,1500,8500", "farm.csv")
    rows = "Ring,1500,500\nRing,12500,500\nRing,12500,8500\n{pass_and_lane}"
    expect study_roads(rows, "--eruption large.json --towns farm.csv") == CommandResult {
      stdout: """
        4 runs of 4,000 parcels, on 4 of 4 dates, with seed 1 and cells of 1000 m.
        16,000 released = 6,039 landed + 0 airborne + 9,961 off the map.

        Chance of a load over  1 kg/m2                 10 kg/m2              Earliest ash
        Farm                   clear                   clear                 none
        Ring (cut road)        uncertain, 0.0-100.0%   uncertain, 0.0-75.0%  uncertain
        Pass (cut road)        uncertain, 75.0-100.0%  75.0%                 uncertain, 0 min
        Lane (road)            75.0%                   75.0%                 0 min

        - Clear means that no run was over the load. Weather unlike the 4 dates tried still could.
        - Uncertain means that too few parcels landed to tell. More --parcels will help.
        - A cut road runs off the map. Any ash that leaves the map adds doubt to it, which needs a wider terrain, not more --parcels.

        """,
    }

    expect read_file("o/odds.csv")?.lines().get(4) == "road,Ring,10,uncertain,0.0,0.0,75.0"
    expect (read_file("o/places.csv") else "").lines()[4..7] == [
      "road,Ring,mean_load_kg_m2,0,uncertain",
      "road,Ring,worst_load_kg_m2,0,uncertain",
      "road,Ring,earliest_arrival_minutes,,uncertain",
    ]
  })
}

test "a rare eruption's ash off the map adds doubt to a cut road by its share" with scenarios {
  with_plateau(() => {
    write_eruption(Source { ..small, weight: 19.0 }, "small.json")
    write_towns("Farm,1500,8500", "farm.csv")
    rows = "Shore,-5000,0\nShore,25000,0\n{pass_and_lane}"
    expect study_roads(rows, "{pair} --towns farm.csv --threshold 100") == CommandResult {
      stdout: """
        2 eruptions, each with 4 runs of 4,000 parcels, on 4 of 4 dates, with seed 1 and cells of 1000 m.
        small (95.0%): 16,000 released = 16,000 landed + 0 airborne + 0 off the map.
        large (5.0%): 16,000 released = 15,841 landed + 0 airborne + 159 off the map.

        Chance of a load over  1 kg/m2              10 kg/m2             100 kg/m2  Earliest ash
        Farm                   clear                clear                clear      none
        Shore (cut road)       uncertain, 0.0-2.5%  uncertain, 0.0-1.3%  clear      uncertain
        Pass (cut road)        75.0%                3.8%                 clear      uncertain, 0 min
        Lane (road)            75.0%                3.8%                 clear      0 min

        - Clear means that no run was over the load. Weather unlike the 4 dates tried still could.
        - Uncertain means that too few parcels landed to tell. More --parcels will help.
        - The chances are weighted, and assume that one of these eruptions happens.
        - A cut road runs off the map. Any ash that leaves the map adds doubt to it, which needs a wider terrain, not more --parcels.

        """,
    }
  })
}
