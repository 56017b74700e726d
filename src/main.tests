// These tests run the real main on a simulated machine, and look at how it saves its results. Those
// of its other subjects are in command/.
import server/scenarios { CommandResult, check_all_or_nothing, read_file, run_command }
import ./command/inputs {
  Source, level_ground, write_eruption, write_roads, write_terrain, write_towns, write_winds,
}
import ./command/scenes {
  coast, files, large, on_plateau, pair, plateau_towns, quick, small, study_roads, two_loads,
  with_coast, with_plateau, write_spot,
}

// Runs a scene on an empty disk.
pub fn with_tool(scene: fn()) { scenarios.run(main, autostart: false, scene) }

test "a study saves its tables and maps, and prints its summary" with scenarios {
  with_coast(() => {
    result = run_command("{quick} --roads roads.csv --out o")
    expect result == CommandResult { stdout: read_file("o/summary.txt") else "no summary" }
    expect result.stdout.starts_with("2 runs of 200 parcels, on 2 of 2 dates")
    expect read_file("o/odds.csv")?.lines().filter(line => line.contains(",1,"))
      == ["town,Eastby,1,exposed,50.0,50.0,50.0", "road,Coast,1,exposed,100.0,100.0,100.0"]
    expect read_file("o/runs.csv")?.lines().size == 3
    expect read_file("o/places.csv")?.lines().size == 7
    expect read_file("o/places.csv")?.starts_with("kind,name,measure,value,status\n") == true
    expect read_file("o/chance_over_1_kg_m2.asc")?.lines().last() == "50.0 100.0 50.0 50.0"
    expect read_file("o/chance_over_100_kg_m2.uncertain.asc")?.lines().last() == "0 0 0 0"
    expect read_file("o/earliest_arrival_minutes.svg")?.contains(">Eastby</text>") == true
  })
}

test "results never replace earlier ones, or an input" with scenarios {
  with_coast(() => {
    expect run_command("{quick} --out o").exit_code == 0
    before = read_file("o/summary.txt")
    expect run_command("{quick} --seed 2 --out {each("o", "t.asc", ".")}").exit_code == 3
    expect read_file("o/summary.txt") == before and read_file("t.asc") == coast.asc()
  })
}

test "whatever fails, the results are all there or not there at all" with scenarios {
  set_time_limit(120s)
  with_coast(() => check_all_or_nothing("{files} --cell 10000 --parcels 2 --threshold 1 --out o"))
}

test "two eruptions are weighed by their shares" with scenarios {
  with_plateau(() => {
    expect run_command("{pair} {two_loads} --roads roads.csv --parcels 4000 --out o")
      == CommandResult {
        stdout: """
          2 eruptions, each with 4 runs of 4,000 parcels, on 4 of 4 dates, with seed 1 and cells of 1000 m.
          small (75.0%): 16,000 released = 16,000 landed + 0 airborne + 0 off the map.
          large (25.0%): 16,000 released = 15,841 landed + 0 airborne + 159 off the map.

          Chance of a load over  1 kg/m2  10 kg/m2  Earliest ash
          Mill                   75.0%    18.8%     1 min
          Dale                   18.8%    18.8%     9 min
          West                   6.3%     6.3%      8 min
          Moor                   clear    clear     none
          Pass (road)            75.0%    18.8%     0 min

          - Clear means that no run was over the load. Weather unlike the 4 dates tried still could.
          - The chances are weighted, and assume that one of these eruptions happens.

          """,
      }
  })
}

test "the order and the scale of the weights change only the order of the lines" with scenarios {
  with_plateau(() => {
    write_eruption(Source { ..small, weight: 0.3 }, "small.json")
    write_eruption(Source { ..large, weight: 0.1 }, "large.json")
    swapped = "--eruption large.json --eruption small.json"
    expect run_command("{swapped} {two_loads} --roads roads.csv --parcels 4000 --out o")
      == CommandResult {
        stdout: """
          2 eruptions, each with 4 runs of 4,000 parcels, on 4 of 4 dates, with seed 1 and cells of 1000 m.
          large (25.0%): 16,000 released = 15,841 landed + 0 airborne + 159 off the map.
          small (75.0%): 16,000 released = 16,000 landed + 0 airborne + 0 off the map.

          Chance of a load over  1 kg/m2  10 kg/m2  Earliest ash
          Mill                   75.0%    18.8%     1 min
          Dale                   18.8%    18.8%     9 min
          West                   6.3%     6.3%      8 min
          Moor                   clear    clear     none
          Pass (road)            75.0%    18.8%     0 min

          - Clear means that no run was over the load. Weather unlike the 4 dates tried still could.
          - The chances are weighted, and assume that one of these eruptions happens.

          """,
      }
  })
}

test "a town isn't clear of an eruption that has a millionth of the weight" with scenarios {
  with_plateau(() => {
    write_eruption(Source { ..small, weight: 1000.0 }, "small.json")
    write_eruption(Source { ..large, weight: 0.001 }, "large.json")
    expect run_command("{pair} {two_loads} --parcels 4000 --out o") == CommandResult {
      stdout: """
        2 eruptions, each with 4 runs of 4,000 parcels, on 4 of 4 dates, with seed 1 and cells of 1000 m.
        small (100.0%): 16,000 released = 16,000 landed + 0 airborne + 0 off the map.
        large (0.1%): 16,000 released = 15,841 landed + 0 airborne + 159 off the map.

        Chance of a load over  1 kg/m2  10 kg/m2  Earliest ash
        Mill                   75.0%    0.1%      1 min
        Dale                   0.1%     0.1%      9 min
        West                   0.1%     0.1%      8 min
        Moor                   clear    clear     none

        - Clear means that no run was over the load. Weather unlike the 4 dates tried still could.
        - The chances are weighted, and assume that one of these eruptions happens.

        """,
    }
  })
}

test "a rare eruption's heavy parcels add doubt by its share" with scenarios {
  with_plateau(() => {
    write_eruption(Source { ..small, weight: 0.9, vent: (6500, 1500) }, "small.json")
    write_eruption(Source { ..large.named("huge", 0.1), mass: 4e9, height: 4000 }, "large.json")
    write_towns("{plateau_towns}\nFord,8500,1500\nEdge,8500,2500")
    expect run_command("{pair} {two_loads} --parcels 1000 --out o") == CommandResult {
      stdout: """
        2 eruptions, each with 4 runs of 1,000 parcels, on 4 of 4 dates, with seed 1 and cells of 1000 m.
        small (90.0%): 4,000 released = 4,000 landed + 0 airborne + 0 off the map.
        huge (10.0%): 4,000 released = 2,681 landed + 0 airborne + 1,319 off the map.

        Chance of a load over  1 kg/m2               10 kg/m2              Earliest ash
        Mill                   7.5%                  7.5%                  2 min
        Dale                   7.5%                  7.5%                  9 min
        West                   2.5%, up to 10.0%     2.5%, up to 10.0%     9 min
        Moor                   uncertain, 0.0-10.0%  uncertain, 0.0-10.0%  uncertain
        Ford                   67.5%                 uncertain, 0.0-32.5%  uncertain, 1 min
        Edge                   uncertain, 0.0-10.0%  uncertain, 0.0-10.0%  uncertain, 3 min

        - Clear means that no run was over the load. Weather unlike the 4 dates tried still could.
        - Uncertain means that too few parcels landed to tell. More --parcels will help.
        - Nowhere can be clear of 1 kg/m2 without --parcels 16000.
        - Nowhere can be clear of 10 kg/m2 without --parcels 1600.
        - The chances are weighted, and assume that one of these eruptions happens.

        """,
    }
  })
}

const trio = "--eruption small.json --eruption East_flank-2.json --eruption large.json"
const cut_short = "{on_plateau} --threshold 10 --hours 0.05 --runs 3 --seed 7"

fn write_trio() {
  write_eruption(Source { ..small, weight: 4.0 }, "small.json")
  flank = Source { ..small.named("East_flank-2", 2.0), vent: (12_500, 4500), hours: 0.1 }
  write_eruption(flank, "East_flank-2.json")
  write_eruption(Source { ..large, hours: 2.0 }, "large.json")
  write_winds("jan,3000,10,270\napr,1000,7,270\njul,5000,5,90\noct,3300,12,270")
}

test "three eruptions that are cut short have their mean and worst loads judged apart"
    with scenarios {
  with_plateau(() => {
    write_trio()
    expect run_command("{trio} {cut_short} --parcels 4000 --out o") == CommandResult {
      stdout: """
        3 eruptions, each with 3 runs of 4,000 parcels, on 3 of 4 dates, with seed 7 and cells of 1000 m.
        small (57.1%): 12,000 released = 11,735 landed + 265 airborne + 0 off the map.
        East_flank-2 (28.6%): 12,000 released = 9,539 landed + 2,461 airborne + 0 off the map.
        large (14.3%): 12,000 released = 10,976 landed + 914 airborne + 110 off the map.

        Chance of a load over  10 kg/m2               Earliest ash
        Mill                   uncertain, 9.5-33.3%   uncertain, 1 min
        Dale                   uncertain, 14.3-33.3%  1 min
        West                   uncertain, 0.0-14.3%   uncertain
        Moor                   uncertain, 0.0-14.3%   uncertain

        - Clear means that no run was over the load. Weather unlike the 3 dates tried still could.
        - Uncertain means that too few parcels landed to tell. More --parcels will help.
        - 9 runs ended with ash in the air, which adds doubt. More --hours will let it land.
        - On 2 dates the winds stop below the plume's top. The highest is used above that.
        - The chances are weighted, and assume that one of these eruptions happens.

        """,
    }

    rows = read_file("o/places.csv") else ""
    expect rows.lines().filter(row => row.contains("_load_"))[..4] == [
      "town,Mill,mean_load_kg_m2,6.29,firm",
      "town,Mill,worst_load_kg_m2,24.6,uncertain",
      "town,Dale,mean_load_kg_m2,5.39,uncertain",
      "town,Dale,worst_load_kg_m2,35.3,firm",
    ]
  })
}

// Returns the text of each file of results in a folder, for a study with these thresholds.
fn results_in(folder: Str, loads: [Int]) -> List<Text> {
  measures: List<Text> = ["mean_load_kg_m2", "worst_load_kg_m2", "earliest_arrival_minutes"]
  var names: List<Text> = ["summary.txt", "odds.csv", "places.csv", "runs.csv"]
  for stem in loads.map(threshold => "chance_over_{threshold}_kg_m2") + measures {
    for ending in ["asc", "uncertain.asc", "svg"] { names.push("{stem}.{ending}") }
  }

  names.map(name => read_file("{folder}/{name}") else panic("no {name} in {folder}"))
}

test "each eruption's subfolder is what it gives alone" with scenarios {
  with_plateau(() => {
    write_trio()
    options = "{cut_short} --parcels 300"
    expect run_command("{trio} {options} --out o").exit_code == 0
    for name in ["small", "East_flank-2", "large"] {
      expect run_command("--eruption {name}.json {options} --out {name}").exit_code == 0
      expect results_in("o/{name}", [10]) == results_in(name, [10])
    }
  })
}

test "a lone eruption's name and weight change nothing" with scenarios {
  with_plateau(() => {
    lone = "--eruption large.json {two_loads} --parcels 4000"
    expect run_command("{lone} --out o") == CommandResult {
      stdout: """
        4 runs of 4,000 parcels, on 4 of 4 dates, with seed 1 and cells of 1000 m.
        16,000 released = 15,841 landed + 0 airborne + 159 off the map.

        Chance of a load over  1 kg/m2  10 kg/m2  Earliest ash
        Mill                   75.0%    75.0%     1 min
        Dale                   75.0%    75.0%     9 min
        West                   25.0%    25.0%     8 min
        Moor                   clear    clear     none

        - Clear means that no run was over the load. Weather unlike the 4 dates tried still could.

        """,
    }

    (name, weight): (Text?, F64?) = each((none, none), ("a", none), (none, 7.0))
    write_eruption(Source { ..large, name, weight }, "large.json")
    expect run_command("{lone} --out p").exit_code == 0
    expect results_in("o", [1, 10]) == results_in("p", [1, 10])
    expect read_file("o/large/summary.txt") is none
  })
}

test "whatever fails, the subfolders too are all there or not there at all" with scenarios {
  set_time_limit(120s)
  with_coast(() => {
    write_eruption(small, "small.json")
    write_eruption(large, "large.json")
    options = "--terrain t.asc --winds w.csv --cell 10000 --parcels 2 --threshold 1"
    check_all_or_nothing("{pair} {options} --out o")
  })
}

test "a road may run past the map's edge at both ends" with scenarios {
  with_plateau(() => {
    rows = "Pass,7500,-3000\nPass,7500,2500\nPass,7500,12000\nLane,7500,1500\nLane,7500,7500"
    expect study_roads(rows) == CommandResult {
      stdout: """
        4 runs of 4,000 parcels, on 4 of 4 dates, with seed 1 and cells of 1000 m.
        16,000 released = 16,000 landed + 0 airborne + 0 off the map.

        Chance of a load over  1 kg/m2  10 kg/m2  Earliest ash
        Mill                   75.0%    clear     1 min
        Pass (cut road)        75.0%    clear     0 min
        Lane (road)            75.0%    clear     0 min

        - Clear means that no run was over the load. Weather unlike the 4 dates tried still could.
        - A cut road runs off the map. Any ash that leaves the map adds doubt to it, which needs a wider terrain, not more --parcels.

        """,
    }
  })
}

test "a stretch counts where it crosses the map, though both its ends are outside" with scenarios {
  with_plateau(() => {
    rows = "Trunk,-90000000,4500\nTrunk,90000000,4500\nSlant,4100,-5500\nSlant,6100,14500"
    expect study_roads(rows, "--eruption small.json") == CommandResult {
      stdout: """
        4 runs of 4,000 parcels, on 4 of 4 dates, with seed 1 and cells of 1000 m.
        16,000 released = 16,000 landed + 0 airborne + 0 off the map.

        Chance of a load over  1 kg/m2  10 kg/m2  Earliest ash
        Trunk (cut road)       100.0%   25.0%     0 min
        Slant (cut road)       25.0%    25.0%     1 min

        - Clear means that no run was over the load. Weather unlike the 4 dates tried still could.
        - A cut road runs off the map. Any ash that leaves the map adds doubt to it, which needs a wider terrain, not more --parcels.

        """,
    }
  })
}

test "a road may leave the map and come back" with scenarios {
  with_plateau(() => {
    rows = "Loop,5500,4500\nLoop,5500,11000\nLoop,15500,11000\nLoop,15500,4500\nLane,7500,1500\nLane,7500,7500"
    expect study_roads(rows, "--eruption small.json") == CommandResult {
      stdout: """
        4 runs of 4,000 parcels, on 4 of 4 dates, with seed 1 and cells of 1000 m.
        16,000 released = 16,000 landed + 0 airborne + 0 off the map.

        Chance of a load over  1 kg/m2  10 kg/m2  Earliest ash
        Loop (cut road)        25.0%    25.0%     1 min
        Lane (road)            75.0%    clear     0 min

        - Clear means that no run was over the load. Weather unlike the 4 dates tried still could.
        - A cut road runs off the map. Any ash that leaves the map adds doubt to it, which needs a wider terrain, not more --parcels.

        """,
    }
  })
}

test "a part of a road may lie wholly off the map, with several eruptions too" with scenarios {
  with_plateau(() => {
    write_eruption(Source { ..large, mass: 2e8, height: 1600 }, "large.json")
    rows = "Coast,25000,1000\nCoast,30000,8000\nLane,7500,1500\nLane,7500,7500\nCoast,11500,4500\nCoast,26000,4500"
    expect study_roads(rows, "{pair} --towns towns.csv") == CommandResult {
      stdout: """
        2 eruptions, each with 4 runs of 4,000 parcels, on 4 of 4 dates, with seed 1 and cells of 1000 m.
        small (75.0%): 16,000 released = 16,000 landed + 0 airborne + 0 off the map.
        large (25.0%): 16,000 released = 16,000 landed + 0 airborne + 0 off the map.

        Chance of a load over  1 kg/m2  10 kg/m2  Earliest ash
        Mill                   75.0%    18.8%     1 min
        Coast (cut road)       18.8%    18.8%     5 min
        Lane (road)            75.0%    18.8%     0 min

        - Clear means that no run was over the load. Weather unlike the 4 dates tried still could.
        - The chances are weighted, and assume that one of these eruptions happens.
        - A cut road runs off the map. Any ash that leaves the map adds doubt to it, which needs a wider terrain, not more --parcels.

        """,
    }
  })
}

test "a road along the south edge is on the map" with scenarios {
  with_plateau(() => {
    rows = "Shore,-5000,0\nShore,25000,0"
    expect study_roads(rows) == CommandResult {
      stdout: """
        4 runs of 4,000 parcels, on 4 of 4 dates, with seed 1 and cells of 1000 m.
        16,000 released = 16,000 landed + 0 airborne + 0 off the map.

        Chance of a load over  1 kg/m2  10 kg/m2  Earliest ash
        Mill                   75.0%    clear     1 min
        Shore (cut road)       clear    clear     none

        - Clear means that no run was over the load. Weather unlike the 4 dates tried still could.
        - A cut road runs off the map. Any ash that leaves the map adds doubt to it, which needs a wider terrain, not more --parcels.

        """,
    }
  })
}

const pass_and_lane = "Pass,7500,-3000\nPass,7500,12000\nLane,7500,1500\nLane,7500,7500"

test "a road isn't clear while ash buries it beyond the map's edge" with scenarios {
  with_plateau(() => {
    write_terrain(level_ground(10, 9, 800))
    write_towns("Farm,1500,8500", "farm.csv")
    rows = "Ring,1500,500\nRing,12500,500\nRing,12500,8500\n{pass_and_lane}"
    expect study_roads(rows, "--eruption large.json --towns farm.csv") == CommandResult {
      stdout: """
        4 runs of 4,000 parcels, on 4 of 4 dates, with seed 1 and cells of 1000 m.
        16,000 released = 6,039 landed + 0 airborne + 9,961 off the map.

        Chance of a load over  1 kg/m2                 10 kg/m2              Earliest ash
        Farm                   clear                   clear                 none
        Ring (cut road)        uncertain, 0.0-100.0%   uncertain, 0.0-75.0%  uncertain
        Pass (cut road)        uncertain, 75.0-100.0%  75.0%                 uncertain, 0 min
        Lane (road)            75.0%                   75.0%                 0 min

        - Clear means that no run was over the load. Weather unlike the 4 dates tried still could.
        - Uncertain means that too few parcels landed to tell. More --parcels will help.
        - A cut road runs off the map. Any ash that leaves the map adds doubt to it, which needs a wider terrain, not more --parcels.

        """,
    }

    expect read_file("o/odds.csv")?.lines().get(4) == "road,Ring,10,uncertain,0.0,0.0,75.0"
    expect (read_file("o/places.csv") else "").lines()[4..7] == [
      "road,Ring,mean_load_kg_m2,0,uncertain",
      "road,Ring,worst_load_kg_m2,0,uncertain",
      "road,Ring,earliest_arrival_minutes,,uncertain",
    ]
  })
}

test "a rare eruption's ash off the map adds doubt to a cut road by its share" with scenarios {
  with_plateau(() => {
    write_eruption(Source { ..small, weight: 19.0 }, "small.json")
    write_towns("Farm,1500,8500", "farm.csv")
    rows = "Shore,-5000,0\nShore,25000,0\n{pass_and_lane}"
    expect study_roads(rows, "{pair} --towns farm.csv --threshold 100") == CommandResult {
      stdout: """
        2 eruptions, each with 4 runs of 4,000 parcels, on 4 of 4 dates, with seed 1 and cells of 1000 m.
        small (95.0%): 16,000 released = 16,000 landed + 0 airborne + 0 off the map.
        large (5.0%): 16,000 released = 15,841 landed + 0 airborne + 159 off the map.

        Chance of a load over  1 kg/m2              10 kg/m2             100 kg/m2  Earliest ash
        Farm                   clear                clear                clear      none
        Shore (cut road)       uncertain, 0.0-2.5%  uncertain, 0.0-1.3%  clear      uncertain
        Pass (cut road)        75.0%                3.8%                 clear      uncertain, 0 min
        Lane (road)            75.0%                3.8%                 clear      0 min

        - Clear means that no run was over the load. Weather unlike the 4 dates tried still could.
        - Uncertain means that too few parcels landed to tell. More --parcels will help.
        - The chances are weighted, and assume that one of these eruptions happens.
        - A cut road runs off the map. Any ash that leaves the map adds doubt to it, which needs a wider terrain, not more --parcels.

        """,
    }
  })
}

test "a place on a buried cell's side or corner is buried only if the cell holds it"
    with scenarios {
  with_tool(() => {
    write_spot(140, "Side,530000.2,5500\nShort,530000.199,5500\nPast,531000.2,5500")
    write_roads("""
      Along,530000.2,1000\nAlong,530000.2,9000
      Down,527100.2,7900\nDown,531900.2,3100
      Up,531900.2,3100\nUp,527100.2,7900
      Miss,528100.2,8900\nMiss,532900.2,4100
      """)
    expect run_command("{files} --roads roads.csv --cell 1000 --out o") == CommandResult {
      stdout: """
        1 run of 100,000 parcels, on 1 of 1 date, with seed 1 and cells of 1000 m.
        100,000 released = 100,000 landed + 0 airborne + 0 off the map.

        Chance of a load over  1 kg/m2  10 kg/m2  100 kg/m2  Earliest ash
        Side                   100.0%   100.0%    100.0%     0 min
        Short                  clear    clear     clear      none
        Past                   clear    clear     clear      none
        Along (road)           100.0%   100.0%    100.0%     0 min
        Down (road)            100.0%   100.0%    100.0%     0 min
        Up (road)              100.0%   100.0%    100.0%     0 min
        Miss (road)            clear    clear     clear      none

        - Clear means that no run was over the load. Weather unlike the 1 date tried still could.

        """,
    }
  })
}
