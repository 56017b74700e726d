// Several eruptions in one study.
import server/scenarios { CommandResult, read_file, run_command }
import ./inputs { Source, write_eruption, write_roads, write_towns, write_winds }
import ./scenes { large, on_plateau, pair, plateau_towns, small, two_loads, with_plateau }

test "two eruptions are weighed by their shares" with scenarios {
  with_plateau(() => {
    expect run_command("{pair} {two_loads} --roads roads.csv --parcels 4000 --out o")
      == CommandResult {
        stdout: """
          2 eruptions, each with 4 runs of 4,000 parcels, on 4 of 4 dates, with seed 1 and cells of 1000 m.
          small (75.0%): 16,000 released = 16,000 landed + 0 airborne + 0 off the map.
          large (25.0%): 16,000 released = 15,841 landed + 0 airborne + 159 off the map.

          Chance of a load over  1 kg/m2  10 kg/m2  Earliest ash
          Mill                   75.0%    18.8%     1 min
          Dale                   18.8%    18.8%     9 min
          West                   6.3%     6.3%      8 min
          Moor                   clear    clear     none
          Pass (road)            75.0%    18.8%     0 min

          - Clear means that no run was over the load. Weather unlike the 4 dates tried still could.
          - The chances are weighted, and assume that one of these eruptions happens.

          """,
      }
  })
}

test "the order and the scale of the weights change only the order of the lines" with scenarios {
  with_plateau(() => {
    write_eruption(Source { ..small, weight: 0.3 }, "small.json")
    write_eruption(Source { ..large, weight: 0.1 }, "large.json")
    swapped = "--eruption large.json --eruption small.json"
    expect run_command("{swapped} {two_loads} --roads roads.csv --parcels 4000 --out o")
      == CommandResult {
        stdout: """
          2 eruptions, each with 4 runs of 4,000 parcels, on 4 of 4 dates, with seed 1 and cells of 1000 m.
          large (25.0%): 16,000 released = 15,841 landed + 0 airborne + 159 off the map.
          small (75.0%): 16,000 released = 16,000 landed + 0 airborne + 0 off the map.

          Chance of a load over  1 kg/m2  10 kg/m2  Earliest ash
          Mill                   75.0%    18.8%     1 min
          Dale                   18.8%    18.8%     9 min
          West                   6.3%     6.3%      8 min
          Moor                   clear    clear     none
          Pass (road)            75.0%    18.8%     0 min

          - Clear means that no run was over the load. Weather unlike the 4 dates tried still could.
          - The chances are weighted, and assume that one of these eruptions happens.

          """,
      }
  })
}

test "a town isn't clear of an eruption that has a millionth of the weight" with scenarios {
  with_plateau(() => {
    write_eruption(Source { ..small, weight: 1000.0 }, "small.json")
    write_eruption(Source { ..large, weight: 0.001 }, "large.json")
    expect run_command("{pair} {two_loads} --parcels 4000 --out o") == CommandResult {
      stdout: """
        2 eruptions, each with 4 runs of 4,000 parcels, on 4 of 4 dates, with seed 1 and cells of 1000 m.
        small (100.0%): 16,000 released = 16,000 landed + 0 airborne + 0 off the map.
        large (0.1%): 16,000 released = 15,841 landed + 0 airborne + 159 off the map.

        Chance of a load over  1 kg/m2  10 kg/m2  Earliest ash
        Mill                   75.0%    0.1%      1 min
        Dale                   0.1%     0.1%      9 min
        West                   0.1%     0.1%      8 min
        Moor                   clear    clear     none

        - Clear means that no run was over the load. Weather unlike the 4 dates tried still could.
        - The chances are weighted, and assume that one of these eruptions happens.

        """,
    }
  })
}

test "a rare eruption's heavy parcels add doubt by its share" with scenarios {
  with_plateau(() => {
    write_eruption(Source { ..small, weight: 0.9, vent: (6500, 1500) }, "small.json")
    write_eruption(Source { ..large.named("huge", 0.1), mass: 4e9, height: 4000 }, "large.json")
    write_towns("{plateau_towns}\nFord,8500,1500\nEdge,8500,2500")
    expect run_command("{pair} {two_loads} --parcels 1000 --out o") == CommandResult {
      stdout: """
        2 eruptions, each with 4 runs of 1,000 parcels, on 4 of 4 dates, with seed 1 and cells of 1000 m.
        small (90.0%): 4,000 released = 4,000 landed + 0 airborne + 0 off the map.
        huge (10.0%): 4,000 released = 2,681 landed + 0 airborne + 1,319 off the map.

        Chance of a load over  1 kg/m2               10 kg/m2              Earliest ash
        Mill                   7.5%                  7.5%                  2 min
        Dale                   7.5%                  7.5%                  9 min
        West                   2.5%, up to 10.0%     2.5%, up to 10.0%     9 min
        Moor                   uncertain, 0.0-10.0%  uncertain, 0.0-10.0%  uncertain
        Ford                   67.5%                 uncertain, 0.0-32.5%  uncertain, 1 min
        Edge                   uncertain, 0.0-10.0%  uncertain, 0.0-10.0%  uncertain, 3 min

        - Clear means that no run was over the load. Weather unlike the 4 dates tried still could.
        - Uncertain means that too few parcels landed to tell. More --parcels will help.
        - Nowhere can be clear of 1 kg/m2 without --parcels 16000.
        - Nowhere can be clear of 10 kg/m2 without --parcels 1600.
        - The chances are weighted, and assume that one of these eruptions happens.

        """,
    }
  })
}

const trio = "--eruption small.json --eruption East_flank-2.json --eruption large.json"
const cut_short = "{on_plateau} --threshold 10 --hours 0.05 --runs 3 --seed 7"

fn write_trio() {
  write_eruption(Source { ..small, weight: 4.0 }, "small.json")
  flank = Source { ..small.named("East_flank-2", 2.0), vent: (12_500, 4500), hours: 0.1 }
  write_eruption(flank, "East_flank-2.json")
  write_eruption(Source { ..large, hours: 2.0 }, "large.json")
  write_winds("jan,3000,10,270\napr,1000,7,270\njul,5000,5,90\noct,3300,12,270")
}

test "three eruptions that are cut short have their mean and worst loads judged apart"
    with scenarios {
  with_plateau(() => {
    write_trio()
    expect run_command("{trio} {cut_short} --parcels 4000 --out o") == CommandResult {
      stdout: """
        3 eruptions, each with 3 runs of 4,000 parcels, on 3 of 4 dates, with seed 7 and cells of 1000 m.
        small (57.1%): 12,000 released = 11,735 landed + 265 airborne + 0 off the map.
        East_flank-2 (28.6%): 12,000 released = 9,539 landed + 2,461 airborne + 0 off the map.
        large (14.3%): 12,000 released = 10,976 landed + 914 airborne + 110 off the map.

        Chance of a load over  10 kg/m2               Earliest ash
        Mill                   uncertain, 9.5-33.3%   uncertain, 1 min
        Dale                   uncertain, 14.3-33.3%  1 min
        West                   uncertain, 0.0-14.3%   uncertain
        Moor                   uncertain, 0.0-14.3%   uncertain

        - Clear means that no run was over the load. Weather unlike the 3 dates tried still could.
        - Uncertain means that too few parcels landed to tell. More --parcels will help.
        - 9 runs ended with ash in the air, which adds doubt. More --hours will let it land.
        - On 2 dates the winds stop below the plume's top. The highest is used above that.
        - The chances are weighted, and assume that one of these eruptions happens.

        """,
    }

    rows = read_file("o/places.csv") else ""
    expect rows.lines().filter(row => row.contains("_load_"))[..4] == [
      "town,Mill,mean_load_kg_m2,6.29,firm",
      "town,Mill,worst_load_kg_m2,24.6,uncertain",
      "town,Dale,mean_load_kg_m2,5.39,uncertain",
      "town,Dale,worst_load_kg_m2,35.3,firm",
    ]
  })
}

test "a summary that has every note gives them in order" with scenarios {
  with_plateau(() => {
    far = Source { ..large.named("far", 0.5), vent: (12_500, 4500), mass: 6e10, height: 5000 }
    write_eruption(Source { ..small.named("near", 2.5), mass: 3e7 }, "small.json")
    write_eruption(far, "large.json")
    write_towns("Mill,8500,4500\nMoor,500,8500")
    write_roads("Pass,7500,-3000\nPass,7500,12000\nLane,15500,1500\nLane,15500,7500")
    inputs = "{pair} --terrain t.asc --winds w.csv --towns towns.csv --roads roads.csv"
    sizes = "--cell 3000 --parcels 2000 --hours 0.1 --threshold 1 --threshold 50"
    expect run_command("{inputs} {sizes} --out o") == CommandResult {
      stdout: """
        2 eruptions, each with 4 runs of 2,000 parcels, on 4 of 4 dates, with seed 1 and cells of 3000 m.
        near (83.3%): 8,000 released = 7,999 landed + 1 airborne + 0 off the map.
        far (16.7%): 8,000 released = 2,711 landed + 1,453 airborne + 3,836 off the map.

        Chance of a load over  1 kg/m2                50 kg/m2              Earliest ash
        Mill                   uncertain, 66.7-79.2%  uncertain, 4.2-16.7%  0 min
        Moor                   uncertain, 4.2-16.7%   uncertain, 0.0-16.7%  uncertain, 29 min
        Pass (cut road)        uncertain, 66.7-79.2%  uncertain, 4.2-16.7%  uncertain, 0 min
        Lane (road)            12.5%                  12.5%                 3 min

        - Clear means that no run was over the load. Weather unlike the 4 dates tried still could.
        - Cells of 3000 m can hide a narrow plume, so a place may get more than is shown.
        - Uncertain means that too few parcels landed to tell. More --parcels will help.
        - Nowhere can be clear of 1 kg/m2 without --parcels 26667.
        - 5 runs ended with ash in the air, which adds doubt. More --hours will let it land.
        - On 4 dates the winds stop below the plume's top. The highest is used above that.
        - The chances are weighted, and assume that one of these eruptions happens.
        - A cut road runs off the map. Any ash that leaves the map adds doubt to it, which needs a wider terrain, not more --parcels.

        """,
    }
  })
}

// Returns the text of each file of results in a folder, for a study with these thresholds.
fn results_in(folder: Str, loads: [Int]) -> List<Text> {
  measures: List<Text> = ["mean_load_kg_m2", "worst_load_kg_m2", "earliest_arrival_minutes"]
  var names: List<Text> = ["summary.txt", "odds.csv", "places.csv", "runs.csv"]
  for stem in loads.map(threshold => "chance_over_{threshold}_kg_m2") + measures {
    for ending in ["asc", "uncertain.asc", "svg"] { names.push("{stem}.{ending}") }
  }

  names.map(name => read_file("{folder}/{name}") else panic("no {name} in {folder}"))
}

test "each eruption's subfolder is what it gives alone" with scenarios {
  with_plateau(() => {
    write_trio()
    options = "{cut_short} --parcels 300"
    expect run_command("{trio} {options} --out o").exit_code == 0
    for name in ["small", "East_flank-2", "large"] {
      expect run_command("--eruption {name}.json {options} --out {name}").exit_code == 0
      expect results_in("o/{name}", [10]) == results_in(name, [10])
    }
  })
}

test "a lone eruption's name and weight change nothing" with scenarios {
  with_plateau(() => {
    lone = "--eruption large.json {two_loads} --parcels 4000"
    expect run_command("{lone} --out o") == CommandResult {
      stdout: """
        4 runs of 4,000 parcels, on 4 of 4 dates, with seed 1 and cells of 1000 m.
        16,000 released = 15,841 landed + 0 airborne + 159 off the map.

        Chance of a load over  1 kg/m2  10 kg/m2  Earliest ash
        Mill                   75.0%    75.0%     1 min
        Dale                   75.0%    75.0%     9 min
        West                   25.0%    25.0%     8 min
        Moor                   clear    clear     none

        - Clear means that no run was over the load. Weather unlike the 4 dates tried still could.

        """,
    }

    (name, weight): (Text?, F64?) = each((none, none), ("a", none), (none, 7.0))
    write_eruption(Source { ..large, name, weight }, "large.json")
    expect run_command("{lone} --out p").exit_code == 0
    expect results_in("o", [1, 10]) == results_in("p", [1, 10])
    expect read_file("o/large/summary.txt") is none
  })
}
