// These tests run the real main on a simulated machine, and look at how it saves its results. Those
// of its other subjects are in command/.
import server/scenarios { CommandResult, check_all_or_nothing, read_file, run_command, write_file }
import ./command/inputs { write_eruption }
import ./command/scenes {
  coast, files, large, on_plateau, pair, quick, run_without_writing, small, with_coast,
  with_plateau,
}

// Runs a scene on an empty disk.
pub fn with_tool(scene: fn()) { scenarios.run(main, autostart: false, scene) }

test "a study saves its tables and maps, and prints its summary" with scenarios {
  with_coast(() => {
    result = run_command("{quick} --roads roads.csv --out o")
    expect result == CommandResult { stdout: read_file("o/summary.txt") else "no summary" }
    expect result.stdout.starts_with("2 runs of 200 parcels, on 2 of 2 dates")
    expect read_file("o/odds.csv")?.lines().filter(line => line.contains(",1,"))
      == ["town,Eastby,1,exposed,50.0,50.0,50.0", "road,Coast,1,exposed,100.0,100.0,100.0"]
    expect read_file("o/runs.csv")?.lines().size == 3
    expect read_file("o/places.csv")?.lines().size == 7
    expect read_file("o/places.csv")?.starts_with("kind,name,measure,value,status\n") == true
    expect read_file("o/chance_over_1_kg_m2.asc")?.lines().last() == "50.0 100.0 50.0 50.0"
    expect read_file("o/chance_over_100_kg_m2.uncertain.asc")?.lines().last() == "0 0 0 0"
    expect read_file("o/earliest_arrival_minutes.svg")?.contains(">Eastby</text>") == true
  })
}

test "results never replace earlier ones, or an input" with scenarios {
  with_coast(() => {
    expect run_command("{quick} --out o").exit_code == 0
    before = read_file("o/summary.txt")
    expect run_command("{quick} --seed 2 --out {each("o", "t.asc", ".")}").exit_code == 3
    expect read_file("o/summary.txt") == before and read_file("t.asc") == coast.asc()
  })
}

test "a folder that holds any file is refused, and left as it was" with scenarios {
  with_plateau(() => {
    write_file("o/keep.txt", "earlier results\n")
    expect run_without_writing("--eruption large.json {on_plateau} --parcels 100 --out o")
      == CommandResult {
        exit_code: 3,
        stderr: "ashfall: can't save the results in o: it already exists\n",
      }
  })
}

test "whatever fails, the results are all there or not there at all" with scenarios {
  set_time_limit(120s)
  with_coast(() => check_all_or_nothing("{files} --cell 10000 --parcels 2 --threshold 1 --out o"))
}

test "whatever fails, the subfolders too are all there or not there at all" with scenarios {
  set_time_limit(120s)
  with_coast(() => {
    write_eruption(small, "small.json")
    write_eruption(large, "large.json")
    options = "--terrain t.asc --winds w.csv --cell 10000 --parcels 2 --threshold 1"
    check_all_or_nothing("{pair} {options} --out o")
  })
}
