// What the options do, and the dates that the runs get.
import server/scenarios { CommandResult, read_file, run_command }
import ./inputs { Ground, Source, write_eruption, write_terrain, write_winds }
import ./scenes { coastal, files, quick, run_rows, small, with_coast, with_plateau }

test "--seed chooses the dates and the turbulence, and is 1 if it's left out" with scenarios {
  with_coast(() => {
    expect run_rows("{quick} --seed 1", "first") == run_rows(quick, "usual")

    // With one date, only the parcels' own random numbers are left to differ.
    write_winds("west,9000,30,270")
    expect run_rows("{quick} --seed 1", "one") != run_rows("{quick} --seed -7", "other")
    expect read_file("other/summary.txt")?.contains("with seed -7 ") == true

    // With no wind, every parcel lands, so only the dates are left to differ.
    write_winds(calm_dates(20))
    expect run_rows("{quick} --runs 3", "calm") != run_rows("{quick} --runs 3 --seed 2", "calm2")
  })
}

fn calm_dates(count: Size) -> Text { List.filled_by(count, day => "{day},9000,0,0").join("\n") }

test "--runs sets the number of runs, even to more or fewer than the dates" with scenarios {
  (runs, overview) = each(
    (1, "1 run of 200 parcels, on 1 of 2 dates"),
    (5, "5 runs of 200 parcels, on 2 of 2 dates"),
  )

  with_coast(() => {
    expect run_rows("{quick} --runs {runs}").size == runs
    expect read_file("o/summary.txt")?.starts_with(overview) == true
  })
}

test "--hours counts from the end of the eruption" with scenarios {
  with_coast(() => {
    // The eruption lasts an hour, and its ash takes about a quarter of an hour to fall.
    write_winds(calm_dates(1))
    expect run_rows("{quick} --hours 0.5", "long") == ["1,0,200,200,0,0"]

    airborne = run_rows("{quick} --hours 0", "short")[0].split(',').get(4)?.to_int() else -1
    expect 25 <= airborne <= 75
  })
}

test "--hours is 48 if it's left out" with scenarios {
  with_coast(() => {
    // Some of this dust lands in each hour around the 48th.
    write_eruption(Source { ..coastal, grains: [(0.025, 2000)] })
    write_terrain(Ground { rows: [[0]], cell_size: 1_000_000, west: -5e5, south: -5e5 })
    write_winds(calm_dates(1))
    dust = "{files} --cell 1000000 --parcels 500"
    usual = run_rows(dust)
    for hours in [47, 48, 49] {
      expect (run_rows("{dust} --hours {hours}", "o{hours}") == usual) == (hours == 48)
    }
  })
}

test "each row of runs.csv has the date whose wind that run met" with scenarios {
  with_coast(() => {
    // In whatever order these are dealt, two rounds of them aren't in sorted order.
    write_winds("calm,9000,0,0\ngale,9000,100,0")
    rows = run_rows("{quick} --runs 4").map(row => row.split(',').list())
    expect rows.map(row => row[0]) == ["1", "2", "3", "4"]
    expect rows.count(row => row[1] == "calm") == 2
    for row in rows {
      expect if row[1] == "calm" { row[3] == "200" } else { (row[5].to_int() else 0) > 190 }
    }
  })
}

test "thresholds are sorted, and each is used once" with scenarios {
  with_coast(() => {
    _ = run_command("{quick} --threshold 20 --threshold 0.5 --threshold 20.0 --out o")
    rows = (read_file("o/odds.csv") else "").lines()[1..]
    expect rows.map(row => row.split(',').get(2) else "") == ["0.5", "20"]
  })
}

test "the last of a repeated number, or of a repeated --out, is used" with scenarios {
  with_coast(() => {
    expect run_rows("{quick} --runs 1 --runs 3 --out unused").size == 3
  })
}

test "a study with no places goes by the last --runs and --seed, and has no table" with scenarios {
  with_plateau(() => {
    write_eruption(Source { ..small.named("near", 2.5), mass: 3e7 })
    options = "--runs 1 --seed 3 --parcels 500 --runs 6 --seed -7"
    expect run_command("--eruption e.json --terrain t.asc --winds w.csv --out o {options}")
      == CommandResult {
        stdout: """
          6 runs of 500 parcels, on 4 of 4 dates, with seed -7 and cells of 200 m.
          3,000 released = 3,000 landed + 0 airborne + 0 off the map.

          - Clear means that no run was over the load. Weather unlike the 4 dates tried still could.
          - Nowhere can be clear of 1 kg/m2 without --parcels 3000.

          """,
      }
  })
}
