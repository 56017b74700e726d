// Ash over valleys, ridges and gaps in the terrain.
import server/scenarios { CommandResult, read_file, run_command, write_file }
import ../main { with_tool }
import ./inputs {
  Ground, Source, level_ground, write_eruption, write_terrain, write_towns, write_winds,
}
import ./scenes { files, quick, with_coast, write_puff }

test "a town in a valley gets ash, and the far rim doesn't get its share" with scenarios {
  with_tool(() => {
    write_puff("Upton,500,1500\nDale,6500,1500\nBrow,8500,1500", [5, 6, 7], 0)
    expect run_command("{files} --out o --cell 1000") == CommandResult {
      stdout: """
        1 run of 100,000 parcels, on 1 of 1 date, with seed 1 and cells of 1000 m.
        100,000 released = 100,000 landed + 0 airborne + 0 off the map.

        Chance of a load over  1 kg/m2  10 kg/m2  100 kg/m2  Earliest ash
        Upton                  clear    clear     clear      none
        Dale                   100.0%   100.0%    clear      7 min
        Brow                   100.0%   100.0%    clear      10 min

        - Clear means that no run was over the load. Weather unlike the 1 date tried still could.

        """,
    }
  })
}

test "a town behind a ridge gets ash" with scenarios {
  with_tool(() => {
    write_puff("Crest,3500,1500\nLee,4500,1500", [3], 1300)
    expect run_command("{files} --out o --cell 1000").stdout.lines()[1..6] == [
      "100,000 released = 100,000 landed + 0 airborne + 0 off the map.",
      "",
      "Chance of a load over  1 kg/m2  10 kg/m2  100 kg/m2  Earliest ash",
      "Crest                  100.0%   100.0%    clear      2 min",
      "Lee                    100.0%   100.0%    clear      4 min",
    ]
  })
}

test "a town gets ash at the foot of high ground that was clipped off" with scenarios {
  with_tool(() => {
    write_puff("Dale,6500,1500", List.filled_by(11, at => at + 5), -9999)
    expect run_command("{files} --out o --cell 1000").stdout.lines()[1..5] == [
      "100,000 released = 100,000 landed + 0 airborne + 0 off the map.",
      "",
      "Chance of a load over  1 kg/m2  10 kg/m2  100 kg/m2  Earliest ash",
      "Dale                   100.0%   100.0%    clear      7 min",
    ]
  })
}

test "a hole in the terrain, at the vent or at a town, doesn't clear the town" with scenarios {
  hole = each(1, 3)
  with_coast(() => {
    var ground = Ground { ..level_ground(5, 3, 3000), cell_size: 10_000, south: -10_000.0 }
    ground.rows[1][hole] = -9999
    write_terrain(ground)
    write_winds("west,9000,24,270")
    write_towns("Highby,35000,5000")
    expect run_command("{quick} --out o").exit_code == 0
    expect read_file("o/odds.csv")?.lines().get(1) == "town,Highby,1,exposed,100.0,100.0,100.0"
  })
}

test "a terrain may give its center and mark holes with nan, and files may have CR LF"
    with scenarios {
  with_tool(() => {
    write_eruption(Source {
      vent: (7500, 12_500),
      mass: 2e10,
      height: 4000,
      grains: [(0.125, 2000)],
      horizontal_diffusion: 200,
    })

    var ground = Ground { ..level_ground(16, 5, 1200), cell_size: 5000 }
    for hole in [1, 5] { ground.rows[2][hole] = -9999 }
    centered = ground.asc().replace("llcorner 0", "llcenter 2500")
    write_file("t.asc", centered.replace("-9999", "nan").replace("\n", "\r\n"))
    write_winds("a,6000,12,270\nb,6000,14,270")
    towns = [
      "y_m,people,name,x_m",
      "12500,300,Near,27500",
      `12500,90,"Ayr, Upper",62500`,
      "22500,12,Back,2500",
    ]
    write_file("towns.csv", "{towns.join("\r\n")}\r\n")
    options = "--parcels 50000 --threshold 20 --threshold 0.5 --threshold 20.0"
    expect run_command("{files} --out o {options}") == CommandResult {
      stdout: """
        2 runs of 50,000 parcels, on 2 of 2 dates, with seed 1 and cells of 1000 m.
        100,000 released = 53,929 landed + 0 airborne + 46,071 off the map.

        Chance of a load over  0.5 kg/m2              20 kg/m2  Earliest ash
        Near                   100.0%                 100.0%    21 min
        Ayr, Upper             100.0%                 100.0%    1 h 0 min
        Back                   uncertain, 0.0-100.0%  clear     uncertain

        - Clear means that no run was over the load. Weather unlike the 2 dates tried still could.
        - Uncertain means that too few parcels landed to tell. More --parcels will help.
        - Nowhere can be clear of 0.5 kg/m2 without --parcels 160000.

        """,
    }
  })
}
