// Ash over valleys, ridges and gaps in the terrain.
import server/scenarios { CommandResult, read_file, run_command }
import ../main { with_tool }
import ./inputs { Ground, level_ground, write_terrain, write_towns, write_winds }
import ./scenes { files, quick, with_coast, write_puff }

test "a town in a valley gets ash, and the far rim doesn't get its share" with scenarios {
  with_tool(() => {
    write_puff("Upton,500,1500\nDale,6500,1500\nBrow,8500,1500", [5, 6, 7], 0)
    expect run_command("{files} --out o --cell 1000") == CommandResult {
      stdout: """
        1 run of 100,000 parcels, on 1 of 1 date, with seed 1 and cells of 1000 m.
        100,000 released = 100,000 landed + 0 airborne + 0 off the map.

        Chance of a load over  1 kg/m2  10 kg/m2  100 kg/m2  Earliest ash
        Upton                  clear    clear     clear      none
        Dale                   100.0%   100.0%    clear      7 min
        Brow                   100.0%   100.0%    clear      10 min

        - Clear means that no run was over the load. Weather unlike the 1 date tried still could.

        """,
    }
  })
}

test "a town behind a ridge gets ash" with scenarios {
  with_tool(() => {
    write_puff("Crest,3500,1500\nLee,4500,1500", [3], 1300)
    expect run_command("{files} --out o --cell 1000").stdout.lines()[1..6] == [
      "100,000 released = 100,000 landed + 0 airborne + 0 off the map.",
      "",
      "Chance of a load over  1 kg/m2  10 kg/m2  100 kg/m2  Earliest ash",
      "Crest                  100.0%   100.0%    clear      2 min",
      "Lee                    100.0%   100.0%    clear      4 min",
    ]
  })
}

test "a town gets ash at the foot of high ground that was clipped off" with scenarios {
  with_tool(() => {
    write_puff("Dale,6500,1500", List.filled_by(11, at => at + 5), -9999)
    expect run_command("{files} --out o --cell 1000").stdout.lines()[1..5] == [
      "100,000 released = 100,000 landed + 0 airborne + 0 off the map.",
      "",
      "Chance of a load over  1 kg/m2  10 kg/m2  100 kg/m2  Earliest ash",
      "Dale                   100.0%   100.0%    clear      7 min",
    ]
  })
}

test "a hole in the terrain, at the vent or at a town, doesn't clear the town" with scenarios {
  hole = each(1, 3)
  with_coast(() => {
    var ground = Ground { ..level_ground(5, 3, 3000), cell_size: 10_000, south: -10_000.0 }
    ground.rows[1][hole] = -9999
    write_terrain(ground)
    write_winds("west,9000,24,270")
    write_towns("Highby,35000,5000")
    expect run_command("{quick} --out o").exit_code == 0
    expect read_file("o/odds.csv")?.lines().get(1) == "town,Highby,1,exposed,100.0,100.0,100.0"
  })
}
