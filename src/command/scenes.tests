// The places that the command's tests study: a coast, a strip, a plateau and one buried cell.
import server/scenarios { CommandResult, main_host, read_file, run_command }
import ../main { with_tool }
import ./inputs {
  Ground, Source, level_ground, write_eruption, write_roads, write_terrain, write_towns,
  write_winds,
}

pub const files = "--eruption e.json --terrain t.asc --winds w.csv --towns towns.csv"

// Runs a study into a folder, and returns the rows of its runs.csv without the header.
pub fn run_rows(options: Str, out: Str = "o") -> List<Text> {
  expect run_command("{options} --out {out}").exit_code == 0
  (read_file("{out}/runs.csv") else "").lines()[1..].map(row => "{row}")
}

// Runs a command that mustn't add, change or remove any file or folder.
pub fn run_without_writing(options: Str) -> CommandResult {
  before = main_host().edit_disk(disk => (disk.files, disk.folders))
  result = run_command(options)
  expect main_host().edit_disk(disk => (disk.files, disk.folders)) == before
  result
}

// An hour's eruption on a coast of 40 by 10 km.
pub const coastal = Source { vent: (15_000, 5000), mass: 1e9, height: 3000, grains: [(0.5, 2000)] }
pub const coast = Ground { rows: [[0, 500, 0, 0]], cell_size: 10_000 }
pub const coast_winds = "west,9000,12,270\neast,9000,12,90"
pub const quick = "{files} --cell 10000 --parcels 200"

// These cells make a map of 60 by 30 km, from a terrain of 40 by 10 km.
pub const overhanging = "{files} --cell 30000 --parcels 200"

pub fn with_coast(scene: fn()) {
  with_tool(() => {
    write_eruption(coastal)
    write_terrain(coast)
    write_winds(coast_winds)
    write_towns("Eastby,25000,5000")
    write_roads("Coast,5000,5000\nCoast,35000,5000")
    scene()
  })
}

// A small blast of fine sand with no turbulence, from 1,300 m along a strip of 16 by 3 km.
pub const puff = Source {
  vent: (1300, 1500),
  mass: 2e8,
  height: 1000,
  hours: 0.0,
  grains: [(0.25, 1900)],
  horizontal_diffusion: 0,
  vertical_diffusion: 0,
}

// Writes the files for that blast in a west wind. The strip's ground is at 800 m, except for some
// of its kilometers.
pub fn write_puff(towns: Str, kilometers: [Size] = [], elevation: Int = 800) {
  row: List<Int> = List.filled_by(16, at => if kilometers.has(at) { elevation } else { 800 })
  write_eruption(puff)
  write_terrain(Ground { rows: List.filled(3, row) })
  write_winds("a,5000,10,270")
  write_towns(towns)
}

// Two eruptions of coarse sand on a plateau of 20 by 9 km.
pub const small = Source {
  name: "small",
  weight: 3.0,
  vent: (6500, 4500),
  mass: 2e7,
  height: 800,
  grains: [(0.5, 1600)],
  horizontal_diffusion: 100,
  vertical_diffusion: 0,
}

pub const large = Source { ..small, name: "large", weight: 1.0, mass: 4e8, height: 2500 }

pub const plateau_towns = "Mill,8500,4500\nDale,14500,4500\nWest,2500,4500\nMoor,18500,8500"

pub const on_plateau = "--terrain t.asc --winds w.csv --towns towns.csv --cell 1000"
pub const two_loads = "{on_plateau} --threshold 1 --threshold 10"
pub const pair = "--eruption small.json --eruption large.json"

pub fn with_plateau(scene: fn()) {
  with_tool(() => {
    write_terrain(level_ground(20, 9, 800))
    write_winds("jan,5000,10,270\napr,5000,7,270\njul,5000,5,90\noct,5000,12,270")
    write_towns(plateau_towns)
    write_roads("Pass,7500,1500\nPass,7500,7500")
    write_eruption(small, "small.json")
    write_eruption(large, "large.json")
    scene()
  })
}

// Studies the roads in these rows on the plateau, whose only town is Mill.
pub fn study_roads(
  rows: Str,
  options: Str = "--eruption small.json --towns towns.csv",
) -> CommandResult {
  write_towns("Mill,8500,4500")
  write_roads(rows)
  sizes = "--cell 1000 --parcels 4000 --threshold 1 --threshold 10"
  run_command("{options} --terrain t.asc --winds w.csv --roads roads.csv {sizes} --out o")
}

// An eruption that buries just its vent's cell, in a dead calm.
pub const spot = Source {
  vent: (530_500, 5500),
  mass: 1e9,
  height: 500,
  grains: [(8.0, 1500)],
  horizontal_diffusion: 0,
}

// Writes the files for that eruption, on a map whose west edge has decimals.
pub fn write_spot(columns: Size, towns: Str) {
  write_eruption(spot)
  write_terrain(Ground { ..level_ground(columns, 10, 0), west: 400_000.2 })
  write_winds("d,5000,0,0")
  write_towns(towns)
}
