// The ashfall command: reads the survey's files, carries out the study and saves the results.
import cli
import file_trees { TreeWriter }
import io
import system
import ./eruption { Hours }
import ./input { BadInput }
import ./loads { CellSize, ParcelCount, Scale, Threshold }
import ./picture
import ./places
import ./rasters { Raster }
import ./study { Plan, RunCount, Study }
import ./summary
import ./tables
import ./terrain
import ./winds

// Maps how often each town and road would get a troublesome load of volcanic ash.
data Options {
  eruption: cli.File,              // JSON with the vent, mass, plume height and grain sizes
  terrain: cli.File,               // ESRI ASCII grid of elevations, in meters
  winds: cli.File,                 // CSV of date, height_m, speed_m_s, from_degrees
  towns: cli.File?,                // CSV of name, x_m, y_m
  roads: cli.File?,                // CSV of name, x_m, y_m, with a row for each point
  out: cli.File,                   // a new or empty folder for the results
  thresholds: List<Threshold>,     // a load in kg/m2, in place of 1, 10 and 100
  runs: RunCount?,                 // eruptions to simulate, in place of one for each date up to 200
  parcels: ParcelCount = 100_000,  // parcels in each run
  cell: CellSize?,                 // the side of a map cell, in place of one that suits the terrain
  hours: Hours = 48.0,             // how long to follow the ash after the eruption ends
  seed: Int = 1,                   // chooses the dates and the turbulence
}

Options is cli.Cli {
  out as "--out FOLDER"
  thresholds as "--threshold LOAD"
  cell as "--cell METERS"
}

const usual_thresholds: List<Threshold> = [1, 10, 100]
const usual_max_runs = 200

fn load<T: Owned>(file: cli.File, parse: fn(Str) -> T fails BadInput) -> T {
  text = io.read_text(file.path()) catch e { fail BadInput { reason: "{e.unquoted()}" } }
  parse(text) catch e { fail BadInput { reason: "{file.text()}: {e.reason}" } }
}

// Whether the plan has each number that the options give, or the usual one where they give none.
spec fn obeys(plan: Plan, options: Options) -> Bool {
  asked = if options.thresholds.is_empty() { usual_thresholds } else { options.thresholds }
  plan.seed == options.seed
    and identical(plan.hours, options.hours)
    and plan.runs == (options.runs else min(plan.profiles.size, 200))
    and plan.scale.parcels == options.parcels
    and (if options.cell is some(size) { plan.scale.cell_size == size })
    and (every threshold in asked { plan.thresholds.has(threshold) })
    and (every threshold in plan.thresholds { asked.has(threshold) })
}

// No study is carried out but the one that the command line asks for.
claim before study.carry_out(plan) {
  any cli.read<Options>(_, _, _, _, _) returned options { obeys(plan, options) }
}

fn read_plan(options: Options) -> Plan {
  claim if succeeds { obeys(result, options) }

  source = load(options.eruption, text => eruption.parse(text))
  land = load(options.terrain, text => terrain.parse(text))
  if not land.grid.holds(source.vent()) {
    fail BadInput { reason: "{options.eruption.text()}: the vent is outside the terrain" }
  }

  profiles = load(options.winds, text => winds.parse(text))
  cell_size = options.cell else study.usual_cell_size(land.grid)
  map = study.map_over(land.grid, cell_size)
  var listed = List<places.Place>()
  if options.towns is some(file) { listed += load(file, text => places.parse_towns(text, map)) }
  if options.roads is some(file) { listed += load(file, text => places.parse_roads(text, map)) }

  var thresholds = options.thresholds.sorted()
  thresholds.dedup()
  mass = source.mass_kg.round().to_int() else panic("a mass is within its range")
  Plan {
    runs: options.runs else min(profiles.size, usual_max_runs),
    eruption: source,
    terrain: land,
    profiles,
    places: listed,
    map,
    scale: Scale { mass, parcels: options.parcels, cell_size },
    thresholds: if thresholds.is_empty() { usual_thresholds } else { thresholds },
    hours: options.hours,
    seed: options.seed,
  }
}

fn write_results(plan: Plan, found: Study, edit folder: TreeWriter) {
  folder.add_file("odds.csv", fill: add => add(tables.odds(plan, found)))
  folder.add_file("places.csv", fill: add => add(tables.measures(plan, found)))
  folder.add_file("runs.csv", fill: add => add(tables.runs([plan], found)))
  for subject in rasters.subjects(plan) {
    raster = Raster.new(plan, found, subject)
    stem = subject.file_stem()
    folder.add_file("{stem}.asc", fill: add => add(raster.values()))
    folder.add_file("{stem}.uncertain.asc", fill: add => add(raster.uncertainty()))
    folder.add_file("{stem}.svg", fill: add => add(picture.draw([plan], raster)))
  }
}

// Returns the summary. The folder appears whole or not at all, and never replaces anything, so it
// can't hold a mixture of two studies. It's begun first, so that a bad name doesn't waste a study.
fn study_into(out: Path, plan: Plan) -> Text {
  options = system.TreeOptions {
    max_total_bytes: system.no_limit,
    mode: 0o666,
    allow_empty_target: true,
  }

  var report = ""
  file_trees.save_tree_with(out, options, (edit folder) => {
    found = study.carry_out(plan)
    report = summary.text([plan], found)
    folder.add_file("summary.txt", fill: add => add(report))
    write_results(plan, found, edit folder)
  })

  report
}

fn report_error(exit_code: u8, message: Str) -> u8 {
  io.report(exit_code, "ashfall: {system.unquoted_line(message)}")
}

fn main() -> u8 {
  options = cli.read<Options>("ashfall") catch e { return cli.report(e) }
  plan = read_plan(options) catch e { return report_error(2, e.reason) }
  report = study_into(options.out.path(), plan) catch e {
    return report_error(3, "can't save the results in {options.out.text()}: {e}")
  }

  Console.print(report.trim_end())
  0
}
