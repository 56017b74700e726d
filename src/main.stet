// The ashfall command: reads the survey's files, carries out the study and saves the results.
import cli
import file_trees { TreeWriter }
import io
import system
import ./eruption { Eruption, Hours }
import ./exposure { Figures }
import ./input { BadInput }
import ./loads { CellSize, ParcelCount, Threshold }
import ./map_size
import ./picture
import ./places
import ./rasters { Raster }
import ./study { Plan, RunCount, Study }
import ./summary
import ./tables
import ./terrain
import ./winds

// Maps how often each town and road would get a troublesome load of volcanic ash.
data Options {
  eruptions: EruptionFiles,        // JSON with the vent, mass, plume height and grain sizes
  terrain: cli.File,               // ESRI ASCII grid of elevations, in meters
  winds: cli.File,                 // CSV of date, height_m, speed_m_s, from_degrees
  towns: cli.File?,                // CSV of name, x_m, y_m
  roads: cli.File?,                // CSV of name, x_m, y_m, with a row for each point
  out: cli.File,                   // a new or empty folder for the results
  thresholds: List<Threshold>,     // a load in kg/m2, in place of 1, 10 and 100
  runs: RunCount?,                 // runs of each eruption, in place of one for each date up to 200
  parcels: ParcelCount = 100_000,  // parcels in each run
  cell: CellSize?,                 // the side of a map cell, in place of one that suits the terrain
  hours: Hours = 48.0,             // how long to follow the ash after the eruption ends
  seed: Int = 1,                   // chooses the dates and the turbulence
}

type EruptionFiles = List<cli.File> where it.size > 0

Options is cli.Cli {
  eruptions as "--eruption"
  out as "--out FOLDER"
  thresholds as "--threshold LOAD"
  cell as "--cell METERS"
}

const usual_thresholds: List<Threshold> = [1, 10, 100]
const usual_max_runs = 200
const max_eruptions = 20

// `cli.read` keeps only the last of a repeated option, and its `reject_repeats` would refuse a
// second --seed too. Once it has accepted the arguments, any that looks like an option is one.
fn repeated_input() -> Str? {
  names = Env.args().map(argument => "{argument.cut('=').0}")
  ["--terrain", "--winds", "--towns", "--roads"].first_where(
    option => names.count(name => name == option) > 1
  )
}

fn fault_in(file: cli.File, reason: Str) -> BadInput {
  BadInput { reason: "{file.text()}: {reason}" }
}

fn load<T: Owned>(file: cli.File, parse: fn(Str) -> T fails BadInput) -> T {
  text = io.read_text(file.path()) catch e { fail BadInput { reason: "{e.unquoted()}" } }
  parse(text) catch e { fail fault_in(file, e.reason) }
}

// Whether the plan has each number that the options give, or the usual one where they give none.
spec fn obeys(plan: Plan, options: Options) -> Bool {
  asked = if options.thresholds.is_empty() { usual_thresholds } else { options.thresholds }
  plan.seed == options.seed
    and identical(plan.hours, options.hours)
    and plan.runs == (options.runs else min(plan.profiles.size, 200))
    and plan.parcels == options.parcels
    and (if options.cell is some(size) { plan.cell_size == size })
    and (every threshold in asked { plan.thresholds.has(threshold) })
    and (every threshold in plan.thresholds { asked.has(threshold) })
}

// No study is carried out but the one that the command line asks for.
claim before study.carry_out(plan, _) {
  any cli.read<Options>(_, _, _, _, _) returned options { obeys(plan, options) }
}

fn read_eruptions(files: [cli.File]) -> List<Eruption> {
  if files.size > max_eruptions {
    fail fault_in(files[max_eruptions], "a study can have {max_eruptions} eruptions at most")
  }

  var sources = List<Eruption>()
  for file in files {
    source = load(file, text => eruption.parse(text))
    if files.size > 1 and source.refusal_among(sources) is some(reason) {
      fail fault_in(file, reason)
    }

    sources.push(source)
  }

  sources
}

// It takes the eruptions only to see that their vents are on the terrain.
fn read_plan(options: Options, sources: [Eruption]) -> Plan {
  claim if succeeds { obeys(result, options) }

  land = load(options.terrain, text => terrain.parse(text))
  if sources.find_where(source => not land.grid.holds(source.vent())) is some(at) {
    fail fault_in(options.eruptions[at], "the vent is outside the terrain")
  }

  profiles = load(options.winds, text => winds.parse(text))
  cell_size = options.cell else map_size.usual_cell_size(land.grid)
  map = map_size.map_over(land.grid, cell_size)
  var listed = List<places.Place>()
  if options.towns is some(file) { listed += load(file, text => places.parse_towns(text, map)) }
  if options.roads is some(file) { listed += load(file, text => places.parse_roads(text, map)) }

  var thresholds = options.thresholds.sorted()
  thresholds.dedup()
  Plan {
    terrain: land,
    profiles,
    places: listed,
    map,
    cell_size,
    thresholds: if thresholds.is_empty() { usual_thresholds } else { thresholds },
    runs: options.runs else min(profiles.size, usual_max_runs),
    parcels: options.parcels,
    hours: options.hours,
    seed: options.seed,
  }
}

// Returns the summary. Each file's name begins with `prefix`.
fn write_results(
  plan: Plan,
  found: Study<any Figures>,
  prefix: Str,
  edit folder: TreeWriter,
) -> Text {
  report = summary.text(plan, found)
  folder.add_file("{prefix}summary.txt", fill: add => add(report))
  folder.add_file("{prefix}odds.csv", fill: add => add(tables.odds(plan, found)))
  folder.add_file("{prefix}places.csv", fill: add => add(tables.measures(plan, found)))
  folder.add_file("{prefix}runs.csv", fill: add => add(tables.runs(plan, found.series)))
  for subject in rasters.subjects(plan) {
    raster = Raster.new(plan, found, subject)
    stem = "{prefix}{subject.file_stem()}"
    folder.add_file("{stem}.asc", fill: add => add(raster.values()))
    folder.add_file("{stem}.uncertain.asc", fill: add => add(raster.uncertainty()))
    folder.add_file("{stem}.svg", fill: add => add(picture.draw(plan, found.series, raster)))
  }

  report
}

// Returns the summary.
fn carry_out_and_write(plan: Plan, sources: [Eruption], edit folder: TreeWriter) -> Text {
  if sources is [lone] {
    return write_results(plan, study.carry_out(plan, lone), "", edit folder)
  }

  combined = study.weigh(plan, sources, (source, own) => {
    name = source.given_name()
    folder.add_folder(name)
    _ = write_results(plan, own, "{name}/", edit folder)
  })

  write_results(plan, combined, "", edit folder)
}

// Returns the summary. The folder appears whole or not at all, and never replaces anything, so it
// can't hold a mixture of two studies. It's begun first, so that a bad name doesn't waste a study.
fn study_into(out: Path, plan: Plan, sources: [Eruption]) -> Text {
  options = system.TreeOptions {
    max_total_bytes: system.no_limit,
    mode: 0o666,
    allow_empty_target: true,
  }

  var report = ""
  file_trees.save_tree_with(out, options, (edit folder) => {
    report = carry_out_and_write(plan, sources, edit folder)
  })

  report
}

fn report_error(exit_code: u8, message: Str) -> u8 {
  io.report(exit_code, "ashfall: {system.unquoted_line(message)}")
}

fn main() -> u8 {
  options = cli.read<Options>("ashfall") catch e { return cli.report(e) }
  if repeated_input() is some(option) { return report_error(2, "{option} can only be given once") }
  sources = read_eruptions(options.eruptions) catch e { return report_error(2, e.reason) }
  plan = read_plan(options, sources) catch e { return report_error(2, e.reason) }
  report = study_into(options.out.path(), plan, sources) catch e {
    return report_error(3, "can't save the results in {options.out.text()}: {e}")
  }

  Console.print(report.trim_end())
  0
}
