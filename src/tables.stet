// A study's results as CSV tables.
import csv
import ./exposure { Figures, Measure }
import ./loads { Threshold }
import ./study { Plan, Series, Study }

pub fn threshold_text(threshold: Threshold) -> Text { threshold.text().without_trailing_zeros() }

// Writes three significant digits, or all the whole ones, so that no small load is shown as 0.
fn load_text(load: F64) -> Text {
  if load == 0.0 { return "0" }
  magnitude = load.log10().floor().to_int() else panic("a load is finite and not negative")
  load.to_fixed(max(2 - magnitude, 0))
}

pub fn measure_text(measure: Measure, value: F64) -> Text {
  match measure {
    :mean_load_kg_m2 | :worst_load_kg_m2 => load_text(value)
    :earliest_arrival_minutes => "{value}"
  }
}

// The names come from other people's files, so they mustn't run as formulas in a spreadsheet.
fn table_with(header: Str) -> csv.Writer {
  var writer = csv.Writer.for_people(',', line_ending: :lf)
  for name in header.words() { writer.write_cell(name) }
  writer.end_row()
  writer
}

// A row for each place and threshold.
pub fn odds(plan: Plan, found: Study<any Figures>) -> Text {
  var writer =
    table_with("kind name threshold_kg_m2 status chance_percent low_percent high_percent")
  for index, place in plan.places {
    for tally in found.places[index].by_threshold() {
      writer.write_row([
        place.kind.name,
        place.name,
        threshold_text(tally.threshold),
        tally.status().name,
        "{tally.chance()}",
        "{tally.lowest_chance()}",
        "{tally.highest_chance()}",
      ])
    }
  }

  writer.take_text()
}

// A row for each place and measure. An arrival time is empty if no ash arrived.
pub fn measures(plan: Plan, found: Study<any Figures>) -> Text {
  var writer = table_with("kind name measure value status")
  for index, place in plan.places {
    for measure in Measure.all {
      estimate = found.places[index].measure(measure)
      value = estimate.value.map(number => measure_text(measure, number))
      status = if estimate.is_uncertain { "uncertain" } else { "firm" }
      writer.write_row([place.kind.name, place.name, measure.name, value else "", status])
    }
  }

  writer.take_text()
}

// A row for each run, which accounts for all of its parcels.
pub fn runs(plan: Plan, series: [Series]) -> Text {
  is_weighted = series.size > 1
  header = "run date released landed airborne off_map"
  var writer = table_with(if is_weighted { "eruption {header}" } else { header })
  for own in series {
    for index, run in own.runs {
      var row: List<Text> = [
        "{index + 1}",
        plan.profiles[run.profile].date,
        "{plan.parcels}",
        "{run.landed}",
        "{run.airborne}",
        "{run.off_map}",
      ]

      if is_weighted { row.insert(0, own.eruption.given_name()) }
      writer.write_row(row)
    }
  }

  writer.take_text()
}
