// A study's main results and its caveats, for a person to read.
import unicode
import ./eruption { Eruption }
import ./exposure { Estimate, Figures }
import ./map_size
import ./odds { Tally }
import ./places { Place }
import ./study { Plan, Run, Series, Study }
import ./tables { threshold_text }

pub fn text(plan: Plan, found: Study<any Figures>) -> Text {
  notes = caveats(plan, found).map(note => "- {note}\n").join("")
  table_of_places = if plan.places.is_empty() { "" } else { "{chances(plan, found)}\n" }
  "{overview(plan, found.series)}\n{accounts(plan, found.series)}\n{table_of_places}{notes}"
}

fn dates_used(series: [Series]) -> Size {
  Set.of(series.flat_map(own => own.runs.map(run => run.profile))).size
}

// Says how many eruptions, runs and parcels a study has.
pub fn size_text(plan: Plan, series: [Series]) -> Text {
  eruptions = if series.size > 1 { "{series.size} eruptions, each with " } else { "" }
  runs = plan.runs.with_noun("run", "runs")
  "{eruptions}{runs} of {plan.parcels.with_noun("parcel", "parcels")}"
}

fn overview(plan: Plan, series: [Series]) -> Text {
  dates = "{dates_used(series)} of {plan.profiles.size.with_noun("date", "dates")}"
  "{size_text(plan, series)}, on {dates}, with seed {plan.seed} and cells of {plan.cell_size} m."
}

// A line for each eruption, which accounts for all of its parcels.
fn accounts(plan: Plan, series: [Series]) -> Text {
  if series is [lone] { return account(plan, lone.runs) }

  total_weight = series.sum(own => own.eruption.given_weight().units)
  var lines = ""
  for own in series {
    share = odds.percent(own.eruption.given_weight().units, total_weight)
    lines.add("{own.eruption.given_name()} ({share}%): {account(plan, own.runs)}")
  }

  lines
}

fn account(plan: Plan, runs: [Run]) -> Text {
  released = (plan.runs * plan.parcels).with_commas()
  landed = runs.sum(run => run.landed).with_commas()
  airborne = runs.sum(run => run.airborne).with_commas()
  off_map = runs.sum(run => run.off_map).with_commas()
  "{released} released = {landed} landed + {airborne} airborne + {off_map} off the map.\n"
}

fn chances(plan: Plan, found: Study<any Figures>) -> Text {
  loads = plan.thresholds.map(threshold => "{threshold_text(threshold)} kg/m2")
  var rows: List<List<Text>> = [["Chance of a load over"] + loads + ["Earliest ash"]]
  for index, place in plan.places {
    exposure = found.places[index]
    var row: List<Text> = [place_text(place)]
    for tally in exposure.by_threshold() { row.push(chance_text(tally)) }
    row.push(arrival_text(exposure.measure(:earliest_arrival_minutes)))
    rows.push(row)
  }

  unicode.format_table(rows, [])
}

fn place_text(place: Place) -> Text {
  match place.kind {
    :town => place.name
    :road if place.is_cut => "{place.name} (cut road)"
    :road => "{place.name} (road)"
  }
}

fn chance_text(tally: Tally) -> Text {
  match tally.status() {
    :clear => "clear"
    :exposed if tally.could_more_than_double() => {
      "{tally.chance()}%, up to {tally.highest_chance()}%"
    }
    :exposed => "{tally.chance()}%"
    :uncertain => "uncertain, {tally.lowest_chance()}-{tally.highest_chance()}%"
  }
}

fn arrival_text(arrival: Estimate) -> Text {
  minutes = arrival.value else return if arrival.is_uncertain { "uncertain" } else { "none" }
  time = if minutes < 60.0 {
    "{minutes} min"
  } else {
    "{(minutes / 60.0).floor()} h {minutes.floor_mod(60.0)} min"
  }

  if arrival.is_uncertain { "uncertain, {time}" } else { time }
}

fn plume_top(plan: Plan, source: Eruption) -> F64 {
  plan.terrain.elevation(source.vent()) + source.plume_height_m
}

fn caveats(plan: Plan, found: Study<any Figures>) -> List<Text> {
  tried = dates_used(found.series).with_noun("date", "dates")
  var notes: List<Text> = [
    "Clear means that no run was over the load. Weather unlike the {tried} tried still could.",
  ]

  size = plan.cell_size
  if size > map_size.max_fine_cell_size {
    notes.push("Cells of {size} m can hide a narrow plume, so a place may get more than is shown.")
  }

  if found.places.any(place => place.by_threshold().any(tally => tally.status() == :uncertain)) {
    notes.push("Uncertain means that too few parcels landed to tell. More --parcels will help.")
  }

  heaviest = found.series.max_by(own => own.eruption.mass_kg) else panic("a study has an eruption")
  for threshold in plan.thresholds {
    needed = plan.scale_for(heaviest.eruption).parcels_to_clear(threshold)
    if needed > plan.parcels {
      load = threshold_text(threshold)
      notes.push("Nowhere can be clear of {load} kg/m2 without --parcels {needed}.")
    }
  }

  unfinished = found.series.sum(own => own.runs.count(run => run.airborne > 0))
  if unfinished > 0 {
    runs = unfinished.with_noun("run", "runs")
    notes.push("{runs} ended with ash in the air, which adds doubt. More --hours will let it land.")
  }

  tops = found.series.map(own => plume_top(plan, own.eruption))
  low = plan.profiles.count(profile => tops.any(top => profile.top() < top))
  if low > 0 {
    dates = low.with_noun("date", "dates")
    notes.push("On {dates} the winds stop below the plume's top. The highest is used above that.")
  }

  if found.series.size > 1 {
    notes.push("The chances are weighted, and assume that one of these eruptions happens.")
  }

  if plan.places.any(place => place.is_cut) {
    remedy = "which needs a wider terrain, not more --parcels"
    notes.push(
      "A cut road runs off the map. Any ash that leaves the map adds doubt to it, {remedy}."
    )
  }

  notes
}
