// All that the runs have shown about one cell, town or road.
import ./deposit { Deposit }
import ./loads { Scale, Threshold, enough_parcels }
import ./odds { Odds }

// A number for a table or a map, which always comes with whether it can be trusted.
pub data Estimate { value: F64?, is_uncertain: Bool }

pub type Exposure {
  pub readonly odds: Odds,
  runs: Size = 0,
  pub readonly total_parcels: Size = 0,
  pub readonly worst_parcels: Size = 0,  // in any one run
  first_landing: F64? = none,
}

pub fn Exposure.new(scale: Scale, thresholds: [Threshold]) -> Exposure {
  Exposure { odds: Odds.new(scale, thresholds) }
}

// Adds a run. A place that lies in several cells has the load of its worst one, and the arrival
// time of its earliest.
pub fn Exposure.record(edit self, run: Deposit, cells: [Size]) {
  var landed: Size = 0
  for cell in cells {
    landed = max(landed, run.landed[cell])
    @first_landing = deposit.earlier(@first_landing, run.first_landing[cell])
  }

  @odds.record(landed, run.airborne)
  @runs += 1
  @total_parcels += landed
  @worst_parcels = max(@worst_parcels, landed)
}

// An estimate that rests on no parcels at all is firm only if the place is clear of every
// threshold.
fn Exposure.estimate(self, value: F64?, parcels: Size) -> Estimate {
  claim if 1 <= parcels <= 9 { result.is_uncertain }
  claim if parcels >= 10 { not result.is_uncertain }
  claim if parcels == 0 {
    result.is_uncertain == any tally in @odds.tallies { tally.status() != :clear }
  }

  is_firm = if parcels == 0 {
    @odds.tallies.all(tally => tally.status() == :clear)
  } else {
    parcels >= enough_parcels
  }

  Estimate { value, is_uncertain: not is_firm }
}

// In kilograms per square meter.
pub fn Exposure.mean_load(self) -> Estimate {
  claim if 1 <= @total_parcels <= 9 { result.is_uncertain }

  @estimate(@odds.scale.load(@total_parcels) / F64(@runs), @total_parcels)
}

pub fn Exposure.worst_load(self) -> Estimate {
  claim if 1 <= @worst_parcels <= 9 { result.is_uncertain }

  @estimate(@odds.scale.load(@worst_parcels), @worst_parcels)
}

// In whole minutes since the eruption began. It's rounded down, so that it's never too late.
pub fn Exposure.earliest_arrival(self) -> Estimate {
  claim if 1 <= @total_parcels <= 9 { result.is_uncertain }

  @estimate(@first_landing.map(seconds => (seconds / 60.0).floor()), @total_parcels)
}

// The cases' names are used in the results.
pub type Measure = mean_load_kg_m2 | worst_load_kg_m2 | earliest_arrival_minutes

pub fn Exposure.measure(self, measure: Measure) -> Estimate {
  match measure {
    :mean_load_kg_m2 => @mean_load()
    :worst_load_kg_m2 => @worst_load()
    :earliest_arrival_minutes => @earliest_arrival()
  }
}

// In percent, for the threshold at this index.
pub fn Exposure.chance(self, threshold: Size) -> Estimate {
  claim result.is_uncertain == (@odds.tallies[threshold].status() == :uncertain)

  tally = @odds.tallies[threshold]
  Estimate { value: F64(tally.chance().units) / 10.0, is_uncertain: tally.status() == :uncertain }
}
