// All that the runs have shown about one cell, town or road.
import ./deposit
import ./dose { Dose }
import ./loads { Scale, Threshold, enough_parcels, negligible_load }
import ./odds { Odds, Tally }

// A number for a table or a map, which always comes with whether it can be trusted.
pub data Estimate { value: F64?, is_uncertain: Bool }

pub type Exposure {
  pub readonly odds: Odds,
  pub readonly runs: Size = 0,
  pub readonly total_parcels: Size = 0,
  pub readonly worst_parcels: Size = 0,  // in any one run

  // The same two, if all the parcels of each dose landed here.
  pub readonly total_reach: Size = 0,
  pub readonly worst_reach: Size = 0,

  first_landing: F64? = none,
  may_get_ash_off_map: Bool = false,
  pub readonly doses: ProofOnly<List<Dose>> = proof_only([]),  // one for each run
}
  // Each run counts once toward each threshold, and toward each end of its range.
  claim every tally in @odds.tallies {
    tally.runs == @doses.size
      and tally.over == @doses.count(dose => @odds.scale.is_over(dose.landed, tally.threshold))
  }
  claim every tally in @odds.tallies {
    tally.surely_over
      == @doses.count(dose => @odds.scale.is_surely_over(dose.landed, tally.threshold))
  }
  claim every tally in @odds.tallies {
    tally.maybe_over == @doses.count(dose => @odds.scale.may_be_over(dose.reach(), tally.threshold))
  }
  // No place is clear if a run's ash, with all that might be on it, came near to the threshold.
  claim every tally in @odds.tallies {
    every dose in @doses {
      if @odds.scale.is_over(dose.reach() + 4, tally.threshold) { tally.maybe_over > 0 }
    }
  }
  // The loads come from the same runs.
  claim @runs == @doses.size and @total_parcels == @doses.sum(dose => dose.landed)
  claim every dose in @doses { dose.landed <= @worst_parcels }
  claim @worst_parcels <= @total_parcels
  claim @worst_parcels == 0 or any dose in @doses { dose.landed == @worst_parcels }
  claim @total_reach == @doses.sum(dose => dose.reach())
  claim every dose in @doses { dose.reach() <= @worst_reach }
  claim @worst_reach == 0 or any dose in @doses { dose.reach() == @worst_reach }
  claim (@first_landing is none) == (@total_parcels == 0)
  claim @may_get_ash_off_map == any dose in @doses { dose.off_map > 0 }

// `doses` exists only for proofs, so there's nothing of it to compare.
pub Exposure is Equal {
  fn equals(self, other: Exposure) -> Bool {
    @odds == other.odds
      and @runs == other.runs
      and @total_parcels == other.total_parcels
      and @worst_parcels == other.worst_parcels
      and @total_reach == other.total_reach
      and @worst_reach == other.worst_reach
      and @first_landing == other.first_landing
      and @may_get_ash_off_map == other.may_get_ash_off_map
  }
}

// Whether it has a tally for just these thresholds, in their order and at this scale.
pub spec fn Exposure.is_judged_by(self, scale: Scale, thresholds: [Threshold]) -> Bool {
  @odds.scale == scale
    and @odds.tallies.size == thresholds.size
    and every at, tally in @odds.tallies { tally.threshold == thresholds[at] }
}

pub fn Exposure.new(scale: Scale, thresholds: [Threshold]) -> Exposure {
  claim result.is_judged_by(scale, thresholds) and result.doses.is_empty()

  Exposure { odds: Odds.new(scale, thresholds) }
}

// Whether this is `before` with one more dose, and the same scale and thresholds.
pub spec fn Exposure.follows(self, before: Exposure, dose: Dose) -> Bool {
  @doses.size == before.doses.size + 1
    and before.doses.is_prefix_of(@doses)
    and identical(@doses[before.doses.size], dose)
    and @odds.scale == before.odds.scale
    and @odds.tallies.size == before.odds.tallies.size
    and every at, tally in @odds.tallies { tally.threshold == before.odds.tallies[at].threshold }
}

// Adds a run.
pub fn Exposure.record(edit self, dose: Dose) {
  claim @follows(old self, dose)

  reach = dose.landed + dose.elsewhere()
  @odds.record(dose.landed, dose.elsewhere())
  @runs += 1
  @total_parcels += dose.landed
  @worst_parcels = max(@worst_parcels, dose.landed)
  @total_reach += reach
  @worst_reach = max(@worst_reach, reach)
  @first_landing = deposit.earlier(@first_landing, dose.first_landing)
  if dose.off_map > 0 { @may_get_ash_off_map = true }
  @doses = proof_only(@doses + [dose])
}

// An estimate that rests on no parcels at all is firm only if the place is clear of every
// threshold, and of a negligible load. Any other needs enough parcels, and mustn't be one that the
// ash elsewhere could upset, by more than doubling a load or by arriving sooner.
fn Exposure.estimate(self, value: F64?, parcels: Size, could_be_upset: Bool) -> Estimate {
  claim if 1 <= parcels <= 9 { result.is_uncertain }
  claim if parcels >= 10 { result.is_uncertain == could_be_upset }
  claim if parcels == 0 { result.is_uncertain == @is_too_few(0) }

  is_firm = if parcels == 0 {
    @odds.tallies.all(tally => tally.status() == :clear) and @is_clear_of(negligible_load)
  } else {
    parcels >= enough_parcels and not could_be_upset
  }

  Estimate { value, is_uncertain: not is_firm }
}

// Whether no run may have been over a load, which needn't be one of the thresholds.
fn Exposure.is_clear_of(self, load: Threshold) -> Bool {
  claim result == every dose in @doses { not @odds.scale.may_be_over(dose.reach(), load) }

  proof loads.range_follows_the_rules(@odds.scale, @worst_reach, load)
  @runs == 0 or loads.most_plausible(@worst_reach) <= @odds.scale.limit(load)
}

// Whether a load or an arrival time that rests on this many parcels has to be marked uncertain.
spec fn Exposure.is_too_few(self, parcels: Int) -> Bool {
  is_clear = (every tally in @odds.tallies { tally.status() == :clear })
    and every dose in @doses { not @odds.scale.may_be_over(dose.reach(), 1) }
  1 <= parcels <= 9 or (parcels == 0 and not is_clear)
}

// Whether a load above 0 would more than double, were all the parcels of each dose to land here.
spec fn Exposure.could_more_than_double_mean(self) -> Bool {
  0 < 2 * @total_parcels < @doses.sum(dose => dose.reach())
}

spec fn Exposure.could_more_than_double_worst(self) -> Bool {
  any dose in @doses { 0 < 2 * @worst_parcels < dose.reach() }
}

// Whether there's an arrival time, and ash may have beaten it to a part that's off the map.
spec fn Exposure.could_arrive_sooner(self) -> Bool {
  @total_parcels > 0 and any dose in @doses { dose.off_map > 0 }
}

pub spec fn Exposure.is_uncertain(self, measure: Measure) -> Bool {
  match measure {
    :mean_load_kg_m2 => @is_too_few(@total_parcels) or @could_more_than_double_mean()
    :worst_load_kg_m2 => @is_too_few(@worst_parcels) or @could_more_than_double_worst()
    :earliest_arrival_minutes => @is_too_few(@total_parcels) or @could_arrive_sooner()
  }
}

// Nobody is firmly told that no ash comes if any run could have brought over 1 kg/m2, with all of
// the ash that might be there and four more parcels. That holds whatever the thresholds are.
pub proof fn no_ash_is_firm_only_if_little_could_fall(place: Exposure, dose: Dose) {
  require place.doses.has(dose), place.total_parcels == 0
  require place.odds.scale.is_over(dose.reach() + 4, 1)

  claim place.mean_load().is_uncertain and place.worst_load().is_uncertain
  claim place.earliest_arrival().is_uncertain
}

// In kilograms per square meter.
pub fn Exposure.mean_load(self) -> Estimate {
  claim if 1 <= @total_parcels <= 9 { result.is_uncertain }
  claim result.is_uncertain == @is_uncertain(:mean_load_kg_m2)

  load = @odds.scale.load(@total_parcels) / F64(@runs)
  @estimate(load, @total_parcels, could_be_upset: @total_reach > 2 * @total_parcels)
}

pub fn Exposure.worst_load(self) -> Estimate {
  claim if 1 <= @worst_parcels <= 9 { result.is_uncertain }
  claim result.is_uncertain == @is_uncertain(:worst_load_kg_m2)

  load = @odds.scale.load(@worst_parcels)
  @estimate(load, @worst_parcels, could_be_upset: @worst_reach > 2 * @worst_parcels)
}

// In whole minutes since the eruption began. It's rounded down, to err on the early side.
pub fn Exposure.earliest_arrival(self) -> Estimate {
  claim if 1 <= @total_parcels <= 9 { result.is_uncertain }
  claim result.is_uncertain == @is_uncertain(:earliest_arrival_minutes)
  claim (result.value is none) == (@total_parcels == 0)

  minutes = @first_landing.map(seconds => (seconds / 60.0).floor())
  @estimate(minutes, @total_parcels, could_be_upset: @may_get_ash_off_map)
}

// The cases' names are used in the results.
pub type Measure = mean_load_kg_m2 | worst_load_kg_m2 | earliest_arrival_minutes

// What the tables and maps show of a place, whether it comes from one eruption or a blend of them.
pub trait Figures {
  // There's one for each threshold.
  by_threshold(self) -> [Tally] uses nothing
  measure(self, measure: Measure) -> Estimate uses nothing
}

pub Exposure is Figures {
  fn by_threshold(self) -> [Tally] { @odds.tallies }

  fn measure(self, measure: Measure) -> Estimate {
    match measure {
      :mean_load_kg_m2 => @mean_load()
      :worst_load_kg_m2 => @worst_load()
      :earliest_arrival_minutes => @earliest_arrival()
    }
  }
}

// In percent, for the threshold at this index.
pub fn Figures.chance(self, threshold: Size) -> Estimate {
  claim result.is_uncertain == (@by_threshold()[threshold].status() == :uncertain)
  claim result.value is some(value) and (value == 0.0) == (@by_threshold()[threshold].over == 0)

  tally = @by_threshold()[threshold]
  Estimate { value: F64(tally.chance().units) / 10.0, is_uncertain: tally.status() == :uncertain }
}
