// A place's chance of a load over each threshold, and how far that chance can be trusted.
import ./loads { Scale, Threshold }

pub type Percent = Decimal(1)

// Returns the nearest tenth of a percent, except that what happened at all is never 0.
pub fn percent(count: Size, runs: Size) -> Percent {
  require count <= runs

  claim 0 <= result <= 100
  claim (result == 0) == (count == 0)
  claim result.units == 1 or 2 * (result.units * runs - 1000 * count).abs() <= runs
  claim if result.units == 1 { 2000 * count < 3 * runs }

  if count == 0 { return 0 }
  Percent.units(max((2000 * count + runs) / (2 * runs), 1))
}

pub proof fn percent_keeps_order(fewer: Size, more: Size, runs: Size) {
  require fewer <= more <= runs

  claim percent(fewer, runs) <= percent(more, runs)
}

proof fn equal_shares_round_alike(count: Size, runs: Size, other_count: Size, other_runs: Size) {
  require count <= runs, other_count <= other_runs, (runs == 0) == (other_runs == 0)
  require count * other_runs == other_count * runs

  claim percent(count, runs) == percent(other_count, other_runs)

  if runs == 0 { return }
  tenths = (2000 * count + runs) / (2 * runs)
  prove (2 * tenths - 1) * runs * other_runs
    <= 2000 * other_count * runs
    < (2 * tenths + 1) * runs * other_runs
  prove tenths == (2000 * other_count + other_runs) / (2 * other_runs)
}

// How many runs put a load over one threshold at one place. `over` goes by each run's count of
// parcels, and the other two by the ends of that count's plausible range. In a blend of
// eruptions, each run counts as many times as its eruption's weight, so the shares stay exact.
pub type Tally {
  pub readonly threshold: Threshold,
  pub readonly runs: Size = 0,
  pub readonly surely_over: Size = 0,
  pub readonly over: Size = 0,
  pub readonly maybe_over: Size = 0,
}
  claim @surely_over <= @over <= @maybe_over <= @runs

pub fn Tally.new(threshold: Threshold) -> Tally { Tally { threshold } }

// Returns this tally with one eruption's runs added to it, each `weight` times.
pub fn Tally.plus(self, own: Tally, weight: Size) -> Tally {
  require own.threshold == @threshold

  Tally {
    ..self,
    runs: @runs + weight * own.runs,
    surely_over: @surely_over + weight * own.surely_over,
    over: @over + weight * own.over,
    maybe_over: @maybe_over + weight * own.maybe_over,
  }
}

pub fn Tally.chance(self) -> Percent {
  claim result == percent(@over, @runs)
  claim (result == 0) == (@over == 0)
  claim @lowest_chance() <= result <= @highest_chance()

  percent(@over, @runs)
}

pub fn Tally.lowest_chance(self) -> Percent {
  claim result == percent(@surely_over, @runs)

  percent(@surely_over, @runs)
}

pub fn Tally.highest_chance(self) -> Percent {
  claim result == percent(@maybe_over, @runs)

  percent(@maybe_over, @runs)
}

// Whether the top of the range is more than double the chance, before either is rounded.
pub fn Tally.could_more_than_double(self) -> Bool { @maybe_over > 2 * @over }

pub type Status = clear | exposed | uncertain

pub fn Tally.status(self) -> Status {
  // A place is called clear exactly when there were runs, and none might have been over.
  claim (result == :clear) == (@runs > 0 and @maybe_over == 0)

  // A chance is given without a warning only if some run was surely over, and the doubtful runs
  // could move it by ten points at most.
  claim (result == :exposed) == (@surely_over > 0 and 10 * (@maybe_over - @surely_over) <= @runs)

  // So nobody reads 0% beside a place that may be at risk, unless it's marked uncertain.
  claim if @chance() == 0 and result != :uncertain { @highest_chance() == 0 }

  if @runs > 0 and @maybe_over == 0 { return :clear }
  unsettled = @maybe_over - @surely_over
  if @surely_over == 0 or unsettled > @runs / 10 { :uncertain } else { :exposed }
}

pub fn Tally.shows_the_same_as(self, other: Tally) -> Bool {
  @chance() == other.chance()
    and @lowest_chance() == other.lowest_chance()
    and @highest_chance() == other.highest_chance()
    and @status() == other.status()
    and @could_more_than_double() == other.could_more_than_double()
}

pub proof fn only_proportions_show(tally: Tally, scaled: Tally, up: Int, down: Int) {
  require up > 0, down > 0, tally.runs * up == scaled.runs * down
  require tally.surely_over * up == scaled.surely_over * down
  require tally.over * up == scaled.over * down
  require tally.maybe_over * up == scaled.maybe_over * down

  claim tally.shows_the_same_as(scaled)

  equal_shares_round_alike(tally.surely_over, tally.runs, scaled.surely_over, scaled.runs)
  equal_shares_round_alike(tally.over, tally.runs, scaled.over, scaled.runs)
  equal_shares_round_alike(tally.maybe_over, tally.runs, scaled.maybe_over, scaled.runs)
}

// A place's tallies, with one for each threshold.
pub type Odds {
  pub readonly scale: Scale,
  pub readonly tallies: List<Tally>,

  // For each tally, the most parcels that aren't over its threshold. A map's cells all share it.
  limits: Frozen<List<i128>>,
}
  claim @limits.size == @tallies.size
  claim every at, tally in @tallies { @limits[at] == @scale.limit(tally.threshold) }
  claim every low in @tallies {
    every high in @tallies {
      low.runs == high.runs
        and if low.threshold <= high.threshold {
          high.surely_over <= low.surely_over
            and high.over <= low.over
            and high.maybe_over <= low.maybe_over
        }
    }
  }

pub fn Odds.new(scale: Scale, thresholds: [Threshold]) -> Odds {
  claim result.scale == scale and result.tallies.size == thresholds.size
  claim every at, tally in result.tallies { tally.threshold == thresholds[at] and tally.runs == 0 }

  Odds {
    scale,
    tallies: thresholds.map(threshold => Tally.new(threshold)),
    limits: Frozen.of(thresholds.map(threshold => scale.limit(threshold))),
  }
}

// Adds a run in which `landed` parcels fell on this place. `elsewhere` more were still airborne at
// its end, or for a cut road off the map, and nothing rules out that they'd all land here.
pub fn Odds.record(edit self, landed: Size, elsewhere: Size) {
  claim @scale == old @scale and @tallies.size == (old @tallies).size
  claim every at, before in old @tallies {
    @tallies[at].threshold == before.threshold
      and @tallies[at].runs == before.runs + 1
      and @tallies[at].over == before.over + Int(@scale.is_over(landed, before.threshold))
  }

  // The low end of the range goes by the ash that landed, and the high end adds what's elsewhere.
  claim every at, before in old @tallies {
    @tallies[at].surely_over
      == before.surely_over + Int(@scale.is_surely_over(landed, before.threshold))
  }

  claim every at, before in old @tallies {
    @tallies[at].maybe_over
      == before.maybe_over + Int(@scale.may_be_over(landed + elsewhere, before.threshold))
  }

  // A handful of stray parcels never makes a place surely exposed, however heavy they are.
  claim every at, before in old @tallies {
    if landed <= 4 { @tallies[at].surely_over == before.surely_over }
  }

  // No place is clear if the ash elsewhere, and four more parcels, would have put it over.
  claim every tally in @tallies {
    if @scale.is_over(landed + elsewhere + 4, tally.threshold) { tally.status() != :clear }
  }

  // Later runs can't clear a place that an earlier one put in doubt.
  claim every at, before in old @tallies {
    if before.runs > 0 and before.status() != :clear { @tallies[at].status() != :clear }
  }

  fewest = loads.fewest_plausible(landed)
  most = loads.most_plausible(landed + elsewhere)

  // A higher threshold has a higher limit, so a count that's over it is over the lower ones too.
  prove every at, low in @tallies {
    every other, high in @tallies {
      if low.threshold <= high.threshold { @limits[at] <= @limits[other] }
    }
  }

  // One lemma gives both ends: the low one for what landed, and the high one with what's elsewhere.
  prove every at, tally in @tallies {
    (fewest > @limits[at]) == @scale.is_surely_over(landed, tally.threshold)
      and (most > @limits[at]) == @scale.may_be_over(landed + elsewhere, tally.threshold)
  } by {
    loads.range_follows_the_rules(@scale, landed, tally.threshold)              // the low end
    loads.range_follows_the_rules(@scale, landed + elsewhere, tally.threshold)  // the high end
  }

  for at, edit tally in @tallies {
    tally = Tally {
      ..tally,
      runs: tally.runs + 1,
      surely_over: tally.surely_over + Int(fewest > @limits[at]),
      over: tally.over + Int(landed > @limits[at]),
      maybe_over: tally.maybe_over + Int(most > @limits[at]),
    }
  }
}

pub proof fn higher_threshold_never_shows_higher_chance(odds: Odds, low: Tally, high: Tally) {
  require odds.tallies.has(low), odds.tallies.has(high), low.threshold <= high.threshold

  claim high.chance() <= low.chance()
  claim high.lowest_chance() <= low.lowest_chance()
  claim high.highest_chance() <= low.highest_chance()
}
