// What several eruptions, each with its weight, have shown about one cell, town or road. It's all
// kept in whole numbers, so their order and the scale of their weights make no difference.
import big
import ./deposit
import ./eruption { Weight }
import ./exposure { Estimate, Exposure, Figures, Measure }
import ./loads { Threshold, enough_parcels }
import ./odds { Tally }

part proofs/blend

// A load and the doubt in it. Amounts are parcels times their eruption's mass, which compares them
// fairly, since every eruption has the same number of parcels.
data Amount {
  landed: i128 = 0,

  // The most that it could be. That's with the parcels that are airborne, or for a cut road off the
  // map, and ten more for each eruption whose own figure is uncertain.
  ceiling: i128 = 0,

  is_any_uncertain: Bool = false,
}

fn Amount.of_one(parcels: Size, reach: Size, is_uncertain: Bool, per_parcel: i128) -> Amount {
  unseen = if is_uncertain { enough_parcels } else { 0 }
  Amount {
    landed: per_parcel * parcels,
    ceiling: per_parcel * (reach + unseen),
    is_any_uncertain: is_uncertain,
  }
}

fn Amount.plus(self, other: Amount) -> Amount {
  Amount {
    landed: @landed + other.landed,
    ceiling: @ceiling + other.ceiling,
    is_any_uncertain: @is_any_uncertain or other.is_any_uncertain,
  }
}

fn Amount.or_greater(self, other: Amount) -> Amount {
  Amount {
    landed: max(@landed, other.landed),
    ceiling: max(@ceiling, other.ceiling),
    is_any_uncertain: @is_any_uncertain or other.is_any_uncertain,
  }
}

fn Amount.is_uncertain(self) -> Bool {
  if @landed == 0 { @is_any_uncertain } else { @ceiling > 2 * @landed }
}

// One eruption's own results at a place.
pub spec data Part { own: Exposure, weight: Weight }

// Its counts of runs for the threshold at this index.
spec fn Part.surely_over(self, at: Int) -> Int { @own.odds.tallies.get(at)?.surely_over else 0 }
spec fn Part.over(self, at: Int) -> Int { @own.odds.tallies.get(at)?.over else 0 }
spec fn Part.maybe_over(self, at: Int) -> Int { @own.odds.tallies.get(at)?.maybe_over else 0 }

// Its amounts, as they are and as they could be.
spec fn Part.total(self) -> Int { @own.odds.scale.mass * @own.total_parcels }
spec fn Part.worst(self) -> Int { @own.odds.scale.mass * @own.worst_parcels }

spec fn Part.total_ceiling(self) -> Int {
  @own.odds.scale.mass * (@own.total_reach + 10 * Int(@own.is_uncertain(:mean_load_kg_m2)))
}

spec fn Part.worst_ceiling(self) -> Int {
  @own.odds.scale.mass * (@own.worst_reach + 10 * Int(@own.is_uncertain(:worst_load_kg_m2)))
}

spec fn total(parts: [Part]) -> Int { parts.sum(part => part.weight.units * part.total()) }

spec fn total_ceiling(parts: [Part]) -> Int {
  parts.sum(part => part.weight.units * part.total_ceiling())
}

spec fn is_any_uncertain(parts: [Part], measure: Measure) -> Bool {
  any part in parts { part.own.is_uncertain(measure) }
}

pub type Blend {
  pub readonly tallies: List<Tally>,
  mean: Amount = Amount {},  // summed over the runs, each times its eruption's weight
  mean_divisor: i128 = 0,    // turns that into kilograms per square meter
  worst: Amount = Amount {},
  worst_kg_m2: F64 = 0.0,
  arrival: Estimate = Estimate { value: none, is_uncertain: false },
  pub readonly parts: ProofOnly<List<Part>> = proof_only([]),  // one for each eruption
}
  claim every part in @parts {
    part.own.runs > 0
      and part.own.odds.tallies.size == @tallies.size
      and every at, tally in @tallies { part.own.odds.tallies[at].threshold == tally.threshold }
  }
  // Each eruption's runs count by its weight, toward a chance and each end of its range.
  claim every tally in @tallies {
    tally.runs == @parts.sum(part => part.weight.units * part.own.runs)
  }
  claim every at, tally in @tallies {
    tally.surely_over == @parts.sum(part => part.weight.units * part.surely_over(at))
      and tally.over == @parts.sum(part => part.weight.units * part.over(at))
      and tally.maybe_over == @parts.sum(part => part.weight.units * part.maybe_over(at))
  }
  claim @mean.landed == total(@parts)
  claim @mean.ceiling == total_ceiling(@parts)
  claim every part in @parts {
    part.worst() <= @worst.landed and part.worst_ceiling() <= @worst.ceiling
  }
  claim @worst.landed == 0 or any part in @parts { part.worst() == @worst.landed }
  claim @worst.ceiling == 0 or any part in @parts { part.worst_ceiling() == @worst.ceiling }
  claim @mean.is_any_uncertain == is_any_uncertain(@parts, :mean_load_kg_m2)
  claim @worst.is_any_uncertain == is_any_uncertain(@parts, :worst_load_kg_m2)
  claim @arrival.is_uncertain == is_any_uncertain(@parts, :earliest_arrival_minutes)

pub fn Blend.new(thresholds: [Threshold]) -> Blend {
  claim result.parts.is_empty()

  Blend { tallies: thresholds.map(threshold => Tally.new(threshold)) }
}

// Adds one eruption's own results here. All have the same thresholds, runs, parcels and cells.
pub fn Blend.add(edit self, own: Exposure, weight: Weight) {
  require own.runs > 0, own.odds.tallies.size == @tallies.size

  claim identical(@parts, old @parts + [Part { own, weight }])

  for at, edit tally in @tallies { tally = tally.plus(own.odds.tallies[at], weight.units) }

  scale = own.odds.scale
  (mean, worst, arrival) = (own.mean_load(), own.worst_load(), own.earliest_arrival())
  weighted_mass = i128(weight.units) * scale.mass
  @mean =
    @mean.plus(Amount.of_one(own.total_parcels, own.total_reach, mean.is_uncertain, weighted_mass))
  @mean_divisor += i128(weight.units) * own.runs * scale.parcels * scale.cell_size * scale.cell_size
  @worst = @worst.or_greater(
    Amount.of_one(own.worst_parcels, own.worst_reach, worst.is_uncertain, scale.mass)
  )
  @worst_kg_m2 = max(@worst_kg_m2, scale.load(own.worst_parcels))
  @arrival = Estimate {
    value: deposit.earlier(@arrival.value, arrival.value),
    is_uncertain: @arrival.is_uncertain or arrival.is_uncertain,
  }

  @parts = proof_only(@parts + [Part { own, weight }])
}

// A load of 0 goes by the eruptions' own marks, and any other by whether it could more than double.
spec fn is_mean_uncertain(parts: [Part]) -> Bool {
  if total(parts) == 0 { return is_any_uncertain(parts, :mean_load_kg_m2) }
  total_ceiling(parts) > 2 * total(parts)
}

spec fn is_worst_uncertain(parts: [Part]) -> Bool {
  if parts.all(part => part.worst() == 0) { return is_any_uncertain(parts, :worst_load_kg_m2) }
  any doubtful in parts {
    every part in parts { doubtful.worst_ceiling() > 2 * part.worst() }
  }
}

pub fn Blend.mean_load(self) -> Estimate {
  claim result.is_uncertain == is_mean_uncertain(@parts)

  load = big.Integer.from_i128(@mean.landed).divide_to_float(big.Integer.from_i128(@mean_divisor))
    else panic("a blend has some runs")
  Estimate { value: load, is_uncertain: @mean.is_uncertain() }
}

pub fn Blend.worst_load(self) -> Estimate {
  claim result.is_uncertain == is_worst_uncertain(@parts)

  Estimate { value: @worst_kg_m2, is_uncertain: @worst.is_uncertain() }
}

pub fn Blend.earliest_arrival(self) -> Estimate {
  claim result.is_uncertain == is_any_uncertain(@parts, :earliest_arrival_minutes)

  @arrival
}

pub Blend is Figures {
  fn by_threshold(self) -> [Tally] { @tallies }

  fn measure(self, measure: Measure) -> Estimate {
    match measure {
      :mean_load_kg_m2 => @mean_load()
      :worst_load_kg_m2 => @worst_load()
      :earliest_arrival_minutes => @earliest_arrival()
    }
  }
}
