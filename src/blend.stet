// What several eruptions, each with its weight, have shown about one cell, town or road. It's all
// kept in whole numbers, so their order and the scale of their weights make no difference.
import big
import ./deposit
import ./eruption { Weight }
import ./exposure { Estimate, Exposure, Figures, Measure }
import ./loads { Threshold, enough_parcels }
import ./odds { Tally }

// A load and the doubt in it. Amounts are parcels times their eruption's mass, which compares them
// fairly, since every eruption has the same number of parcels.
data Amount {
  landed: i128 = 0,
  reach: i128 = 0,  // with the airborne parcels, and ten more for each eruption that's uncertain
  is_any_uncertain: Bool = false,
}

fn Amount.of_one(parcels: Size, reach: Size, is_uncertain: Bool, per_parcel: i128) -> Amount {
  unseen = if is_uncertain { enough_parcels } else { 0 }
  Amount {
    landed: per_parcel * parcels,
    reach: per_parcel * (reach + unseen),
    is_any_uncertain: is_uncertain,
  }
}

fn Amount.plus(self, other: Amount) -> Amount {
  Amount {
    landed: @landed + other.landed,
    reach: @reach + other.reach,
    is_any_uncertain: @is_any_uncertain or other.is_any_uncertain,
  }
}

fn Amount.or_greater(self, other: Amount) -> Amount {
  Amount {
    landed: max(@landed, other.landed),
    reach: max(@reach, other.reach),
    is_any_uncertain: @is_any_uncertain or other.is_any_uncertain,
  }
}

fn Amount.is_uncertain(self) -> Bool {
  if @landed == 0 { @is_any_uncertain } else { @reach > 2 * @landed }
}

pub type Blend {
  pub readonly tallies: List<Tally>,
  mean: Amount = Amount {},  // summed over the runs, each times its eruption's weight
  mean_divisor: i128 = 0,    // turns that into kilograms per square meter
  worst: Amount = Amount {},
  worst_kg_m2: F64 = 0.0,
  arrival: Estimate = Estimate { value: none, is_uncertain: false },
}

pub fn Blend.new(thresholds: [Threshold]) -> Blend {
  Blend { tallies: thresholds.map(threshold => Tally.new(threshold)) }
}

// Adds one eruption's own results here. All have the same thresholds, runs, parcels and cells.
pub fn Blend.add(edit self, own: Exposure, weight: Weight) {
  require own.odds.tallies.size == @tallies.size

  for at, edit tally in @tallies { tally = tally.plus(own.odds.tallies[at], weight.units) }

  scale = own.odds.scale
  (mean, worst, arrival) = (own.mean_load(), own.worst_load(), own.earliest_arrival())
  weighted_mass = i128(weight.units) * scale.mass
  @mean =
    @mean.plus(Amount.of_one(own.total_parcels, own.total_reach, mean.is_uncertain, weighted_mass))
  @mean_divisor += i128(weight.units) * own.runs * scale.parcels * scale.cell_size * scale.cell_size
  @worst = @worst.or_greater(
    Amount.of_one(own.worst_parcels, own.worst_reach, worst.is_uncertain, scale.mass)
  )
  @worst_kg_m2 = max(@worst_kg_m2, scale.load(own.worst_parcels))
  @arrival = Estimate {
    value: deposit.earlier(@arrival.value, arrival.value),
    is_uncertain: @arrival.is_uncertain or arrival.is_uncertain,
  }
}

pub fn Blend.mean_load(self) -> Estimate {
  load = big.Integer.from_i128(@mean.landed).divide_to_float(big.Integer.from_i128(@mean_divisor))
    else panic("a blend has some runs")
  Estimate { value: load, is_uncertain: @mean.is_uncertain() }
}

pub fn Blend.worst_load(self) -> Estimate {
  Estimate { value: @worst_kg_m2, is_uncertain: @worst.is_uncertain() }
}

pub fn Blend.earliest_arrival(self) -> Estimate { @arrival }

pub Blend is Figures {
  fn by_threshold(self) -> [Tally] { @tallies }

  fn measure(self, measure: Measure) -> Estimate {
    match measure {
      :mean_load_kg_m2 => @mean_load()
      :worst_load_kg_m2 => @worst_load()
      :earliest_arrival_minutes => @earliest_arrival()
    }
  }
}
