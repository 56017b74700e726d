// What a count of parcels says about a load. Parcels all weigh the same and cells all have the same
// area, so comparing a load with a threshold takes only whole numbers, and never rounds.

// A load in kilograms per square meter, so its units are grams.
pub type Load = Decimal(3)
pub type Threshold = Load where 0.001 <= it <= 1_000_000

pub type Kilograms = Int where 1 <= it <= 100_000_000_000_000_000
pub type ParcelCount = Int where 1 <= it <= 1_000_000_000
pub type CellSize = Int where 1 <= it <= 1_000_000

// An eruption's mass, how many parcels share it, and the side of a map cell in meters.
pub data Scale { mass: Kilograms, parcels: ParcelCount, cell_size: CellSize }

// Whether `count` parcels in a cell are a load over the threshold. It says that
// count * (mass / parcels) / area > threshold, in grams and with the divisions multiplied out.
pub spec fn Scale.is_over(self, count: Int, threshold: Threshold) -> Bool {
  count * (@mass * 1000) > threshold.units * (@cell_size * @cell_size * @parcels)
}

// Returns the most parcels that a cell can hold without being over the threshold.
pub fn Scale.limit(self, threshold: Threshold) -> i128 {
  claim result >= 0
  claim every count: Int { (count > result) == @is_over(count, threshold) }

  area = i128(@cell_size) * @cell_size
  i128(threshold.units) * (area * @parcels) / (i128(@mass) * 1000)
}

// Whether `count` parcels are over the threshold even at the low end of their plausible range. They
// have to pass the limit by at least 2 * sqrt(count + 1), which is squared here to keep it exact.
pub spec fn Scale.is_surely_over(self, count: Int, threshold: Threshold) -> Bool {
  excess = count - @limit(threshold)
  excess > 0 and excess * excess >= 4 * (count + 1)
}

// Whether they're over it at the high end. To escape that, they have to fall short of the limit by
// at least 2 + 2 * sqrt(count + 1).
pub spec fn Scale.may_be_over(self, count: Int, threshold: Threshold) -> Bool {
  room = @limit(threshold) - count - 2
  not (room > 0 and room * room >= 4 * (count + 1))
}

// Returns the load of `count` parcels in one cell, in kilograms per square meter.
pub fn Scale.load(self, count: Size) -> F64 {
  F64(count) * F64(@mass) / F64(@parcels) / F64(@cell_size * @cell_size)
}

// A count is a Poisson sample of the count that endless repeats would average. Its square root has
// a standard deviation near 1/2, so the 95% range of that average is within (sqrt(count) - 1)^2 to
// (sqrt(count + 1) + 1)^2. These two functions round that range outward.
pub fn fewest_plausible(count: Size) -> Int {
  claim 0 <= result <= count

  max(count + 1 - twice_root_of_next(count), 0)
}

pub fn most_plausible(count: Size) -> Int {
  // Even an empty cell may have just missed a few parcels.
  claim result >= count + 4

  count + 2 + twice_root_of_next(count)
}

// Returns 2 * sqrt(count + 1), rounded up.
fn twice_root_of_next(count: Size) -> Int { (4 * count + 3).isqrt() + 1 }

// The two ends of a count's range are over a threshold just when the rules above say so.
pub proof fn range_follows_the_rules(scale: Scale, count: Size, threshold: Threshold) {
  claim (fewest_plausible(count) > scale.limit(threshold)) == scale.is_surely_over(count, threshold)
  claim (most_plausible(count) > scale.limit(threshold)) == scale.may_be_over(count, threshold)
}

// Returns how many parcels the eruption needs before an empty cell is surely within the threshold.
pub fn Scale.parcels_to_clear(self, threshold: Threshold) -> i128 {
  cell_grams = i128(threshold.units) * @cell_size * @cell_size
  (i128(most_plausible(0)) * @mass * 1000 + cell_grams - 1) / cell_grams
}

// A load or an arrival time that rests on fewer parcels than this is uncertain. With ten, a load is
// known to within a factor of about two.
pub const enough_parcels = 10

// A place is firmly said to get no ash only if it's clear of this load, whatever the thresholds
// are.
pub const negligible_load: Threshold = 1
