// Where all the parcels of one run ended up.
import parallel
import random
import ./flight { Fate, Sky }

pub type Deposit {
  pub readonly released: Size,
  pub readonly landed: List<Size>,  // by cell
  pub readonly airborne: Size,
  pub readonly off_map: Size,
  pub readonly first_landing: List<F64?>,  // by cell, the seconds of its quickest flight
}
  // Every parcel is counted exactly once.
  claim @landed.sum() + @airborne + @off_map == @released
  claim @first_landing.size == @landed.size
  // A cell has an arrival time exactly when it has ash.
  claim every cell, count in @landed { (@first_landing[cell] is none) == (count == 0) }

pub fn Deposit.new(cell_count: Size) -> Deposit {
  claim result.released == 0 and result.landed.size == cell_count

  Deposit {
    released: 0,
    landed: List.filled(cell_count, 0),
    airborne: 0,
    off_map: 0,
    first_landing: List.filled(cell_count, none),
  }
}

pub fn Deposit.record(edit self, fate: Fate) {
  // A parcel is counted under its own fate, and no other.
  claim @released == old @released + 1
  claim @airborne == old @airborne + Int(fate is :airborne)
  claim @off_map == old @off_map + Int(fate is :off_map)
  claim @landed.size == (old @landed).size
  claim every at in 0..@landed.size {
    @landed[at] == (old @landed)[at] + Int(fate is :landed(cell, _) and cell == at)
  }

  @released += 1
  match fate {
    :landed(cell, flight_seconds) => {
      @landed[cell] += 1
      @first_landing[cell] = earlier(@first_landing[cell], flight_seconds)
    }
    :airborne => @airborne += 1
    :off_map => @off_map += 1
  }
}

// Whether each count is the number of these fates that are of its kind.
spec fn Deposit.counts(self, fates: [Fate]) -> Bool {
  @airborne == fates.count(fate => fate is :airborne)
    and @off_map == fates.count(fate => fate is :off_map)
    and every at, count in @landed {
      count == fates.count(fate => fate is :landed(cell, _) and cell == at)
    }
}

// The most parcels that landed in any one of these cells.
pub spec fn Deposit.worst_count(self, cells: [Size]) -> Int {
  claim result >= 0
  claim every cell in cells { @count_in(cell) <= result }
  claim cells.is_empty() or any cell in cells { @count_in(cell) == result }

  last = cells.last() else return 0
  max(@worst_count(cells[..cells.size - 1]), @count_in(last))
}

pub spec fn Deposit.count_in(self, cell: Size) -> Int { @landed.get(cell) else 0 }

pub fn earlier(first: F64?, second: F64?) -> F64? {
  if first is some(a) and second is some(b) { min(a, b) } else { first else second }
}

// Fates are worked out a batch at a time, so memory doesn't grow with the number of parcels.
const usual_batch_size = 1 << 18

// Each parcel has its own stream of random numbers, so its fate doesn't depend on how the work is
// divided.
fn fate_of(sky: Sky, seed: u64, parcel: Int) -> Fate {
  var rng = random.stream(seed, parcel)
  sky.release_and_fly(edit rng)
}

// Flies the parcels on all cores.
pub fn drop_parcels(
  sky: Sky,
  parcels: Size,
  seed: u64,
  batch_size: Size = usual_batch_size,
) -> Deposit {
  require batch_size >= 1

  claim result.landed.sum() + result.airborne + result.off_map == parcels
  claim result.landed.size == sky.map.columns * sky.map.rows

  // No parcel is skipped or counted twice, even where the totals wouldn't show it.
  claim result.counts(range_list(0, parcels).map(parcel => fate_of(sky, seed, parcel)))

  var deposit = Deposit.new(sky.map.cell_count())
  spec var flown: [Fate] = []
  while deposit.released < parcels {
    invariant flown.size == deposit.released <= parcels and deposit.counts(flown)
    invariant deposit.landed.size == sky.map.columns * sky.map.rows
    invariant every parcel, fate in flown { identical(fate, fate_of(sky, seed, parcel)) }

    first = deposit.released
    fates =
      parallel.filled_by(min(batch_size, parcels - first), at => fate_of(sky, seed, first + at))
    for at, fate in fates {
      invariant deposit.released == first + at and deposit.counts(flown + fates[..at])
      invariant deposit.landed.size == sky.map.columns * sky.map.rows

      deposit.record(fate)
    }

    spec flown = flown + fates
  }

  prove identical(flown, range_list(0, parcels).map(parcel => fate_of(sky, seed, parcel)))
  deposit
}
