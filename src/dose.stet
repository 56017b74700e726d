// What one run did to one cell, town or road.
import ./deposit { Deposit }
import ./places { Place }

// A place that lies in several cells has the parcels of its worst one, and the time of its
// earliest.
pub type Dose {
  pub readonly landed: Size,
  pub readonly first_landing: F64?,  // the seconds of the quickest flight there
  pub readonly airborne: Size,
  pub readonly off_map: Size,  // 0 unless it's a cut road, since no other has any part out there
}
  claim (@first_landing is none) == (@landed == 0)

// The parcels that didn't land in its cells, but might all be on it.
pub fn Dose.elsewhere(self) -> Size { @airborne + @off_map }

// Its parcels, were all of those to land there. The claims go by this sum, and not by the code's.
pub spec fn Dose.reach(self) -> Int { @landed + @airborne + @off_map }

// A dose has the count in its own cells, and the ash that its run left in the air. A cut road's has
// the ash off the map too.
pub spec fn Dose.is_of_cell(self, run: Deposit, cell: Size) -> Bool {
  @landed == run.count_in(cell) and @airborne == run.airborne and @off_map == 0
}

pub spec fn Dose.is_of_place(self, run: Deposit, place: Place) -> Bool {
  @landed == run.worst_count(place.cells)
    and @airborne == run.airborne
    and @off_map == if place.is_cut { run.off_map } else { 0 }
}

pub fn Dose.at_cell(run: Deposit, cell: Size) -> Dose {
  claim result.is_of_cell(run, cell)

  Dose {
    landed: run.landed[cell],
    first_landing: run.first_landing[cell],
    airborne: run.airborne,
    off_map: 0,
  }
}

pub fn Dose.at_place(run: Deposit, place: Place) -> Dose {
  claim result.is_of_place(run, place)

  var landed: Size = 0, first_landing: F64? = none
  for at, cell in place.cells {
    // It has the count of the worst cell so far.
    invariant landed == run.worst_count(place.cells[..at])

    landed = max(landed, run.landed[cell])
    first_landing = deposit.earlier(first_landing, run.first_landing[cell])
  }

  off_map = if place.is_cut { run.off_map } else { 0 }
  Dose { landed, first_landing, airborne: run.airborne, off_map }
}
