# Notes

## Open questions
There are none.

## Rules that must always hold
1. Every parcel is counted exactly once, as landed, airborne or off the map.
2. A higher load threshold never shows a higher chance.
3. Nothing is called safe or firm unless the parcels support it, whatever the thresholds, hours and
   weights. An estimate that rests on too few parcels is marked as uncertain. A place is never clear of a
   load that any eruption may put it over, and for a cut road that counts the ash off the map.
4. An eruption's chance is the share of its runs in which the load was over the threshold. A combined
   chance is the exact sum of each eruption's share times its own, rounded once. A chance that isn't
   zero is never shown as zero.
5. Ash goes where the wind blows it, and falls as fast as its size and the air allow.
6. The same files, options and seed give the same results.
7. Input that makes no sense is refused with its reason, and no results are left half written.
8. No valley, ridge or cliff leaves a strip without ash under a falling plume.
9. Each eruption's subfolder is, byte for byte, what that eruption gives alone with the same options.
10. Reordering the eruptions, or scaling all the weights alike, changes no chance or mark.
11. Every place gets exactly the cells that hold it, whichever way a road is listed.

## Other rules

### Options and inputs
- If `--out`, `--runs`, `--parcels`, `--cell`, `--hours` or `--seed` is repeated, the last one is used.
- Numbers beyond what nature allows, such as a wind of -9999 m/s, are refused with the allowed range.
- The grains' percents have to add up to between 99 and 101, and are scaled to 100. Percents that add up
  to exactly 99 or 101 may be refused, since their sum is rounded.
- With over 20 eruptions, the file at fault is the 21st. A `name` or a `weight` of `null` is refused,
  and so is a weight in quotes.
- A vent outside the terrain is refused.
- A town's, a vent's and a terrain's coordinates are within 1e8 m of 0, as a road's are.
- A terrain's header is refused if a line has two numbers, or it gives both a corner and a center.
- Ground below sea level is at sea level. A height of -9999 or less is a gap, whatever the header says,
  and so is `nan` if that's the header's `NODATA_value`.

### The map and its places
- The map starts at the terrain's southwest corner and is rounded up to whole cells. One of over
  4,000,000 cells is refused, since it would take gigabytes and usually means a slip in `--cell`.
- A coordinate that's halfway between two millimeters is rounded away from 0. The tests for -9999 and for
  1e8 m come before any rounding.
- A road passes through a cell if the cell holds any point of it. So one that only touches the map's west
  or south edge is accepted.

### Flights
- Winds are blended between levels. Above or below a profile, its nearest level holds.
- Beyond the terrain, the ground keeps the height of its edge.
- The plume's own width follows the ground as any sideways move does, so no parcel starts inside a
  crater's wall, or far above the foot of a cliff by the vent.
- A longer `--hours` changes no flight. It only shows more of each.
- Ash beyond the map's edge may be blown back, so it's flown on until the run is over and 48 hours have
  passed since the eruption ended. It's off the map if it lands outside, and airborne if it comes back
  over the map after the run. If it has done neither by then, it's airborne only if the winds below it
  would carry it across the map as it follows the ground. That path leaves out turbulence, and is
  followed down to sea level, even where high ground would catch the ash first.

### Results
- A load that equals a threshold isn't over it.
- A long road's load errs high, since it's the worst of many noisy cells, and the range doesn't allow
  for that.
- An arrival time is the quickest flight to that place in any run, rounded down to a minute, since ash
  leaves from the eruption's first moment. A parcel takes no time to rise up the plume. More parcels can
  make even a firm time earlier.
- Loads are rounded to three digits or a whole kg/m².
- In an `.asc` grid, an uncertain load or chance of 0 is written as NODATA, and so is an arrival that
  never came. An arrival at 0 minutes is written as 0, whatever its mark.
- In runs.csv, an eruption's name that begins with a hyphen gets a `'` before it, as a town's does in the
  other tables, so that a spreadsheet can't run it as a formula.
- A combined picture's caption begins as the summary does, with the number of eruptions.
- A cut road is named beside its longest line on the map, and any other road beside its first part.
