# Notes

## Open questions
- Should ash beyond the edge be off the map if high ground would catch it before the winds brought it
  back? Its path is followed down to sea level, so over a plateau it can count as airborne. That only adds
  doubt, and turbulence could keep it up that long, so it's taken to be the safer answer.

## Rules that must always hold
1. Every parcel is counted exactly once, as landed, airborne or off the map.
2. A higher load threshold never shows a higher chance.
3. An estimate that rests on too few parcels is marked as uncertain, and is never called safe.
4. An eruption's chance is the share of its runs in which the load was over the threshold. A combined
   chance is the exact sum of each eruption's share times its own, rounded once. A chance that isn't
   zero is never shown as zero.
5. Ash goes where the wind blows it, and falls as fast as its size and the air allow.
6. The same files, options and seed give the same results.
7. Input that makes no sense is refused with its reason, and no results are left half written.
8. No valley, ridge or cliff leaves a strip without ash under a falling plume.
9. On level ground, following the ground changes no flight: a seed gives the ones it always has.
10. Whatever the thresholds and hours, a load is never firm when the parcels can't support it.
11. Each eruption's subfolder is, byte for byte, what that eruption gives alone with the same options.
12. However small an eruption's weight, a place that it may put over a load is never clear of that load.
13. Reordering the eruptions, or scaling all the weights alike, changes no chance or mark.
14. Every place gets exactly the cells that hold it, whichever way a road is listed.
15. A cut road is never clear of a load that the ash off the map could put it over.

## Other rules
- A load that equals a threshold isn't over it.
- If `--out`, `--runs`, `--parcels`, `--cell`, `--hours` or `--seed` is repeated, the last one is used.
- A vent outside the terrain is refused, and so is a town that's off the map, or a road with nothing on it.
- A road passes through a cell if the cell holds any point of it. So one that only touches the map's west
  or south edge is accepted.
- A coordinate that's halfway between two millimeters is rounded away from 0. The tests for -9999 and for
  1e8 m come before any rounding.
- A town's, a vent's and a terrain's coordinates are within 1e8 m of 0, as a road's are.
- Neighboring rows of a road's name are one line. If the name comes again later, that's another part.
- The map starts at the terrain's southwest corner and is rounded up to whole cells. One of over
  4,000,000 cells is refused, since it would take gigabytes and usually means a slip in `--cell`.
- A terrain's header is refused if a line has two numbers, or it gives both a corner and a center.
- Ground below sea level is at sea level, and so is a gap in the terrain that reaches its edge. Any
  other gap has the height of the nearest ground. A height of -9999 or less is a gap, whatever the
  header says, and so is `nan` if that's the header's `NODATA_value`.
- Beyond the terrain, the ground keeps the height of its edge.
- The plume's own width follows the ground as any sideways move does, so no parcel starts inside a
  crater's wall, or far above the foot of a cliff by the vent.
- A parcel that leaves the map may be blown back. It's off the map if it lands outside, or if it's
  outside when the run ends and isn't coming back. Then it adds doubt only to cut roads.
- Ash beyond the map's edge is airborne if it comes back over the map within 48 hours of the eruption's
  end, however short `--hours` is. After that, and after the run, it counts only if the winds below it
  would carry it back as it follows the ground, which leaves out turbulence. Its path has to cross the map,
  and is followed down to sea level.
- Ash that's still in the air when a run ends might all land on any one place, so it counts against
  calling that place clear.
- A road's load is that of its worst stretch, since one buried stretch closes a road. The worst of many
  noisy cells errs high, and the range doesn't allow for that.
- A longer `--hours` changes no flight. It only shows more of each.
- Loads count only the ash that has landed when a run ends.
- An arrival time is the quickest flight to that place in any run, rounded down to a minute, since ash
  leaves from the eruption's first moment. A parcel takes no time to rise up the plume. An eruption's own
  is uncertain if it rests on fewer than ten parcels, and more parcels can make even a firm one earlier.
- In an `.asc` grid, an uncertain load or chance of 0 is written as NODATA, and so is an arrival that
  never came. An arrival at 0 minutes is written as 0, whatever its mark.
- Chances are rounded to the nearest 0.1%, and loads to three digits or a whole kg/m².
- No date is used twice until all have been used once.
- Winds are blended between levels. Above or below a profile, its nearest level holds.
- The grains' percents have to add up to between 99 and 101, and are scaled to 100.
- Numbers beyond what nature allows, such as a wind of -9999 m/s, are refused with the allowed range.
- When a combined worst load is judged, an eruption's ten more parcels go to the run that's worst once its
  airborne parcels have landed.
- With over 20 eruptions, the file at fault is the 21st. A `name` or a `weight` of `null` is refused,
  and so is a weight in quotes.
- In runs.csv, an eruption's name that begins with a hyphen gets a `'` before it, as a town's does in the
  other tables, so that a spreadsheet can't run it as a formula.
- A combined picture's caption begins as the summary does, with the number of eruptions.
- A road that runs off the map is named beside its longest line on it, and any other beside its first part.
