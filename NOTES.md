# Notes

## Open questions
SPEC.md is a brief, so these were decided without the owner.

- **How few parcels are too few?** A run settles a threshold only if the whole 95% range of its
  parcel count lies on one side of it. A chance is uncertain if over a tenth of the runs are
  unsettled, or if some are unsettled and none is surely over. A load or an arrival time is
  uncertain if it rests on fewer than ten parcels.
- **What of ash that's still in the air when a run ends?** It might all land on any one place, so
  it counts against calling that place clear.
- **What is a road's load?** That of its worst stretch, since one buried stretch closes a road.

## Rules that must always hold
1. Every parcel is counted exactly once, as landed, airborne or off the map.
2. A higher load threshold never shows a higher chance.
3. An estimate that rests on too few parcels is marked as uncertain, and is never called safe.
4. A chance is the share of the runs in which the load was over the threshold, and one that isn't
   zero is never shown as zero.
5. Ash goes where the wind blows it, and falls as fast as its size and the air allow.
6. The same files, options and seed give the same results.
7. Input that makes no sense is refused with its reason, and no results are left half written.
