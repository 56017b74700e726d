# Volcanic Ash Fall Odds

`ashfall` is a command for those who make preparedness maps. You give it an eruption, a terrain and the
winds of many dates. It drops simulated ash through those winds, and maps how often each town and road would
get a troublesome load.

Its results use three words:
- A **parcel** is an equal share of the erupted mass, which is flown as a single grain would be. Each one
  ends up landed on the map, still airborne, or off the map.
- A **run** is one simulation of the eruption, in the winds of one date. A study is made of many runs.
- A **load** is the mass of ash that lands on each square meter. 1 kg/m² is about 1 mm of ash. The map is
  divided into square cells. A town has the load of its cell, and a road has that of its worst cell.

## Running a study
From the top of this project, build the command and run it on the example, whose volcano is made up:

    stet build
    tmp/main --eruption example/eruption.json --terrain example/terrain.asc \
      --winds example/winds.csv --towns example/towns.csv --roads example/roads.csv --out results

The study takes a few seconds. It saves its tables and maps in results/, and prints:

    48 runs of 100,000 parcels, on 48 of 48 dates, with seed 1 and cells of 2000 m.
    4,800,000 released = 3,172,692 landed + 0 airborne + 1,627,308 off the map.

    Chance of a load over  1 kg/m2               10 kg/m2  100 kg/m2             Earliest ash
    Ashford                37.5%                 29.2%     4.2%                  10 min
    Brookvale              29.2%                 22.9%     clear                 26 min
    Eastgate               uncertain, 2.1-12.5%  2.1%      clear                 52 min
    Northmoor              10.4%                 8.3%      clear                 20 min
    Southwick              8.3%                  2.1%      clear                 34 min
    Port Lorn              uncertain, 0.0-2.1%   clear     clear                 1 h 10 min
    Coast Road (road)      27.1%                 20.8%     clear                 20 min
    Pass Road (road)       68.8%                 62.5%     uncertain, 6.3-20.8%  10 min

    - Clear means that no run was over the load. Weather unlike the 48 dates tried still could.
    - Uncertain means that too few parcels landed to tell. More --parcels will help.

So Ashford got over 1 kg/m² in 37.5% of the runs, and the quickest ash reached it in 10 minutes. Eastgate's
chance of that load is given as a range, since too few parcels landed there to settle it.

These options shape a study:

| Option | Meaning | Default |
|-|-|-|
| `--out FOLDER` | A new or empty folder for the results | |
| `--threshold LOAD` | A load in kg/m², to three places. Give it once for each | 1, 10 and 100 |
| `--runs N` | How many times to simulate each eruption | one for each date, up to 200 |
| `--parcels N` | Parcels in each run | 100,000 |
| `--cell METERS` | The side of a map cell | a round size, as below |
| `--hours N` | How long to follow the ash after the eruption ends | 48 |
| `--seed N` | Chooses the dates and the turbulence | 1 |

The usual cell is the smallest of 1, 2, 5, 10, 20 m and so on that gives at most 100 cells each way. If
that would be over 2,000 m, it's the smallest from 2,000 m up that gives at most 500.

Results never replace anything, so remove results/ before you run the example again. `--out .` and a link to
an empty folder are refused too.

The command exits with 2 for a bad option or input, and with 3 if the results can't be saved.

## Limits that can mislead
- A vent in a gap that reaches the terrain's edge is at sea level, with no warning. Its plume may then
  start too low, so fill such a gap first.
- Two soundings with one date are merged, unless they share a height, which is refused. Give each sounding
  its own label.
- Even the usual cell can hide a small plume, with no warning, since a load is its cell's average. Try a
  smaller `--cell` for a small eruption.
- Two parts of a road are joined if their rows are neighbors. Put another road's rows between them, or give
  them different names.
- The summary advises more parcels even where the doubt is from ash that's airborne or off the map. That
  doubt needs more `--hours` or a wider terrain, as the summary's other notes say.

What the simulation itself leaves out is under The model.

## Inputs
All positions are meters east (x) and north (y) in one projected system, such as UTM. Towns and
roads are optional. example/ has a file of each kind. `--terrain`, `--winds`, `--towns` and `--roads` each
take one file, and are refused if they're given more than once.

- The **eruption** is JSON with `vent_x_m`, `vent_y_m`, `mass_kg`, `plume_height_m` above the vent,
  `duration_hours`, and `grains`, each with a `diameter_mm`, a `density_kg_m3` and a `percent` of the
  mass. You may add `suzuki` (4, and larger puts more ash near the plume's top),
  `horizontal_diffusion_m2_s` (1000) and `vertical_diffusion_m2_s` (10), and a `name` and a `weight`,
  as under Several eruptions.
- The **terrain** is an ESRI ASCII grid of elevations in meters. A gap that reaches its edge is taken for
  the sea, and any other is filled from the nearest ground.
- The **winds** are CSV with `date`, `height_m` above sea level, `speed_m_s` and `from_degrees`, clockwise
  from north. The rows with one date are a profile, or sounding, and a date may be any label.
- The **towns** are CSV with `name`, `x_m` and `y_m`. A town that's off the map is refused.
- The **roads** are CSV with the same columns, and a row for each point along the road. Neighboring rows
  with one name are one part of it. If the name comes again later, that's another part.

To find a place's cells, and whether it's on the map, its coordinates and the map's corner are taken to the
nearest millimeter. From there the answer is exact.

A road is straight from each point to the next. It's *cut* if any of its points is off the map. Its
chances, loads and earliest ash come from the map's cells that it passes through, and the ash that may be on
the rest of it adds doubt, as under Cut roads.
- A stretch counts where it crosses the map, even if both its ends are outside.
- A road may leave the map and come back, and a part of it may lie wholly outside.
- The west and south edges are on the map, and the east and north edges aren't. So it is with each cell.
- A road with nothing on the map is refused by name, before any run.
- So is one with a stand-in for no data: a coordinate that's more than 1e8 m from 0, or one of exactly -9999
  in a point that's off the map. Any other stand-in, such as 0, 0, is taken for a real point.
- Pictures draw only what's on the map, and put the road's name beside that.

## Results
The folder of results has these files:

| File | What it has |
|-|-|
| summary.txt | What was printed |
| odds.csv | Each place's chance of a load over each threshold, with its status and range |
| places.csv | Each place's mean load, worst load and earliest arrival, each `firm` or `uncertain` |
| runs.csv | Each run's date, and its parcels that were landed, airborne and off the map |
| chance_over_LOAD_kg_m2, mean_load_kg_m2, worst_load_kg_m2, earliest_arrival_minutes | Maps. Each is an `.svg` picture with uncertain cells hatched, an `.asc` grid, and an `.uncertain.asc` grid with 1 for those cells |

One eruption's chance is the share of its runs that were over the threshold. A count is noisy, so its
range goes from the runs that were surely over to those that may have been. A run was surely over if
its n parcels would still be with 2√(n+1) − 1 fewer. It may have been if, with the airborne ones
counted in n, it would be with 2√(n+1) + 2 more. Both are rounded up. Each chance has a status.

- It's `clear` if no run may have been over.
- It's `exposed` if some run surely was, and the range is ten points wide at most. If the runs that may have
  been over are more than twice those that were, the summary shows the top too: `5.0%, up to 15.0%`.
- It's `uncertain` otherwise. More parcels will narrow it, unless the doubt is from ash that's airborne or
  off the map.

The range covers only the noise in the parcels. It doesn't cover weather that wasn't tried, or errors
in the eruption's description or in the model. A town's load is its cell's average, so large cells can
hide a narrow plume. The summary warns of that whenever they're over 2,000 m.

A load is what had landed when the runs ended. One above 0 is `uncertain` if it rests on fewer than ten
parcels, or if it would more than double, were each run's airborne parcels all to land there in that
run. A firm 0, or an earliest ash of `none`, means that no parcel landed, and that the place is clear of
every threshold and would be clear of 1 kg/m² too. Less ash than that may still fall.

## Several eruptions
Give `--eruption` up to 20 times to weigh several possible eruptions in one study:

    tmp/main --eruption example/eruption.json --eruption example/flank.json \
      --terrain example/terrain.asc --winds example/winds.csv \
      --towns example/towns.csv --roads example/roads.csv --out weighted

That prints:

    2 eruptions, each with 48 runs of 100,000 parcels, on 48 of 48 dates, with seed 1 and cells of 2000 m.
    summit (25.0%): 4,800,000 released = 3,172,692 landed + 0 airborne + 1,627,308 off the map.
    flank (75.0%): 4,800,000 released = 4,771,031 landed + 0 airborne + 28,969 off the map.

    Chance of a load over  1 kg/m2              10 kg/m2  100 kg/m2  Earliest ash
    Ashford                39.1%                29.2%     1.0%       8 min
    Brookvale              15.1%                5.7%      clear      26 min
    Eastgate               3.6%                 0.5%      clear      52 min
    Northmoor              4.2%                 2.1%      clear      20 min
    Southwick              6.8%                 0.5%      clear      29 min
    Port Lorn              uncertain, 0.0-0.5%  clear     clear      1 h 10 min
    Coast Road (road)      22.4%                5.2%      clear      20 min
    Pass Road (road)       79.7%                68.8%     3.1%       7 min

    - Clear means that no run was over the load. Weather unlike the 48 dates tried still could.
    - Uncertain means that too few parcels landed to tell. More --parcels will help.
    - The chances are weighted, and assume that one of these eruptions happens.

Each file then needs these two fields. A lone eruption may have them too, and they change nothing.
- Its `name` has 1 to 30 ASCII letters, digits, hyphens or underscores, and differs from the others even
  ignoring case.
- Its `weight` is a number from 0.001 to 1000, to three places at most. Its share is that over the total.

Vents may differ. Every eruption gets all of `--runs` and `--parcels`, on the same dates, and a subfolder
with its name holds just what it gives alone. runs.csv lists them all, with a first column, `eruption`.
The other files hold the combined figures, and the pictures mark every vent.

- A chance, and each end of its range, is the sum of each eruption's share times its own unrounded
  figure, rounded once. It's `clear` if every eruption's is, and `exposed` if some run was surely over
  and the range is ten points wide at most. That, and "up to", go by the unrounded figures.
- The mean load is weighted the same way. The worst load is the greatest of any eruption's, and the
  arrival is the earliest, whatever the weights.
- A load of 0, or any arrival, is `firm` exactly when every eruption's own is.
- A load above 0 is `uncertain` exactly when it would more than double, were each run's airborne parcels
  all to land there, and then ten more parcels in the worst run of each eruption whose own figure for
  that load is uncertain. That's the run that's worst once its airborne parcels have landed. Each
  eruption's parcels keep their own mass.
- In the summary's notes, the parcels needed to be clear go by the heaviest eruption, and the low winds
  by the highest plume top. Runs that ended with ash in the air are counted over all eruptions.

## Cut roads
Any ash that leaves the map might land on the part of a cut road that's out there. So for such a road, each
run's parcels that are off the map count wherever its airborne ones do above: in every range, status and
mark, for one eruption or several. Its chances, loads and times keep their values.
- An eruption's time of earliest ash there is also `uncertain` if any of its parcels is off the map. An
  earliest ash of `none` is still firm only where the road is clear.
- The summary writes `(cut road)` after its name, and ends with a note. The tables say `road`.
- This doubt needs a wider terrain, and not more parcels.

## The model
Parcels of equal mass leave a conical plume, at heights that follow Suzuki's curve. They drift with
the date's wind, take a random walk for turbulence, and settle at Wilson and Huang's speed in the
standard atmosphere until they meet the ground. A date's wind varies only with height. There's no
umbrella cloud, rain or clumping of fine ash, which can all bring down ash where this model doesn't.
It hasn't been compared with a real deposit.

The wind follows the ground. As the ground under a moving parcel rises or falls, the parcel does too:
by the whole change at ground level, by half of it at 1,500 m above the ground, and so on in
proportion, to none at 3,000 m and higher. That holds whether wind or turbulence moves it sideways. A
step between terrain cells acts as a very steep slope would, so ash never lands by hitting one. The
winds' heights are still above sea level. There's no channeling along valleys, and no eddies.

## What's proved and what's tested
The proofs are about a study's numbers, and hold for all inputs whenever it finishes. Reading the files,
flying the parcels, finding a place's cells and writing the results are only tested. A place is a town or
a road, and a run's count there is the number of parcels that landed in its worst cell.

These are proved of each eruption's own numbers:
- The study has the seed, hours, runs, parcels, cell size and thresholds that the command line gives.
  That the seed and the hours then have the right effect, and that the parcels share the eruption's
  mass, is only tested.
- In every run, each parcel is counted once, as landed, airborne or off the map, by how its flight ended.
  So the three add up to the number asked for.
- No date is used twice until all have been used once.
- Every run counts once at each place and each cell, with its own landed and airborne parcels, for each
  of the study's thresholds.
- A run counts toward a chance exactly when its count is a load over the threshold, and toward the ends
  of the range exactly as Results says. A count of four or fewer is never surely over.
- A chance, and each end of its range, is the share of the runs that counted toward it, to the nearest
  0.1%. It's 0 only if none did. The status is as Results says.
- At any one place or cell, a higher threshold never has a higher chance, or a higher end to its
  range, even after rounding.
- A place or a cell isn't clear if any run's count, with its airborne parcels and four more, would be
  over the threshold. For a cut road, the parcels that are off the map count too. Telling which roads are
  cut is only tested.
- A map of chances has a 0 only where the cell is clear.
- A load above 0, or an arrival time, is uncertain if it rests on fewer than ten parcels. A worst load
  rests on the greatest count of any run, and a mean load or an arrival on the sum of all the counts.
  A load above 0 is also uncertain if each run's airborne parcels, with those off the map for a cut road,
  could more than double it. So is a cut road's time if any parcel is off the map. Otherwise they're firm.
- A load of 0, or a missing arrival, is firm exactly where the place is clear of every threshold and of
  1 kg/m². An arrival is missing only if no ash landed there.

These are proved of the combined numbers:
- Every eruption that's weighed counts once at each place and each cell, with its weight and its own
  numbers there.
- Each run counts by its eruption's weight toward a chance and each end of its range. The rounding and
  the status are as above, and a map still has a 0 only where it's clear.
- A place or a cell is clear exactly when it's clear of every eruption, however small its weight.
- A higher threshold never has a higher chance, or a higher end to its range.
- Loads and arrival times are marked exactly as Several eruptions says. A load above 0 is never firm if
  every eruption's own rests on fewer than ten parcels.
- Given each eruption's own results, their order and the scale of the weights change no chance, range,
  status or mark.

A road should get every cell of the map that it passes through, and no other. One part of that is proved:
given evenly spaced points along a stretch, the search keeps just those on the map, and finds just their
cells. That the points match the road and the map, that they skip no cell, and that the road gets the cells
of all its stretches, is only tested. So is a stretch within one cell, which skips the search.

These are only tested:
- Each eruption's subfolder is what it gives alone, byte for byte. All eruptions get the same dates, and
  the summary and runs.csv list each one's own runs.
- The values of loads and arrival times, for one eruption or several, match a slow model of generated
  studies. A longer eruption's first ash comes no later. Going on to 48 hours never more than doubles a firm
  load, or takes a firm 0 over 1 kg/m².
- The physics matches the published atmosphere, Stokes's law, the diffusion equation and a slow flight.
- Ash follows the ground as a slow flight over generated hills does, and they leave no strip without ash.
  On level ground, one seed's flights are pinned.
- Each run flies in its own date's wind, ends `--hours` after the eruption does, and goes by the map's edge.
  Ash on its way back to the map counts as airborne. A short run loses no ash that one of 48 hours lands on
  the map. Ash that the wind takes away is off the map, however fine it is.
- A count's range covers the exact 95% Poisson interval, for counts below 300. For a road, that's the range
  of its worst cell alone.
- A terrain's gaps get the right heights, on generated grids.
- The cells of a town or a road, and whether a road is cut, match a slow model. That's tried along edges,
  through corners, a millimeter to either side, with far ends, and with a road listed both ways.
- The inputs and the options' defaults are read rightly, and the summary, tables, grids and pictures show
  the right numbers, marks and warnings. Both examples on this page print what's shown.
- A seed repeats a study, and the results' folder is whole or absent after a crash.

These are checked as the program runs:
- Each number in the inputs and options is checked against its range as it's read.
- So is any index or sum that the compiler hasn't shown to be in range. A failure there stops the program.

To check it all, run `stet prove --thorough` and then `stet test --thorough --scripts`. A module's tests are
beside it in src/. Those of the whole command are in src/main.tests and, by subject, in src/command/. The
scripts in test/ run the built program at full size.
