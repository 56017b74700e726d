# Reviews

## 2027-01-07, at b39c6b1: after roads could run past the map's edge
Since settled: bug 1, and questions 1 to 3.

### Tried, with nothing wrong
- 26,000 generated roads that run off the map, against exact fractions: along edges, through corners, with
  ends out to 1e300, for one eruption and two. Their worst loads and arrivals matched, and every line was
  drawn inside the frame. Another 960 with nothing on the map were all refused.
- The example's files are those from before the ticket, byte for byte. Reordering two eruptions changed no
  figure, and a subfolder was what its eruption gives alone.
- Odd names, byte order marks, ragged tables, a terrain cut short, inputs through links and pipes, two
  studies into one folder at once, and a study that's killed and run again.
- A terrain of 9,000 by 9,000 cells (21 s), 500 thresholds, and level ground in cells of 50 m to 10 km.

The pictures were checked by their text, and weren't looked at.

### Bugs, worst first
"The spot eruption" buries just its vent's cell. It has `mass_kg` 1e9, `plume_height_m` 500,
`duration_hours` 1, `horizontal_diffusion_m2_s` 0, and one grain of 8 mm and 1500 kg/m³. It's run with
`--cell 1000`, in a dead calm, on a level terrain with `cellsize 1000` and `yllcorner 0`.

1. **Where the terrain's corner has decimals, a place exactly on a cell's side can get the wrong side.**
   Use `xllcorner 400000.2`, 10 rows, a road from 530000.2, 1000 to 530000.2, 9000, and a town at
   530000.2, 5500.
   - With 130 columns, both are on the east edge, which README.md and the ticket say is off the map. So
     each should be refused with exit 2. Both are accepted and get figures. The road is refused if it goes
     on to 530000.2, 11000.
   - With 140 columns and the spot eruption at 530500, 5500, both are in the buried cell, since a cell
     holds its west side. So each should have 100.0% at every threshold. Both are `clear` of all three,
     with an earliest ash of `none`. The road has 100.0% if it goes on to 530000.2, 11000. This half
     breaks rule 14, but rule 15 keeps it, so it belongs with question 3 below too.
2. **Grains whose percents add up to exactly 99 or 101 can be refused.** NOTES.md allows 99 to 101, and
   33.3, 33.3, 32.4 is accepted, as is five times 20.2. But 32.3, 33.4, 33.3 and 33.7, 33.6, 33.7 each
   exit with 2: "the grains' percents must add up to 100".
3. **Some empty folders are refused for `--out`.** README.md allows "a new or empty folder". In an empty
   folder, `--out .` exits with 3: "the path or the operation is invalid". A link to an empty folder
   exits with 3: "it already exists".
4. **A cut road's name can run over the legend.** The ticket wants no road there. Use a terrain of 20
   columns by 100 rows of 1,000 m from 0, 0, and a road named `Carretera Panamericana Norte` from
   -5000, 95000 to 25000, 95000. Its 28 characters of 13 px type start 92 px short of the legend, level
   with the second swatch, and run toward it.

### For the owner to decide
README.md, NOTES.md or the ticket allows each of these, but each can mislead. Questions 1, 2 and 4 use
example/, with its lone eruption.

1. **Should a no-data coordinate in a road be taken for a real point?** A road through 415000, 4151000 and
   459000, 4149000 and 415000, 4120000 has a 100.0% chance of over 10 kg/m². With -9999, -9999 for its
   middle point, that's 2.1%, and it's `clear` of 100 kg/m², with firm loads and no warning. Before the
   ticket it was refused.
2. **Should the results say that a road runs off the map?** A road through 401000, 4101000 and
   401000, 4099000 and 521000, 4099000 and 521000, 4150000 has 1 of its 173 km on the map, and is `clear`
   of every load. A road just inside the edge, 2 km from its last stretch, has a 16.7% chance of over
   10 kg/m². Neither the summary nor the tables say that most of the first road wasn't judged.
3. **Should a road that's wholly on the map get exact cells?** This is the question in NOTES.md, whose
   example only adds a cell. A cell can also be left out, so the direction of a road can matter. On 10 by
   10 cells from 0, 0, with the spot eruption at 5500, 5500, the road from 2100, 7900 to 6900, 3100 is
   `clear` of everything. It touches the buried cell's corner, and has 100.0% if its two rows are swapped.
4. **Should two parts of a road be joined when their rows are neighbors?** Take one part from
   405000, 4150000 to 395000, 4150000, and another, wholly outside, from 530000, 4145000 to
   540000, 4145000. With another road's rows between them, the road is `clear`. Without, as in a layer
   that's sorted by name, they're joined right across the map, and it has an 85.4% chance of over
   10 kg/m². A file with one road has no way to give two parts.
5. **Should a vent in a gap that reaches the terrain's edge be at sea level, with no warning?** On a
   plateau at 3,000 m, a gap one cell wide from the west edge to the vent took a town 17 km downwind from
   100.0% to `clear` of 10 kg/m². That's with 1e10 kg of 0.25 mm ash at 1900 kg/m³, a plume of 4,000 m, a
   west wind of 10 m/s and cells of 1,000 m.
6. **Should the name of a road that's wholly on the map keep off the caption too?** On 10 by 10 cells from
   0, 0, the name of a road from 1000, 9990 to 3000, 9990 is above the frame, 9 px below the caption's
   baseline, in 13 px type.

## 2027-01-07, at 60d3b1b: flights, winds, options and the summary's advice
The code is the same as in the review above, so its bugs and questions still stand.

Since settled: bug 1 and question 1 below.

### Tried, with nothing wrong
- Grains of 0.125 to 8 mm in a turning wind over a plateau, against a model written apart from the
  program. The deposit's mass, center and east-west spread were within 0.5%. On a cone in terrain cells of
  10 to 500 m, the loads at the vent and downwind were within 6% of each other.
- 100,000 towns under two eruptions (8 s). Every figure and mark in the tables matched the grids.
- 58,440 dates of winds on 37 levels (16 s), a run for each of those dates, and an eruption of 85 days.
- Odd forms of thresholds, hours and `--out`, the extreme seeds, and eruptions named `CON`, `--` or `runs`.
- Repeated columns and headers, blank rows, a cell of 5 MB, and control characters in names.
- A write that fails partway, a file put in the output folder during a study, and one core against four.

The pictures were again checked by their text, and weren't looked at.

### Bugs, worst first
None of these makes a place look safer than it is.

1. **Very fine ash that can never come back is counted as airborne, and can leave no cell clear.** Use
   example/ with its lone eruption, and change the last grain's diameter from 0.031 to 0.002. Give it
   winds of just two rows, `d,4500,10,135` and `d,5000,10,270`.
   - At every height, that wind takes ash north-northeast at 3.8 m/s. So what's still up when the run ends
     is some 600 km past the map, and going away. NOTES.md counts it "only if the winds below it would
     carry it back", so 0 should be airborne. `--hours 500` and `--hours 10000` do give 0, with the same
     78,886 landed. Then 2,200 of the 2,700 cells are clear of 1 kg/m², and so are four of the towns.
   - With the usual hours, it counts 11 as airborne. No cell is clear of 1 kg/m², and Ashford, Eastgate,
     Southwick and Port Lorn are each `uncertain, 0.0-100.0%`. Grains of 0.001 and 0.004 mm were miscounted
     in that wind too, on level ground, and 0.008 mm wasn't.
2. **The summary asks for more parcels where they can't help.** Run example/, with its lone eruption, and
   `--hours 0`. Port Lorn is `uncertain, 0.0-100.0%` at every threshold, because over a quarter of the ash
   is in the air. README.md says "More parcels will narrow it", and the summary says that "too few parcels
   landed to tell. More --parcels will help." With `--parcels 1000000`, all three ranges are the same. Only
   the summary's next note, about `--hours`, is right for that town. Also, 1e13 kg with `--cell 100` gets a
   note that names `--parcels 4000000000`, which is refused.
3. **On a narrow map, a town's name can fall off the page.** Use a terrain of 12 columns by 100 rows of
   1,000 m from 0, 0, and a town named `Brookvale` at 1000, 50000. Its name should be readable. It's set to
   end 20 px from the page's left side, which is room for about three of its nine letters.

### For the owner to decide
1. **Should a second `--winds`, `--towns` or `--roads` be refused?** `--eruption` and `--threshold` add up
   when they're repeated, as `--help` says. These keep only the last file, with no warning, even if the
   first doesn't exist. Split the example's winds into January to June and July to December, and give both
   in that order. Eastgate and Southwick are `clear` of 10 kg/m², where the whole year gives each 2.1%. The
   only sign is "24 of 24 dates". With two files of towns, those in the first are in none of the results.
2. **Should the warning about large cells go by the plume, and not just by 2,000 m?** Use a level terrain
   of 120 by 120 km from 0, 0, and a west wind of 10 m/s. Put a vent at 50000, 50000, with 1e9 kg of 4 mm
   ash at 1200 kg/m³ and a plume of 2,000 m. With the usual cell, a town at 51500, 50000 is `clear` of
   100 kg/m², with a firm load of 60.8 and no warning. With `--cell 200`, it has 100.0% and a load of 221.
3. **Should two soundings with one date be merged?** They're refused only if they share a height. Give one
   date a west wind of 10 m/s at 0, 1000 and so on to 12000 m, and then a south wind of 10 m/s at 20, 1020
   and so on. Drop 1e10 kg of 0.5 mm ash at 1600 kg/m³ from a plume of 10,000 m, on level ground. Towns
   20.5 km east and north of the vent are `clear` of everything. With a label for each sounding, each town
   has a 50.0% chance of over 10 kg/m².
4. **Should ash that stays up for months count against every place?** Scale the example's grains to 90%,
   and add 2% each of 0.016, 0.008, 0.004, 0.002 and 0.001 mm. Under 48 generated dates of east winds below
   west ones, all 18 of the towns' chances were uncertain, with ranges such as 0.0-81.3%. Ten times the
   parcels settled none of them, and `--hours 1000` left 12 uncertain, with wider ranges. Some of that may
   be bug 1. In the example's own winds, none of that ash was airborne.
5. **Should a long road's load be firm when much of it is noise?** NOTES.md says that it errs high. Take
   question 3's eruption in a dead calm, with `horizontal_diffusion_m2_s` 50000, `--cell 1000` and a ring
   road 32 km from the vent. In 20 runs, its mean load is a firm 1.71, and its chance of over 1 kg/m² is
   `uncertain, 25.0-100.0%`. In a run of 20,000,000 parcels, the load is 0.874 and the road is `clear`.
