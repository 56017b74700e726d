#!/bin/sh
# Runs the largest map, a large terrain and wind collection, and the ends of the inputs' ranges.
set -eu

# Takes a mass, a plume height, a duration, a diameter, a density and the two diffusions.
eruption() {
  cat > e.json <<END
{"vent_x_m": 0, "vent_y_m": 0, "mass_kg": $1, "plume_height_m": $2, "duration_hours": $3,
 "grains": [{"diameter_mm": $4, "density_kg_m3": $5, "percent": 100}],
 "horizontal_diffusion_m2_s": $6, "vertical_diffusion_m2_s": $7}
END
}

# Runs a study, and checks that its parcels add up and that every number it wrote is finite.
study() {
  rm -rf results
  "$PROGRAM" --eruption e.json --terrain t.asc --winds w.csv --out results "$@" > printed
  awk -F, 'NR > 1 && $4 + $5 + $6 != $3 { bad = 1 } END { exit bad || NR < 2 }' results/runs.csv
  if grep -lE 'NaN|inf' results/*; then exit 1; fi
}

# Hills of 2,000 by 2,000 cells, and ten years of daily winds on 37 levels.
awk 'BEGIN {
  print "ncols 2000\nnrows 2000\nxllcorner -30000\nyllcorner -30000\ncellsize 30"
  for (column = 0; column < 2000; column++) row = row int(800 + 700 * sin(column / 100)) " "
  for (line = 0; line < 2000; line++) print row
}' > t.asc
awk 'BEGIN {
  print "date,height_m,speed_m_s,from_degrees"
  for (day = 0; day < 3650; day++)
    for (level = 0; level < 37; level++)
      print day "," level * 800 "," 3 + level % 20 "," (day * 7 + level * 3) % 360
}' > w.csv
eruption 1e10 12000 3 0.5 1500 1000 10

# One road has the farthest ends there can be, and another weaves over the north edge 100,000 times.
awk 'BEGIN {
  print "name,x_m,y_m\nFar,-1e8,1000\nFar,1e8,1000\nTrimmed,-30000,1000\nTrimmed,29999,1000"
  for (at = 0; at <= 100000; at++) print "Weaving," at / 2 - 25000 "," 29900 + at % 2 * 200
}' > roads.csv

# Checks that the far road has the results of the one that was trimmed by hand.
compare_roads() {
  for name in Far Trimmed; do
    sed -n "s/^road,$name,//p" results/odds.csv results/places.csv > "$name"
  done

  test -s Far
  cmp Far Trimmed
}

study --cell 30 --runs 2 --threshold 10 --roads roads.csv
grep -q '^ncols 2000$' results/chance_over_10_kg_m2.asc
compare_roads

# Runs a study of this many copies of the eruption, each with the greatest weight, and checks it
# likewise.
weigh() {
  copies=$1
  shift
  for number in $(seq "$copies"); do
    sed "s/^{/{\"name\": \"$number\", \"weight\": 1000, /" e.json > "$number.json"
    set -- "$@" --eruption "$number.json"
  done

  rm -rf results
  "$PROGRAM" --terrain t.asc --winds w.csv --out results "$@" > printed
  awk -F, 'NR > 1 && $5 + $6 + $7 != $4 { bad = 1 } END { exit bad || NR < 2 }' results/runs.csv
  if grep -lE 'NaN|inf' results/*.*; then exit 1; fi

  # Copies of one eruption have its own marks.
  for marks in results/*.uncertain.asc; do cmp "$marks" "results/$copies/${marks#results/}"; done
}

weigh 2 --cell 30 --runs 2 --threshold 10 --roads roads.csv
compare_roads

# One cell of the highest ground, under a dead calm and under the strongest wind.
printf 'date,height_m,speed_m_s,from_degrees\ncalm,0,0,0\ngale,90000,300,360\n' > w.csv
for side in 1 1000000; do
  printf 'ncols 1\nnrows 1\nxllcenter 0\nyllcenter 0\ncellsize %s\n9000\n' "$side" > t.asc
  eruption 1e17 60000 10000 0.0001 100 1e6 1000
  study --parcels 2 --hours 10000 --threshold 0.001 --threshold 1000000
  eruption 1e17 100 0 1000 10000 0 0
  weigh 20 --parcels 100000 --cell 1000000
  eruption 1 100 0 1000 10000 0 0
  study --parcels 1 --hours 0
  study --parcels 1000 --cell 1000000 --threshold 1000000
done
