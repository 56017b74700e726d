#!/bin/sh
# Runs the example study at its full size, and checks that it prints what README.md shows, and that
# the files it writes keep the rules.
set -eu

example=$(dirname "$0")/../example
"$PROGRAM" --eruption "$example/eruption.json" --terrain "$example/terrain.asc" \
  --winds "$example/winds.csv" --towns "$example/towns.csv" --roads "$example/roads.csv" \
  --out results > printed

sed -n '/^    48 runs of/,/^    - Uncertain means/p' "$example/../README.md" | sed 's/^    //' |
  diff - printed

fail() { echo "$1"; cat printed; exit 1; }

awk -F, 'NR > 1 && ($3 != 100000 || $4 + $5 + $6 != $3) { bad = 1 } END { exit bad || NR != 49 }' \
  results/runs.csv || fail "a run's parcels don't add up"

awk -F, '
  NR > 1 && ($6 > $5 || $5 > $7) { bad = 1 }
  $2 == name && ($5 > chance || $6 > low || $7 > high) { bad = 1 }
  { name = $2; chance = $5; low = $6; high = $7 }
  END { exit bad || NR != 25 }' results/odds.csv || fail "the chances are out of order"

grep -q '^town,Ashford,10,exposed,' results/odds.csv || fail "Ashford is just downwind"
grep -q '^town,Port Lorn,100,clear,' results/odds.csv || fail "Port Lorn is far upwind"

# Prints a map's cells, one to a line.
cells() { tail -n +7 "results/$1.asc" | tr ' ' '\n'; }

for load in 1 10 100; do
  cells "chance_over_${load}_kg_m2" > "chance_$load"
  cells "chance_over_${load}_kg_m2.uncertain" | paste "chance_$load" - |
    awk '($1 == 0 && $2 == 1) || ($1 < 0 && $2 == 0) { bad = 1 } END { exit bad || NR != 2700 }' ||
    fail "a gap or a zero has the wrong mark at $load kg/m2"
done

# A gap is an uncertain 0.
paste chance_1 chance_10 chance_100 | sed 's/-9999/0/g' |
  awk '$2 > $1 || $3 > $2 { bad = 1 } END { exit bad }' || fail "a cell's chances are out of order"

# The mean load over all of the 4 km2 cells is the mean mass that landed, at 400 t a parcel.
landed=$(awk -F, 'NR > 1 { total += $4 } END { print total / 48 }' results/runs.csv)
cells mean_load_kg_m2 | awk -v landed="$landed" '
  $1 > 0 { mass += $1 * 4e6 }
  END { ratio = mass / (landed * 4e5); exit ratio < 0.995 || ratio > 1.005 }' ||
  fail "the map's mass isn't the mass that landed"
