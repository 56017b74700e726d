#!/bin/sh
# Runs the example study at its full size, and checks the rules against the files that it writes.
set -eu

example=$(dirname "$0")/../example
"$PROGRAM" --eruption "$example/eruption.json" --terrain "$example/terrain.asc" \
  --winds "$example/winds.csv" --towns "$example/towns.csv" --roads "$example/roads.csv" \
  --out results > printed

fail() { echo "$1"; cat printed; exit 1; }

awk -F, 'NR > 1 && ($3 != 100000 || $4 + $5 + $6 != $3) { bad = 1 } END { exit bad || NR != 49 }' \
  results/runs.csv || fail "a run's parcels don't add up"

awk -F, '
  NR > 1 && ($6 > $5 || $5 > $7) { bad = 1 }
  $2 == name && ($5 > chance || $6 > low || $7 > high) { bad = 1 }
  { name = $2; chance = $5; low = $6; high = $7 }
  END { exit bad || NR != 25 }' results/odds.csv || fail "the chances are out of order"

grep -q '^town,Ashford,10,exposed,' results/odds.csv || fail "Ashford is just downwind"
grep -q '^town,Port Lorn,100,clear,' results/odds.csv || fail "Port Lorn is far upwind"
