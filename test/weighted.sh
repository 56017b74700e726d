#!/bin/sh
# Runs the weighted study in README.md, and checks that it prints what's shown there.
set -eu

project=$(dirname "$0")/..
example=$project/example
study() {
  "$PROGRAM" "$@" --terrain "$example/terrain.asc" --winds "$example/winds.csv" \
    --towns "$example/towns.csv" --roads "$example/roads.csv"
}

study --eruption "$example/eruption.json" --eruption "$example/flank.json" --out weighted > printed
sed -n '/^    2 eruptions, each/,/^    - The chances are weighted/p' "$project/README.md" |
  sed 's/^    //' | diff - printed
cmp printed weighted/summary.txt

study --eruption "$example/flank.json" --out alone > printed
diff -r alone weighted/flank
