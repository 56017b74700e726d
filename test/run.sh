#!/bin/sh
# Tests the output and exit codes of the built program, $PROGRAM. It runs in an empty folder.
set -eu

# Runs a command, saves what it prints in the files out and err, and checks its exit code.
expect_exit() {
  expected_code=$1
  shift
  code=0
  "$@" > out 2> err || code=$?
  if [ "$code" != "$expected_code" ]; then
    echo "$*: expected exit code $expected_code, but got $code: $(cat err)"
    exit 1
  fi
}

expect_text() {
  grep -qF -- "$2" "$1" || { echo "expected '$2' in $1, but got: $(cat "$1")"; exit 1; }
}

cat > e.json <<'END'
{"vent_x_m": 15000, "vent_y_m": 5000, "mass_kg": 1e9, "plume_height_m": 3000, "duration_hours": 1,
 "grains": [{"diameter_mm": 0.5, "density_kg_m3": 2000, "percent": 100}]}
END
printf 'ncols 4\nnrows 1\nxllcorner 0\nyllcorner 0\ncellsize 10000\n0 500 0 0\n' > t.asc
printf 'date,height_m,speed_m_s,from_degrees\nwest,9000,12,270\neast,9000,12,90\n' > w.csv
printf 'name,x_m,y_m\nEastby,25000,5000\n' > towns.csv
study() { "$PROGRAM" --eruption e.json --terrain t.asc --winds w.csv --cell 10000 "$@"; }

expect_exit 0 study --towns towns.csv --out first
cmp out first/summary.txt
expect_text first/odds.csv 'town,Eastby,1,exposed,50.0,50.0,50.0'

# A seed repeats a study exactly, however the threads were scheduled. An empty folder will do.
mkdir second
expect_exit 0 study --towns towns.csv --out second
diff -r first second

# Left to itself, a study has 200 runs at most, and cells of a size that suits the terrain.
awk 'BEGIN {
  print "date,height_m,speed_m_s,from_degrees"
  for (day = 0; day < 201; day++) print day ",9000,12," day
}' > many.csv
expect_exit 0 "$PROGRAM" --eruption e.json --terrain t.asc --winds many.csv --parcels 9 --out usual
expect_text out '200 runs of 9 parcels, on 200 of 201 dates, with seed 1 and cells of 500 m.'

# A folder that can't be used is refused at once, and not after a study that would take years.
expect_exit 3 study --runs 1000000 --parcels 1000000000 --out first
expect_text err "can't save the results in first: it already exists"
expect_exit 3 study --runs 1000000 --parcels 1000000000 --out missing/third
diff -r first second

expect_exit 2 study --towns missing --out third
expect_text err 'no such file or folder'
test ! -e third

expect_exit 0 "$PROGRAM" --help
expect_text out usage
