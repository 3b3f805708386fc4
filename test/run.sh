#!/bin/sh
# Runs the built program, $PROGRAM, on the example.
set -eu
example=$(dirname "$0")/../example

"$PROGRAM" "$example/site.json" -n 12 --wind "$example/wind.csv" --curves "$example/turbine.csv" > out
grep -q '^E1  *450.000  *550.000 ' out
grep -q '^E2  *950.000  *450.000 ' out
grep -q '^N10 ' out

# README.md's example with farms.
"$PROGRAM" "$example/farms.json" -n 7 --wind "$example/wind.csv" --curves "$example/turbine.csv" \
  --model "$example/models/v80.csv" > out
grep -q '^E4  *2900.000  *1050.000  *5109.5 ' out
grep -q '^N3 ' out
grep -q '^Ridge  *5  *66232.1 ' out

# A report that's lost mustn't look like a success.
if [ -w /dev/full ]; then
  code=0
  "$PROGRAM" "$example/site.json" -n 2 --wind "$example/wind.csv" --curves "$example/turbine.csv" \
    > /dev/full 2> err || code=$?
  [ "$code" = 3 ] || { echo "lost output gave the exit code $code"; cat err; exit 1; }
fi
