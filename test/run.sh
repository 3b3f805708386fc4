#!/bin/sh
# Runs the built program, $PROGRAM, on the example.
set -eu
example=$(dirname "$0")/../example

"$PROGRAM" "$example/site.json" -n 12 --wind "$example/wind.csv" --curves "$example/turbine.csv" > out
grep -q '^E1  *450.000  *550.000 ' out
grep -q '^E2  *950.000  *450.000 ' out
grep -q '^N10 ' out
