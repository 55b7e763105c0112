#!/bin/sh
# Runs the example from README.md through the built program, and compares the whole table.
set -e
out="$PWD/combined.csv"
cd "$(dirname "$0")/../example"
"$PROGRAM" --places places.csv dmc.csv relief.csv --out "$out"
diff combined.csv "$out"
