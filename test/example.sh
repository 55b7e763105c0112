#!/bin/sh
# Runs the examples from README.md through the built program, and compares the whole tables.
set -e
out="$PWD/combined.csv"
cd "$(dirname "$0")/../example"
"$PROGRAM" --places places.csv dmc.csv relief.csv --out "$out"
diff combined.csv "$out"

told=$("$PROGRAM" --places places.csv --from 2025-11-30 --to 2025-11-30 dmc.csv relief.csv \
  --out "$out" 2>&1)
diff daily.csv "$out"
[ "$told" = "floodtable: nothing from DMC since 2025-11-29T09:00" ] || { echo "$told"; exit 1; }

told=$("$PROGRAM" --places places.csv --active-only dmc.csv relief.csv --out "$out" 2>&1)
grep -v ,Nanattan, combined.csv | diff - "$out"
[ "$told" = "floodtable: rows hidden: 1" ] || { echo "$told"; exit 1; }
