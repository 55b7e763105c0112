#!/bin/sh
# Runs a month of daily reports from 10 agencies, each covering all 25 districts and 350 divisions
# in families and people, which is 225,000 figures.
set -e
awk 'BEGIN {
  print "#adm2+code,#adm2+name,#adm3+code,#adm3+name" > "places"
  for (d = 1; d <= 25; d++) for (v = 1; v <= 14; v++)
    print "D" d ",District " d ",D" d "V" v ",Division " v > "places"

  for (agency = 1; agency <= 10; agency++) for (day = 1; day <= 30; day++) {
    file = "agency" agency "-day" day ".csv"
    print "#org,#date,#adm2,#adm3,#affected+hh,#affected+ind" > file
    for (d = 1; d <= 25; d++) {
      start = sprintf("Agency %d,2025-11-%02d,District %d,", agency, day, d)
      print start "Total," 14 * day "," 14 * 4 * day > file
      for (v = 1; v <= 14; v++) print start "Division " v "," day "," 4 * day > file
    }
    close(file)
  }
}'
"$PROGRAM" --places places ./*.csv > table

# Whether it's added up by district or by division, the country has the last day's figures once.
sums=$(awk -F, 'NR > 2 { a += $6; b += $7; c += $8; d += $9 } END { print a, b, c, d }' table)
[ "$sums" = "10500 10500 42000 42000" ] || { echo "wrong sums: $sums"; exit 1; }
[ "$(grep -c ',conflict,' table)" = 0 ] || { echo "replaced figures show as conflicts"; exit 1; }

# The table for one day has that day's figures once, however many came before and after.
"$PROGRAM" --places places --from 2025-11-20 --to 2025-11-20 ./*.csv > table 2> told
sums=$(awk -F, 'NR > 2 { a += $6; b += $7; c += $8; d += $9 } END { print a, b, c, d }' table)
[ "$sums" = "7000 7000 28000 28000" ] || { echo "wrong sums for a day: $sums"; exit 1; }
[ "$(cat told)" = "floodtable: rows after the period: 37500" ] || { cat told; exit 1; }

# Once the reports stop, every place is overdue and every agency is silent.
"$PROGRAM" --places places --from 2025-12-01 ./*.csv > table 2> told
overdue=$(grep -c ',overdue,,,,,overdue,,,,[0-9]* on 2025-11-30 ' table)
[ "$overdue" = 375 ] || { echo "$overdue places are overdue"; exit 1; }
[ "$(grep -c 'nothing from Agency .* since 2025-11-30$' told)" = 10 ] || { cat told; exit 1; }

# A day later the water has gone, except from one division in each of five districts.
awk 'BEGIN {
  print "#org,#date,#adm2,#adm3,#affected+hh,#affected+ind"
  for (agency = 1; agency <= 10; agency++) for (d = 1; d <= 25; d++) {
    start = "Agency " agency ",2025-12-01,District " d ","
    counts = d <= 5 ? "2,8" : "0,0"
    print start "Total," counts
    for (v = 1; v <= 14; v++) print start "Division " v "," (v == 1 ? counts : "0,0")
  }
}' > receded.csv
"$PROGRAM" --places places --active-only ./*.csv > table 2> told
sums=$(awk -F, 'NR > 2 { a += $6; b += $7; c += $8; d += $9 } END { print a, b, c, d }' table)
[ "$sums" = "10 10 40 40" ] || { echo "wrong sums for the active places: $sums"; exit 1; }
[ "$(grep -c '^District [1-5],' table)" = 10 ] || { cat table; exit 1; }
[ "$(cat told)" = "floodtable: rows hidden: 365" ] || { cat told; exit 1; }
