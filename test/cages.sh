#!/bin/sh
# Runs the built program, $PROGRAM, on very many cages and on very many periods.
set -eu
. "$(dirname "$0")/helpers.sh"

printf 'species,distance_m,cage_works\nsquash,800,yes\n' > isolation.csv

# 3,000 varieties share one bed. All are caged but the first two, and one of those is bagged.
awk -v header=$header,bagged,caged 'BEGIN {
  print header
  for (n = 0; n < 3000; n++) {
    caged = n < 2 ? "no" : n % 2 ? "yes" : "2025-07-16 to 2025-08-31;2025-06-01 to 2025-07-15"
    printf "L%d,,squash,v%d,0,0,2025-07-01,2025-07-31,%s,%s\n", n, n, (n ? "no" : "yes"), caged
  }
}' > bed.csv
expect_exit 1 "$PROGRAM" bed.csv isolation.csv
expect_summary '3,000 lots: 0 error, 1 flagged, 0 unknown, 2,999 clean'
grep -q '^FLAGGED  L1 ' out

# Two plantings bloom for the whole calendar. They take turns by the half year, in 10,000 periods
# each that are listed backward, and leave just the last day of each year open. The flag comes down
# to 200 children.
awk -v header=$header,bagged,caged 'BEGIN {
  print header
  printf "A,,squash,a,0,0,0000-01-01,9999-12-31,,"
  for (y = 9999; y >= 0; y--) printf "%04d-01-01 to %04d-06-30%s", y, y, (y ? ";" : "\n")
  printf "B,,squash,b,0,0,0000-01-01,9999-12-31,,"
  for (y = 9999; y >= 0; y--) printf "%04d-07-01 to %04d-12-30%s", y, y, (y ? ";" : "\n")
  for (n = 0; n < 200; n++) printf "C%d,A,squash,a,0,0,,,yes,yes\n", n
}' > turns.csv
expect_exit 1 "$PROGRAM" turns.csv isolation.csv
expect_same "$(grep -c '; neither was caged on 10000 of those days, first on 0000-12-31$' out)" 202
