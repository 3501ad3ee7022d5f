#!/bin/sh
# Runs the built program, $PROGRAM, on very many plantings that have just one bloom date.
set -eu
. "$(dirname "$0")/helpers.sh"

# One bed has a new variety each year for 3,000 years. A third have no start, and a third no end.
awk -v header=$header 'BEGIN {
  print header
  for (y = 1000; y < 4000; y++) {
    printf "L%d,,bean,v%d,0,0,%s,%s\n", y, y, (y % 3 == 1 ? "" : y "-07-01"), (y % 3 == 2 ? "" : y "-07-31")
  }
}' > bed.csv

printf 'species,distance_m,bloom_days\nbean,6,60\n' > isolation.csv
expect_exit 1 "$PROGRAM" bed.csv isolation.csv
expect_summary '3,000 lots: 0 error, 0 flagged, 2,000 unknown, 1,000 clean'

printf 'species,distance_m,bloom_days\nbean,6,9999\n' > isolation.csv
expect_exit 1 "$PROGRAM" bed.csv isolation.csv
expect_summary '3,000 lots: 0 error, 0 flagged, 3,000 unknown, 0 clean'
