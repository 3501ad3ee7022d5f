#!/bin/sh
# Runs the built program, $PROGRAM, on very many plantings that have just one bloom date.
set -eu

expect_same() { [ "$1" = "$2" ] || { echo "expected '$2', but got '$1'"; exit 1; }; }

expect_summary() {
  printf 'species,distance_m,bloom_days\nbean,6,%s\n' "$1" > isolation.csv
  code=0
  "$PROGRAM" bed.csv isolation.csv > out || code=$?
  expect_same "$code" 1
  expect_same "$(tail -n 1 out)" "$2"
}

# One bed has a new variety each year for 3,000 years. A third have no start, and a third no end.
awk 'BEGIN {
  print "lot,parents,species,variety,x_m,y_m,bloom_start,bloom_end"
  for (y = 1000; y < 4000; y++) {
    printf "L%d,,bean,v%d,0,0,%s,%s\n", y, y, (y % 3 == 1 ? "" : y "-07-01"), (y % 3 == 2 ? "" : y "-07-31")
  }
}' > bed.csv
expect_summary 60 '3,000 lots: 0 error, 0 flagged, 2,000 unknown, 1,000 clean'
expect_summary 9999 '3,000 lots: 0 error, 0 flagged, 3,000 unknown, 0 clean'
