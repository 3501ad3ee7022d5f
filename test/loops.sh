#!/bin/sh
# Runs the built program, $PROGRAM, on very many loops and on a very long one. The check of the loops
# panics if it fails, so this shows that it passes at size. Each lot has a species of its own, so
# that no time goes on comparing plantings.
set -eu
. "$(dirname "$0")/helpers.sh"

printf 'species,distance_m\nbean,6\n' > isolation.csv

# Writes 100,000 lots in loops of the given length, and one lot that has nothing to do with them.
write_loops() {
  awk -v header=$header -v length_="$1" 'BEGIN {
    print header
    for (n = 0; n < 100000; n++) {
      parent = n - n % length_ + (n + 1) % length_
      printf "L%d,L%d,s%d,v,0,0,2025-07-01,2025-07-31\n", n, parent, n
    }
    print "Other,,bean,Pinto,0,0,2025-07-01,2025-07-31"
  }' > lots.csv
}

write_loops 4
expect_exit 2 "$PROGRAM" lots.csv isolation.csv
expect_summary '100,001 lots: 100,000 error, 0 flagged, 0 unknown, 1 clean'
grep -qx '  L99998 is its own ancestor: L99998 <- L99999 <- L99996 <- L99997 <- L99998' out

write_loops 100000
expect_exit 0 "$PROGRAM" lots.csv isolation.csv --lot Other
expect_same "$(cat out)" 'CLEAN    Other  Pinto (bean)'
