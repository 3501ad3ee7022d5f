#!/bin/sh
# Runs the built program, $PROGRAM, on records far larger than any seed saver's.
set -eu
. "$(dirname "$0")/helpers.sh"

awk 'BEGIN { print "species,distance_m"; for (s = 0; s < 20; s++) print "s" s ",10" }' > isolation.csv

# 2,500 varieties of 20 species are regrown for 40 years. They're well apart, except that v20 grew
# beside v0 in the 11th year, which flags 30 generations of each.
awk -v header=$header 'BEGIN {
  print header
  for (year = 0; year < 40; year++) for (v = 0; v < 2500; v++) {
    parent = year ? "L" (year - 1) "-" v : ""
    x = (year == 10 && v == 20) ? 10 : v
    printf "L%d-%d,%s,s%d,v%d,%d,0,%d-07-01,%d-07-31\n", year, v, parent, v % 20, v, x, 1980 + year, 1980 + year
  }
}' > wide.csv
expect_exit 1 "$PROGRAM" wide.csv isolation.csv
expect_summary '100,000 lots: 0 error, 60 flagged, 0 unknown, 99,940 clean'

# A flag comes down 9,000 generations, with every one of them in its chain.
awk -v header=$header 'BEGIN {
  print header
  print "Neighbor,,s0,other,1,0,1000-07-01,1000-07-31"
  for (g = 0; g < 9000; g++) {
    printf "G%d,%s,s0,v,0,0,%d-07-01,%d-07-31\n", g, (g ? "G" (g - 1) : ""), 1000 + g, 1000 + g
  }
}' > deep.csv
expect_exit 1 "$PROGRAM" deep.csv isolation.csv --lot G8999
expect_same "$(sed -n 2p out | tr ' ' '\n' | grep -c '^G')" 9000
grep -q '^    G0 grew 1 m from Neighbor' out

# The first 1,000 of them are closed into a loop, by making the last the parent of the first.
head -n 1002 deep.csv | sed 's/^G0,,/G0,G999,/' > loop.csv
expect_exit 2 "$PROGRAM" loop.csv isolation.csv
expect_summary '1,001 lots: 1,000 error, 1 flagged, 0 unknown, 0 clean'

# The second of the 9,000 is given its parent's year, and the doubt comes down to the last.
sed -e '/^Neighbor,/d' -e '/^G1,/s/1001-/1000-/g' deep.csv > mistyped.csv
expect_exit 1 "$PROGRAM" mistyped.csv isolation.csv --lot G8999
expect_same "$(head -n 1 out)" 'UNKNOWN  G8999  v (s0)'
expect_same "$(tail -n 1 out)" '    G1 began to bloom on 1000-07-01, but its parent G0 bloomed until 1000-07-31'

# 5,000 unidentified plantings share one bed, so each may have crossed with all the others.
awk -v header=$header 'BEGIN {
  print header
  for (n = 0; n < 5000; n++) printf "U%d,,s0,%s,0,0,2025-07-01,2025-07-31\n", n, (n % 2 ? "?" : "unknown")
}' > unidentified.csv
expect_exit 1 "$PROGRAM" unidentified.csv isolation.csv
expect_same "$(grep -c '^  and 4,996 more reasons' out)" 5000
expect_summary '5,000 lots: 0 error, 0 flagged, 5,000 unknown, 0 clean'

# Each of 9,000 unidentified generations is sown from the two before it, and the last from all.
awk -v header=$header 'BEGIN {
  print header
  for (g = 0; g < 9000; g++) {
    printf "B%d,", g
    for (p = (g == 8999 ? 0 : g - 2); p < g; p++) if (p >= 0) printf "B%d;", p
    printf ",s0,?,0,0,%d-07-01,%d-07-31\n", 1000 + g, 1000 + g
  }
}' > blends.csv
expect_exit 1 "$PROGRAM" blends.csv isolation.csv
expect_same "$(grep '^  B8999 ' out)" '  B8999 was sown from both B0 and B1: the variety of neither is known'
expect_summary '9,000 lots: 0 error, 0 flagged, 8,998 unknown, 2 clean'

# The 100,000 lots end in zeros, or each have a ditto mark for their variety.
{ cat wide.csv; head -c 4096 /dev/zero; } > zeroed.csv
expect_exit 2 "$PROGRAM" zeroed.csv isolation.csv
expect_same "$(cat out err)" "seedcheck: zeroed.csv, line 100002: the file has a zero byte, so it's damaged or isn't UTF-8"

sed '2,$s/,v[0-9]*,/,",/' wide.csv > dittos.csv
expect_exit 2 "$PROGRAM" dittos.csv isolation.csv
expect_same "$(grep -c 'both a comma and a line break' err)" 50000
