#!/bin/sh
# Tests the output and exit codes of the built program, $PROGRAM. It runs in an empty folder.
set -eu
. "$(dirname "$0")/helpers.sh"

cat > lots.csv <<'END'
lot,parents,species,variety,x_m,y_m,bloom_start,bloom_end
A,,bean,Pinto,0,0,2025-07-01,2025-07-31
B,,bean,Navy,3,4,2025-07-01,2025-07-31
END
printf 'species,distance_m\nbean,5\n' > isolation.csv
expect_exit 1 "$PROGRAM" lots.csv isolation.csv
expect_text out 'A grew 5 m from B (Navy)'

if [ -w /dev/full ]; then
  expect_exit 3 sh -c '"$PROGRAM" lots.csv isolation.csv > /dev/full'
  expect_text err 'the report is incomplete'
fi

expect_exit 2 "$PROGRAM" missing missing
expect_text err 'no such file or folder'

expect_exit 0 "$PROGRAM" --help
expect_text out usage
