#!/bin/sh
# Runs a million stations through the built program, $PROGRAM, in an empty folder.
set -eu

# Checks that the options in $2 give $1 readings that add up, and a truth that has no error.
check_survey() {
  "$PROGRAM" generate big --seed 1 --size 1000x1000 --spacing 10 --loop 50 --readings 1 $2

  # Column 10 is the reading, and columns 12 to 15 are its parts.
  paste -d, big/readings.csv big/truth/parts.csv | awk -F, -v readings="$1" '
    NR > 1 && $10 != $12 + $13 + $14 + $15 { bad = 1 }
    END { exit bad || NR != readings + 1 }'

  "$PROGRAM" score big/truth big/truth > report
  [ "$(tail -4 report | grep -c ' 0\.000  *0\.000$')" = 3 ]
  tail -1 report | grep -q ' found, 0 missed, 0 spurious$'
  rm -r big
}

check_survey 3019998 ""
check_survey 1020000 "--pattern circuit"
