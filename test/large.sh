#!/bin/sh
# Runs a million stations through the built program, $PROGRAM, in an empty folder.
set -eu

# Checks that the options in $2 give $1 readings that add up, and a truth that has no error.
check_survey() {
  "$PROGRAM" generate big --seed 1 --size 1000x1000 --spacing 10 --loop 50 --readings 1 $2

  # Column 10 is the reading, and the last four are its parts.
  paste -d, big/readings.csv big/truth/parts.csv | awk -F, -v readings="$1" '
    NR > 1 && $10 != $(NF - 3) + $(NF - 2) + $(NF - 1) + $NF { bad = 1 }
    END { exit bad || NR != readings + 1 }'

  "$PROGRAM" score big/truth big/truth > report
  [ "$(tail -4 report | grep -c ' 0\.000  *0\.000$')" = 3 ]
  tail -1 report | grep -q ' found, 0 missed, 0 spurious$'
  rm -r big
}

check_survey 3019998 ""
check_survey 1020000 "--pattern circuit"

# 8,900 field days, which have a reading more for each morning but the first.
check_survey 1028899 "--pattern circuit --day-hours 8"

# 20,000 placed tares, from the last reading back, and no others.
placed=$(seq -f '--tare=%.0f:-2000' 1020000 -51 2)
check_survey 1020000 "--pattern circuit --tare-chance 0 $placed"
tail -1 report | grep -q '^tares: 20000 found'
