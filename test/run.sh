#!/bin/sh
# Runs the built program, $PROGRAM, in an empty folder.
set -eu
export LC_ALL=C  # The sums depend on the order in which `*` lists the files.

# Checks that the options in $2 give files whose checksum and length are $1.
expect_files() {
  "$PROGRAM" generate first $2 > /dev/null

  # A run's time zone, language and folder make no difference to the files.
  TZ=Pacific/Auckland LC_ALL=de_DE.UTF-8 "$PROGRAM" generate second $2 > /dev/null
  diff -r first second

  # Nor does the machine or the build. People keep seeds, so a sum changes only on purpose.
  sum=$(cat first/readings.csv first/truth/* | cksum)
  [ "$sum" = "$1" ] || { echo "$2 now gives other files: $sum"; exit 1; }
  rm -r first second
}

# The default pattern, and then each one by name.
expect_files "327673490 55856" "--seed 7"
expect_files "1510154047 21248" "--seed 7 --pattern circuit"
expect_files "2962932458 10261" \
  "--seed 11 --size 5x4 --loop 3 --pattern ladder --readings 2 --tare-chance 0.3"
expect_files "718422375 24955" \
  "--seed 12 --size 7x3 --spacing 250.5 --loop 4 --pattern step --tare-chance 1"

# The widest grid, the longest profile, and the finest spacing.
expect_files "591595354 17399" "--seed 13 --size 6x6 --spacing 200000 --loop 5 --pattern circuit"
expect_files "488015884 12443" \
  "--seed 14 --size 41x1 --spacing 25000 --loop 99 --pattern ladder --readings 1"
expect_files "85907210 42082" \
  "--seed 15 --size 1x30 --spacing 0.001 --loop 1 --pattern step --tare-chance 0"

# A survey that lasts over a year, and occupations that last over a day.
expect_files "3282137141 192755" \
  "--seed 16 --size 25x25 --spacing 40000 --loop 1 --pattern circuit --readings 1"
expect_files "4242460256 678244" \
  "--seed 18446744073709551615 --size 2x1 --pattern circuit --readings 2000"

# Field days.
expect_files "2003470078 57473" "--seed 7 --day-hours 8"
expect_files "3874416695 50442" \
  "--seed 17 --size 9x7 --spacing 3000 --loop 4 --pattern ladder --tare-chance 1 --day-hours 10.25"

# Placed tares.
expect_files "1122554451 58097" "--seed 7 --day-hours 8 --tare 208:-500 --tare 4:2000"
