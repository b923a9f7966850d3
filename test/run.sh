#!/bin/sh
# Runs the built program, $PROGRAM, in an empty folder.
set -eu

# A run's time zone, language and folder make no difference to the files.
"$PROGRAM" generate first --seed 7
mkdir second
TZ=Pacific/Auckland LC_ALL=de_DE.UTF-8 "$PROGRAM" generate second --seed 7
diff -r first second

# Nor does the machine or the build. People keep seeds, so this sum changes only on purpose.
sum=$(cat first/readings.csv first/truth/* | cksum)
[ "$sum" = "1510154047 21248" ] || { echo "seed 7 now gives other files: $sum"; exit 1; }
