#!/bin/sh
# Has the built program, $PROGRAM, score what a student's archive could hold, in an empty folder.
set -eu

"$PROGRAM" generate survey --seed 7 --size 3x1 > /dev/null

# Makes the folder $1 afresh, as a right answer that lacks the file $2.
copy_without() {
  rm -rf "$1"
  cp -r survey/truth "$1"
  rm "$1/$2"
}

# Checks that scoring the folders in $1 is refused, and that the line in $2 is all that's printed.
expect_refusal() {
  code=0
  timeout 20 "$PROGRAM" score $1 > stdout 2> stderr || code=$?
  [ $code = 1 ] || { echo "score $1 exited with $code"; exit 1; }
  diff /dev/null stdout
  echo "gravsim: $2" | diff - stderr
}

# The runtime's limits would add a line of their own if this link were followed.
echo "station,gravity_ugal" > outside.csv
copy_without answer stations.csv
ln -s ../outside.csv answer/stations.csv
expect_refusal "survey/truth answer" "answer/stations.csv: it's not an ordinary file"

copy_without answer stations.csv
mkfifo answer/stations.csv
expect_refusal "survey/truth answer" "answer/stations.csv: it's not an ordinary file"
