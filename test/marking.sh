#!/bin/sh
# Has the built program, $PROGRAM, score what a student's archive could hold, in an empty folder.
set -eu

"$PROGRAM" generate survey --seed 7 --size 3x1 > /dev/null

# Makes the folder $1 afresh, as a right answer that lacks the file $2.
copy_without() {
  rm -rf "$1"
  cp -r survey/truth "$1"
  rm "$1/$2"
}

# Checks that scoring the folders in $1 is refused, and that the line in $2 is all that's printed.
expect_refusal() {
  code=0
  timeout 20 "$PROGRAM" score $1 > stdout 2> stderr || code=$?
  [ $code = 1 ] || { echo "score $1 exited with $code"; exit 1; }
  diff /dev/null stdout
  echo "gravsim: $2" | diff - stderr
}

# The runtime's limits would add a line of their own if a link out of the folder were followed.
for file in stations.csv legs.csv; do
  for make in mkfifo mkdir "ln -s ../survey/truth/$file" "ln -s $PWD/survey/readings.csv" \
      "ln -s parts.csv" "ln -s /dev/zero" "ln -s nowhere"; do
    copy_without odd $file
    $make odd/$file
    for folders in "survey/truth odd" "odd survey/truth" "odd odd"; do
      expect_refusal "$folders" "odd/$file: it's not an ordinary file"
    done
  done
done

# Nor do they mind a link as the folder itself, even one that leads out of the other folder.
ln -s survey/truth alice
ln -s / survey/truth/root
for answer in alice alice/ alice/. survey/truth/root; do
  expect_refusal "survey/truth $answer" \
    "$answer: it's a symbolic link, and an answer has to be a folder of its own"
done

"$PROGRAM" score survey/truth survey/truth > perfect
for folders in "alice survey/truth" "alice alice" "alice survey/truth/root$PWD/survey/truth"; do
  "$PROGRAM" score $folders 2>&1 | diff perfect -
done

# A sparse file is tiny in an archive.
copy_without answer stations.csv
truncate -s 1G answer/stations.csv
expect_refusal "survey/truth answer" \
  "answer/stations.csv: it's too large; the most allowed is 100,000,000 bytes"

# Copies the truth's file $2 into the folder $1, with a note that brings it to exactly $3 bytes.
pad() {
  rows=$(sed '1s/$/,note/; 2,$s/$/,/' survey/truth/$2)
  { printf %s "$rows"; head -c $(($3 - ${#rows})) /dev/zero | tr '\0' x; } > $1/$2
}

# Checks that the answer's file $1 may have $3 bytes and no more, when the truth's has $2.
expect_limit() {
  copy_without truth $1
  pad truth $1 $2
  copy_without answer $1
  most=$(echo $3 | tr -d ,)
  pad answer $1 $most
  "$PROGRAM" score truth answer | diff perfect -
  for size in $((most + 1)) 100G; do
    truncate -s $size answer/$1
    expect_refusal "truth answer" "answer/$1: it's too large; the most allowed is $3 bytes"
  done
}

for files in "stations.csv legs.csv" "legs.csv stations.csv"; do
  set -- $files
  expect_limit $1 1000 100,000,000
  expect_limit $1 5000000 100,000,000
  expect_limit $1 5000001 100,000,020

  # The truth has no limit, and a large file there only raises that of the same name.
  pad truth $1 100000001
  copy_without answer $2
  truncate -s 100000001 answer/$2
  expect_refusal "truth answer" "answer/$2: it's too large; the most allowed is 100,000,000 bytes"
done

# A name of 90,000,000 letters is tiny in an archive too.
copy_without answer stations.csv
{ cat survey/truth/stations.csv; head -c 90000000 /dev/zero | tr '\0' x; echo ,1; } \
  > answer/stations.csv
expect_refusal "survey/truth answer" \
  "the answer has station $(printf %100s | tr ' ' x)..., which isn't in the survey"
