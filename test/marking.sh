#!/bin/sh
# Has the built program, $PROGRAM, score what a student's archive could hold, in an empty folder.
set -eu

"$PROGRAM" generate survey --seed 7 --size 3x1 > /dev/null

# Makes the folder $1 afresh, as a right answer that lacks the file $2.
copy_without() {
  rm -rf "$1"
  cp -r survey/truth "$1"
  rm "$1/$2"
}

# Checks that scoring the folders in $1 is refused, and that the line in $2 is all that's printed.
expect_refusal() {
  code=0
  timeout 20 "$PROGRAM" score $1 > stdout 2> stderr || code=$?
  [ $code = 1 ] || { echo "score $1 exited with $code"; exit 1; }
  diff /dev/null stdout
  echo "gravsim: $2" | diff - stderr
}

# The runtime's limits would add a line of their own if a link out of the folder were followed.
for file in stations.csv legs.csv; do
  for make in mkfifo mkdir "ln -s ../survey/truth/$file" "ln -s $PWD/survey/readings.csv" \
      "ln -s parts.csv" "ln -s /dev/zero" "ln -s nowhere"; do
    copy_without odd $file
    $make odd/$file
    for folders in "survey/truth odd" "odd survey/truth" "odd odd"; do
      expect_refusal "$folders" "odd/$file: it's not an ordinary file"
    done
  done
done

# Nor do they mind a link as the folder itself, even one that leads out of the other folder.
ln -s survey/truth alice
ln -s / survey/truth/root
for answer in alice alice/ alice/. survey/truth/root; do
  expect_refusal "survey/truth $answer" \
    "$answer: it's a symbolic link, and an answer has to be a folder of its own"
done

"$PROGRAM" score survey/truth survey/truth > perfect
for folders in "alice survey/truth" "alice alice" "alice survey/truth/root$PWD/survey/truth"; do
  "$PROGRAM" score $folders 2>&1 | diff perfect -
done

# A sparse file is tiny in an archive.
copy_without answer stations.csv
truncate -s 1G answer/stations.csv
expect_refusal "survey/truth answer" \
  "answer/stations.csv: it's too large; the most allowed is 100,000,000 bytes"
