# Reviews

The owner has since settled all the questions below. README.md and NOTES.md say what holds today.

## 2027-01-07, at 2374f0d

**No bug found.**

### For the owner to decide
None of these breaks a rule, but each could hurt a teacher who marks a class. All were seen in the
built program.

1. **An answer's folder that is itself a link to the truth scores perfectly.** After
   `ln -s ../survey/truth subs/alice`, `score survey/truth subs/alice` gives zero error and every
   tare found, with no warning. An archive that a student hands in can hold such a link. README.md
   says to keep the truth outside the answer's folder, which doesn't stop this. Should `score` refuse
   or mention it, or should README.md warn of it?
2. **A small seed gives the truth away.** From the readings.csv of `--seed 2027` alone, a shell loop
   over seeds found the seed, and so the whole truth, in 20 seconds. README.md says to choose a large
   one for an exam, but not how large. Should it say, or should `generate` warn?
3. **A named pipe in an answer stops a batch of marking.** With a pipe as stations.csv, `score`
   printed nothing until it was killed after 30 seconds, as NOTES.md says. Should it refuse a pipe?
4. **The count of found tares can be had by guessing.** In README.md's lesson with one tare, an
   answer of 80 on all seven legs gets `1 found, 0 missed, 6 spurious`. Only the spurious count and
   the errors show the guess. Should README.md tell teachers not to mark by "found" alone?

Also, a link that leaves the answer's folder is rightly refused, but the message tells the teacher to
edit package.stet.

### What was tried
- **Plans:** 1,500 drawn ones, of which 1,085 were made and the rest refused with nothing written.
  They mixed every pattern, field days, placed tares, and spacings from 1 mm to 50 km. An outside
  script checked the files: the sums, where the tares fall, that placing changes nothing else, the
  days' hours, the least `--day-hours` in a refusal, that options.txt gives the same bytes, and that
  the truth finds all its own tares. Odd spellings and the extremes of the options were tried by hand.
- **Physics:** the tide agrees to its rounding with Longman's formulas, written afresh, on the widest
  grid and over 27,000 field days. On 400 seeds, every body was below every station.
- **Answers:** about 80, with byte-order marks, each kind of line ending, empty rows, notes that look
  like rows, other encodings, repeated and cut-off files, and values at the edges of "found" and
  "spurious".
- **Folders:** full, empty and linked targets, odd names, four runs at once, a kill while writing, a
  file added to the target meanwhile, and a limit on file size. Nothing of the user's was lost, and
  no survey was left half made.
- **Size:** a million stations took 11 s to generate, and 14 s to score with the answer shuffled.
  39 million readings took 34 s and 1.8 GB. An answer with 100,000 other columns took under a second.
- **The compiler's checks:** it refused a clock in the generator, an import of the generator in
  scoring, and a write in `score`.

## 2027-01-07, second review, at b9fd52f

**No bug found.** This review looked where the one above didn't, and its four questions still stand.

### For the owner to decide
None of these breaks a rule. All were seen in the built program.

1. **An empty folder that was set up to guard the truth loses its group and its ACL, with no
   warning.** After `mkdir -m 750 exam; chgrp staff exam`, `generate exam --seed 1` leaves exam at
   750, but in the teacher's own group. So the staff are shut out, and anyone in that group is let in
   to the truth. A folder of mode 700 with an ACL for one colleague also ends up as a plain 750.
   NOTES.md says only that a survey "takes the place of" an empty folder. A new folder inside the
   guarded one is safe. Should `generate` refuse such a folder, or should README.md warn of it?
2. **A practice survey gives away an exam that has the same seed, even on another grid.** With
   `--seed 8412337719052216`, `--size 5x4` has tares of 31 on leg 21 and 90 on leg 44. So does
   `--size 8x6 --spacing 250 --pattern ladder`. The first survey's truth/options.txt also holds the
   seed. Should README.md say to use a fresh seed once any truth has been handed out?
3. **`score` with its folders swapped gives a plausible, wrong score.** In README.md's lesson, an
   answer with no tare gets `0 found, 1 missed, 0 spurious`. `score answer lesson/truth` gives
   `0 found, 0 missed, 1 spurious`, the same RMS errors and exit code 0. Should the report name the
   folder that it took as the truth?
4. **A tiny archive can make `score` use gigabytes.** A 263-byte .tgz held a sparse stations.csv of
   1 GB, and `score` used 5 GB of memory before refusing it, for a survey of three stations. Should
   there be a limit on an answer's size?
5. **The buried bodies overlap, and can make impossible rock.** Two or more overlap in 307 of 500
   default surveys, and in all 500 of `--size 3x1`. Their contrasts add, so with
   `--seed 310 --size 3x1` the rock at the first body's centre is 2670 - 3890 = -1220 kg/m³. Scoring
   isn't affected, but a class that models the anomaly could be puzzled. Should README.md say so?

Also, `generate "$PWD"` in an empty folder succeeds, but leaves the shell in the folder that was
replaced, where `ls` shows nothing.

### What was tried
- **Versions and builds:** README.md's `stet release` works on a fresh clone. 885 drawn surveys were
  made by builds of 555d106, 1fd4d4c and 3c3336d. Each one's options.txt gave the same bytes and
  summary in today's build and in the release.
- **Scores:** 5,000 drawn answers, in six encodings, with shuffled rows and columns, notes of several
  lines, any datum and rounding ties. Every value, verdict, RMS error and count matched an outside
  model in decimal arithmetic. The model reads values as floats, as `score` does, so a value that
  differs from a tie only after its 16th digit rounds as the tie.
- **Damaged answers:** 5,000 with bytes changed at random. None caused a panic, and each refusal was
  one line with no terminal escapes. About 25 spellings that other tools write, such as `3.0` for a
  leg, `NA` and `"80,5"`, were each read rightly or refused.
- **The ground:** 500 seeds on each of six grids, for flat terrain, missing anomalies and overlaps.
- **Solving:** a lone tare of ±20 on each carried leg of seed 7's default survey, with and without
  days. test/reduce.py's reducer found all 298, and added a spurious one of 10 to 13 µGal in six.
- **Limits:** a survey whose last field day is 31 December 2099 is made, and one more station is
  refused. Plans of 19 million stations are refused within a second. A survey of 14.5 million legs
  scores zero against itself, in 43 s and 9 GB.
- **The system:** a reader that waits 40 s, a closed or full standard output, INT, TERM and HUP while
  writing, a second run while the first is paused, umasks, names that are long or aren't UTF-8, and
  absolute links inside an answer. A user's own folder or link named .partial-tree-of-NAME is left
  alone.
