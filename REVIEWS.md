# Reviews

## 2027-01-07, at 2374f0d

**No bug found.**

### For the owner to decide
None of these breaks a rule, but each could hurt a teacher who marks a class. All were seen in the
built program.

1. **An answer's folder that is itself a link to the truth scores perfectly.** After
   `ln -s ../survey/truth subs/alice`, `score survey/truth subs/alice` gives zero error and every
   tare found, with no warning. An archive that a student hands in can hold such a link. README.md
   says to keep the truth outside the answer's folder, which doesn't stop this. Should `score` refuse
   or mention it, or should README.md warn of it?
2. **A small seed gives the truth away.** From the readings.csv of `--seed 2027` alone, a shell loop
   over seeds found the seed, and so the whole truth, in 20 seconds. README.md says to choose a large
   one for an exam, but not how large. Should it say, or should `generate` warn?
3. **A named pipe in an answer stops a batch of marking.** With a pipe as stations.csv, `score`
   printed nothing until it was killed after 30 seconds, as NOTES.md says. Should it refuse a pipe?
4. **The count of found tares can be had by guessing.** In README.md's lesson with one tare, an
   answer of 80 on all seven legs gets `1 found, 0 missed, 6 spurious`. Only the spurious count and
   the errors show the guess. Should README.md tell teachers not to mark by "found" alone?

Also, a link that leaves the answer's folder is rightly refused, but the message tells the teacher to
edit package.stet.

### What was tried
- **Plans:** 1,500 drawn ones, of which 1,085 were made and the rest refused with nothing written.
  They mixed every pattern, field days, placed tares, and spacings from 1 mm to 50 km. An outside
  script checked the files: the sums, where the tares fall, that placing changes nothing else, the
  days' hours, the least `--day-hours` in a refusal, that options.txt gives the same bytes, and that
  the truth finds all its own tares. Odd spellings and the extremes of the options were tried by hand.
- **Physics:** the tide agrees to its rounding with Longman's formulas, written afresh, on the widest
  grid and over 27,000 field days. On 400 seeds, every body was below every station.
- **Answers:** about 80, with byte-order marks, each kind of line ending, empty rows, notes that look
  like rows, other encodings, repeated and cut-off files, and values at the edges of "found" and
  "spurious".
- **Folders:** full, empty and linked targets, odd names, four runs at once, a kill while writing, a
  file added to the target meanwhile, and a limit on file size. Nothing of the user's was lost, and
  no survey was left half made.
- **Size:** a million stations took 11 s to generate, and 14 s to score with the answer shuffled.
  39 million readings took 34 s and 1.8 GB. An answer with 100,000 other columns took under a second.
- **The compiler's checks:** it refused a clock in the generator, an import of the generator in
  scoring, and a write in `score`.
