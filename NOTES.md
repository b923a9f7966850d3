# Notes

## Open questions
None.

## Rules that must always hold
1. Every reading, in whole microgals, is exactly its station's signal plus the tide, the drift and
   all the tares before it.
2. A tare, placed or by chance, only happens while the meter is carried, and never during an
   occupation or a night. A carried leg joins two different stations, so only a night joins a
   station to itself.
3. The meter starts and ends at the base, comes back to it after each loop, and misses no station.
4. Every field day opens and closes at the base, holds only whole loops, and lasts at most
   `--day-hours`. Working in days never changes a station's true value, or the tare that chance
   gives any carried leg.
5. In a survey that's made, every tare that I placed is there, just before its reading and at
   exactly its size. Placing it changes no earlier reading, no station, time, tide or drift, and no
   tare elsewhere.
6. The same seed and options give byte-identical files. If the options name the pattern, that holds
   from one version to the next, so an old truth/options.txt still makes its survey again.
7. The readings and the truth that I get belong together. Making them never destroys my files,
   replaces a folder of mine, or changes who may use it.
8. The truth scored against itself has zero error on every station and leg, and a wrong or
   incomplete answer never does.
9. An answer that is off by half a tare or more on its leg never gets credit for that tare, and an
   exact answer always does.
10. Empty rows never change a score, and never stand in for a station or a leg that the answer
    leaves out.
11. Nothing that an answer's folder holds makes `score` wait, follow a symbolic link, or read a file
    beyond the size limit.
12. No answer takes time out of proportion to the size of its files and the truth's. The one
    exception comes from the truth: the report lines up its columns however long a name is, so a
    hand-made truth with a very long name makes a large report.
13. Whatever an answer holds, its refusal is one line of at most 2,000 bytes, apart from the paths
    that I gave. This outranks giving 100 characters of a name: if a leg's true ends have so many
    characters to escape that the line would be longer, each is cut to 80.

## Other rules

### The survey
- A survey has at least two stations, and the spacing is in whole millimetres.
- The base is the grid's south-west corner, at 45°N 7°E. R2C5 is in the second row from the south
  and the fifth column from the west. The route runs along each row and back along the next.
- The hills and the buried bodies are in proportion to the grid, and every body is below the ground.
- A survey starts at 07:00 UTC on a day in 2025 that the seed chooses. The crew walks or drives, and
  takes one to two minutes to level the meter.
- The occupation of the base that closes one loop also opens the next, unless a night comes between.
- With the same seed, size and spacing, another loop plan surveys the same ground. A higher
  `--tare-chance` keeps the tares of a lower one, and changes nothing else.

### The options and the folder of `generate`
- It's the value of `--spacing` or `--day-hours` that counts and not its spelling, so
  `--day-hours 8.000` is 8, and 8.001 is refused.
- A refusal for too short a day rounds the longest loop's hours up, so a loop of 23.995 hours is one
  for which no day is long enough. It always gives those hours and suggests a smaller `--loop`, even
  at `--loop 1`.
- In `--tare`, SIZE may have a plus sign, and either number may have leading zeros. A decimal point
  makes it a bad option, as does a READING of 0 or one too large for a signed 64-bit number.
- A reading that's named twice is refused even if the sizes agree. If several tares can't be placed,
  the message is about the first of them on the command line.
- truth/options.txt lists the placed tares last, by reading, so the order in which they're given
  changes no file.
- The parent of a survey's folder has to exist. A link counts as a name that exists, even if it
  leads nowhere, and one that leads to a folder gets the advice for a folder. A bad plan is reported
  before a name that exists.
- A `generate` that's interrupted while it writes leaves a hidden .partial-tree-of-NAME beside the
  folder. The next `generate` to that name removes it.

### Scoring
- An answer's files are strict CSV, in UTF-8 or any other encoding that extends ASCII. Semicolons
  and headings in capitals are refused.
- Each column that's scored has to be there just once, and one that's there twice is reported before
  any row. The others may share a name. Any number of spaces and tabs may pad a heading or a cell.
  A heading with a line break or a form feed around the name isn't that column, but does repeat it.
- A missing column is reported on the line of the first row, even an empty one. If there's no row,
  the file is refused for having no stations or legs.
- Empty rows are skipped in the truth's files too, and line numbers in messages still count them.
- A row with only some of its scored cells empty is refused, and so is one with the wrong number of
  cells, even if they're all empty or the missing one isn't scored. Each message says why.
- Values have to be within ±10¹² µGal.
- An answer is refused if it adds a station or a leg, or gives a leg other ends than the survey's.
- `score` reports only the first thing that it refuses. It looks at whether ANSWER is a link, then
  at the truth's files, and then at the answer's, with stations.csv before legs.csv. A truth with
  an empty name is refused, but only once both of its files have been read.
- The base is left out of the stations' RMS error, since its error is always 0.
