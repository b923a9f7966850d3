# Notes

## Open questions
- Should the report stop lining up its columns for a very long name? It pads every row to the
  longest, so a hand-made truth of 90 KB, with one name of 10,000 letters among 10,000 stations,
  gives a report of 100 MB. That's an exception to rule 17, which no answer can bring about, and
  which no truth from `generate` has.

## Rules that must always hold
1. Every reading, in whole microgals, is exactly its station's signal plus the tide, the drift and
   all the tares before it.
2. A tare only happens while the meter is carried from one station to a different one, and never
   during an occupation or a night.
3. The meter starts and ends at the base, comes back to it after each loop, and misses no station.
4. The same seed and options give byte-identical files.
5. The truth scored against itself has zero error on every station and leg, and a wrong or
   incomplete answer never does.
6. The readings and the truth that I get belong together, and making them never destroys my files.
7. An answer that is off by half a tare or more on its leg never gets credit for that tare, and an
   exact answer always does.
8. Empty rows never change a score, and never stand in for a station or a leg that the answer leaves
   out.
9. A survey whose options name its pattern keeps its bytes from one version to the next, so an old
   truth/options.txt still makes its survey again.
10. Every field day opens and closes at the base, holds only whole loops, and lasts at most
    `--day-hours`.
11. Working in days never changes a station's true value, or the tare that chance gives any carried
    leg. A placed tare goes by its reading's number, which may be on another leg in days.
12. Only a night joins a station to itself.
13. In a survey that's made, every tare that I placed is there, just before its reading and at
    exactly its size.
14. Placing a tare changes no earlier reading, no station, time, tide or drift, and no tare
    elsewhere.
15. Making a survey never replaces a folder of mine, or changes who may use it.
16. Nothing that an answer's folder holds makes `score` wait, follow a symbolic link, or read a file
    beyond the size limit.
17. No answer takes time out of proportion to the size of its files and the truth's.
18. Whatever an answer holds, its refusal is one line of at most 2,000 bytes, apart from the paths
    that I gave.

## Other rules
- A loop plan is how many stations a loop covers, the pattern in which they're visited, and how many
  readings are taken at each visit. The pattern is `step` unless another is named.
- The physical model has two limits, and a plan beyond them is refused. A grid is at most 1000 km
  along a side, since the map is flat. A survey ends before 2100, nights included, which is as far
  as the tide has been checked.
- The "terrain signal" is all of a station's gravity, including normal gravity, so readings are near
  980,000,000 µGal and a student can carry on to a Bouguer anomaly.
- Any seed is accepted, with no warning, however easy it is to guess.
- The parent of a survey's folder has to exist. A link counts as a name that exists, even if it
  leads nowhere, and one that leads to a folder gets the advice for a folder. A bad plan is reported
  before a name that exists.
- A `generate` that's interrupted while it writes leaves a hidden .partial-tree-of-NAME beside the
  folder. The next `generate` to that name removes it.
- A survey has at least two stations, and the spacing is in whole millimetres.
- The base is the grid's south-west corner, at 45°N 7°E. R2C5 is in the second row from the south
  and the fifth column from the west. The route runs along each row and back along the next.
- A survey starts at 07:00 UTC on a day in 2025 that the seed chooses. Without `--day-hours` it
  goes on with no breaks for the night. The crew walks or drives, and takes one to two minutes to
  level the meter.
- The occupation of the base that closes one loop also opens the next, unless a night comes between.
- As with `--spacing`, it's the value of `--day-hours` that counts and not its spelling, so 8.000 is
  8, and 8.001 is refused.
- A refusal for too short a day rounds the longest loop's hours up, so a loop of 23.995 hours is one
  for which no day is long enough. It always gives those hours and suggests a smaller `--loop`, even
  at `--loop 1`.
- The hills and the buried bodies are in proportion to the grid, and every body is below the ground.
- With the same seed, size and spacing, another loop plan surveys the same ground. A higher
  `--tare-chance` keeps the tares of a lower one, and changes nothing else.
- Rule 2 holds for placed tares too. So `--tare` is refused for reading 1, for a reading that isn't
  the first of its occupation, and for the first reading after a night. A tare is never moved to a
  spot nearby.
- A reading that's named twice is refused even if the sizes agree. If several tares can't be placed,
  the message is about the first of them on the command line.
- In `--tare`, SIZE may have a plus sign, and either number may have leading zeros. A decimal point
  makes it a bad option, as does a READING of 0 or one too large for a signed 64-bit number.
- truth/options.txt lists the placed tares last, by reading, so the order in which they're given
  changes no file.
- An answer's values are rounded to 0.001 µGal, and have to be within ±10¹² µGal.
- An answer is refused if it repeats, leaves out or adds a station or a leg, or gives a leg other
  ends than the survey's.
- An answer's files are strict CSV, in UTF-8 or any other encoding that extends ASCII. Each column
  that's scored has to be there just once, and one that's there twice is reported before any row.
  The others may share a name. A heading may have any amount of padding.
- A row below the header is skipped if all of its scored cells are empty or only spaces, in either
  file of either folder. A tab counts as a space, as it does around any cell. Line numbers in
  messages still count the row.
- A row with only some of its scored cells empty is refused, and so is one with the wrong number of
  cells, even if they're all empty or the missing one isn't scored. Semicolons and headings in
  capitals are refused too. Each message says why.
- `score` reports only the first thing that it refuses. It looks at whether ANSWER is a link, then
  at the truth's files, and then at the answer's, with stations.csv before legs.csv.
- Rule 18 outranks giving 100 characters of a name. If a leg's true ends are so full of characters
  that have to be escaped that the line would pass 2,000 bytes, each is cut to 80.
- The base is left out of the stations' RMS error, since its error is always 0.
