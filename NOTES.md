# Notes

## Open questions
- The spec doesn't say what a reducer's output looks like. It's a folder with a stations.csv and a
  legs.csv, in the same form as the truth's, so that the truth is itself a valid answer.
- The spec doesn't say what a loop plan is. Here it's how many stations a loop covers, the pattern
  in which they're visited, and how many readings are taken at each visit.
- The spec gives no limits, but the physical model has two, and a plan beyond them is refused. A
  grid is at most 1000 km along a side, since the map is flat. A survey ends before 2100, which is
  as far as the tide has been checked.
- "Terrain signal" is taken to be all of a station's gravity, including normal gravity, so readings
  are near 980,000,000 µGal and a student can carry on to a Bouguer anomaly.
- Should the default pattern be `step`? It's `circuit`, whose readings can only place a tare in its
  loop. Scoring asks for its leg, so on a default survey even a perfect reducer has to guess.
- Should half a tare count as found? It does, so an answer that splits each tare evenly between two
  legs finds them all, with as many spurious ones. In a ladder, or with `--loop 1`, that takes no
  knowledge of which leg it was. The alternative is to ask for an error of less than half.
- Should `generate` refuse or warn of a small seed? Anyone with the program and readings.csv can try
  about a hundred seeds a second on a default survey, and the right one gives the whole truth.
- Should `score` take only plain files? It waits forever on a named pipe. It refuses a link that
  leaves the answer's folder, but if the truth is inside that folder, links to it score perfectly.
- Should `score` forgive more of what spreadsheets write? It refuses a row of empty cells, a row
  that leaves off an unused last cell, semicolons, and headings in capitals, and says why.
- Is the flat map good enough up to 1000 km? At the far corner of that grid, stations that are
  100 km apart by their metres are 102 km apart by their degrees. The bodies go by the metres.

## Rules that must always hold
1. Every reading, in whole microgals, is exactly its station's signal plus the tide, the drift and
   all the tares before it.
2. A tare only happens while the meter is carried from one station to a different one, and never
   during an occupation.
3. The meter starts and ends at the base, comes back to it after each loop, and misses no station.
4. The same seed and options give byte-identical files.
5. The truth scored against itself has zero error on every station and leg, and a wrong or
   incomplete answer never does.
6. The readings and the truth that I get belong together, and making them never destroys my files.

## Other rules
- `generate` makes a new folder, or takes the place of an empty one. Its parent has to exist, and it
  can't be named as `.`.
- A `generate` that's interrupted while it writes leaves a hidden .partial-tree-of-NAME beside the
  folder. The next `generate` to that name removes it.
- A survey has at least two stations, and the spacing is in whole millimetres.
- The base is the grid's south-west corner, at 45°N 7°E. R2C5 is in the second row from the south
  and the fifth column from the west. The route runs along each row and back along the next.
- A survey starts at 07:00 UTC on a day in 2025 that the seed chooses, and goes on with no breaks
  for the night. The crew walks or drives, and takes one to two minutes to level the meter.
- The occupation of the base that closes one loop also opens the next.
- The hills and the buried bodies are in proportion to the grid, and every body is below the ground.
- With the same seed, size and spacing, another loop plan surveys the same ground. A higher
  `--tare-chance` keeps the tares of a lower one, and changes nothing else.
- An answer's values are rounded to 0.001 µGal, and have to be within ±10¹² µGal.
- An answer is refused if it repeats, leaves out or adds a station or a leg, or gives a leg other
  ends than the survey's.
- An answer's files are strict CSV, in UTF-8 or any other encoding that extends ASCII. Each column
  that's scored has to be there just once. The others may share a name.
- The base is left out of the stations' RMS error, since its error is always 0.
