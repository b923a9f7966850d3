# Notes

## Open questions
- The spec doesn't say what a reducer's output looks like. It's a folder with a stations.csv and a
  legs.csv, in the same form as the truth's, so that the truth is itself a valid answer.
- The spec doesn't say what a loop plan is. Here it's how many stations a loop covers, the pattern
  in which they're visited, and how many readings are taken at each visit.

## Rules that must always hold
1. Every reading, in whole microgals, is exactly its station's signal plus the tide, the drift and
   all the tares before it.
2. A tare only happens while the meter is carried from one station to a different one, and never
   during an occupation.
3. The meter starts and ends at the base, comes back to it after each loop, and misses no station.
4. The same seed and options give byte-identical files.
5. The truth scored against itself has zero error on every station and leg, and a wrong or
   incomplete answer never does.
6. The readings and the truth that I get belong together, and making them never destroys my files.
