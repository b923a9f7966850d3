# gravsim

Makes gravity surveys whose true answer is known, and scores how well a reducer recovered it. It's
for teachers of field geophysics and authors of gravity reduction software.

Build it with `stet release -o out/gravsim`. Then:

    $ out/gravsim generate survey --seed 7 --size 8x6 --spacing 100 --loop 6
    450 readings at 48 stations, over 16.0 hours from 2025-09-22
    8 tares on 149 legs
    standard deviation in uGal: signal 2493, tide 42, drift 143, tares 137

Hand out survey/readings.csv, and keep survey/truth and the seed to yourself. For an exam, draw a
seed of at least 18 digits at random (the largest is 18446744073709551615). Use a fresh one once any
truth has been handed out, since a seed repeats its tares on other grids.

Here's the score of an answer that's right but for one tare:

    $ cp -r survey/truth answer
    $ sed 's/,179$/,0/' survey/truth/legs.csv > answer/legs.csv
    $ out/gravsim score survey/truth answer
    station  gravity     answer  error
    BASE           0      0.000  0.000
    R1C2       -3028  -3028.000  0.000
    ...
    leg  from  to    drift  answer  error  tare    answer     error
    ...
     31  R2C7  R2C6      5   5.000  0.000   179     0.000  -179.000  missed
    ...
    error in uGal     rms  largest
    stations        0.000    0.000
    drift           0.000    0.000
    tares          14.664  179.000
    tares: 7 found, 1 missed, 0 spurious

## Planning a survey

`generate` only makes a new folder. It refuses any name that exists, even an empty folder or `.`,
and leaves it untouched. To guard the truth with a folder's group or access list, make the survey
inside that folder, as in `generate exam/survey`.

| Option | Default | Meaning |
|-|-|-|
| `--seed` | required | Chooses the terrain, the date, the drift and the tares |
| `--size` | 8x6 | Columns and rows of stations. `40x1` is a profile |
| `--spacing` | 100 | Metres between neighbouring stations |
| `--loop` | 6 | New stations in each loop from the base |
| `--pattern` | step | The order of the visits in a loop (below) |
| `--readings` | 3 | Readings at each occupation, a minute apart |
| `--tare-chance` | 0.05 | Chance of a tare on each leg, other than a night |
| `--day-hours` | none | The longest working day (below). Without it, the crew never stops |
| `--tare` | none | `READING:SIZE` places a tare just before a reading (below). It can be repeated |

| Pattern | Visits, from base A | What the readings can tell of a lone tare |
|-|-|-|
| circuit | A B C D A | Its loop |
| ladder | A B C D C B A | Its pair of stations, but not whether it came going out or back |
| step | A B A B C B C D C D A | Its leg |

The score asks for each tare's leg. So in a circuit or a ladder that's partly a guess, even for a
perfect reducer.

The map is flat, and a grid may be up to 1000 km along a side. At the far corner of the widest, the
error is 2%: neighbours in a column that are 100 km apart by their metres are 102 km apart by their
degrees. The grid is also skewed there, so a diagonal is out by about 10%. The buried bodies go by
the metres.

## A lesson with one tare

`--tare READING:SIZE` makes the meter jump by SIZE µGal just before a reading, so that it and all
the later ones carry the jump. READING is a number from the first column of readings.csv. SIZE is a
whole number from 20 to 2000, or from -20 to -2000. With `--tare-chance 0` there are no other tares:

    $ out/gravsim generate lesson --seed 7 --size 3x1 --tare-chance 0 --tare 10:80
    24 readings at 3 stations, over 0.7 hours from 2025-09-22
    1 tare on 7 legs
    standard deviation in uGal: signal 1488, tide 5, drift 5, tares 39
    $ cut -d, -f1,4,10 lesson/readings.csv
    reading,station,gravity_ugal
    1,BASE,980480135
    ...
    6,R1C2,980476981
    7,BASE,980480136
    8,BASE,980480136
    9,BASE,980480136
    10,R1C2,980477061
    ...
    24,BASE,980480215

The class can see that the base reads the same on its second visit, but R1C2 reads 80 µGal more. So
the meter jumped on leg 3, from BASE to R1C2, and the loop closes 80 µGal high. Nothing else in
readings.csv gives the tare away. It's in the truth and the summary, and is scored, like any other.

Give the option once for each tare, in any order. A placed tare replaces any that chance put on the
same leg, and chance's other tares stay.

A tare only happens while the meter is carried. So READING has to be the first of its occupation,
which at three readings each means 4, 7, 10 and so on, and it can't open the survey or a field day.
Any other reading is refused with exit code 2 and nothing is written, as is one that's past the last
or named twice.

    $ out/gravsim generate late --seed 7 --size 3x1 --tare 28:80
    gravsim: can't place a tare before reading 28: the survey ends at reading 24

READING counts in the survey that's being made, and each morning adds an occupation. So the same
number may mean another spot with `--day-hours`. To choose one, first make the survey without
`--tare` and look at its sheet, whose rows will stay where they are.

## Field days and nights

`--day-hours H` has the crew work in days of at most H hours. H is above 0 and below 24, with at
most two decimals.

    $ out/gravsim generate days --seed 7 --day-hours 8
    456 readings at 48 stations, over 51.9 hours from 2025-09-22
    3 field days, the longest 6.21 hours
    8 tares on 151 legs
    standard deviation in uGal: signal 2483, tide 34, drift 246, tares 136

**For a teacher.** Each day opens at 07:00 UTC with its own occupation of the base, and lasts to the
end of its last reading, which takes a minute. The crew does the usual loops, whole and in order,
and leaves the next one for tomorrow if it would take the day over H hours. So every day closes at
the base, though never at the visit inside a step loop. The summary rounds the longest day up, and
its hours and legs include the nights.

It's the same survey as the one at the top of this page, so the two can be compared. They have the
same stations and bodies, the same first day, and the same carried legs, each with the same duration
and tare. Each night takes a leg's number, so the legs after it are numbered one higher.

A plan is refused if one of its loops wouldn't fit in a day of its own. If it needs 24 hours or
more, the message says that no day is long enough.

    $ out/gravsim generate short --seed 7 --day-hours 2
    gravsim: the longest loop needs --day-hours 2.13 or more; allow that, or try a smaller --loop

**For a student.** The last column of readings.csv is the `day`, counted from 1. The meter rests at
the base from one day's end to the next 07:00. The evening's occupation and the morning's are
separate, so a night is a leg from BASE to BASE, and your legs.csv has to list it like any other.
Here day 1 closes with occupation 58, and day 2 opens with 59:

    leg,from,to,drift_ugal,tare_ugal
    57,R3C3,BASE,3,0
    58,BASE,BASE,115,0
    59,BASE,R3C4,5,0

- A night never has a tare, since nothing is carried. One in your answer is spurious.
- A resting meter drifts more slowly. Only a quarter of a night counts as time on the drift curve,
  so a night of 16 hours drifts as 4 working hours would. Don't carry a day's rate through it.
- The tide follows the real clock. Take it off the evening's first reading and the morning's first,
  and the change that's left is the night's drift.

## The files

An occupation is one visit to a station, and leg n goes from occupation n to occupation n + 1. On
every leg but a night, the meter is carried. Gravity is in microgals, and times are in UTC.

| File | Holds |
|-|-|
| readings.csv | Each reading, with its occupation, time, station and position, and any field day |
| truth/stations.csv | `station,gravity_ugal` |
| truth/legs.csv | `leg,from,to,drift_ugal,tare_ugal` |
| truth/parts.csv | Each reading's signal, tide, drift and tares so far, which add up to it |
| truth/bodies.csv | The buried spheres: centre, radius and density contrast |
| truth/options.txt | The options that make this survey again |

- The **signal** is GRS 80 normal gravity, a free-air gradient of 308.6 µGal/m, a Bouguer slab of
  2670 kg/m³ and five buried spheres. So readings are near 980,000,000 µGal, and a student can carry
  on to a Bouguer anomaly, with no terrain correction. The spheres may overlap. Their contrasts then
  add, even to a density that no rock has.
- The **tide** is Longman's (1959), with a gravimetric factor of 1.16. Subtract it from a reading.
- The **drift** is a steady 10 to 40 µGal a working hour, up or down, plus a slow wander.
- A **tare** is a lasting jump of 20 to 200 µGal, up or down, or of up to 2000 if it's placed.
  There's no other noise.

## Scoring an answer

A reducer writes a folder with its own stations.csv and legs.csv, in the truth's form, with every
station and every leg once. Rows and columns may be in any order, other columns are ignored, and
values may have fractions. A row whose scored cells are all empty or only spaces, as spreadsheets
leave, is skipped. An empty cell is never taken as 0. test/reduce.py has a small reducer.

In `score TRUTH ANSWER`, TRUTH comes first. `score` can't tell if the folders are swapped.

- An error is the answer less the truth. Stations are compared relative to `BASE`, so any datum
  will do.
- A leg's drift is the change from the first reading of one occupation to the first of the next.
- A tare is *found* if the answer on its leg is off by less than half of it, and otherwise
  *missed*. The answer is first rounded to 0.001 µGal, so for a tare of 100, anything from 50.001 to
  149.999 is found. Half a microgal or more on a leg with no tare is *spurious*.
- Don't mark by "found" alone, since guessing on every leg earns it. The guesses show in the errors
  and as spurious tares.

An answer may come from a student's archive, so `score` refuses these:
- An ANSWER that is itself a symbolic link, wherever it leads, unless TRUTH is spelled exactly the
  same. TRUTH may be a link, and so may folders higher up either path.
- A stations.csv or legs.csv, in either folder, that's not an ordinary file. That means a pipe, a
  device, a folder or a symbolic link, even one that stays inside the folder.
- An answer's file that's larger than both 100,000,000 bytes and 20 times the truth's file of the
  same name. It isn't read in. The truth has no such limit. A file within the limit can still take
  much memory: 100,000,000 commas take 2.7 GB, or 2.8 GB after the scored headings.

A copy of the truth, a hard link or a link higher up the path isn't noticed. So unpack each answer
apart from the truth.

A refusal is one line of at most 2,000 bytes, apart from the paths that you gave. It cuts a station's
name of more than 100 characters (Unicode code points, without the padding) to its first 100 and
`...`. Stations are still matched by their whole names, and the report prints them whole. It also
lines up its columns, so a hand-made truth with a very long name makes a large report. One name of
10,000 letters among 10,000 stations gives 100 MB. No answer can cause that.

The exit code is 0 whatever the score, 1 if a file can't be read, written or scored, and 2 for bad
options.

A default survey of a million stations (`--size 1000x1000 --spacing 10`) takes about 10 seconds and
0.9 GB of memory to generate, and fills 1.4 GB of disk. Scoring it takes about 10 seconds and 2 GB.
Circuits have about a third of the legs, and take about 4 seconds and under 1 GB for either. A survey
has to end before 2100, which is as far as the tide has been checked, and a longer one is refused. So
a million stations at the default spacing need a larger `--loop`, such as 50. The nights count too,
so there's room for about 27,000 field days.

## What's proved, and what's tested

Proved of every survey that's made, as it stands in memory:
- Every reading is exactly its station's signal plus its tide, its drift and the tares of the legs
  before it.
- A reading's tide is the tide model's for its station and time, rounded. Its drift comes from the
  survey's one drift curve, and depends only on its time and the nights before it.
- No tare falls within an occupation: with the tide and the drift taken off, its readings are equal.
- Every carried leg joins two different stations. A night joins the base to itself, and has no tare.
- Every place on the grid has a station, and the meter visits them all.
- The meter starts and ends at the base, and goes from one loop to another only through it. No trip
  from the base covers more than `--loop` stations.
- The base is occupied once at the start, once for each loop (twice in the step pattern), and once
  more after each night.
- Field days begin 24 hours apart. Each opens and closes at the base, and lasts at most
  `--day-hours`. All the visits to a loop's stations are on one day. Without `--day-hours` there's
  no night.
- Adding `--day-hours` changes no station, station's signal or buried body. The carried legs join
  the same stations in the same order, and keep their tares, except where either survey places one.
  The times, tides and drift can change.
- Every placed tare is there, on the carried leg just before its reading, and at exactly its size.
- Placing tares changes no station, body, time, tide or drift, no other leg's tare, and no reading
  before the first placed tare.

These proofs don't say that the tide model, the drift curve, or a station's name, signal, latitude
and longitude are right. Nor do they say which plans are accepted, or how large and how frequent
chance's tares are. They stop short of the files, so even the numbering of the readings in
readings.csv, which `--tare` goes by, is only tested.

Proved of scoring, once the files have been read and their values rounded to 0.001 µGal. Reading,
rounding and printing are only tested.
- An answer is refused exactly when its stations, its legs or their ends aren't the truth's.
- The reason for such a refusal is at most 900 bytes before it's escaped, however long the names.
- Each station and each leg has one row, in the truth's order, with its own name, true values and
  answered values. An error is the answer less the truth.
- All the errors are zero exactly when the answer's values are the truth's, with stations taken
  relative to `BASE`. So the truth scores zero against itself.
- The summary's largest errors are the largest in the rows, and its found and missed tares add up to
  the number of true ones.
- A tare is found, and counted as found, exactly when the answer on its leg is off by less than half
  of it. So an answer of 0, or of the wrong sign, never finds one.
- A leg whose tare is answered exactly is never marked missed or spurious.
- If an answer splits a tare into two shares that add up to it, at most one is close enough to find
  it. That doesn't rule out guessing: an answer with the whole tare on every leg finds it, and the
  wrong guesses show in the errors and as spurious tares.

Proved of the command: a run saves at most one folder, never asks for that to replace a folder, even
an empty one, and changes files in no other way. `generate` exits with 0 only if the save succeeded.
The saving itself is done by Stet's library, and is only tested here.

Proved of the way that `score` asks for files. That Stet's library does as it's asked is only tested.
- It opens a file only to read it, and only in a way that doesn't follow a link at the file's name,
  or take a pipe or a device.
- It reads an answer's file only after finding that its size is within the limit, and holds the read
  to that limit, in case the file grows.

Checked by the compiler: the generator can't reach a clock, a file or the system's randomness,
scoring can't call the generator, and `score` only reads files.

Checked on every run: no reading is more than 10 µGal from the one before it in its occupation, which
is half of the smallest tare. A jump in the tide model or the drift curve that broke this would stop
the program before it wrote anything.

Only tested:
- Writing and reading the files, and that the rules above hold in them. Each reading's tide and
  signal are checked against its printed place and time, on grids of up to 1000 km.
- That `score` takes its first folder as the truth, that other columns and empty rows never change a
  score, and that an empty row is never read as a station or a leg.
- That an answer's folder is refused if it's a link, however it's spelled, that a file of exactly
  the size limit is scored, and that each refusal is one line with its reason.
- Where a refusal cuts a name, and that its line is at most 2,000 bytes.
- That the time to read a file is in proportion to its size. test/stalling.py times some 350 files
  that have a very long heading or cell above many rows, or very many columns.
- That a seed gives byte-identical files. test/run.sh pins those of twelve plans, which cover the
  default, every pattern, the widest grid, the finest spacing, field days and placed tares.
- That each option reaches the survey, which plans are refused, the timetable, and the order of the
  visits within a loop.
- Against a plain model of the crew: that a loop only waits for tomorrow if it has to, that a carried
  leg keeps its duration and the first day its readings, that a quarter of a night counts for the
  drift, and the least `--day-hours` that a refusal gives.
- Against a plain model of the sheet: which readings can take a placed tare, and the reason that's
  given for one that can't.
- The physics, against published values and a second tide model, that the terrain has no cliffs, that
  the drift is slow, and the sizes and frequency of chance's tares.
- The RMS errors, the threshold for spurious tares, their count and the report's text,
  all against a plain model; and the summary that `generate` prints.
- That a survey's folder appears whole or not at all, and that whatever has its name is left
  untouched, even a folder that's made during the run.
