# gravsim

gravsim makes gravity surveys whose true answer is known, and scores how well an answer recovers it.
It's for teachers of field geophysics and authors of gravity reduction software.

It builds rolling terrain with buried bodies, and walks a virtual meter round a grid of stations, in
loops from a base. Each reading is its station's gravity in microgals (µGal), plus the earth tide,
the meter's slow drift, and any tares so far. A tare is a sudden jump that the meter takes on a leg,
as it's carried from one station to the next. A student or a program, the *reducer*, gets only the
readings, and has to work out each station's gravity and each leg's drift and tare.

## Making a survey and scoring an answer

Build the program with `stet release -o out/gravsim`. Then make a small survey:

    $ out/gravsim generate survey --seed 7 --size 3x1 --pattern circuit --tare 7:80
    12 readings at 3 stations, over 0.3 hours from 2025-09-22
    1 tare on 3 legs
    standard deviation in uGal: signal 1526, tide 3, drift 3, tares 40

Hand out survey/readings.csv, and keep survey/truth and the seed to yourself. An answer is a folder
with a stations.csv and a legs.csv, in the same form as the truth's. This one has the stations
nearly right, but takes most of the tare for drift:

    $ mkdir answer
    $ cat > answer/stations.csv <<END
    station,gravity_ugal
    BASE,0
    R1C2,-3153
    R1C3,-2944
    END
    $ cat > answer/legs.csv <<END
    leg,from,to,drift_ugal,tare_ugal
    1,BASE,R1C2,2,0
    2,R1C2,R1C3,52,30
    3,R1C3,BASE,3,0
    END
    $ out/gravsim score survey/truth answer
    station  gravity     answer   error
    BASE           0      0.000   0.000
    R1C2       -3155  -3153.000   2.000
    R1C3       -2941  -2944.000  -3.000

    leg  from  to    drift  answer   error  tare  answer    error
      1  BASE  R1C2      2   2.000   0.000     0   0.000    0.000
      2  R1C2  R1C3      3  52.000  49.000    80  30.000  -50.000  missed
      3  R1C3  BASE      2   3.000   1.000     0   0.000    0.000

    error in uGal     rms  largest
    stations        2.550    3.000
    drift          28.296   49.000
    tares          28.868   50.000
    tares: 0 found, 1 missed, 0 spurious

The report gives the truth, the answer and the error for each station and each leg, and then sums
them up. Stations are relative to the base.

## Planning a survey

Only the seed is required. The default survey has 48 stations:

    $ out/gravsim generate full --seed 7
    450 readings at 48 stations, over 16.0 hours from 2025-09-22
    8 tares on 149 legs
    standard deviation in uGal: signal 2493, tide 42, drift 143, tares 137

For an exam, draw a seed of at least 18 digits at random (the largest is 18446744073709551615). Use
a fresh one once any truth has been handed out, since a seed repeats its tares on other grids.

`generate` only makes a new folder. It refuses any name that exists, even an empty folder or `.`,
and leaves it untouched. To guard the truth with a folder's group or access list, make the survey
inside that folder, as in `generate exam/survey`.

| Option | Default | Meaning |
|-|-|-|
| `--seed` | required | Chooses the terrain, the date, the drift and the tares |
| `--size` | 8x6 | Columns and rows of stations. `40x1` is a profile |
| `--spacing` | 100 | Metres between neighbouring stations |
| `--loop` | 6 | New stations in each loop from the base |
| `--pattern` | step | The order of the visits in a loop (below) |
| `--readings` | 3 | Readings at each occupation, a minute apart |
| `--tare-chance` | 0.05 | Chance of a tare on each leg, other than a night |
| `--day-hours` | none | The longest working day (below). Without it, the crew never stops |
| `--tare` | none | `READING:SIZE` places a tare just before a reading (below). It can be repeated |

| Pattern | Visits, from base A | What the readings can tell of a lone tare |
|-|-|-|
| circuit | A B C D A | Its loop |
| ladder | A B C D C B A | Its pair of stations, but not whether it came going out or back |
| step | A B A B C B C D C D A | Its leg |

The score asks for each tare's leg. So in a circuit or a ladder that's partly a guess, even for a
perfect reducer.

The map is flat, and a grid may be up to 1000 km along a side. At the far corner of the widest, the
error is 2%: neighbours in a column that are 100 km apart by their metres are 102 km apart by their
degrees. The grid is also skewed there, so a diagonal is out by about 10%. The buried bodies go by
the metres.

## A lesson with one tare

`--tare READING:SIZE` makes the meter jump by SIZE µGal just before a reading, so that it and all
the later ones carry the jump. READING is a number from the first column of readings.csv. SIZE is a
whole number from 20 to 2000, or from -20 to -2000. With `--tare-chance 0` there are no other tares:

    $ out/gravsim generate lesson --seed 7 --size 3x1 --tare-chance 0 --tare 10:80
    24 readings at 3 stations, over 0.7 hours from 2025-09-22
    1 tare on 7 legs
    standard deviation in uGal: signal 1488, tide 5, drift 5, tares 39
    $ cut -d, -f1,4,10 lesson/readings.csv
    reading,station,gravity_ugal
    1,BASE,980480135
    ...
    6,R1C2,980476981
    7,BASE,980480136
    8,BASE,980480136
    9,BASE,980480136
    10,R1C2,980477061
    ...
    24,BASE,980480215

The class can see that the base reads the same on its second visit, but R1C2 reads 80 µGal more. So
the meter jumped on leg 3, from BASE to R1C2, and the loop closes 80 µGal high. Nothing else in
readings.csv gives the tare away. It's in the truth and the summary, and is scored, like any other.

Give the option once for each tare, in any order. A placed tare replaces any that chance put on the
same leg, and chance's other tares stay.

A tare only happens while the meter is carried. So READING has to be the first of its occupation,
which at three readings each means 4, 7, 10 and so on, and it can't open the survey or a field day.
Any other reading is refused with exit code 2 and nothing is written, as is one that's past the last
or named twice.

    $ out/gravsim generate late --seed 7 --size 3x1 --tare 28:80
    gravsim: can't place a tare before reading 28: the survey ends at reading 24

READING counts in the survey that's being made, and each morning adds an occupation. So the same
number may mean another spot with `--day-hours`. To choose one, first make the survey without
`--tare` and look at its sheet, whose rows will stay where they are.

## Field days and nights

`--day-hours H` has the crew work in days of at most H hours. H is above 0 and below 24, with at
most two decimals.

    $ out/gravsim generate days --seed 7 --day-hours 8
    456 readings at 48 stations, over 51.9 hours from 2025-09-22
    3 field days, the longest 6.21 hours
    8 tares on 151 legs
    standard deviation in uGal: signal 2483, tide 34, drift 246, tares 136

**For a teacher.** Each day opens at 07:00 UTC with its own occupation of the base, and lasts to the
end of its last reading, which takes a minute. The crew does the usual loops, whole and in order,
and leaves the next one for tomorrow if it would take the day over H hours. So every day closes at
the base, though never at the visit inside a step loop. The summary rounds the longest day up, and
its hours and legs include the nights.

It's the same survey as the default one above, so the two can be compared. They have the same
stations and bodies, the same first day, and the same carried legs, each with the same duration and
tare. Each night takes a leg's number, so the legs after it are numbered one higher.

A plan is refused if one of its loops wouldn't fit in a day of its own. If it needs 24 hours or
more, the message says that no day is long enough.

    $ out/gravsim generate short --seed 7 --day-hours 2
    gravsim: the longest loop needs --day-hours 2.13 or more; allow that, or try a smaller --loop

**For a student.** The last column of readings.csv is the `day`, counted from 1. The meter rests at
the base from one day's end to the next 07:00. The evening's occupation and the morning's are
separate, so a night is a leg from BASE to BASE, and your legs.csv has to list it like any other.
Here day 1 closes with occupation 58, and day 2 opens with 59:

    leg,from,to,drift_ugal,tare_ugal
    57,R3C3,BASE,3,0
    58,BASE,BASE,115,0
    59,BASE,R3C4,5,0

- A night never has a tare, since nothing is carried. One in your answer is spurious.
- A resting meter drifts more slowly. Only a quarter of a night counts as time on the drift curve,
  so a night of 16 hours drifts as 4 working hours would. Don't carry a day's rate through it.
- The tide follows the real clock. Take it off the evening's first reading and the morning's first,
  and the change that's left is the night's drift.

## The files

An occupation is one visit to a station, and leg n goes from occupation n to occupation n + 1. On
every leg but a night, the meter is carried. Gravity is in microgals, and times are in UTC.

| File | Holds |
|-|-|
| readings.csv | Each reading, with its occupation, time, station and position, and any field day |
| truth/stations.csv | `station,gravity_ugal` |
| truth/legs.csv | `leg,from,to,drift_ugal,tare_ugal` |
| truth/parts.csv | Each reading's signal, tide, drift and tares so far, which add up to it |
| truth/bodies.csv | The buried spheres: centre, radius and density contrast |
| truth/options.txt | The options that make this survey again |

- The **signal** is GRS 80 normal gravity, a free-air gradient of 308.6 µGal/m, a Bouguer slab of
  2670 kg/m³ and five buried spheres. So readings are near 980,000,000 µGal, and a student can carry
  on to a Bouguer anomaly, with no terrain correction. The spheres may overlap. Their contrasts then
  add, even to a density that no rock has.
- The **tide** is Longman's (1959), with a gravimetric factor of 1.16. Subtract it from a reading.
- The **drift** is a steady 10 to 40 µGal a working hour, up or down, plus a slow wander.
- A **tare** is a lasting jump of 20 to 200 µGal, up or down, or of up to 2000 if it's placed.
  There's no other noise.

## Scoring an answer

A reducer writes a folder with its own stations.csv and legs.csv, in the truth's form, with every
station and every leg once. Rows and columns may be in any order, other columns are ignored, and
values may have fractions. A row whose scored cells are all empty or only spaces, as spreadsheets
leave, is skipped. An empty cell is never taken as 0.

In `score TRUTH ANSWER`, TRUTH comes first. `score` can't tell if the folders are swapped.

- An error is the answer less the truth. Stations are compared relative to `BASE`, so any datum
  will do.
- A leg's drift is the change from the first reading of one occupation to the first of the next.
- A tare is *found* if the answer on its leg is off by less than half of it, and otherwise
  *missed*. The answer is first rounded to 0.001 µGal, so for a tare of 100, anything from 50.001 to
  149.999 is found. Half a microgal or more on a leg with no tare is *spurious*.
- Don't mark by "found" alone, since guessing on every leg earns it. The guesses show in the errors
  and as spurious tares.

An answer may come from a student's archive, so `score` refuses these:
- An ANSWER that is itself a symbolic link, wherever it leads, unless TRUTH is spelled exactly the
  same. TRUTH may be a link, and so may folders higher up either path.
- A stations.csv or legs.csv, in either folder, that's not an ordinary file. That means a pipe, a
  device, a folder or a symbolic link, even one that stays inside the folder.
- An answer's file that's larger than both 100,000,000 bytes and 20 times the truth's file of the
  same name. It isn't read in. The truth has no such limit. A file within the limit can still take
  much memory: 100,000,000 commas take 2.7 GB, or 2.8 GB after the scored headings.

A copy of the truth, a hard link or a link higher up the path isn't noticed. So unpack each answer
apart from the truth.

A refusal is one line of at most 2,000 bytes, apart from the paths that you gave. It cuts a
station's name of more than 100 characters (Unicode code points, without the padding) to its first
100 and `...`. Stations are still matched by their whole names, and the report prints them whole. It
also lines up its columns, so a hand-made truth with a very long name makes a large report. One name
of 10,000 letters among 10,000 stations gives 100 MB. No answer can cause that.

Both commands exit with 0 when they succeed, whatever the score. They exit with 1 if a file can't be
read, written or scored, and with 2 for bad options.

## Large surveys

A default survey of a million stations (`--size 1000x1000 --spacing 10`) takes about 10 seconds and
0.9 GB of memory to generate, and fills 1.4 GB of disk. Scoring it takes about 10 seconds and 2 GB.
Circuits have about a third of the legs, and take about 4 seconds and under 1 GB for either. A
survey has to end before 2100, which is as far as the tide has been checked, and a longer one is
refused. So a million stations at the default spacing need a larger `--loop`, such as 50. The nights
count too, so there's room for about 27,000 field days.

## What's proved, and what's tested

These are the main promises, and each is proved. The proofs cover a survey as it stands in memory,
and an answer once it has been read and rounded to 0.001 µGal.

1. **The readings add up.** Each is exactly its station's signal, the model's tide for its place and
   time, the survey's one drift curve, and the tares of the legs before it.
2. **A tare only falls on a carried leg** between two different stations, and never within an
   occupation or a night. Each tare that you place is there, at exactly its size.
3. **The meter keeps to the plan.** It starts and ends at the base, returns there after each loop,
   and misses no station. A field day holds whole loops, and lasts at most `--day-hours`.
4. **Surveys can be compared.** Field days change no station, body or carried leg's chance tare.
   Placing a tare changes no station, body, time, tide or drift, no other tare and no earlier
   reading.
5. **Only a right answer scores zero,** as the truth does against itself. An answer is refused as a
   mismatch exactly when its stations, legs or their ends aren't the truth's. Each error is the
   answer less the truth, and the summary's largest errors are the largest there are.
6. **A tare is found exactly when the answer is off by less than half of it.** Every true tare
   counts as found or missed, and an exact answer is never marked missed or spurious.
7. **Your files are safe.** A run saves at most one folder, and never asks to replace one. `score`
   only reads, asks for each file in a way that follows no link and takes no pipe or device, and
   keeps to the size limit. That Stet's library does as it's asked is only tested.

The compiler also checks that the generator can't reach a clock, a file or the system's randomness,
and that scoring can't call it. Every run checks that the meter never moves by over 10 µGal between
the readings of an occupation. `stet prove --list-claims` lists all the claims, with the lesser
ones.

The rest is only tested:

- **The files and the report.** Tests cover writing, reading, rounding and printing, the numbering
  of the readings, that other columns and empty rows change no score, and that a seed gives the same
  bytes. They also cover the RMS errors and the threshold for spurious tares.
- **The physics.** No proof says that the models are right. The tide and the signal are compared
  with published values and a second model. Tests also cover the stations' names and degrees, the
  terrain, the drift, the timetable, and the sizes and frequency of chance's tares.
- **The options.** Tests check that each one reaches the survey, which plans are refused and why,
  the order of the visits in a loop, and that a loop only waits for tomorrow if it has to.
- **Hostile answers and failures.** Tests check that an answer's folder can't be a link, that a
  refusal is one short line, that time is in proportion to size, and that a survey's folder appears
  whole or not at all.

## Working on it

`stet prove` proves the claims, and `stet test --scripts` runs the tests. NOTES.md has the rules
that must always hold, and the finer points that this page leaves out.

src/generator makes a survey, starting from `Survey.new`, and src/scoring compares two solutions.
src/main.stet is the command, and src/folders.stet reads a truth and an answer safely. The tests of
the whole command are in src/tests, with a file for each subject.

The scripts in test/ run the built program, whose path they need in `PROGRAM`. One of them,
test/reduce.py, shows that the readings hold enough to recover the truth. It makes its own surveys,
reduces three of them and has those scored, and checks the tide and the signal against its own
formulas. It's a test, and can't be pointed at a survey of yours.
