// Surveys that are made with --tare.
import generator/dataset { ReadingRow }
import server/scenarios { CommandResult, read_file, run_command }
import ../main { contents, refusal, run_cleanly, with_tool }
import ./made_surveys { expect_consistent_files, reading_rows, survey_files }

test "a placed tare is counted and scored like any other" with scenarios {
  options = "--seed 7 --size 3x1 --tare-chance 0 --tare 10:80"
  summary = """
    24 readings at 3 stations, over 0.7 hours from 2025-09-22
    1 tare on 7 legs
    standard deviation in uGal: signal 1488, tide 5, drift 5, tares 39

    """
  scored = """
    station  gravity     answer  error
    BASE           0      0.000  0.000
    R1C2       -3155  -3155.000  0.000
    R1C3       -2941  -2941.000  0.000

    leg  from  to    drift  answer  error  tare  answer  error
      1  BASE  R1C2      2   2.000  0.000     0   0.000  0.000
      2  R1C2  BASE      3   3.000  0.000     0   0.000  0.000
      3  BASE  R1C2      2   2.000  0.000    80  80.000  0.000  found
      4  R1C2  R1C3      2   2.000  0.000     0   0.000  0.000
      5  R1C3  R1C2      2   2.000  0.000     0   0.000  0.000
      6  R1C2  R1C3      3   3.000  0.000     0   0.000  0.000
      7  R1C3  BASE      2   2.000  0.000     0   0.000  0.000

    error in uGal    rms  largest
    stations       0.000    0.000
    drift          0.000    0.000
    tares          0.000    0.000
    tares: 1 found, 0 missed, 0 spurious

    """
  with_tool(() => {
    expect run_command("generate s {options}") == CommandResult { stdout: summary }
    expect run_command("score s/truth s/truth") == CommandResult { stdout: scored }
    expect_consistent_files("s")
  })
}

test "in a ladder, a tare can be placed on the way back" with scenarios {
  options = "--seed 7 --size 4x1 --pattern ladder --tare-chance 0 --tare 13:-60"
  summary = """
    21 readings at 4 stations, over 0.6 hours from 2025-09-22
    1 tare on 6 legs
    standard deviation in uGal: signal 1403, tide 5, drift 5, tares 30

    """
  scored = """
    station  gravity     answer  error
    BASE           0      0.000  0.000
    R1C2       -3054  -3054.000  0.000
    R1C3       -2521  -2521.000  0.000
    R1C4          52     52.000  0.000

    leg  from  to    drift  answer  error  tare   answer  error
      1  BASE  R1C2      2   2.000  0.000     0    0.000  0.000
      2  R1C2  R1C3      3   3.000  0.000     0    0.000  0.000
      3  R1C3  R1C4      2   2.000  0.000     0    0.000  0.000
      4  R1C4  R1C3      2   2.000  0.000   -60  -60.000  0.000  found
      5  R1C3  R1C2      2   2.000  0.000     0    0.000  0.000
      6  R1C2  BASE      3   3.000  0.000     0    0.000  0.000

    error in uGal    rms  largest
    stations       0.000    0.000
    drift          0.000    0.000
    tares          0.000    0.000
    tares: 1 found, 0 missed, 0 spurious

    """
  with_tool(() => {
    expect run_command("generate s {options}") == CommandResult { stdout: summary }
    expect run_command("score s/truth s/truth") == CommandResult { stdout: scored }
    expect_consistent_files("s")
  })
}

test "placed tares replace chance's on their own legs, and leave the others" with scenarios {
  options = "--seed 3 --size 2x2 --pattern circuit --readings 1"
    + " --tare-chance 1 --tare 5:-2000 --tare 2:20"
  summary = """
    5 readings at 4 stations, over 0.3 hours from 2025-08-22
    4 tares on 4 legs
    standard deviation in uGal: signal 574, tide 4, drift 4, tares 768

    """
  scored = """
    station  gravity     answer  error
    BASE           0      0.000  0.000
    R1C2         625    625.000  0.000
    R2C2         -76    -76.000  0.000
    R2C1       -1149  -1149.000  0.000

    leg  from  to    drift  answer  error   tare     answer  error
      1  BASE  R1C2      2   2.000  0.000     20     20.000  0.000  found
      2  R1C2  R2C2      3   3.000  0.000     48     48.000  0.000  found
      3  R2C2  R2C1      2   2.000  0.000     72     72.000  0.000  found
      4  R2C1  BASE      3   3.000  0.000  -2000  -2000.000  0.000  found

    error in uGal    rms  largest
    stations       0.000    0.000
    drift          0.000    0.000
    tares          0.000    0.000
    tares: 4 found, 0 missed, 0 spurious

    """
  with_tool(() => {
    expect run_command("generate s {options}") == CommandResult { stdout: summary }
    expect run_command("score s/truth s/truth") == CommandResult { stdout: scored }
    expect_consistent_files("s")
  })
}

test "in field days, a tare goes by the reading's number in that survey's sheet" with scenarios {
  summary = """
    456 readings at 48 stations, over 51.9 hours from 2025-09-22
    3 field days, the longest 6.21 hours
    9 tares on 151 legs
    standard deviation in uGal: signal 2483, tide 34, drift 246, tares 178

    """
  with_tool(() => {
    run_cleanly("generate plain --seed 7 --day-hours 8")
    expect run_command("generate s --seed 7 --day-hours 8 --tare 208:-500")
      == CommandResult { stdout: summary }
    expect_consistent_files("s")

    // The sheet differs only in the values from that reading on.
    expect reading_rows("s") == reading_rows("plain").map(row => {
      ReadingRow {
        ..row,
        gravity_ugal: row.gravity_ugal + if row.reading >= 208 { -500 } else { 0 },
      }
    })

    expect contents("s/readings.csv").lines()[..208]
      == contents("plain/readings.csv").lines()[..208]
  })
}

test "the order of the placed tares changes no file" with scenarios {
  with_tool(() => {
    run_cleanly("generate a --seed 7 --tare 100:-20 --tare 4:+2000 --tare 22:80")
    run_cleanly("generate b --tare 22:80 --tare 100:-20 --seed 7 --tare 4:2000")
    expect survey_files("a") == survey_files("b")
    expect contents("a/truth/options.txt")
      .ends_with("0.05 --tare 4:2000 --tare 22:80 --tare 100:-20\n")
  })
}

test "a tare that can't be placed is refused, and nothing is written" with scenarios {
  (options, reason) = each(
    ("--size 3x1 --tare 28:80", "28: the survey ends at reading 24"),
    (
      "--tare 10:80 --tare 9223372036854775807:80",
      "9223372036854775807: the survey ends at reading 450",
    ),
    ("--size 3x1 --tare 13:80 --tare 13:-50", "13: that reading is named twice"),
    ("--tare 1:80", "1: it opens the survey, so the meter hasn't been carried yet"),
    ("--tare 11:80", "11: it isn't the first of its occupation, so the meter isn't being carried"),
    (
      "--size 3x1 --tare 11:80",
      "11: it isn't the first of its occupation, so the meter isn't being carried",
    ),
    ("--day-hours 8 --tare 175:80", "175: it follows a night, when the meter isn't carried"),
  )
  with_tool(() => {
    expect run_command("generate s --seed 7 {options}")
      == refusal(2, "can't place a tare before reading {reason}")
    expect read_file("s/readings.csv") is none
  })
}

test "a tare of another form or size is a bad option" with scenarios {
  tare = each("10:-19", "10:2001", "10:80.5", "10", "0:80", "-4:80")
  message = "--tare must be READING:SIZE, such as 10:80, with a reading from 1 and a whole size"
    + " from 20 to 2000 or -20 to -2000 (see --help)"
  with_tool(() => {
    expect run_command("generate s --seed 7 --size 3x1 --tare {tare}") == refusal(2, message)
    expect read_file("s/readings.csv") is none
  })
}
