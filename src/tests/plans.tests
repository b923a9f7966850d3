// What `generate` writes and prints for a plan, and which plans it refuses.
import generator/plan { Pattern }
import server/scenarios { CommandResult, read_file, run_command }
import ../main { contents, refusal, run_cleanly, with_tool }
import ./made_surveys { expect_consistent_files, reading_rows, survey_files }

test "the files add up exactly, with tares only between stations" with scenarios {
  pattern = each(Pattern.all)
  shape = each("--size 2x1", "--size 1x4 --loop 1 --readings 1", "--size 4x3 --loop 5")
  chance = each("0", "0.4", "1")
  options = "--seed 5 --pattern {pattern.name} {shape} --tare-chance {chance}"
  with_tool(() => {
    run_cleanly("generate s {options}")
    expect_consistent_files("s")
    run_cleanly("generate days {options} --day-hours 1.9")
    expect_consistent_files("days")
  })
}

test "the same seed and options give the same files, and the truth records them" with scenarios {
  options = "--seed 18446744073709551615 --size 3x4 --spacing 2.5 --loop 4 --pattern ladder"
    + " --readings 2 --tare-chance 0.25"
    + each("", " --day-hours 0.75")
    + each("", " --tare 7:-35 --tare 3:900")
  with_tool(() => {
    run_cleanly("generate a {options}")
    run_cleanly("generate b {options}")
    run_cleanly("generate c {contents("a/truth/options.txt").trim()}")
    expect survey_files("a") == survey_files("b")
    expect survey_files("a") == survey_files("c")
  })
}

test "each option reaches the survey, and the defaults are the README's" with scenarios {
  given =
    "--seed 4 --size 3x2 --spacing 2.500 --loop 4 --pattern ladder --readings 5 --tare-chance 1"
  with_tool(() => {
    run_cleanly("generate given {given}")
    expect contents("given/truth/options.txt") == "{given}\n"
    readings = reading_rows("given")
    expect readings.size == 11 * 5
    expect readings.filter(row => row.reading % 5 == 1).map(row => row.station).join(" ")
      == "BASE R1C2 R1C3 R2C3 R2C2 R2C3 R1C3 R1C2 BASE R2C1 BASE"

    run_cleanly("generate plain --seed 4")
    expect contents("plain/truth/options.txt")
      == "--seed 4 --size 8x6 --spacing 100.000 --loop 6 --pattern step --readings 3"
        + " --tare-chance 0.05\n"
  })
}

test "with no pattern, generate prints and writes what the step pattern does" with scenarios {
  options = each("--seed 7", "--seed 8 --size 2x1", "--seed 9 --size 3x4 --loop 1 --tare-chance 1")
  with_tool(() => {
    plain = run_command("generate plain {options}")
    expect plain.exit_code == 0 and plain == run_command("generate named {options} --pattern step")
    expect survey_files("plain") == survey_files("named")
  })
}

// The deviations were checked against Python's statistics.pstdev of truth/parts.csv.
test "generate sums up the survey" with scenarios {
  step_summary = """
    450 readings at 48 stations, over 16.0 hours from 2025-09-22
    8 tares on 149 legs
    standard deviation in uGal: signal 2493, tide 42, drift 143, tares 137

    """
  circuit_summary = """
    168 readings at 48 stations, over 6.2 hours from 2025-09-22
    3 tares on 55 legs
    standard deviation in uGal: signal 2466, tide 33, drift 67, tares 95

    """
  with_tool(() => {
    expect run_command("generate s --seed 7") == CommandResult { stdout: step_summary }
    expect run_command("generate c --seed 7 --pattern circuit")
      == CommandResult { stdout: circuit_summary }
  })
}

test "a bad plan is refused, and nothing is written" with scenarios {
  (options, message) = each(
    (
      "--size 1x1",
      "--size must be COLUMNSxROWS, such as 8x6, with at least two stations (see --help)",
    ),
    ("--spacing 0", "--spacing: must be above 0 (see --help)"),
    ("--loop 0", "--loop: must be at least 1 (see --help)"),
    ("--readings 0", "--readings: must be at least 1 (see --help)"),
    ("--tare-chance 1.5", "--tare-chance: must be from 0 to 1 (see --help)"),
    ("--day-hours 0", "--day-hours: must be above 0 and below 24 (see --help)"),
    ("--day-hours -8", "--day-hours: must be above 0 and below 24 (see --help)"),
    ("--day-hours 24", "--day-hours: must be above 0 and below 24 (see --help)"),
    (
      "--day-hours 8.001",
      "--day-hours has to be a number with at most 2 decimal places (see --help)",
    ),
    ("--day-hours 8h", "--day-hours has to be a number with at most 2 decimal places (see --help)"),
    ("--spacing 900000", "the grid is over 1000 km along a side, which is too much for a flat map"),
    ("--readings 9000000", "the survey would run into the year 2100, where the tide model ends"),
  )
  with_tool(() => {
    expect run_command("generate s --seed 1 {options}") == refusal(2, message)
    expect read_file("s/readings.csv") is none
  })
}

test "a profile of exactly 1000 km is made, and a longer one is refused" with scenarios {
  options = "--seed 7 --size 3x1 --pattern circuit"
  summary = """
    12 readings at 3 stations, over 46.8 hours from 2025-09-22
    0 tares on 3 legs
    standard deviation in uGal: signal 23633, tide 7, drift 534, tares 0

    """
  with_tool(() => {
    expect run_command("generate s {options} --spacing 500000.001")
      == refusal(2, "the grid is over 1000 km along a side, which is too much for a flat map")
    expect run_command("generate s {options} --spacing 500000") == CommandResult { stdout: summary }
  })
}
