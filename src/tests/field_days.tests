// Surveys that are made with --day-hours.
import generator/dataset
import server/scenarios { CommandResult, read_file, run_command }
import ../main { contents, refusal, run_cleanly, with_tool }
import ./made_surveys { expect_consistent_files, survey_files }

const loop_a_day = "--spacing 0.001 --loop 1 --pattern circuit --readings 1 --day-hours 0.12"

test "generate sums up the field days" with scenarios {
  small = "--seed 18 --size 4x3 --loop 4 --pattern circuit"
  (options, summary) = each(
    (
      "--seed 7 --day-hours 8",
      """
        456 readings at 48 stations, over 51.9 hours from 2025-09-22
        3 field days, the longest 6.21 hours
        8 tares on 151 legs
        standard deviation in uGal: signal 2483, tide 34, drift 246, tares 136

        """,
    ),
    (
      "{small} --day-hours 1.6",
      """
        45 readings at 12 stations, over 1.6 hours from 2025-04-29
        1 field day, the longest 1.60 hours
        1 tare on 14 legs
        standard deviation in uGal: signal 633, tide 22, drift 15, tares 40

        """,
    ),
    (
      "{small} --day-hours 1.59",
      """
        48 readings at 12 stations, over 24.5 hours from 2025-04-29
        2 field days, the longest 1.14 hours
        1 tare on 15 legs
        standard deviation in uGal: signal 619, tide 19, drift 85, tares 41

        """,
    ),
    (
      "--seed 7 --day-hours 2.13 --tare-chance 1",
      """
        471 readings at 48 stations, over 169.8 hours from 2025-09-22
        8 field days, the longest 2.13 hours
        149 tares on 156 legs
        standard deviation in uGal: signal 2458, tide 32, drift 531, tares 498

        """,
    ),
  )
  with_tool(() => {
    expect run_command("generate a {options}") == CommandResult { stdout: summary }
    expect run_command("generate b {options}") == CommandResult { stdout: summary }
    expect survey_files("a") == survey_files("b")
    expect_consistent_files("a")
  })
}

test "thousands of field days take a comma" with scenarios {
  with_tool(() => {
    summary = run_command("generate s --seed 7 --size 1201x1 {loop_a_day}").stdout
    expect summary.lines()[1] == "1,200 field days, the longest 0.12 hours"
  })
}

test "a single field day only adds the day's column and the option" with scenarios {
  with_tool(() => {
    run_cleanly("generate plain --seed 7")
    run_cleanly("generate day --seed 7 --day-hours 23.99")
    for file in dataset.File.all {
      plain = contents("plain/{file.path}")
      expect contents("day/{file.path}") == match file {
        :readings => plain.replace("\n", ",1\n").replace("ugal,1\n", "ugal,day\n")
        :options => plain.replace("\n", " --day-hours 23.99\n")
        :stations | :legs | :parts | :bodies => plain
      }
    }
  })
}

test "a plan that can't be done in days is refused, and nothing is written" with scenarios {
  (options, message) = each(
    (
      "--day-hours 2.12",
      "the longest loop needs --day-hours 2.13 or more; allow that, or try a smaller --loop",
    ),
    (
      "--size 2x1 --spacing 0.001 --pattern circuit --readings 500 --day-hours 23.99",
      "no day is long enough for the longest loop, which needs 25.06 hours; try a smaller --loop",
    ),
    (
      "--size 200x200 {loop_a_day}",
      "the survey would run into the year 2100, where the tide model ends",
    ),
  )
  with_tool(() => {
    expect run_command("generate s --seed 7 {options}") == refusal(2, message)
    expect read_file("s/readings.csv") is none
  })
}
