// The report that `score` prints, and the answers that aren't about the truth's survey.
import generator/dataset { LegRow, StationRow, rows_of }
import generator/plan { Pattern }
import server/scenarios { CommandResult, run_command }
import ../main { contents, refusal, run_cleanly, with_tool }
import ./solutions { four_legs, three_legs, three_stations, write_answer, write_solution }

test "the truth scored against itself has no error on any station or leg" with scenarios {
  pattern = each(Pattern.all)
  size = each("2x1", "4x3")
  with_tool(() => {
    run_cleanly("generate s --seed 9 --size {size} --pattern {pattern.name} --tare-chance 0.3")
    stations = rows_of<StationRow>(contents("s/truth/stations.csv"))
    legs = rows_of<LegRow>(contents("s/truth/legs.csv"))
    result = run_command("score s/truth s/truth")
    expect result.exit_code == 0 and result.stderr == ""

    [station_table, leg_table, summary] =
      result.stdout.split_text("\n\n").list() else panic("no tables")
    station_errors = station_table.lines()[1..].map(line => line.words().get(3))
    expect station_errors.size == stations.size and station_errors.all(error => error == "0.000")
    leg_errors = leg_table.lines()[1..].map(line => (line.words().get(5), line.words().get(8)))
    expect leg_errors.size == legs.size
    expect leg_errors.all(((drift, tare)) => drift == "0.000" and tare == "0.000")
    expect summary == """
      error in uGal    rms  largest
      stations       0.000    0.000
      drift          0.000    0.000
      tares          0.000    0.000
      tares: {legs.count(leg => leg.tare_ugal != 0)} found, 0 missed, 0 spurious

      """
  })
}

test "a tare that the answer leaves out shows on its leg" with scenarios {
  with_tool(() => {
    write_answer("--pattern circuit", file => {
      file.replace("31,R4C6,R4C5,5,179", "31,R4C6,R4C5,5,0").into_bytes()
    })

    output = run_command("score s/truth a").stdout
    expect output.contains(
      "31  R4C6  R4C5      5   5.000  0.000   179    0.000  -179.000  missed\n"
    )
    expect output.ends_with("tares: 2 found, 1 missed, 0 spurious\n")
  })
}

const exact_station_table = """
  station  gravity     answer  error
  BASE           0      0.000  0.000
  R1C2       -3000  -3000.000  0.000
  R1C3       -1500  -1500.000  0.000

  """

test "a tare that's off by half is missed, as is one split evenly over two legs" with scenarios {
  expected = """
    {exact_station_table}
    leg  from  to    drift  answer  error  tare   answer    error
      1  BASE  R1C2      2   2.000  0.000   -21  -10.500   10.500  missed
      2  R1C2  R1C3      3   3.000  0.000   100   50.000  -50.000  missed
      3  R1C3  R1C2      2   2.000  0.000     0   50.000   50.000  spurious
      4  R1C2  BASE      1   1.000  0.000   100  150.000   50.000  missed

    error in uGal     rms  largest
    stations        0.000    0.000
    drift           0.000    0.000
    tares          43.618   50.000
    tares: 0 found, 3 missed, 1 spurious

    """
  with_tool(() => {
    write_solution("truth", three_stations, four_legs(["-21", "100", "0", "100"]))
    write_solution("answer", three_stations, four_legs(["-10.5", "50", "50", "150"]))
    expect run_command("score truth answer") == CommandResult { stdout: expected }
  })
}

test "a tare is found if it's off by less than half after rounding" with scenarios {
  expected = """
    {exact_station_table}
    leg  from  to    drift  answer  error  tare    answer    error
      1  BASE  R1C2      2   2.000  0.000   100    50.001  -49.999  found
      2  R1C2  R1C3      3   3.000  0.000  -100  -149.999  -49.999  found
      3  R1C3  R1C2      2   2.000  0.000    21    10.501  -10.499  found
      4  R1C2  BASE      1   1.000  0.000   100    50.000  -50.000  missed

    error in uGal     rms  largest
    stations        0.000    0.000
    drift           0.000    0.000
    tares          43.618   50.000
    tares: 3 found, 1 missed, 0 spurious

    """
  with_tool(() => {
    write_solution("truth", three_stations, four_legs(["100", "-100", "21", "100"]))
    write_solution("answer", three_stations, four_legs(["50.001", "-149.999", "10.501", "50.0004"]))
    expect run_command("score truth answer") == CommandResult { stdout: expected }
  })
}

test "a night is scored like any other leg, and a tare on it is spurious" with scenarios {
  legs = """
    leg,from,to,drift_ugal,tare_ugal
    1,BASE,R1C2,2,0
    2,R1C2,BASE,3,-60
    3,BASE,BASE,148,0
    4,BASE,R1C3,2,0
    5,R1C3,BASE,3,0

    """
  expected = """
    station  gravity     answer   error
    BASE           0      0.000   0.000
    R1C2       -3000  -3001.000  -1.000
    R1C3       -1500  -1500.000   0.000

    leg  from  to    drift   answer    error  tare    answer     error
      1  BASE  R1C2      2    2.000    0.000     0     0.000     0.000
      2  R1C2  BASE      3    3.000    0.000   -60   -58.000     2.000  found
      3  BASE  BASE    148  592.000  444.000     0  -444.000  -444.000  spurious
      4  BASE  R1C3      2    2.000    0.000     0     0.000     0.000
      5  R1C3  BASE      3    3.000    0.000     0     0.000     0.000

    error in uGal      rms  largest
    stations         0.707    1.000
    drift          198.563  444.000
    tares          198.565  444.000
    tares: 1 found, 0 missed, 1 spurious

    """
  with_tool(() => {
    write_solution("truth", three_stations, legs)
    write_solution(
      "answer",
      "station,gravity_ugal\nBASE,0\nR1C2,-3001\nR1C3,-1500\n",
      legs.replace("-60", "-58").replace("148,0", "592,-444"),
    )
    expect run_command("score truth answer") == CommandResult { stdout: expected }

    write_solution("sleepless", three_stations, legs.replace("3,BASE,BASE,148,0\n", ""))
    expect run_command("score truth sleepless") == refusal(1, "the answer leaves out leg 3")
  })
}

test "an answer that can't be scored is refused" with scenarios {
  (from, to, message) = each(
    ("31,R4C6,R4C5,5,179\n", "", "the answer leaves out leg 31"),
    ("R4C5,5,179", "R4C5,5,big", "a/legs.csv: tare_ugal: must be a number, on line 32"),
    ("BASE,980", "HOME,980", "a/stations.csv: BASE and another station are needed"),
  )
  with_tool(() => {
    write_answer("--pattern circuit", file => file.replace(from, to).into_bytes())
    expect run_command("score s/truth a") == refusal(1, message)
    expect run_command("score s a") == refusal(1, `"s/stations.csv": no such file or folder`)
  })
}

fn as_windows_saves(file: Str) -> Text { "\u{feff}{file.replace("\n", "\r\n")}" }

test "a leg that's given backwards is refused, in files as Windows saves them" with scenarios {
  backwards = three_legs.replace("2,R1C2,R1C3", "2,R1C3,R1C2")
  with_tool(() => {
    write_solution("truth", three_stations, three_legs)
    write_solution("answer", as_windows_saves(three_stations), as_windows_saves(backwards))
    expect run_command("score truth answer")
      == refusal(1, "the answer's leg 2 should go from R1C2 to R1C3")
  })
}
