import ./samples { solution_of }

fn verdict_on(truth: Microgals, answer: Microgals) -> Verdict? {
  verdict(Comparison { truth, answer })
}

expect verdict_on(40, each(20.001, 40, 59.999)) == :found
expect verdict_on(-40, each(-20.001, -59.999)) == :found
expect verdict_on(40, each(0, 19.999, 20, 60, 60.001, -40)) == :missed
expect verdict_on(-40, each(-20, -60)) == :missed
expect verdict_on(100, each(50.001, 149.999)) == :found
expect verdict_on(100, each(50, 150)) == :missed
expect verdict_on(0.001, 0.001) == :found
expect verdict_on(0, each(0.5, -0.5, 40)) == :spurious
expect verdict_on(0, each(0, 0.499, -0.499)) is none

// The errors are 3 and -4 at the stations, 0, -1.5 and 0 in drift, and 40, -40 and 10 in tares.
fn flawed_score() -> Score {
  answer = solution_of("BASE,0\nA,203\nB,-304\n", "1,BASE,A,2,40\n2,A,B,1.5,0\n3,B,BASE,4,-90\n")
  score.compare(solution_of(), answer)
}

test "the report has every station, every leg and a summary" {
  expect as_text(flawed_score()) == """
    station  gravity    answer   error
    BASE           0     0.000   0.000
    A            200   203.000   3.000
    B           -300  -304.000  -4.000

    leg  from  to    drift  answer   error  tare   answer    error
      1  BASE  A         2   2.000   0.000     0   40.000   40.000  spurious
      2  A     B         3   1.500  -1.500    40    0.000  -40.000  missed
      3  B     BASE      4   4.000   0.000  -100  -90.000   10.000  found

    error in uGal     rms  largest
    stations        3.536    4.000
    drift           0.866    1.500
    tares          33.166   40.000
    tares: 1 found, 1 missed, 1 spurious

    """
}

test "the largest errors can be summed up" {
  truth = solution_of("BASE,1e12\nA,-1e12\n", "1,BASE,A,1e12,1e12\n")
  answer = solution_of("BASE,-1e12\nA,1e12\n", "1,BASE,A,-1e12,-1e12\n")
  summary = Summary.of(score.compare(truth, answer))
  expect summary.station_error == Errors { rms: 4_000_000_000_000, largest: 4_000_000_000_000 }
  expect summary.tares_missed == 1
}

// The rest is a plain model of the report, in whole nanogals, from the files' text to the words
// that are printed.
type Nanogals = Int where -1_000_000_000_000_000 <= it <= 1_000_000_000_000_000

data Pair { truth: Nanogals, answer: Nanogals }
data DrawnLeg { drift: Pair, tare: Pair }

fn decimal(nanogals: Int) -> Text {
  sign = if nanogals < 0 { "-" } else { "" }
  "{sign}{nanogals.abs() / 1000}.{(nanogals.abs() % 1000).zero_pad(3)}"
}

fn model_cells(truth: Int, answer: Int) -> Text {
  "{decimal(truth).without_trailing_zeros()} {decimal(answer)} {decimal(answer - truth)}"
}

fn model_verdict(tare: Pair) -> Str {
  if tare.truth == 0 {
    return if -500 < tare.answer < 500 { "" } else { " spurious" }
  }

  low = min(tare.truth, 3 * tare.truth)
  high = max(tare.truth, 3 * tare.truth)
  if low < 2 * tare.answer < high { " found" } else { " missed" }
}

fn expect_error_line(line: Str, label: Str, errors: [Int]) {
  [first, rms, largest] = line.words().list() else panic("a line of errors has three words")
  expect first == label and largest == decimal(errors.map(error => error.abs()).max() else 0)

  // Half a nanogal is the rounding, and the rest is for the floats.
  exact = (errors.sum(error => F64(error).powi(2)) / F64(errors.size)).sqrt()
  printed = 1000.0 * (rms.to_float() else panic("{rms} isn't a number"))
  expect printed.is_near(exact, 0.501 + 1e-14 * exact)
}

// The answer's rows are written in the opposite order to the truth's.
fn expect_model_report(at_base: Pair, stations: [Pair], legs: [DrawnLeg]) {
  var true_rows = "BASE,{decimal(at_base.truth)}\n", rows = "BASE,{decimal(at_base.answer)}\n"
  var expected = "station gravity answer error\nBASE 0 0.000 0.000\n", errors = List<Int>()
  for index, station in stations {
    true_rows += "S{index},{decimal(station.truth)}\n"
    rows = "S{index},{decimal(station.answer)}\n{rows}"
    (truth, answer) = (station.truth - at_base.truth, station.answer - at_base.answer)
    expected += "S{index} {model_cells(truth, answer)}\n"
    errors.push(answer - truth)
  }

  var true_leg_rows = "", leg_rows = ""
  expected += "\nleg from to drift answer error tare answer error\n"
  for index, leg in legs {
    (drift, tare) = (leg.drift, leg.tare)
    name = "{index + 1},S{index},S{index + 1}"
    true_leg_rows += "{name},{decimal(drift.truth)},{decimal(tare.truth)}\n"
    leg_rows = "{name},{decimal(drift.answer)},{decimal(tare.answer)}\n{leg_rows}"
    expected += "{name.replace(",", " ")} {model_cells(drift.truth, drift.answer)}"
    expected += " {model_cells(tare.truth, tare.answer)}{model_verdict(tare)}\n"
  }

  scored = score.compare(solution_of(true_rows, true_leg_rows), solution_of(rows, leg_rows))
  lines = as_text(scored).lines().map(line => line.words().list().join(" "))
  [station_line, drift_line, tare_line, counts] = lines.last_items(4) else panic("no summary")
  expect lines[..lines.size - 4].join("\n") == "{expected}\nerror in uGal rms largest"
  expect_error_line(station_line, "stations", errors)
  expect_error_line(drift_line, "drift", legs.map(leg => leg.drift.answer - leg.drift.truth))
  expect_error_line(tare_line, "tares", legs.map(leg => leg.tare.answer - leg.tare.truth))

  tallies = [" found", " missed", " spurious"].map(
    word => "{legs.count(leg => model_verdict(leg.tare) == word)}{word}"
  )
  expect counts == "tares: {tallies.join(", ")}"
}

type DrawnStations = List<Pair> where it.size >= 1
type DrawnLegs = List<DrawnLeg> where it.size >= 1

test "the report agrees with a plain model" (
  at_base: Pair,
  others: DrawnStations,
  legs: DrawnLegs,
) {
  expect_model_report(at_base, others, legs)
}

test "an answer that's out by a nanogal in any one value shows it" {
  truths = [980_480_507_000, 980_477_479_000, 999_999_999_999_998, 5000, 0, -7000, 179_000]
  (wrong, slip) = (each(0..7), each(-1, 1))
  pairs = List.filled_by(7, index => {
    Pair { truth: truths[index], answer: truths[index] + if index == wrong { slip } else { 0 } }
  })

  legs = [
    DrawnLeg { drift: pairs[3], tare: pairs[4] },
    DrawnLeg { drift: pairs[5], tare: pairs[6] },
  ]
  expect_model_report(pairs[0], pairs[1..3], legs)
}
