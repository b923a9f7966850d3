import ./samples { solution_of, true_legs, true_stations }

test "a station's error is the answer less the truth, both taken from their own base" {
  score = compare(solution_of(), solution_of(stations: "B,-300.5\nBASE,0\nA,203\n"))
  expect score.stations.map(station => "{station.name} {station.gravity.error()}")
    == ["BASE 0.000", "A 3.000", "B -0.500"]
}

test "legs are matched by number, in any order" {
  score = compare(solution_of(), solution_of(legs: "3,B,BASE,4,-60\n1,BASE,A,2.25,0\n2,A,B,3,0\n"))
  expect score.legs.map(leg => "{leg.number} {leg.drift.error()} {leg.tare.error()}")
    == ["1 0.250 0.000", "2 0.000 -40.000", "3 0.000 40.000"]
}

test "the largest values can't overflow" {
  truth = solution_of(stations: "BASE,1e12\nA,-1e12\n")
  answer = solution_of(stations: "BASE,-1e12\nA,1e12\n")
  expect compare(truth, answer).stations[1].gravity.error() == 4_000_000_000_000
}

fn mismatch(answer: Solution) -> Text {
  _ = compare(solution_of(), answer) catch Mismatch(e) { return e.message() }
  "accepted"
}

test "an answer has to cover the survey, and nothing else" {
  expect mismatch(solution_of(stations: "BASE,0\nA,0\n")) == "the answer leaves out station B"
  expect mismatch(solution_of(stations: "{true_stations}C,0\n"))
    == "the answer has station C, which isn't in the survey"
  expect mismatch(solution_of(legs: "1,BASE,A,0,0\n")) == "the answer leaves out leg 2"
  expect mismatch(solution_of(legs: "0,BASE,A,0,0\n{true_legs}"))
    == "the answer has leg 0, which isn't in the survey"
  expect mismatch(solution_of(legs: true_legs.replace("2,A,B", each("2,B,B", "2,A,A"))))
    == "the answer's leg 2 should go from A to B"
}
