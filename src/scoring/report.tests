import ./samples { solution_of }

fn verdict_on(truth: Microgals, answer: Microgals) -> Verdict? {
  verdict(Comparison { truth, answer })
}

expect verdict_on(40, each(20, 40, 60)) == :found
expect verdict_on(-40, each(-20, -60)) == :found
expect verdict_on(40, each(0, 19.999, 60.001, -40)) == :missed
expect verdict_on(0, each(0.5, -0.5, 40)) == :spurious
expect verdict_on(0, each(0, 0.499, -0.499)) is none

// The errors are 3 and -4 at the stations, 0, -1.5 and 0 in drift, and 40, -40 and 10 in tares.
fn flawed_score() -> Score {
  answer = solution_of("BASE,0\nA,203\nB,-304\n", "1,BASE,A,2,40\n2,A,B,1.5,0\n3,B,BASE,4,-90\n")
  score.compare(solution_of(), answer)
}

test "the report has every station, every leg and a summary" {
  expect as_text(flawed_score()) == """
    station  gravity    answer   error
    BASE           0     0.000   0.000
    A            200   203.000   3.000
    B           -300  -304.000  -4.000

    leg  from  to    drift  answer   error  tare   answer    error
      1  BASE  A         2   2.000   0.000     0   40.000   40.000  spurious
      2  A     B         3   1.500  -1.500    40    0.000  -40.000  missed
      3  B     BASE      4   4.000   0.000  -100  -90.000   10.000  found

    error in uGal     rms  largest
    stations        3.536    4.000
    drift           0.866    1.500
    tares          33.166   40.000
    tares: 1 found, 1 missed, 1 spurious

    """
}

test "the largest errors can be summed up" {
  truth = solution_of("BASE,1e12\nA,-1e12\n", "1,BASE,A,1e12,1e12\n")
  answer = solution_of("BASE,-1e12\nA,1e12\n", "1,BASE,A,-1e12,-1e12\n")
  summary = Summary.of(score.compare(truth, answer))
  expect summary.station_error == Errors { rms: 4_000_000_000_000, largest: 4_000_000_000_000 }
  expect summary.tares_missed == 1
}
