import time
import ./plan { GridSize }
import ./samples { sample_plan }

test "a survey starts at 07:00 UTC on a day in 2025" (seed: u64) {
  var rng = random.new(seed)
  start = time.format(arrivals(sample_plan, [0, 1, 0], edit rng)[0])
  expect start.starts_with("2025-") and start.ends_with("T07:00:00.000Z")
}

// Returns the time of the last reading in a survey of three occupations, or none if it's refused.
fn last_reading(readings: plan.Count) -> Moment? {
  size = GridSize { columns: 2, rows: 1 }
  long = Plan { ..sample_plan, size, readings_per_occupation: readings }
  if is_hopeless(long) { return none }
  var rng = random.new(1)
  times = arrivals(long, [0, 1, 0], edit rng) catch _ { return none }
  times[2] + 1m * (readings - 1)
}

test "a survey may run up to the last minutes of 2099, and no further" {
  var accepted = 1, refused = 100_000_000
  while refused - accepted > 1 {
    readings = (accepted + refused) / 2
    if last_reading(readings) is none { refused = readings } else { accepted = readings }
  }

  end = last_reading(accepted) else panic("that many were accepted")
  expect time.format(end).starts_with("2099-12-31T23:5")
}
