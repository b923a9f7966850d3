// The meter's own faults: a slow drift, and sudden tares.
import random
import extra/perlin
import ./ground { whole_microgals }
import ./plan { Chance }

const wander_microgals = 25.0
const wander_hours = 6.0

// The spring creeps at a steady rate in µGal per hour, and wanders about that line.
pub type Drift { rate: F64, wander: perlin.Noise }

pub fn Drift.new(edit rng: random.Rng) -> Drift {
  Drift {
    rate: F64(signed_between(10, 40, edit rng)),
    wander: perlin.Noise { grid_spacing: wander_hours, seed: rng.next() },
  }
}

// Returns the drift in µGal since the survey's first reading.
pub fn Drift.after(self, elapsed: Duration) -> Int {
  hours = elapsed.float_seconds() / 3600.0
  wandered = @wander.sample(hours, 0.0) - @wander.sample(0.0, 0.0)
  whole_microgals(@rate * hours + wander_microgals * wandered)
}

// Returns the tare in µGal that the meter takes on one leg, which is 0 if it takes none.
pub fn tare_on_leg(chance: Chance, edit rng: random.Rng) -> Int {
  // The size is drawn on every leg, so that a higher chance adds tares and keeps the earlier ones.
  size = signed_between(20, 200, edit rng)
  if rng.float() < chance { size } else { 0 }
}

fn signed_between(low: u8, high: u8, edit rng: random.Rng) -> Int {
  magnitude = rng.between(low, high)
  if rng.below(2) == 0 { magnitude } else { -magnitude }
}

test "drift starts at 0, and is slow enough never to look like a tare" (seed: u64) {
  var rng = random.new(seed)
  drift = Drift.new(edit rng)
  expect drift.after(0s) == 0
  expect drift.after(24h).abs() >= 190
  for minute in 0..1440 {
    expect (drift.after(1m * (minute + 1)) - drift.after(1m * minute)).abs() <= 2
  }
}

type SurveyDay = Int where 0 <= it <= 75 * 366

test "drift stays as slow on any later day, and keeps its rate" (seed: u64, day: SurveyDay) {
  var rng = random.new(seed)
  drift = Drift.new(edit rng)
  for minute in 0..1440 {
    elapsed = 24h * day + 1m * minute
    expect (drift.after(elapsed + 1m) - drift.after(elapsed)).abs() <= 2
  }

  // The wander is within 25 µGal of the line at each end.
  expect 10 * 24 * day - 50 <= drift.after(24h * day).abs() <= 40 * 24 * day + 50
}

test "tares come as often as asked, in both directions" {
  var rng = random.new(3)
  tares = List.filled_by(10_000, _ => tare_on_leg(0.1, edit rng))
  expect 450 <= tares.count(tare => tare > 0) <= 550
  expect 450 <= tares.count(tare => tare < 0) <= 550
  expect tares.all(tare => tare == 0 or 20 <= tare.abs() <= 200)
}
