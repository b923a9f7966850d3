// When each occupation begins, if the crew works around the clock.
import random
import ./plan { Plan, Unworkable }
import ./route

pub const reading_interval = 1m

const setup_seconds = 60    // Levelling the meter takes from this long to twice as long.
const walking_speed = 1.25  // m/s
const driving_speed = 12.0  // m/s
const loading_seconds = 240.0

const earliest_start = Moment.from_ms(1_735_714_800_000)      // 07:00 UTC on 1 January 2025.
pub const tide_model_end = Moment.from_ms(4_102_444_800_000)  // The start of 2100.

// Returns true if the plan would outlast the tide model even with no travel. That's known at once,
// whereas `arrivals` needs the whole route in memory.
pub fn is_hopeless(plan: Plan) -> Bool {
  reading_seconds = F64(plan.readings_per_occupation) * reading_interval.float_seconds()
  seconds = F64(plan.size.columns) * F64(plan.size.rows) * (F64(setup_seconds) + reading_seconds)
  seconds > (tide_model_end - earliest_start).float_seconds()
}

pub spec fn is_in_order(times: [Moment]) -> Bool {
  every later in 0..times.size {
    every earlier in 0..later { times[earlier] <= times[later] }
  }
}

// Returns the time of the first reading at each stop.
pub fn arrivals(plan: Plan, stops: [Size], edit rng: random.Rng) -> List<Moment> {
  claim if succeeds { result.size == stops.size and is_in_order(result) }

  var arrivals = List<Moment>(), now = earliest_start + 24h * rng.below(365)
  for index, stop in stops {
    invariant is_in_order(arrivals) and every earlier in arrivals { earlier <= now }

    if index > 0 {
      now += travel_time(distance(plan, stops[index - 1], stop))
      now += 1s * rng.between(setup_seconds, 2 * setup_seconds)
    }

    arrivals.push(now)
    now += occupation_length(plan)
    if now > tide_model_end { fail Unworkable.too_long }
  }

  arrivals
}

// An occupation lasts until the end of its last reading.
pub fn occupation_length(plan: Plan) -> Duration { reading_interval * plan.readings_per_occupation }

fn distance(plan: Plan, from: Size, to: Size) -> F64 {
  ((column, row), (next_column, next_row)) =
    (route.cell(plan.size, from), route.cell(plan.size, to))
  F64(plan.spacing * (next_column - column)).hypot(F64(plan.spacing * (next_row - row)))
}

// The crew walks or drives, whichever is quicker.
fn travel_time(metres: F64) -> Duration {
  seconds = min(metres / walking_speed, loading_seconds + metres / driving_speed)
  1s * (seconds.ceil().to_int(low: 0) else panic("a survey is at most 1000 km across"))
}

expect travel_time(100.0) == 80s
expect travel_time(12_000.0) == 4m + 1000s
