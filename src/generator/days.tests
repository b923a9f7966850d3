import time
import ./plan { DayHours }
import ./samples { sample_plan }

fn moment(text: Str) -> Moment { time.parse(text) else panic("{text} isn't a time") }

// Schedules three step loops of one station each, with occupations of 3 minutes. The argument says
// how long each loop's four legs take, from first reading to first reading.
fn three_loops(legs: [Duration; 3], day_hours: DayHours?, date: Str = "2025-12-31") -> List<Visit> {
  var arrivals: List<Moment> = [moment("{date}T07:00:00Z")]
  for leg in 0..12 { arrivals.push(arrivals[leg] + legs[leg / 4]) }
  schedule(Plan { ..sample_plan, day_hours }, route.stops(4, 1, :step), arrivals)
}

// Returns the positions in the route at which each day opens and closes.
fn days_of(visits: [Visit]) -> List<(Size, Size)> {
  visits.chunks_by(visit => visit.day).map(day => (day[0].position, day[day.size - 1].position))
}

test "with no limit, the crew works around the clock" {
  visits = three_loops([5h, 5h, 5h], none)
  expect visits.size == 13
  for position, visit in visits {
    arrival = moment("2025-12-31T07:00:00Z") + 5h * position
    expect visit == Visit { position, day: 1, arrival }
  }
}

test "a loop is done today if it would end on the limit, and not if a second after" {
  expect days_of(three_loops([15m, 15m, 15m], 3.05)) == [(0, 12)]
  expect days_of(three_loops([15m, 15m, 15m + 250ms], 3.05)) == [(0, 8), (8, 12)]
}

test "a day ends between loops, even if the next loop's first return to the base would fit" {
  expect days_of(three_loops([15m, 15m, 15m], 2.04)) == [(0, 4), (4, 8), (8, 12)]
}

test "a short loop doesn't go ahead of a long one" {
  expect days_of(three_loops([15m, 30m, 15m], 2.05)) == [(0, 4), (4, 8), (8, 12)]
}

test "a morning has its own occupation at 07:00, and its legs take as long as ever" {
  expect three_loops([15m, 20m, 10m], 2.05)[4..7] == [
    Visit { position: 4, day: 1, arrival: moment("2025-12-31T08:00:00Z") },
    Visit { position: 4, day: 2, arrival: moment("2026-01-01T07:00:00Z") },
    Visit { position: 5, day: 2, arrival: moment("2026-01-01T07:20:00Z") },
  ]
}

test "a refusal gives the hours of the longest loop, wherever that comes" {
  var legs = [20m, 20m, 20m]
  legs[each(0..3)] = 30m + 1s
  expect three_loops(legs, each(0.01, 1.5, 2.05)) fails Unworkable.day_too_short(2.06)
  expect days_of(three_loops(legs, 2.06)).size == 3
}

test "no day is long enough for a loop that rounds up to 24 hours" {
  longest = (24h - 36s - 3m) / 4
  expect days_of(three_loops([longest, longest, longest], 23.99)).size == 3
  expect three_loops([1h, longest + 1s, 1h], 23.99) fails Unworkable.day_too_short(24)
  expect "{Unworkable.day_too_short(24).message()}".contains("no day is long enough")
  expect "{Unworkable.day_too_short(23.99).message()}".contains("--day-hours 23.99")
}

test "the nights count towards 2100, and the last day may run up to it" {
  to_midnight = (17h - 3m) / 4
  expect days_of(three_loops([4h, 4h, to_midnight], 18, "2099-12-29")).size == 3
  expect three_loops([4h, 4h, to_midnight + 1s], 18, "2099-12-29") fails Unworkable.too_long
  expect three_loops([15m, 15m, 15m], 2, "2099-12-30") fails Unworkable.too_long
}
