// Cuts a timetable that runs around the clock into field days.
import ./plan { Count, Hours, Plan, Unworkable }
import ./route
import ./timetable { occupation_length, tide_model_end }

const hundredth_of_an_hour = 36s

// One occupation. `position` is its place in the route, which an evening at the base shares with
// the next morning. Days are counted from 1.
pub data Visit { position: Size, day: Count, arrival: Moment }

// Returns the occupations in order, given a route and its arrivals with no breaks. Every carried
// leg keeps its duration. A plan without `day_hours` has one day, however long.
pub fn schedule(plan: Plan, stops: [Size], arrivals: [Moment]) -> List<Visit> {
  require stops.size >= 2 and arrivals.size == stops.size

  if plan.day_hours is some(hours) {
    least = least_hours(plan, stops, arrivals)
    if hours < least { fail Unworkable.day_too_short(least) }
  }

  var visits = List<Visit>(), day = 1, morning = arrivals[0], day_opened = 0
  for position in 0..stops.size {
    arrival = morning + (arrivals[position] - arrivals[day_opened])
    if arrival + occupation_length(plan) > tide_model_end { fail Unworkable.too_long }
    visits.push(Visit { position, day, arrival })

    if plan.day_hours is some(hours)
        and route.is_between_loops(stops, position)
        and hours < hours_between(plan, arrivals, day_opened, route.end_of_loop(stops, position)) {
      day += 1
      morning += 24h
      day_opened = position
      visits.push(Visit { position, day, arrival: morning })
    }
  }

  visits
}

// Returns the shortest working day in which each of the loops would fit.
fn least_hours(plan: Plan, stops: [Size], arrivals: [Moment]) -> Hours {
  var least: Hours = 0, start = 0
  while start < stops.size - 1 {
    end = route.end_of_loop(stops, start)
    least = max(least, hours_between(plan, arrivals, start, end))
    start = end
  }

  least
}

// Returns the length of a day that opens at one position in the route, and closes at another.
fn hours_between(plan: Plan, arrivals: [Moment], first: Size, last: Size) -> Hours {
  hours_rounded_up(arrivals[last] - arrivals[first] + occupation_length(plan))
}

pub fn hours_rounded_up(length: Duration) -> Hours {
  Hours.units(length.micros().ceil_div(hundredth_of_an_hour.micros()))
}

expect hours_rounded_up(96m) == 1.6
expect hours_rounded_up(96m + 1s) == 1.61
