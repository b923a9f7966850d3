// Cuts a timetable that runs around the clock into field days.
import ./plan { Count, Hours, Plan, Unworkable }
import ./route
import ./timetable { occupation_length, tide_model_end }

const hundredth_of_an_hour = 36s

// One occupation. `position` is its place in the route, which an evening at the base shares with
// the next morning. Days are counted from 1.
pub data Visit { position: Size, day: Count, arrival: Moment }

pub spec fn morning_of(day: Count, start: Moment) -> Moment { start + 24h * (day - 1) }

// A leg goes on along the route, or is a night between two loops.
pub spec fn is_leg(stops: [Size], start: Moment, from: Visit, to: Visit) -> Bool {
  if to.day == from.day {
    to.position == from.position + 1
  } else {
    to.day == from.day + 1
      and to.position == from.position
      and route.is_between_loops(stops, from.position)
      and to.arrival == morning_of(to.day, start)
  }
}

pub spec fn fits_in(length: Duration, hours: Hours) -> Bool {
  length.micros() * 100 <= 1h.micros() * hours.units
}

// The occupation is over within the plan's hours of its day's morning.
spec fn is_in_hours(plan: Plan, start: Moment, visit: Visit) -> Bool {
  if plan.day_hours is some(hours) {
    morning_of(visit.day, start) <= visit.arrival
      and fits_in(visit.arrival + occupation_length(plan) - morning_of(visit.day, start), hours)
  } else {
    visit.day == 1
  }
}

// Returns the occupations in order, given a route and its arrivals with no breaks. Every carried
// leg keeps its duration. A plan without `day_hours` has one day, however long.
pub fn schedule(plan: Plan, stops: [Size], arrivals: [Moment]) -> List<Visit> {
  require stops.size >= 2 and arrivals.size == stops.size
  proved require timetable.is_in_order(arrivals)

  // The visits follow the route from end to end, and only repeat a position after a night.
  claim if succeeds {
    result.size >= 2 and result[0] == Visit { position: 0, day: 1, arrival: arrivals[0] }
  }

  claim if succeeds { result[result.size - 1].position == stops.size - 1 }
  claim if succeeds {
    every index, visit in result {
      visit.position == index - (visit.day - 1) and visit.position < stops.size
    }
  }

  claim if succeeds {
    every leg in 1..result.size { is_leg(stops, arrivals[0], result[leg - 1], result[leg]) }
  }

  claim if succeeds {
    every visit in result { is_in_hours(plan, arrivals[0], visit) }
  }

  claim if succeeds {
    every station in stops {
      any visit in result { stops[visit.position] == station }
    }
  }

  if plan.day_hours is some(hours) {
    least = least_hours(plan, stops, arrivals)
    if hours < least { fail Unworkable.day_too_short(least) }
  }

  var visits = List<Visit>(), day = 1, morning = arrivals[0], day_opened = 0

  // The crew has decided to go at least this far today.
  spec var loop_end = route.end_of_loop(stops, 0)
  for position in 0..stops.size {
    invariant day >= 1
      and visits.size == position + day - 1
      and day_opened <= position
      and day_opened < stops.size
    invariant morning == morning_of(day, arrivals[0])
    invariant if position == 0 { day == 1 and day_opened == 0 }
    invariant if position > 0 {
      visits[0] == Visit { position: 0, day: 1, arrival: arrivals[0] }
    }

    invariant if position > 0 {
      visits[visits.size - 1].day == day and visits[visits.size - 1].position == position - 1
    }

    invariant every index, visit in visits {
      visit.position == index - (visit.day - 1) and visit.position < stops.size
    }

    invariant every leg in 1..visits.size {
      is_leg(stops, arrivals[0], visits[leg - 1], visits[leg])
    }

    invariant every visit in visits { is_in_hours(plan, arrivals[0], visit) }
    invariant every station in stops[..position] {
      any visit in visits { stops[visit.position] == station }
    }

    invariant if plan.day_hours is none { day == 1 }
    invariant day_opened <= loop_end < stops.size
      and (position <= loop_end or position == stops.size)
    invariant loop_end == stops.size - 1 or route.is_between_loops(stops, loop_end)
    invariant if plan.day_hours is some(hours) {
      hours_between(plan, arrivals, day_opened, loop_end) <= hours
    }

    arrival = morning + (arrivals[position] - arrivals[day_opened])
    if arrival + occupation_length(plan) > tide_model_end { fail Unworkable.too_long }
    visits.push(Visit { position, day, arrival })

    if plan.day_hours is some(hours)
        and route.is_between_loops(stops, position)
        and hours < hours_between(plan, arrivals, day_opened, route.end_of_loop(stops, position)) {
      day += 1
      morning += 24h
      day_opened = position
      visits.push(Visit { position, day, arrival: morning })
    }

    spec loop_end = if route.is_between_loops(stops, position) {
      route.end_of_loop(stops, position)
    } else {
      loop_end
    }
  }

  visits
}

// Visits that are on different days have the end of a loop between them.
proof fn nights_come_between_loops(
  stops: [Size],
  start: Moment,
  visits: [Visit],
  earlier: Size,
  later: Size,
) {
  require every leg in 1..visits.size { is_leg(stops, start, visits[leg - 1], visits[leg]) }
  require earlier <= later < visits.size

  spec first = visits[earlier].position
  spec last = visits[later].position
  claim first <= last
  claim visits[earlier].day == visits[later].day
    or any position in first..=last { route.is_between_loops(stops, position) }

  if earlier < later {
    nights_come_between_loops(stops, start, visits, earlier, later - 1)
  }
}

// The stations of one loop are all visited on the same day.
pub proof fn loops_are_whole(
  stops: [Size],
  per_loop: Count,
  start: Moment,
  visits: [Visit],
  earlier: Size,
  later: Size,
) {
  require route.takes_loops_in_turn(stops, per_loop)
  require every visit in visits { visit.position < stops.size }
  require every leg in 1..visits.size { is_leg(stops, start, visits[leg - 1], visits[leg]) }
  require earlier <= later < visits.size

  spec first = visits[earlier].position
  spec last = visits[later].position
  claim if route.share_a_loop(stops[first], stops[last], per_loop) {
    visits[earlier].day == visits[later].day
  }

  nights_come_between_loops(stops, start, visits, earlier, later)
  prove every position in first..=last {
    if route.is_between_loops(stops, position) {
      not route.share_a_loop(stops[first], stops[last], per_loop)
    }
  } by {
    if route.is_between_loops(stops, position) {
      route.no_loop_is_split(stops, per_loop, first, position, last)
    }
  }
}

// Returns the shortest working day in which each of the loops would fit.
fn least_hours(plan: Plan, stops: [Size], arrivals: [Moment]) -> Hours {
  require arrivals.size == stops.size

  claim every first in 0..stops.size {
    every last in first + 1..stops.size {
      if route.is_loop(stops, first, last) { hours_between(plan, arrivals, first, last) <= result }
    }
  }

  var least: Hours = 0, start = 0
  while start < stops.size - 1 {
    invariant start == 0 or start == stops.size - 1 or route.is_between_loops(stops, start)
    invariant every first in 0..start {
      every last in first + 1..stops.size {
        if route.is_loop(stops, first, last) { hours_between(plan, arrivals, first, last) <= least }
      }
    }

    end = route.end_of_loop(stops, start)
    least = max(least, hours_between(plan, arrivals, start, end))
    start = end
  }

  least
}

// Returns the length of a day that opens at one position in the route, and closes at another.
fn hours_between(plan: Plan, arrivals: [Moment], first: Size, last: Size) -> Hours {
  hours_rounded_up(arrivals[last] - arrivals[first] + occupation_length(plan))
}

pub fn hours_rounded_up(length: Duration) -> Hours {
  Hours.units(length.micros().ceil_div(hundredth_of_an_hour.micros()))
}

expect hours_rounded_up(96m) == 1.6
expect hours_rounded_up(96m + 1s) == 1.61
