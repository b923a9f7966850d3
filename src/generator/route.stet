// The order in which the meter visits the stations, which are numbered from 0.
import ./plan { Count, GridSize, Pattern }

pub const base = 0

// Returns a station's column and row. The numbers run along each row and back along the next, so
// that consecutive stations are neighbours.
pub fn cell(size: GridSize, station: Size) -> (Int, Int) {
  (row, along) = (station / size.columns, station % size.columns)
  (if row % 2 == 0 { along } else { size.columns - 1 - along }, row)
}

// Visiting every number misses no place on the grid.
pub proof fn every_cell_has_a_station(size: GridSize, column: Size, row: Size) {
  require size.columns * size.rows <= Size.largest()
  require column < size.columns and row < size.rows

  spec along = if row % 2 == 0 { column } else { size.columns - 1 - column }
  spec station = row * size.columns + along
  claim station < size.columns * size.rows and cell(size, station) == (column, row)
}

// The loop that covers a station other than the base. Loops are numbered from 0.
spec fn loop_of(station: Int, per_loop: Count) -> Int { (station - 1) / per_loop }

// No leg goes straight from one loop to another, so the way between them is through the base.
pub spec fn returns_after_each_loop(stops: [Size], per_loop: Count) -> Bool {
  every leg in 1..stops.size {
    stops[leg - 1] == base
      or stops[leg] == base
      or loop_of(stops[leg - 1], per_loop) == loop_of(stops[leg], per_loop)
  }
}

// Returns true if two stations are covered by the same loop.
pub spec fn share_a_loop(a: Size, b: Size, per_loop: Count) -> Bool {
  a != base and b != base and loop_of(a, per_loop) == loop_of(b, per_loop)
}

// The meter never goes back to an earlier loop. If it leaves the base for another station than the
// one it came from, then it has gone on to a later loop.
pub spec fn takes_loops_in_turn(stops: [Size], per_loop: Count) -> Bool {
  (every later in 0..stops.size {
    every earlier in 0..later {
      stops[earlier] == base
        or stops[later] == base
        or loop_of(stops[earlier], per_loop) <= loop_of(stops[later], per_loop)
    }
  })
    and every next in 2..stops.size {
      if stops[next - 1] == base and stops[next - 2] != stops[next] {
        stops[next - 2] != base
          and stops[next] != base
          and loop_of(stops[next - 2], per_loop) < loop_of(stops[next], per_loop)
      }
    }
}

// The step pattern ties a loop's first station to the base twice.
spec fn base_visits_per_loop(pattern: Pattern) -> Int {
  if pattern is :step { 2 } else { 1 }
}

// Returns the station of each occupation. Each loop covers the next `per_loop` stations.
pub fn stops(station_count: Size, per_loop: Count, pattern: Pattern) -> List<Size> {
  require station_count >= 2

  claim result.size >= 3 and result[0] == base and result[result.size - 1] == base
  claim every station in result { station < station_count }
  claim every station in 0..station_count { result.has(station) }

  // Every leg is a real move, so there's no leg on which the meter stays where it is.
  claim every leg in 1..result.size { result[leg - 1] != result[leg] }

  claim returns_after_each_loop(result, per_loop)
  claim takes_loops_in_turn(result, per_loop)

  // It doesn't go back in the middle of a loop, unless the pattern says to.
  claim result.count_of(base)
    == 1 + (loop_of(station_count - 1, per_loop) + 1) * base_visits_per_loop(pattern)

  var stops: List<Size> = [base], first_in_loop = 1
  spec var loops_done = 0
  for station in 1..station_count {
    invariant 1 <= first_in_loop <= station and station - first_in_loop < per_loop
    invariant if station < station_count { first_in_loop == loops_done * per_loop + 1 }
    invariant if station == station_count { loops_done == loop_of(station - 1, per_loop) + 1 }
    invariant if station == station_count { first_in_loop == station }
    invariant stops.size > 0
    invariant stops[stops.size - 1] == if station == first_in_loop { base } else { station - 1 }
    invariant stops.count_of(base)
      == 1
        + loops_done * base_visits_per_loop(pattern)
        + if pattern is :step and station > first_in_loop { 1 } else { 0 }
    invariant every leg in 1..stops.size { stops[leg - 1] != stops[leg] }
    invariant every stop in stops { stop < station }
    invariant every stop in stops { stop == base or loop_of(stop, per_loop) <= loops_done }
    invariant if station == first_in_loop {
      every stop in stops { stop == base or loop_of(stop, per_loop) < loops_done }
    }

    invariant takes_loops_in_turn(stops, per_loop)

    prove every member in first_in_loop..=station { loop_of(member, per_loop) == loops_done }
    previous = stops[stops.size - 1]
    stops.push(station)
    if pattern is :step {
      stops.push(previous)
      stops.push(station)
    }

    prove takes_loops_in_turn(stops, per_loop)
    if station - first_in_loop + 1 == per_loop or station == station_count - 1 {
      if pattern is :ladder {
        for earlier in reverse first_in_loop..station {
          invariant takes_loops_in_turn(stops, per_loop) and stops[stops.size - 1] == earlier
          invariant every leg in 1..stops.size { stops[leg - 1] != stops[leg] }

          stops.push(earlier)
        }
      }

      stops.push(base)
      first_in_loop = station + 1
      spec loops_done += 1
    }
  }

  stops
}

// Returns true if one loop closes at this position in the route, and another opens. The visit to
// the base inside a step loop differs in that the meter goes back the way it came.
pub fn is_between_loops(stops: [Size], position: Size) -> Bool {
  0 < position < stops.size - 1
    and stops[position] == base
    and stops[position - 1] != stops[position + 1]
}

// So a night that's spent between loops splits none of them.
pub proof fn no_loop_is_split(
  stops: [Size],
  per_loop: Count,
  before: Size,
  between: Size,
  after: Size,
) {
  require takes_loops_in_turn(stops, per_loop)
  require before <= between <= after < stops.size and is_between_loops(stops, between)

  claim not share_a_loop(stops[before], stops[after], per_loop)

  prove loop_of(stops[between - 1], per_loop) < loop_of(stops[between + 1], per_loop)
}

// Returns true if a loop opens at the position `first`, and closes at `last`.
pub spec fn is_loop(stops: [Size], first: Size, last: Size) -> Bool {
  (first == 0 or is_between_loops(stops, first))
    and (last == stops.size - 1 or is_between_loops(stops, last))
    and every position in first + 1..last { not is_between_loops(stops, position) }
}

// Returns the position at which the loop that opens at `start` closes.
pub fn end_of_loop(stops: [Size], start: Size) -> Size {
  require start < stops.size - 1

  claim start < result < stops.size
  claim result == stops.size - 1 or is_between_loops(stops, result)
  claim every position in start + 1..result { not is_between_loops(stops, position) }

  for position in start + 1..stops.size {
    if is_between_loops(stops, position) { return position }
  }

  stops.size - 1
}

// The meter is never away from the base for more stations than were asked for: the numbers of any
// two stations on one trip are less than `per_loop` apart.
pub proof fn no_trip_is_too_long(stops: [Size], per_loop: Count, first: Size, last: Size) {
  require returns_after_each_loop(stops, per_loop)
  require first <= last < stops.size
  require every stop in first..=last { stops[stop] != base }

  claim loop_of(stops[first], per_loop) == loop_of(stops[last], per_loop)
  claim (stops[first] - stops[last]).abs() < per_loop

  if first < last { no_trip_is_too_long(stops, per_loop, first, last - 1) }
}
