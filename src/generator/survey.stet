// Walks the meter through a plan's loops, and keeps all that's true of each reading.
import random
import ./days
import ./ground { Body, Ground, Station, whole_microgals }
import ./meter { Drift }
import ./plan { Count, Plan, Unworkable }
import ./route
import ./tide
import ./timetable

const max_side_metres = 1_000_000.0

// The tide and the drift move a standing meter by up to 4 µGal a minute, and a tare is at least 20.
const max_step_at_rest = 10

// Everything but the time is in whole µGal. `tares` is the total of all the tares so far.
pub data Reading { at: Moment, signal: Int, tide: Int, drift: Int, tares: Int, value: Int }

// One visit to a station, which is given by its position in `Survey.stations`. No proof covers the
// shape of the tide or of the drift curve, so a jump in either is caught here, as the program runs.
pub data Occupation {
  station: Size,
  day: Count,
  rested: Duration,  // The total of the nights so far.
  readings: List<Reading>,
} where has_no_jump(readings)

// The last reading takes as long as the others.
pub fn Occupation.end(self) -> Moment {
  require @readings.size > 0

  @readings[@readings.size - 1].at + timetable.reading_interval
}

fn has_no_jump(readings: [Reading]) -> Bool {
  every index in 1..readings.size {
    (i128(readings[index].value) - i128(readings[index - 1].value)).abs() <= max_step_at_rest
  }
}

// Leg n goes from occupation n to occupation n + 1, and `leg_tares[n]` is its tare. It's a night if
// those are on different days, and otherwise the meter is carried.
pub type Survey {
  pub readonly bodies: List<Body>,
  pub readonly stations: List<Station>,
  pub readonly occupations: List<Occupation>,
  pub readonly leg_tares: List<Int>,
  pub readonly drift: Drift,
}
  claim @leg_tares.size + 1 == @occupations.size
  claim every visit in @occupations { visit.station < @stations.size and visit.readings.size > 0 }
  // A reading is exactly the sum of its parts.
  claim every visit in @occupations {
    every reading in visit.readings {
      reading.value == reading.signal + reading.tide + reading.drift + reading.tares
        and reading.signal == @stations[visit.station].signal
    }
  }
  // A reading has the earth tide of its own place and time.
  claim every visit in @occupations {
    every reading in visit.readings {
      reading.tide == tide_at(@stations[visit.station], reading.at)
    }
  }
  // All the readings lie on one drift curve, which starts at the first of them.
  claim every visit in @occupations {
    every reading in visit.readings {
      reading.drift
        == @drift.after(drift_time(reading.at - @occupations[0].readings[0].at, visit.rested))
    }
  }
  // A reading has the tares of the legs before its occupation, and no others.
  claim every index, visit in @occupations {
    every reading in visit.readings { reading.tares == @leg_tares[..index].sum() }
  }
  // A carried leg goes from one station to a different one. A night is at the base, with no tare.
  claim every leg in 0..@leg_tares.size {
    (from, to) = (@occupations[leg], @occupations[leg + 1])
    if from.day == to.day {
      from.station != to.station
    } else {
      from.station == route.base and to.station == route.base and @leg_tares[leg] == 0
    }
  }

spec fn tide_at(station: Station, at: Moment) -> Int {
  opaque

  tide.gravity_change(at, station.latitude, station.longitude).round().to_int() else 0
}

// Each source of chance has its own stream, so that changing one option leaves the others alone.
// A stream is numbered by its position here, so reordering these would change every survey.
type Stream = ground | timetable | drift | tares

fn Stream.open(self, plan: Plan) -> random.Rng { random.stream(plan.seed, Int(self)) }

pub fn Survey.new(plan: Plan) -> Survey {
  claim if succeeds { result.stations.size == plan.size.columns * plan.size.rows }
  claim if succeeds {
    every index, station in result.stations { station.is_in_place(plan, index) }
  }

  claim if succeeds {
    result.occupations[0].station == route.base
      and result.occupations[result.occupations.size - 1].station == route.base
  }

  claim if succeeds {
    every station in 0..result.stations.size {
      any visit in result.occupations { visit.station == station }
    }
  }

  claim if succeeds {
    route.returns_after_each_loop(
      result.occupations.map(visit => visit.station),
      plan.stations_per_loop,
    )
  }

  // Apart from the mornings after each night, the walk is the plan's route, so all that's claimed
  // of that holds here too.
  claim if succeeds {
    planned = route.stops(result.stations.size, plan.stations_per_loop, plan.pattern)
    nights = result.occupations[result.occupations.size - 1].day - 1
    result.occupations.size == planned.size + nights and every index, visit in result.occupations {
      planned.get(index - (visit.day - 1)) == visit.station
    }
  }

  claim if succeeds and plan.day_hours is none {
    every visit in result.occupations { visit.day == 1 }
  }

  longest_side = F64(max(plan.size.columns, plan.size.rows) - 1) * F64(plan.spacing)
  if longest_side > max_side_metres { fail Unworkable.too_wide }
  if timetable.is_hopeless(plan) { fail Unworkable.too_long }

  var ground_rng = Stream.ground.open(plan), timetable_rng = Stream.timetable.open(plan)
  var drift_rng = Stream.drift.open(plan), tare_rng = Stream.tares.open(plan)
  station_count = plan.size.columns * plan.size.rows
  stops = route.stops(station_count, plan.stations_per_loop, plan.pattern)
  visits = days.schedule(plan, stops, timetable.arrivals(plan, stops, edit timetable_rng))
  start = visits[0].arrival

  ground = Ground.new(plan, edit ground_rng)
  stations = List.filled_by(station_count, index => ground.station(plan, index))
  drift = Drift.new(edit drift_rng)

  // A night draws no tare, so each carried leg has the same one with or without days.
  carried_tares =
    List.filled_by(stops.size - 1, _ => meter.tare_on_leg(plan.tare_chance, edit tare_rng))
  leg_tares = List.filled_by(visits.size - 1, leg => {
    if visits[leg].day == visits[leg + 1].day { carried_tares[visits[leg].position] } else { 0 }
  })

  var occupations = List<Occupation>(), tares = 0, rested = 0s
  for index, next in visits {
    invariant occupations.size == index
    invariant if index < visits.size { tares == leg_tares[..index].sum() }
    invariant every earlier, visit in occupations {
      every reading in visit.readings { reading.tares == leg_tares[..earlier].sum() }
    }

    invariant every visit in occupations {
      every reading in visit.readings {
        reading.tide == tide_at(stations[visit.station], reading.at)
      }
    }

    invariant if index > 0 { occupations[0].readings[0].at == start }
    invariant every visit in occupations {
      every reading in visit.readings {
        reading.drift == drift.after(drift_time(reading.at - start, visit.rested))
      }
    }

    if occupations.last() is some(evening) and evening.day != next.day {
      rested += next.arrival - evening.end()
    }

    stop = stops[next.position]
    readings = List.filled_by(plan.readings_per_occupation, number => {
      at = next.arrival + timetable.reading_interval * number
      read_meter(stations[stop], at, drift.after(drift_time(at - start, rested)), tares)
    })

    occupations.push(Occupation { station: stop, day: next.day, rested, readings })
    if index < leg_tares.size { tares += leg_tares[index] }
  }

  prove occupations.size == visits.size
  prove every index in 0..visits.size {
    occupations[index].station == stops[visits[index].position]
  }

  prove every station in 0..station_count {
    any visit in occupations { visit.station == station }
  }

  Survey { bodies: ground.bodies, stations, occupations, leg_tares, drift }
}

// A resting meter drifts more slowly, so only a quarter of its rest counts as time on its curve.
fn drift_time(elapsed: Duration, rested: Duration) -> Duration { elapsed - rested + rested / 4 }

expect drift_time(8h + 16h, 16h) == 8h + 4h

// Each part is rounded before they're added, so that the whole numbers add up exactly.
fn read_meter(station: Station, at: Moment, drift: Int, tares: Int) -> Reading {
  claim result.tide == tide_at(station, at)

  signal = station.signal
  earth_tide = whole_microgals(tide.gravity_change(at, station.latitude, station.longitude))
  Reading { at, signal, tide: earth_tide, drift, tares, value: signal + earth_tide + drift + tares }
}

// Nothing jumps while the meter stands still: once the tide model and the drift curve are taken
// off, any two readings of one occupation are the same, whatever parts were booked for them.
pub proof fn no_tare_during_an_occupation(survey: Survey, visit: Size, first: Size, second: Size) {
  require visit < survey.occupations.size
  require first < survey.occupations[visit].readings.size
  require second < survey.occupations[visit].readings.size

  spec a = survey.occupations[visit].readings[first]
  spec b = survey.occupations[visit].readings[second]
  spec station = survey.stations[survey.occupations[visit].station]
  spec start = survey.occupations[0].readings[0].at
  spec rested = survey.occupations[visit].rested
  claim a.value - a.tide - a.drift == b.value - b.tide - b.drift
  claim a.value - tide_at(station, a.at) - survey.drift.after(drift_time(a.at - start, rested))
    == b.value - tide_at(station, b.at) - survey.drift.after(drift_time(b.at - start, rested))
}
