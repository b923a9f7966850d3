// Walks the meter through a plan's loops, and keeps all that's true of each reading.
import random
import ./ground { Body, Ground, Station, whole_microgals }
import ./meter { Drift }
import ./plan { Plan, Unworkable }
import ./route
import ./tide
import ./timetable

const max_side_metres = 1_000_000.0

// The tide and the drift move a standing meter by up to 4 µGal a minute, and a tare is at least 20.
const max_step_at_rest = 10

// Everything but the time is in whole µGal. `tares` is the total of all the tares so far.
pub data Reading { at: Moment, signal: Int, tide: Int, drift: Int, tares: Int, value: Int }

// One visit to a station, which is given by its position in `Survey.stations`. No proof covers the
// shape of the tide or of the drift curve, so a jump in either is caught here, as the program runs.
pub data Occupation { station: Size, readings: List<Reading> } where has_no_jump(readings)

fn has_no_jump(readings: [Reading]) -> Bool {
  every index in 1..readings.size {
    (i128(readings[index].value) - i128(readings[index - 1].value)).abs() <= max_step_at_rest
  }
}

// Leg n carries the meter from occupation n to occupation n + 1, and `leg_tares[n]` is its tare.
pub type Survey {
  pub readonly bodies: List<Body>,
  pub readonly stations: List<Station>,
  pub readonly occupations: List<Occupation>,
  pub readonly leg_tares: List<Int>,
  pub readonly drift: Drift,
}
  claim @leg_tares.size + 1 == @occupations.size
  claim every visit in @occupations { visit.station < @stations.size and visit.readings.size > 0 }
  // A reading is exactly the sum of its parts.
  claim every visit in @occupations {
    every reading in visit.readings {
      reading.value == reading.signal + reading.tide + reading.drift + reading.tares
        and reading.signal == @stations[visit.station].signal
    }
  }
  // A reading has the earth tide of its own place and time.
  claim every visit in @occupations {
    every reading in visit.readings {
      reading.tide == tide_at(@stations[visit.station], reading.at)
    }
  }
  // All the readings lie on one drift curve, which starts at the first of them.
  claim every visit in @occupations {
    every reading in visit.readings {
      reading.drift == @drift.after(reading.at - @occupations[0].readings[0].at)
    }
  }
  // A reading has the tares of the legs before its occupation, and no others.
  claim every index, visit in @occupations {
    every reading in visit.readings { reading.tares == @leg_tares[..index].sum() }
  }
  // Every leg goes from one station to a different one.
  claim every leg in 0..@leg_tares.size {
    @occupations[leg].station != @occupations[leg + 1].station
  }

spec fn tide_at(station: Station, at: Moment) -> Int {
  opaque

  tide.gravity_change(at, station.latitude, station.longitude).round().to_int() else 0
}

// Each source of chance has its own stream, so that changing one option leaves the others alone.
// A stream is numbered by its position here, so reordering these would change every survey.
type Stream = ground | timetable | drift | tares

fn Stream.open(self, plan: Plan) -> random.Rng { random.stream(plan.seed, Int(self)) }

pub fn Survey.new(plan: Plan) -> Survey {
  claim if succeeds { result.stations.size == plan.size.columns * plan.size.rows }
  claim if succeeds {
    every index, station in result.stations { station.is_in_place(plan, index) }
  }

  claim if succeeds {
    result.occupations[0].station == route.base
      and result.occupations[result.occupations.size - 1].station == route.base
  }

  claim if succeeds {
    every station in 0..result.stations.size {
      any visit in result.occupations { visit.station == station }
    }
  }

  claim if succeeds {
    route.returns_after_each_loop(
      result.occupations.map(visit => visit.station),
      plan.stations_per_loop,
    )
  }

  // The walk is the plan's route, so all that's claimed of that holds here too.
  claim if succeeds {
    result.occupations.map(visit => visit.station)
      == route.stops(result.stations.size, plan.stations_per_loop, plan.pattern)
  }

  longest_side = F64(max(plan.size.columns, plan.size.rows) - 1) * F64(plan.spacing)
  if longest_side > max_side_metres { fail Unworkable.too_wide }
  if timetable.is_hopeless(plan) { fail Unworkable.too_long }

  var ground_rng = Stream.ground.open(plan), timetable_rng = Stream.timetable.open(plan)
  var drift_rng = Stream.drift.open(plan), tare_rng = Stream.tares.open(plan)
  station_count = plan.size.columns * plan.size.rows
  stops = route.stops(station_count, plan.stations_per_loop, plan.pattern)
  arrivals = timetable.arrivals(plan, stops, edit timetable_rng)

  ground = Ground.new(plan, edit ground_rng)
  stations = List.filled_by(station_count, index => ground.station(plan, index))
  drift = Drift.new(edit drift_rng)
  leg_tares =
    List.filled_by(stops.size - 1, _ => meter.tare_on_leg(plan.tare_chance, edit tare_rng))

  var occupations = List<Occupation>(), tares = 0
  for index, stop in stops {
    invariant occupations.size == index
    invariant if index < stops.size { tares == leg_tares[..index].sum() }
    invariant every earlier, visit in occupations {
      every reading in visit.readings { reading.tares == leg_tares[..earlier].sum() }
    }

    invariant every visit in occupations {
      every reading in visit.readings {
        reading.tide == tide_at(stations[visit.station], reading.at)
      }
    }

    invariant if index > 0 { occupations[0].readings[0].at == arrivals[0] }
    invariant every visit in occupations {
      every reading in visit.readings { reading.drift == drift.after(reading.at - arrivals[0]) }
    }

    readings = List.filled_by(plan.readings_per_occupation, number => {
      at = arrivals[index] + timetable.reading_interval * number
      read_meter(stations[stop], at, drift.after(at - arrivals[0]), tares)
    })

    occupations.push(Occupation { station: stop, readings })
    if index < leg_tares.size { tares += leg_tares[index] }
  }

  prove occupations.size == stops.size
  prove every index in 0..stops.size { occupations[index].station == stops[index] }
  prove occupations.map(visit => visit.station) == stops
  prove every station in 0..station_count {
    any visit in occupations { visit.station == station }
  }

  Survey { bodies: ground.bodies, stations, occupations, leg_tares, drift }
}

// Each part is rounded before they're added, so that the whole numbers add up exactly.
fn read_meter(station: Station, at: Moment, drift: Int, tares: Int) -> Reading {
  claim result.tide == tide_at(station, at)

  signal = station.signal
  earth_tide = whole_microgals(tide.gravity_change(at, station.latitude, station.longitude))
  Reading { at, signal, tide: earth_tide, drift, tares, value: signal + earth_tide + drift + tares }
}

// Nothing jumps while the meter stands still: once the tide model and the drift curve are taken
// off, any two readings of one occupation are the same, whatever parts were booked for them.
pub proof fn no_tare_during_an_occupation(survey: Survey, visit: Size, first: Size, second: Size) {
  require visit < survey.occupations.size
  require first < survey.occupations[visit].readings.size
  require second < survey.occupations[visit].readings.size

  spec a = survey.occupations[visit].readings[first]
  spec b = survey.occupations[visit].readings[second]
  spec station = survey.stations[survey.occupations[visit].station]
  spec start = survey.occupations[0].readings[0].at
  claim a.value - a.tide - a.drift == b.value - b.tide - b.drift
  claim a.value - tide_at(station, a.at) - survey.drift.after(a.at - start)
    == b.value - tide_at(station, b.at) - survey.drift.after(b.at - start)
}
