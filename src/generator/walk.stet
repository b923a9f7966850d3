// Walks the meter through a timetable, and reads it at each visit.
import ./days { Visit }
import ./ground { Station, whole_microgals }
import ./meter { Drift }
import ./occupation { Occupation, Reading }
import ./plan { Count, Plan }
import ./tide
import ./timetable

// Returns an occupation for each visit. `leg_tares[n]` is the tare between visit n and the next.
pub fn take_readings(
  plan: Plan,
  stations: [Station],
  stops: [Size],
  visits: [Visit],
  drift: Drift,
  leg_tares: [Int],
) -> List<Occupation> {
  proved require leg_tares.size + 1 == visits.size
  proved require every leg in 1..visits.size {
    days.is_leg(stops, visits[0].arrival, visits[leg - 1], visits[leg])
  }

  claim follows(result, visits, plan.readings_per_occupation)
  claim is_at_stops(result, visits, stops)
  claim has_true_parts(result, stations, drift, leg_tares, visits[0].arrival)
  claim rests_only_between_days(result, visits[0].arrival)

  start = visits[0].arrival
  var occupations = List<Occupation>(), tares = 0, rested = 0s
  for index, visit in visits {
    invariant follows(occupations, visits[..index], plan.readings_per_occupation)
    invariant is_at_stops(occupations, visits[..index], stops)
    invariant has_true_parts(occupations, stations, drift, leg_tares, start)
    invariant rests_only_between_days(occupations, start)
    invariant if index < visits.size { tares == leg_tares[..index].sum() }
    invariant rested == if index == 0 { 0s } else { occupations[index - 1].rested }

    if occupations.last() is some(evening) and evening.day != visit.day {
      rested += visit.arrival - evening.end()
    }

    stop = stops[visit.position]
    readings = List.filled_by(plan.readings_per_occupation, number => {
      at = visit.arrival + timetable.reading_interval * number
      read_meter(stations[stop], at, drift.after(drift_time(at - start, rested)), tares)
    })

    occupations.push(Occupation { station: stop, day: visit.day, rested, readings })
    if index < leg_tares.size { tares += leg_tares[index] }
  }

  occupations
}

// A resting meter drifts more slowly, so only a quarter of its rest counts as time on its curve.
pub fn drift_time(elapsed: Duration, rested: Duration) -> Duration { elapsed - rested + rested / 4 }

expect drift_time(8h + 16h, 16h) == 8h + 4h

// Each part is rounded before they're added, so that the whole numbers add up exactly.
fn read_meter(station: Station, at: Moment, drift: Int, tares: Int) -> Reading {
  claim result.tide == tide_at(station, at)

  signal = station.signal
  earth_tide = whole_microgals(tide.gravity_change(at, station.latitude, station.longitude))
  Reading { at, signal, tide: earth_tide, drift, tares, value: signal + earth_tide + drift + tares }
}

// Each occupation is on its visit's day, and its readings are a minute apart from the arrival.
pub spec fn follows(occupations: [Occupation], visits: [Visit], per_occupation: Count) -> Bool {
  occupations.size == visits.size and every index, occupation in occupations {
    occupation.day == visits[index].day
      and occupation.readings.size == per_occupation
      and every number, reading in occupation.readings {
        reading.at == visits[index].arrival + timetable.reading_interval * number
      }
  }
}

pub spec fn is_at_stops(occupations: [Occupation], visits: [Visit], stops: [Size]) -> Bool {
  occupations.size == visits.size and every index, visit in visits {
    visit.position < stops.size and occupations[index].station == stops[visit.position]
  }
}

spec fn has_true_parts(
  occupations: [Occupation],
  stations: [Station],
  drift: Drift,
  leg_tares: [Int],
  start: Moment,
) -> Bool {
  occupations.size <= leg_tares.size + 1 and every index, occupation in occupations {
    occupation.station < stations.size and every reading in occupation.readings {
      reading.value == reading.signal + reading.tide + reading.drift + reading.tares
        and reading.signal == stations[occupation.station].signal
        and reading.tide == tide_at(stations[occupation.station], reading.at)
        and reading.drift == drift.after(drift_time(reading.at - start, occupation.rested))
        and reading.tares == leg_tares[..index].sum()
    }
  }
}

spec fn rests_only_between_days(occupations: [Occupation], start: Moment) -> Bool {
  (if occupations.size > 0 { occupations[0].rested == 0s }) and every leg in 1..occupations.size {
    rests_only_at_night(occupations[leg - 1], occupations[leg], start)
  }
}

pub spec fn rests_only_at_night(from: Occupation, to: Occupation, start: Moment) -> Bool {
  if to.day == from.day { return to.rested == from.rested }
  to.day == from.day + 1
    and from.readings.size > 0
    and to.readings.size > 0
    and to.readings[0].at == days.morning_of(to.day, start)
    and to.rested == from.rested + (to.readings[0].at - from.end())
}

pub spec fn tide_at(station: Station, at: Moment) -> Int {
  opaque

  tide.gravity_change(at, station.latitude, station.longitude).round().to_int() else 0
}
