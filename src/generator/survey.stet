// Makes the survey that a plan asks for, and keeps all that's true of each reading.
part survey_proofs

import ./days { Visit }
import ./draws
import ./ground { Body, Station }
import ./meter { Drift }
import ./occupation { Occupation }
import ./placing
import ./plan { Count, PlacedTare, Plan, Unworkable }
import ./route
import ./timetable
import ./walk { drift_time, follows, rests_only_at_night, tide_at }

const max_side_metres = 1_000_000.0

// Leg n goes from occupation n to occupation n + 1, and `leg_tares[n]` is its tare. It's a night if
// those are on different days, and otherwise the meter is carried.
pub type Survey {
  pub readonly bodies: List<Body>,
  pub readonly stations: List<Station>,
  pub readonly occupations: List<Occupation>,
  pub readonly leg_tares: List<Int>,
  pub readonly drift: Drift,
}
  claim @leg_tares.size + 1 == @occupations.size
  claim every occupation in @occupations {
    occupation.station < @stations.size and occupation.readings.size > 0
  }
  // A reading is exactly the sum of its parts.
  claim every occupation in @occupations {
    every reading in occupation.readings {
      reading.value == reading.signal + reading.tide + reading.drift + reading.tares
        and reading.signal == @stations[occupation.station].signal
    }
  }
  // A reading has the earth tide of its own place and time.
  claim every occupation in @occupations {
    every reading in occupation.readings {
      reading.tide == tide_at(@stations[occupation.station], reading.at)
    }
  }
  // All the readings lie on one drift curve, which starts at the first of them.
  claim every occupation in @occupations {
    every reading in occupation.readings {
      reading.drift
        == @drift.after(drift_time(reading.at - @occupations[0].readings[0].at, occupation.rested))
    }
  }
  // A reading has the tares of the legs before its occupation, and no others.
  claim every index, occupation in @occupations {
    every reading in occupation.readings { reading.tares == @leg_tares[..index].sum() }
  }
  // A carried leg goes from one station to a different one. A night is at the base, with no tare.
  claim every leg in 0..@leg_tares.size {
    (from, to) = (@occupations[leg], @occupations[leg + 1])
    if from.day == to.day {
      from.station != to.station
    } else {
      from.station == route.base and to.station == route.base and @leg_tares[leg] == 0
    }
  }
  // The days begin 24 hours apart, and the meter rests for just the time between them.
  claim @occupations[0].day == 1 and @occupations[0].rested == 0s
  claim every leg in 0..@leg_tares.size {
    rests_only_at_night(@occupations[leg], @occupations[leg + 1], @occupations[0].readings[0].at)
  }

spec fn keep_loop_whole(plan: Plan, a: Occupation, b: Occupation) -> Bool {
  if route.share_a_loop(a.station, b.station, plan.stations_per_loop) { a.day == b.day }
}

pub fn Survey.new(plan: Plan) -> Survey {
  claim if succeeds { result.stations.size == plan.size.columns * plan.size.rows }
  claim if succeeds {
    every index, station in result.stations { station.is_in_place(plan, index) }
  }

  claim if succeeds {
    result.occupations[0].station == route.base
      and result.occupations[result.occupations.size - 1].station == route.base
  }

  claim if succeeds {
    every station in 0..result.stations.size {
      any occupation in result.occupations { occupation.station == station }
    }
  }

  claim if succeeds {
    route.returns_after_each_loop(
      result.occupations.map(occupation => occupation.station),
      plan.stations_per_loop,
    )
  }

  // Apart from the mornings after each night, the walk is the plan's route, so all that's claimed
  // of that holds here too.
  claim if succeeds {
    planned = route.stops(result.stations.size, plan.stations_per_loop, plan.pattern)
    nights = result.occupations[result.occupations.size - 1].day - 1
    result.occupations.size == planned.size + nights
      and every index, occupation in result.occupations {
        planned.get(index - (occupation.day - 1)) == occupation.station
      }
  }

  claim if succeeds and plan.day_hours is none {
    every occupation in result.occupations { occupation.day == 1 }
  }

  // All the visits to a loop's stations are on one day.
  claim if succeeds {
    every later in 0..result.occupations.size {
      every earlier in 0..later {
        keep_loop_whole(plan, result.occupations[earlier], result.occupations[later])
      }
    }
  }

  // Every occupation is over within the plan's hours of its day's morning.
  claim if succeeds and plan.day_hours is some(hours) {
    every occupation in result.occupations {
      days.fits_in(
        occupation.end() - days.morning_of(occupation.day, result.occupations[0].readings[0].at),
        hours,
      )
    }
  }

  // Neither the ground nor the tares that are drawn for the carried legs depend on the days, or on
  // the tares that are placed.
  claim if succeeds {
    identical(
      (result.bodies, result.stations),
      draws.lay_out(plan.without_days().without_placed_tares()),
    )
  }

  claim if succeeds {
    drawn = draws.carried_tares(
      plan.seed,
      plan.tare_chance,
      route.stops(result.stations.size, plan.stations_per_loop, plan.pattern).size - 1,
    )
    every leg, tare in result.leg_tares {
      day = result.occupations[leg].day
      if result.occupations[leg + 1].day == day and not placing.is_placed_on(leg, plan) {
        drawn.get(leg - (day - 1)) == tare
      }
    }
  }

  // Every placed tare is on the leg that leads to its reading, at exactly its size.
  claim if succeeds {
    every tare in plan.placed_tares {
      any leg in 0..result.leg_tares.size {
        tare.reading == placing.reading_after(leg, plan) and result.leg_tares[leg] == tare.size
      }
    }
  }

  // Neither the times nor the drift curve depend on the tares that are placed.
  claim if succeeds {
    planned = route.stops(result.stations.size, plan.stations_per_loop, plan.pattern)
    follows(
      result.occupations,
      draws.schedule(plan.without_placed_tares(), planned),
      plan.readings_per_occupation,
    )
  }

  claim if succeeds { identical(result.drift, draws.drift_curve(plan.seed)) }

  longest_side = F64(max(plan.size.columns, plan.size.rows) - 1) * F64(plan.spacing)
  if longest_side > max_side_metres { fail Unworkable.too_wide }
  if timetable.is_hopeless(plan) { fail Unworkable.too_long }

  station_count = plan.size.columns * plan.size.rows
  stops = route.stops(station_count, plan.stations_per_loop, plan.pattern)

  // Placing a tare mustn't change the times, and neither that nor working in days may change the
  // ground. These draws are never shown those options, which is how that's proved.
  visits = draws.schedule(plan.without_placed_tares(), stops)
  (bodies, stations) = draws.lay_out(plan.without_days().without_placed_tares())

  drift = draws.drift_curve(plan.seed)
  by_chance = tares_by_leg(visits, draws.carried_tares(plan.seed, plan.tare_chance, stops.size - 1))
  leg_tares = placing.with_placed_tares(plan, visits, by_chance)
  occupations = walk.take_readings(plan, stations, stops, visits, drift, leg_tares)

  prove occupations.size == visits.size
  prove every index in 0..visits.size {
    occupations[index].station == stops[visits[index].position]
  }

  prove every later in 0..visits.size {
    every earlier in 0..later {
      keep_loop_whole(plan, occupations[earlier], occupations[later])
    }
  } by {
    days.loops_are_whole(stops, plan.stations_per_loop, visits[0].arrival, visits, earlier, later)
  }

  prove every station in 0..station_count {
    any occupation in occupations { occupation.station == station }
  } by {
    misses_no_station(stops, visits, occupations, station)
  }

  Survey { bodies, stations, occupations, leg_tares, drift }
}

proof fn misses_no_station(
  stops: [Size],
  visits: [Visit],
  occupations: [Occupation],
  station: Size,
) {
  require stops.has(station) and occupations.size == visits.size
  require every visit in visits { visit.position < stops.size }
  require every stop in stops {
    any visit in visits { stops[visit.position] == stop }
  }

  require every index in 0..visits.size {
    occupations[index].station == stops[visits[index].position]
  }

  claim any occupation in occupations { occupation.station == station }

  prove any index in 0..visits.size { stops[visits[index].position] == station }
  prove any index in 0..visits.size { occupations[index].station == station }
}

// A night draws no tare, so each carried leg has the same one with or without days.
fn tares_by_leg(visits: [Visit], carried: [Int]) -> List<Int> {
  List.filled_by(visits.size - 1, leg => {
    if visits[leg].day == visits[leg + 1].day { carried[visits[leg].position] } else { 0 }
  })
}
