// Makes the survey that a plan asks for, and keeps all that's true of each reading.
part survey_proofs, survey_rules

import ./days { Visit }
import ./draws
import ./ground { Body, Station }
import ./meter { Drift }
import ./occupation { Occupation }
import ./placing
import ./plan { Count, PlacedTare, Plan, Unworkable }
import ./route
import ./timetable
import ./walk { drift_time, follows, is_at_stops, rests_only_at_night, tide_at }

const max_side_metres = 1_000_000.0

// Leg n goes from occupation n to occupation n + 1, and `leg_tares[n]` is its tare. It's a night if
// those are on different days, and otherwise the meter is carried.
pub type Survey {
  pub readonly bodies: List<Body>,
  pub readonly stations: List<Station>,
  pub readonly occupations: List<Occupation>,
  pub readonly leg_tares: List<Int>,
  pub readonly drift: Drift,
}
  claim @leg_tares.size + 1 == @occupations.size
  claim every occupation in @occupations {
    occupation.station < @stations.size and occupation.readings.size > 0
  }
  // A reading is exactly the sum of its parts.
  claim every occupation in @occupations {
    every reading in occupation.readings {
      reading.value == reading.signal + reading.tide + reading.drift + reading.tares
        and reading.signal == @stations[occupation.station].signal
    }
  }
  // A reading has the earth tide of its own place and time.
  claim every occupation in @occupations {
    every reading in occupation.readings {
      reading.tide == tide_at(@stations[occupation.station], reading.at)
    }
  }
  // All the readings lie on one drift curve, which starts at the first of them.
  claim every occupation in @occupations {
    every reading in occupation.readings {
      reading.drift
        == @drift.after(drift_time(reading.at - @occupations[0].readings[0].at, occupation.rested))
    }
  }
  // A reading has the tares of the legs before its occupation, and no others.
  claim every index, occupation in @occupations {
    every reading in occupation.readings { reading.tares == @leg_tares[..index].sum() }
  }
  // A carried leg goes from one station to a different one. A night is at the base, with no tare.
  claim every leg in 0..@leg_tares.size {
    (from, to) = (@occupations[leg], @occupations[leg + 1])
    if from.day == to.day {
      from.station != to.station
    } else {
      from.station == route.base and to.station == route.base and @leg_tares[leg] == 0
    }
  }
  // The days begin 24 hours apart, and the meter rests for just the time between them.
  claim @occupations[0].day == 1 and @occupations[0].rested == 0s
  claim every leg in 0..@leg_tares.size {
    rests_only_at_night(@occupations[leg], @occupations[leg + 1], @occupations[0].readings[0].at)
  }

pub fn Survey.new(plan: Plan) -> Survey {
  claim if succeeds { result.fills_the_grid(plan) }
  claim if succeeds { result.starts_and_ends_at_the_base() }
  claim if succeeds { result.misses_no_station() }
  claim if succeeds { result.returns_after_each_loop(plan) }
  claim if succeeds { has_each_loop_in_one_day(result.occupations, plan) }
  claim if succeeds { result.keeps_to_hours(plan) }
  claim if succeeds { result.has_placed_tares(plan) }
  claim if succeeds {
    result.keeps_to_route(route.stops(result.stations.size, plan.stations_per_loop, plan.pattern))
  }

  // Each part is what its own options give, whatever the other options are.
  claim if succeeds { identical(result.drift, draws.drift_curve(plan.seed)) }
  claim if succeeds {
    ground = draws.lay_out(plan.without_days().without_placed_tares())
    identical((result.bodies, result.stations), ground)
  }

  claim if succeeds {
    planned = route.stops(result.stations.size, plan.stations_per_loop, plan.pattern)
    timed = draws.schedule(plan.without_placed_tares(), planned)
    follows(result.occupations, timed, plan.readings_per_occupation)
  }

  claim if succeeds {
    legs = route.stops(result.stations.size, plan.stations_per_loop, plan.pattern).size - 1
    result.has_drawn_tares(plan, draws.carried_tares(plan.seed, plan.tare_chance, legs))
  }

  longest_side = F64(max(plan.size.columns, plan.size.rows) - 1) * F64(plan.spacing)
  if longest_side > max_side_metres { fail Unworkable.too_wide }
  if timetable.is_hopeless(plan) { fail Unworkable.too_long }

  stops = route.stops(plan.size.columns * plan.size.rows, plan.stations_per_loop, plan.pattern)

  // Placing a tare mustn't change the times, and neither that nor working in days may change the
  // ground. These draws are never shown those options, which is how that's proved.
  visits = draws.schedule(plan.without_placed_tares(), stops)
  (bodies, stations) = draws.lay_out(plan.without_days().without_placed_tares())

  drift = draws.drift_curve(plan.seed)
  by_chance = tares_by_leg(visits, draws.carried_tares(plan.seed, plan.tare_chance, stops.size - 1))
  leg_tares = placing.with_placed_tares(plan, visits, by_chance)
  occupations = walk.take_readings(plan, stations, stops, visits, drift, leg_tares)

  proof no_loop_spans_a_night(plan, stops, visits[0].arrival, visits, occupations)
  prove every station in 0..stations.size {
    any occupation in occupations { occupation.station == station }
  } by {
    stop_is_occupied(stops, visits, occupations, station)
  }

  Survey { bodies, stations, occupations, leg_tares, drift }
}

// A night draws no tare, so each carried leg has the same one with or without days.
fn tares_by_leg(visits: [Visit], carried: [Int]) -> List<Int> {
  claim result.size == visits.size - 1 and every leg, tare in result {
    if visits[leg].day == visits[leg + 1].day {
      carried.get(visits[leg].position) == tare
    } else {
      tare == 0
    }
  }

  List.filled_by(visits.size - 1, leg => {
    if visits[leg].day == visits[leg + 1].day { carried[visits[leg].position] } else { 0 }
  })
}
