// What follows from a survey's claims, when two of its readings or two surveys are compared. The
// lemmas that these proofs and `Survey.new` rest on come last.
part of survey

// Nothing jumps while the meter stands still: once the tide model and the drift curve are taken
// off, any two readings of one occupation are the same, whatever parts were booked for them.
pub proof fn no_tare_during_an_occupation(survey: Survey, index: Size, first: Size, second: Size) {
  require index < survey.occupations.size
  require first < survey.occupations[index].readings.size
  require second < survey.occupations[index].readings.size

  spec a = survey.occupations[index].readings[first]
  spec b = survey.occupations[index].readings[second]
  spec station = survey.stations[survey.occupations[index].station]
  spec start = survey.occupations[0].readings[0].at
  spec rested = survey.occupations[index].rested
  claim a.value - a.tide - a.drift == b.value - b.tide - b.drift
  claim a.value - tide_at(station, a.at) - survey.drift.after(drift_time(a.at - start, rested))
    == b.value - tide_at(station, b.at) - survey.drift.after(drift_time(b.at - start, rested))
}

// Working in days changes neither the ground nor the tare that chance gives any carried leg. Taking
// the nights before it off a leg's number gives its number in the survey without days.
pub proof fn days_change_no_truth(plan: Plan, leg: Size) {
  spec unbroken_plan = plan.without_days().without_placed_tares()

  require Survey.new(plan) succeeds and Survey.new(unbroken_plan) succeeds

  spec survey = Survey.new(plan)
  spec unbroken = Survey.new(unbroken_plan)
  claim identical(survey.stations, unbroken.stations) and identical(survey.bodies, unbroken.bodies)
  claim if leg < survey.leg_tares.size
      and survey.occupations[leg].day == survey.occupations[leg + 1].day
      and not placing.is_placed_on(leg, plan) {
    unbroken.leg_tares.get(leg - (survey.occupations[leg].day - 1)) == survey.leg_tares[leg]
  }
}

// Going by the numbers in readings.csv, a placed tare's reading exists, and has exactly that much
// more in tares than the reading before it.
pub proof fn placed_tare_is_there(plan: Plan, tare: PlacedTare) {
  require Survey.new(plan) succeeds and plan.placed_tares.has(tare)

  spec occupations = Survey.new(plan).occupations
  spec per_occupation = plan.readings_per_occupation
  claim every occupation in occupations { occupation.readings.size == per_occupation }
  claim any index in 1..occupations.size {
    tare.reading == index * per_occupation + 1
      and occupations[index].readings[0].tares
        == occupations[index - 1].readings[per_occupation - 1].tares + tare.size
  }

  spec survey = Survey.new(plan)
  spec leg = (tare.reading - 1) / per_occupation - 1
  prove 0 <= leg < survey.leg_tares.size
    and tare.reading == (leg + 1) * per_occupation + 1
    and survey.leg_tares[leg] == tare.size
  prove survey.leg_tares[..leg + 1].sum() == survey.leg_tares[..leg].sum() + tare.size
  prove occupations[leg + 1].readings[0].tares
    == occupations[leg].readings[per_occupation - 1].tares + tare.size
}

// Compares any one reading, and the leg after it, with those of the survey that has no placed
// tares.
pub proof fn placing_changes_nothing_else(plan: Plan, index: Size, number: Size) {
  spec plain_plan = plan.without_placed_tares()

  require Survey.new(plan) succeeds and Survey.new(plain_plan) succeeds

  spec survey = Survey.new(plan)
  spec plain = Survey.new(plain_plan)
  claim identical(survey.stations, plain.stations) and identical(survey.bodies, plain.bodies)
  claim survey.occupations.size == plain.occupations.size
  claim if index < survey.leg_tares.size and not placing.is_placed_on(index, plan) {
    survey.leg_tares[index] == plain.leg_tares[index]
  }

  claim if index < survey.occupations.size and number < plan.readings_per_occupation {
    (occupation, plain_occupation) = (survey.occupations[index], plain.occupations[index])
    (a, b) = (occupation.readings[number], plain_occupation.readings[number])
    occupation.station == plain_occupation.station
      and occupation.day == plain_occupation.day
      and a.at == b.at
      and a.signal == b.signal
      and a.tide == b.tide
      and a.drift == b.drift
  }

  claim if index < survey.occupations.size
      and number < plan.readings_per_occupation
      and plan.placed_tares.all(
        tare => index * plan.readings_per_occupation + number + 1 < tare.reading
      ) {
    survey.occupations[index].readings[number] == plain.occupations[index].readings[number]
  }

  spec planned = route.stops(survey.stations.size, plan.stations_per_loop, plan.pattern)
  spec visits = draws.schedule(plain_plan, planned)
  prove identical(plain_plan.without_placed_tares(), plain_plan)
  prove follows(survey.occupations, visits, plan.readings_per_occupation)
  prove follows(plain.occupations, visits, plan.readings_per_occupation)
  if index < survey.occupations.size and number < plan.readings_per_occupation {
    same_times_give_same_rest(survey, plain, visits, plan.readings_per_occupation, index)
    if plan.placed_tares.all(
      tare => index * plan.readings_per_occupation + number + 1 < tare.reading
    ) {
      prove every leg in 0..index {
        placing.reading_after(leg, plan) <= index * plan.readings_per_occupation + 1
      }

      prove every leg in 0..index { not placing.is_placed_on(leg, plan) }
      prove every leg in 0..index { survey.leg_tares[leg] == plain.leg_tares[leg] }
      prove survey.leg_tares[..index] == plain.leg_tares[..index]
    }
  }
}

proof fn same_times_give_same_rest(
  a: Survey,
  b: Survey,
  visits: [Visit],
  per_occupation: Count,
  index: Size,
) {
  require follows(a.occupations, visits, per_occupation)
    and follows(b.occupations, visits, per_occupation)
  require index < visits.size

  claim a.occupations[index].rested == b.occupations[index].rested

  if index > 0 {
    same_times_give_same_rest(a, b, visits, per_occupation, index - 1)
  }
}

proof fn no_loop_spans_a_night(
  plan: Plan,
  stops: [Size],
  start: Moment,
  visits: [Visit],
  occupations: [Occupation],
) {
  require route.takes_loops_in_turn(stops, plan.stations_per_loop) and visits.size <= Size.largest()
  require every visit in visits { visit.position < stops.size }
  require every leg in 1..visits.size { days.is_leg(stops, start, visits[leg - 1], visits[leg]) }
  require is_at_stops(occupations, visits, stops)
  require follows(occupations, visits, plan.readings_per_occupation)

  claim has_each_loop_in_one_day(occupations, plan)

  prove every later in 0..visits.size {
    every earlier in 0..later {
      keep_loop_whole(plan, occupations[earlier], occupations[later])
    }
  } by {
    days.loops_are_whole(stops, plan.stations_per_loop, start, visits, earlier, later)
  }
}

proof fn stop_is_occupied(
  stops: [Size],
  visits: [Visit],
  occupations: [Occupation],
  station: Size,
) {
  require stops.has(station) and is_at_stops(occupations, visits, stops)
  require every stop in stops {
    any visit in visits { stops[visit.position] == stop }
  }

  claim any occupation in occupations { occupation.station == station }

  prove any index in 0..visits.size { stops[visits[index].position] == station }
  prove any index in 0..visits.size { occupations[index].station == station }
}
