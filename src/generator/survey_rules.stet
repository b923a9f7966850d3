// The terms in which `Survey.new` claims that a survey keeps to its plan.
part of survey

spec fn Survey.fills_the_grid(self, plan: Plan) -> Bool {
  @stations.size == plan.size.columns * plan.size.rows
    and every index, station in @stations { station.is_in_place(plan, index) }
}

spec fn Survey.starts_and_ends_at_the_base(self) -> Bool {
  @occupations[0].station == route.base
    and @occupations[@occupations.size - 1].station == route.base
}

spec fn Survey.misses_no_station(self) -> Bool {
  every station in 0..@stations.size {
    any occupation in @occupations { occupation.station == station }
  }
}

spec fn Survey.returns_after_each_loop(self, plan: Plan) -> Bool {
  route.returns_after_each_loop(
    @occupations.map(occupation => occupation.station),
    plan.stations_per_loop,
  )
}

// Apart from the mornings after each night, the walk is the route, so all that's claimed of that
// holds of the survey too.
spec fn Survey.keeps_to_route(self, stops: [Size]) -> Bool {
  nights = @occupations[@occupations.size - 1].day - 1
  @occupations.size == stops.size + nights and every index, occupation in @occupations {
    stops.get(index - (occupation.day - 1)) == occupation.station
  }
}

// All the visits to a loop's stations are on one day.
spec fn has_each_loop_in_one_day(occupations: [Occupation], plan: Plan) -> Bool {
  every later in 0..occupations.size {
    every earlier in 0..later {
      keep_loop_whole(plan, occupations[earlier], occupations[later])
    }
  }
}

spec fn keep_loop_whole(plan: Plan, a: Occupation, b: Occupation) -> Bool {
  if route.share_a_loop(a.station, b.station, plan.stations_per_loop) { a.day == b.day }
}

// Every occupation is over within the plan's hours of its day's morning. With no such hours,
// there's only one day.
spec fn Survey.keeps_to_hours(self, plan: Plan) -> Bool {
  start = @occupations[0].readings[0].at
  every occupation in @occupations {
    if plan.day_hours is some(hours) {
      days.fits_in(occupation.end() - days.morning_of(occupation.day, start), hours)
    } else {
      occupation.day == 1
    }
  }
}

// The carried legs have the drawn tares in order, except where the plan places one.
spec fn Survey.has_drawn_tares(self, plan: Plan, drawn: [Int]) -> Bool {
  every leg, tare in @leg_tares {
    day = @occupations[leg].day
    if @occupations[leg + 1].day == day and not placing.is_placed_on(leg, plan) {
      drawn.get(leg - (day - 1)) == tare
    }
  }
}

// Every placed tare is on the leg that leads to its reading, at exactly its size.
spec fn Survey.has_placed_tares(self, plan: Plan) -> Bool {
  every tare in plan.placed_tares {
    any leg in 0..@leg_tares.size {
      tare.reading == placing.reading_after(leg, plan) and @leg_tares[leg] == tare.size
    }
  }
}
