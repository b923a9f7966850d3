import ./occupation { Reading }
import ./plan { DayHours, GridSize, Hours }
import ./samples { SmallPlan, sample_plan }

fn Survey.readings(self) -> List<Reading> {
  @occupations.flat_map(occupation => copy occupation.readings)
}

test "an occupation has the readings asked for, a minute apart, with no jump" (small: SmallPlan) {
  for occupation in Survey.new(small.plan()).occupations {
    expect occupation.readings.size == small.readings
    for index in 1..occupation.readings.size {
      (before, after) = (occupation.readings[index - 1], occupation.readings[index])
      expect after.at - before.at == 1m
      expect (after.value - before.value).abs() <= 4
    }
  }
}

test "a meter that stands for a month never moves more than 4 µGal in a minute" {
  size = GridSize { columns: 2, rows: 1 }
  plan = Plan { ..sample_plan, seed: each(1, 2), size, readings_per_occupation: 30 * 24 * 60 }
  for occupation in Survey.new(plan).occupations {
    values = occupation.readings.map(reading => reading.value)
    expect every index in 1..values.size { (values[index] - values[index - 1]).abs() <= 4 }
  }
}

test "a leg takes time, and more for a longer way" (small: SmallPlan) {
  survey = Survey.new(small.plan())
  for leg in 0..survey.leg_tares.size {
    (from, to) = (survey.occupations[leg], survey.occupations[leg + 1])
    taken = to.readings[0].at - from.readings[from.readings.size - 1].at
    (a, b) = (survey.stations[from.station], survey.stations[to.station])
    metres = F64(b.east - a.east).hypot(F64(b.north - a.north))
    expect taken.float_seconds() >= 120.0 + metres / 12.0
  }
}

test "a chance of 0 gives no tares, and a chance of 1 gives one on every leg" {
  expect Survey.new(Plan { ..sample_plan, tare_chance: 0.0 }).leg_tares.all(tare => tare == 0)
  expect Survey.new(Plan { ..sample_plan, tare_chance: 1.0 }).leg_tares.all(tare => tare != 0)
}

test "a higher chance only adds tares" (seed: u64) {
  calm = Survey.new(Plan { ..sample_plan, seed, tare_chance: 0.1 })
  rough = Survey.new(Plan { ..sample_plan, seed, tare_chance: 0.5 })
  for leg, tare in calm.leg_tares { expect tare == 0 or tare == rough.leg_tares[leg] }
  expect calm.readings().map(r => r.value - r.tares) == rough.readings().map(r => r.value - r.tares)
}

test "another loop plan surveys the same ground" (seed: u64) {
  replanned = Plan { ..sample_plan, seed, pattern: :step, stations_per_loop: 2 }
  expect Survey.new(replanned).stations == Survey.new(Plan { ..sample_plan, seed }).stations
}

test "another seed changes every part" {
  (one, two) =
    (Survey.new(sample_plan).readings(), Survey.new(Plan { ..sample_plan, seed: 2 }).readings())
  expect one.map(r => r.signal) != two.map(r => r.signal)
  expect one.map(r => r.tide) != two.map(r => r.tide)
  expect one.map(r => r.drift) != two.map(r => r.drift)
  expect one.map(r => r.tares) != two.map(r => r.tares)
}

test "a grid may be 1000 km along a side, and no more" {
  size = each(GridSize { columns: 2, rows: 1 }, GridSize { columns: 1, rows: 2 })
  expect Survey.new(Plan { ..sample_plan, size, spacing: 1_000_000 }).stations.size == 2
  expect Survey.new(Plan { ..sample_plan, size, spacing: 1_000_000.001 }) fails Unworkable.too_wide
}

test "a survey that would outlast the tide model is refused" {
  vast = GridSize { columns: 1_000_000_000, rows: 1_000_000_000 }
  expect Survey.new(Plan { ..sample_plan, size: vast, spacing: 0.001 }) fails Unworkable.too_long
  expect Survey.new(Plan {
    ..sample_plan,
    readings_per_occupation: Int.max_value(),
  }) fails Unworkable.too_long

  // Here it's the travel that takes too long.
  wide = GridSize { columns: 200, rows: 200 }
  expect Survey.new(Plan {
    ..sample_plan,
    size: wide,
    spacing: 5000,
    stations_per_loop: 1,
  }) fails Unworkable.too_long
}

// An occupation in a model of the rules for days, with its time on the drift curve.
data ModelVisit { station: Size, day: Int, at: Moment, on_curve: Duration, tares: Int }
data ModelLeg { to: Size, taken: Duration, tare: Int }

// Returns the legs of each loop, which it tells apart by counting the returns to the base.
fn model_loops(plan: Plan, unbroken: Survey) -> List<List<ModelLeg>> {
  returns_per_loop = if plan.pattern is :step { 2 } else { 1 }
  var loops = List<List<ModelLeg>>(), returns = 0
  for leg, tare in unbroken.leg_tares {
    (from, to) = (unbroken.occupations[leg], unbroken.occupations[leg + 1])
    if loops.size == returns / returns_per_loop { loops.push([]) }
    taken = to.readings[0].at - from.readings[0].at
    loops[loops.size - 1].push(ModelLeg { to: to.station, taken, tare })
    if to.station == 0 { returns += 1 }
  }

  loops
}

fn model_time(legs: [ModelLeg]) -> Duration { 1s * legs.sum(leg => leg.taken.seconds()) }

// Follows the crew through the days with a watch.
fn model_visits(plan: Plan, unbroken: Survey, limit: Duration) -> List<ModelVisit> {
  var dawn = unbroken.occupations[0].readings[0].at
  var now = ModelVisit { station: 0, day: 1, at: dawn, on_curve: 0s, tares: 0 }
  var visits: List<ModelVisit> = [now]
  stay = 1m * plan.readings_per_occupation
  for legs in model_loops(plan, unbroken) {
    if now.at + model_time(legs) + stay > dawn + limit {
      dawn += 24h
      night = dawn - (now.at + stay)
      now = ModelVisit {
        ..now,
        day: now.day + 1,
        at: dawn,
        on_curve: now.on_curve + stay + night / 4,
      }

      visits.push(now)
    }

    for leg in legs {
      now.station = leg.to
      now.at += leg.taken
      now.on_curve += leg.taken
      now.tares += leg.tare
      visits.push(now)
    }
  }

  visits
}

// Tries a day that's `spare` hundredths of an hour longer than the least that would do.
fn expect_days_as_modelled(plan: Plan, spare: Int) {
  unbroken = Survey.new(plan)
  longest = model_loops(plan, unbroken).map(legs => model_time(legs)).max() else panic("no loops")
  least = ((longest.seconds() + 60 * plan.readings_per_occupation) * 100).ceil_div(3600)
  hundredths = min(least + spare, 2399)
  in_days = Plan { ..plan, day_hours: DayHours(Hours.units(hundredths)) }
  if hundredths < least {
    expect Survey.new(in_days) fails Unworkable.day_too_short(Hours.units(least))
    return
  }

  survey = Survey.new(in_days)
  expect survey.stations == unbroken.stations and survey.bodies == unbroken.bodies
  expected = model_visits(plan, unbroken, 1h * hundredths / 100)
  expect survey.occupations.size == expected.size
  for index, occupation in survey.occupations {
    model = expected[index]
    expect occupation.station == model.station and occupation.day == model.day
    expect occupation.readings.size == plan.readings_per_occupation
    if occupation.day == 1 {
      expect occupation.readings == unbroken.occupations[index].readings
    }

    for minute, reading in occupation.readings {
      expect reading.at == model.at + 1m * minute and reading.tares == model.tares
      expect reading.drift == unbroken.drift.after(model.on_curve + 1m * minute)
    }
  }
}

test "a survey in days is the unbroken one, with the model's nights" (small: SmallPlan, spare: u8) {
  for hundredths in [-1, 0, Int(spare), 2400] { expect_days_as_modelled(small.plan(), hundredths) }
}

test "the days are as modelled at every limit, from too short to a single day" {
  size = GridSize { columns: 4, rows: 3 }
  plan = Plan {
    ..sample_plan,
    size,
    stations_per_loop: 2,
    pattern: each(plan.Pattern.all),
    tare_chance: 1.0,
  }

  for spare in -1..400 { expect_days_as_modelled(plan, spare) }
}
