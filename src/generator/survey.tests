import ./plan { GridSize }
import ./samples { SmallPlan, sample_plan }

fn Survey.readings(self) -> List<Reading> { @occupations.flat_map(visit => copy visit.readings) }

test "an occupation has the readings asked for, a minute apart, with no jump" (small: SmallPlan) {
  for visit in Survey.new(small.plan()).occupations {
    expect visit.readings.size == small.readings
    for index in 1..visit.readings.size {
      (before, after) = (visit.readings[index - 1], visit.readings[index])
      expect after.at - before.at == 1m
      expect (after.value - before.value).abs() <= 4
    }
  }
}

test "the smallest tare would be caught within an occupation, even against the tide and drift" {
  var readings = copy Survey.new(sample_plan).occupations[0].readings
  expect has_no_jump(readings)
  jump = each(16, -16)
  for edit reading in readings[each(1, 2)..] { reading.value += jump }
  expect not has_no_jump(readings)
}

test "a meter that stands for a month never moves more than 4 µGal in a minute" {
  size = GridSize { columns: 2, rows: 1 }
  plan = Plan { ..sample_plan, seed: each(1, 2), size, readings_per_occupation: 30 * 24 * 60 }
  for visit in Survey.new(plan).occupations {
    values = visit.readings.map(reading => reading.value)
    expect every index in 1..values.size { (values[index] - values[index - 1]).abs() <= 4 }
  }
}

test "a leg takes time, and more for a longer way" (small: SmallPlan) {
  survey = Survey.new(small.plan())
  for leg in 0..survey.leg_tares.size {
    (from, to) = (survey.occupations[leg], survey.occupations[leg + 1])
    taken = to.readings[0].at - from.readings[from.readings.size - 1].at
    (a, b) = (survey.stations[from.station], survey.stations[to.station])
    metres = F64(b.east - a.east).hypot(F64(b.north - a.north))
    expect taken.float_seconds() >= 120.0 + metres / 12.0
  }
}

test "a chance of 0 gives no tares, and a chance of 1 gives one on every leg" {
  expect Survey.new(Plan { ..sample_plan, tare_chance: 0.0 }).leg_tares.all(tare => tare == 0)
  expect Survey.new(Plan { ..sample_plan, tare_chance: 1.0 }).leg_tares.all(tare => tare != 0)
}

test "a higher chance only adds tares" (seed: u64) {
  calm = Survey.new(Plan { ..sample_plan, seed, tare_chance: 0.1 })
  rough = Survey.new(Plan { ..sample_plan, seed, tare_chance: 0.5 })
  for leg, tare in calm.leg_tares { expect tare == 0 or tare == rough.leg_tares[leg] }
  expect calm.readings().map(r => r.value - r.tares) == rough.readings().map(r => r.value - r.tares)
}

test "another loop plan surveys the same ground" (seed: u64) {
  replanned = Plan { ..sample_plan, seed, pattern: :step, stations_per_loop: 2 }
  expect Survey.new(replanned).stations == Survey.new(Plan { ..sample_plan, seed }).stations
}

test "another seed changes every part" {
  (one, two) =
    (Survey.new(sample_plan).readings(), Survey.new(Plan { ..sample_plan, seed: 2 }).readings())
  expect one.map(r => r.signal) != two.map(r => r.signal)
  expect one.map(r => r.tide) != two.map(r => r.tide)
  expect one.map(r => r.drift) != two.map(r => r.drift)
  expect one.map(r => r.tares) != two.map(r => r.tares)
}

test "a grid may be 1000 km along a side, and no more" {
  size = each(GridSize { columns: 2, rows: 1 }, GridSize { columns: 1, rows: 2 })
  expect Survey.new(Plan { ..sample_plan, size, spacing: 1_000_000 }).stations.size == 2
  expect Survey.new(Plan { ..sample_plan, size, spacing: 1_000_000.001 }) fails Unworkable.too_wide
}

test "a survey that would outlast the tide model is refused" {
  vast = GridSize { columns: 1_000_000_000, rows: 1_000_000_000 }
  expect Survey.new(Plan { ..sample_plan, size: vast, spacing: 0.001 }) fails Unworkable.too_long
  expect Survey.new(Plan {
    ..sample_plan,
    readings_per_occupation: Int.max_value(),
  }) fails Unworkable.too_long

  // Here it's the travel that takes too long.
  wide = GridSize { columns: 200, rows: 200 }
  expect Survey.new(Plan {
    ..sample_plan,
    size: wide,
    spacing: 5000,
    stations_per_loop: 1,
  }) fails Unworkable.too_long
}
