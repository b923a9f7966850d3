// These tests compare a survey that has placed tares with the plain one, reading by reading.
import ./occupation { Reading }
import ./plan { DayHours, GridSize, Pattern, PlacedTare, TareSize }
import ./samples { SmallPlan, sample_plan }
import ./survey { Survey }

// A line of the class's sheet.
data Row { occupation: Size, station: Size, day: Count, reading: Reading }

fn sheet(made: Survey) -> List<Row> {
  var rows = List<Row>()
  for index, occupation in made.occupations {
    for reading in occupation.readings {
      rows.push(Row {
        occupation: index,
        station: occupation.station,
        day: occupation.day,
        reading,
      })
    }
  }

  rows
}

// Goes by a row and the one above it, as a teacher would.
fn model_obstacle(rows: [Row], number: Count) -> Obstacle? {
  if number > rows.size { return :past_the_end(rows.size) }
  if number == 1 { return :at_the_start }
  (above, row) = (rows[number - 2], rows[number - 1])
  if above.day != row.day { return :after_night }
  if above.station == row.station { :within_occupation } else { none }
}

// Goes down the plain sheet, where each row jumps as it did unless a tare is placed there.
fn model_sheet(plain: [Row], tares: [PlacedTare]) -> List<Row> {
  var rows = copy plain
  for index in 1..rows.size {
    by_chance = plain[index].reading.tares - plain[index - 1].reading.tares
    jump: Int = tares.first_where(tare => tare.reading == index + 1)?.size else by_chance
    total = rows[index - 1].reading.tares + jump
    rows[index].reading.value += total - plain[index].reading.tares
    rows[index].reading.tares = total
  }

  rows
}

fn expect_placed_as_modelled(plan: Plan, plain: Survey, tares: [PlacedTare]) {
  placed = Plan { ..plan, placed_tares: copy tares }
  rows = sheet(plain)
  for index, tare in tares {
    is_repeat = tares[..index].any(earlier => earlier.reading == tare.reading)
    found: Obstacle? = if is_repeat { :named_twice } else { model_obstacle(rows, tare.reading) }
    if found is some(obstacle) {
      expect Survey.new(placed) fails Unworkable.misplaced_tare(tare.reading, obstacle)
      return
    }
  }

  made = Survey.new(placed)
  expect made.stations == plain.stations and made.bodies == plain.bodies
  expect sheet(made) == model_sheet(rows, tares)
}

// Gives the crew the shortest day that will do, so that there are many nights. A plan that no day
// is long enough for stays as it is.
fn in_short_days(plan: Plan) -> Plan {
  _ = Survey.new(Plan { ..plan, day_hours: DayHours(0.01) }) catch :day_too_short(least) {
    return Plan { ..plan, day_hours: DayHours.of(least) }
  }

  panic("no loop takes less than a minute")
}

test "a tare is placed or refused as modelled, at every reading and past the last" {
  unbroken = Plan {
    ..sample_plan,
    size: GridSize { columns: 3, rows: 2 },
    stations_per_loop: 2,
    pattern: each(Pattern.all),
    readings_per_occupation: each(1, 3),
    tare_chance: 0.5,
  }

  plan = each(unbroken, in_short_days(unbroken))
  plain = Survey.new(plan)
  expect (plan.day_hours is none) == sheet(plain).all(row => row.day == 1)
  for reading in 1..sheet(plain).size + 5 {
    expect_placed_as_modelled(plan, plain, [PlacedTare { reading, size: -2000 }])
  }
}

data Wish { place: u16, size: TareSize }
type Wishes = List<Wish> where it.size <= 12

test "several tares are placed or refused as modelled, in any order" (
  small: SmallPlan,
  has_days: Bool,
  wishes: Wishes,
) {
  plan = if has_days { in_short_days(small.plan()) } else { small.plan() }
  plain = Survey.new(plan)
  rows = sheet(plain)
  tares = wishes.map(wish => PlacedTare {
    reading: 1 + Int(wish.place) % (rows.size + 2),
    size: wish.size,
  })

  expect_placed_as_modelled(plan, plain, tares)

  // Most such lists are refused, so also try the part of each that shouldn't be.
  var possible = List<PlacedTare>()
  for tare in tares {
    is_new = possible.all(other => other.reading != tare.reading)
    if is_new and model_obstacle(rows, tare.reading) is none { possible.push(tare) }
  }

  expect_placed_as_modelled(plan, plain, possible)
}

test "a reading that's named twice is refused, even at the same size" {
  placed_tares: List<PlacedTare> = [
    PlacedTare { reading: 13, size: 80 },
    PlacedTare { reading: 4, size: 80 },
    PlacedTare { reading: 13, size: each(80, -80) },
  ]
  expect Survey.new(Plan { ..sample_plan, placed_tares }) fails Unworkable.misplaced_tare(
    13,
    :named_twice,
  )
}
