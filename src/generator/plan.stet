// What the user chooses about a survey.
pub module

pub type Count = Int where it >= 1, "must be at least 1"
pub type Metres = Decimal(3)
pub type Spacing = Metres where it > 0, "must be above 0"
pub type Chance = F64 where 0.0 <= it <= 1.0, "must be from 0 to 1"
pub type Hours = Decimal(2)
pub type DayHours = Hours where 0 < it < 24, "must be above 0 and below 24"
pub type TareSize = Int where 20 <= it <= 2000 or -2000 <= it <= -20

// The stations form a grid, with columns from west to east and rows from south to north.
pub data GridSize { columns: Count, rows: Count } where columns > 1 or rows > 1

pub GridSize is Shown {
  fn text(self) -> Text { "{@columns}x{@rows}" }
}

pub GridSize is FromText {
  misfit = "must be COLUMNSxROWS, such as 8x6, with at least two stations"

  fn read(text: Str) -> GridSize? {
    (before, after) = text.cut('x')
    columns = try Count.of(try before.parse_digits(10))
    rows = try Count.of(try (try after).parse_digits(10))
    if columns == 1 and rows == 1 { return none }
    GridSize { columns, rows }
  }
}

// The order of the visits in one loop, shown for the base A and the stations B, C and D.
pub type Pattern =
  | circuit  // A B C D A
  | ladder   // A B C D C B A
  | step     // A B A B C B C D C D A

// A jump of `size` µGal just before a reading, which is given by its number in readings.csv.
pub data PlacedTare { reading: Count, size: TareSize }

pub PlacedTare is Shown {
  fn text(self) -> Text { "{@reading}:{@size}" }
}

pub PlacedTare is FromText {
  misfit = "must be READING:SIZE, such as 10:80, with a reading from 1 and a whole size"
    + " from 20 to 2000 or -20 to -2000"

  fn read(text: Str) -> PlacedTare? {
    (before, after) = text.cut(':')
    reading = try Count.of(try before.parse_digits(10))
    size = try TareSize.of(try (try after).to_int())
    PlacedTare { reading, size }
  }
}

pub data Plan {
  seed: u64,
  size: GridSize,
  spacing: Spacing,
  stations_per_loop: Count,
  pattern: Pattern,
  readings_per_occupation: Count,
  tare_chance: Chance,
  day_hours: DayHours?,  // Without this, the crew works around the clock.
  placed_tares: List<PlacedTare>,
}

pub fn Plan.without_days(self) -> Plan { Plan { ..self, day_hours: none } }
pub fn Plan.without_placed_tares(self) -> Plan { Plan { ..self, placed_tares: [] } }

// Why a plan is beyond what the physical model can describe, or the crew can do.
pub type Unworkable =
  | too_wide
  | too_long
  | day_too_short(least: Hours)
  | misplaced_tare(reading: Count, Obstacle)

// Why a tare can't come just before a reading.
pub type Obstacle =
  | named_twice
  | past_the_end(last: Int)
  | at_the_start
  | within_occupation
  | after_night

pub fn Unworkable.message(self) -> LogLine {
  match self {
    :too_wide => "the grid is over 1000 km along a side, which is too much for a flat map"
    :too_long => "the survey would run into the year 2100, where the tide model ends"
    :day_too_short(least) if least < 24 =>
      "the longest loop needs --day-hours {least} or more; allow that, or try a smaller --loop"
    :day_too_short(least) =>
      "no day is long enough for the longest loop, which needs {least} hours; try a smaller --loop"
    :misplaced_tare(reading, obstacle) =>
      "can't place a tare before reading {reading}: {obstacle.message()}"
  }
}

fn Obstacle.message(self) -> LogLine {
  match self {
    :named_twice => "that reading is named twice"
    :past_the_end(last) => "the survey ends at reading {last}"
    :at_the_start => "it opens the survey, so the meter hasn't been carried yet"
    :within_occupation => "it isn't the first of its occupation, so the meter isn't being carried"
    :after_night => "it follows a night, when the meter isn't carried"
  }
}

expect GridSize.read("8x6") == GridSize { columns: 8, rows: 6 }
expect GridSize.read(each("1x1", "0x5", "5x0", "8", "8x", "x6", "-2x3", "2x3x4", "")) is none
test "a size reads back" (size: GridSize) { expect GridSize.read("{size}") == size }

expect PlacedTare.read(each("10:80", "10:+80", "010:080")) == PlacedTare { reading: 10, size: 80 }
expect PlacedTare.read("1:{each(20, 2000, -20, -2000)}") is not none
expect PlacedTare.read("1:{each(0, 19, 2001, -19, -2001, Int.min_value())}") is none
expect PlacedTare.read(each("", "10", "10:", ":80", "10:80:1", "10,80", "10: 80", "10:8e1")) is none
expect PlacedTare.read(each("0:80", "-1:80", "1.0:80", "10:80.0", "9223372036854775808:80")) is none
test "a tare reads back" (tare: PlacedTare) { expect PlacedTare.read("{tare}") == tare }
