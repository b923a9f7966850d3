// These tests read a survey's files back, and check each row against what's printed beside it.
import csv
import ./plan { GridSize, Metres }
import ./samples { SmallPlan, sample_plan }
import ./tide

// The files' rows, which the tests of the command read too.
pub data ReadingRow {
  reading: Int,
  occupation: Int,
  time: Text,
  station: Text,
  east_m: F64,
  north_m: F64,
  elevation_m: F64,
  latitude: F64,
  longitude: F64,
  gravity_ugal: Int,
  day: Int = 1,
}

pub data StationRow { station: Text, gravity_ugal: Int }
pub data LegRow { leg: Int, from: Text, to: Text, drift_ugal: Int, tare_ugal: Int }

pub data PartsRow {
  reading: Int,
  signal_ugal: Int,
  tide_ugal: Int,
  drift_ugal: Int,
  tares_ugal: Int,
}

pub ReadingRow is csv.Csv
pub StationRow is csv.Csv
pub LegRow is csv.Csv
pub PartsRow is csv.Csv

// Only a survey in field days has the day's column.
pub fn rows_of<Row: csv.Csv + Owned>(file: Str) -> List<Row>
    fails csv.ParseError | csv.RecordError {
  csv.decode<Row>(file, ',', csv.RecordOptions { allow_missing: ["day"] })
}

fn Dataset.rows<Row: csv.Csv + Owned>(self, file: File) -> List<Row> {
  var bytes = List<u8>()
  @write(file, line => bytes.extend(line))
  rows_of<Row>(bytes.utf8_lossy())
}

fn ReadingRow.at(self) -> Moment { time.parse(@time) else panic("{@time} isn't a time") }

fn expect_tides_of_printed_places(made: Dataset) {
  parts = made.rows<PartsRow>(:parts)
  for index, row in made.rows<ReadingRow>(:readings) {
    // Half a microgal is the rounding, and the rest is for the printed degrees' last place.
    exact = tide.gravity_change(row.at(), row.latitude, row.longitude)
    expect F64(parts[index].tide_ugal).is_near(exact, 0.501)
  }
}

test "each reading has the tide of its printed place and time" (small: SmallPlan) {
  expect_tides_of_printed_places(Dataset.new(small.plan()))
}

test "each reading has its own tide, even at the far corners of the widest grid" {
  size = GridSize { columns: 3, rows: 3 }
  plan = Plan { ..sample_plan, size, spacing: 500_000, pattern: each(plan.Pattern.all) }
  expect_tides_of_printed_places(Dataset.new(plan))
}

test "a station's name, metres and degrees all give one place" (small: SmallPlan) {
  spacing = F64(small.scale.spacing)
  var names = Set<Text>()
  for row in Dataset.new(small.plan()).rows<ReadingRow>(:readings) {
    name = "R{(row.north_m / spacing).round() + 1.0}C{(row.east_m / spacing).round() + 1.0}"
    expect row.station == if name == "R1C1" { "BASE" } else { name }
    _ = names.add(name)

    // Measure back to 45°N 7°E on a sphere of the earth's mean radius, to a part in a million.
    north = 6_371_000.0 * (row.latitude - 45.0).to_radians()
    east = 6_371_000.0 * row.latitude.to_radians().cos() * (row.longitude - 7.0).to_radians()
    expect north.is_near(row.north_m, 0.01 + 1e-6 * row.north_m)
    expect east.is_near(row.east_m, 0.01 + 1e-6 * row.east_m)
  }

  expect names.size == small.columns * small.rows
  for row in 1..=small.rows {
    for column in 1..=small.columns { expect names.has("R{row}C{column}") }
  }
}

test "the files hold the survey that was made, row for row" (small: SmallPlan) {
  made = Dataset.new(small.plan())
  (readings, parts) = (made.rows<ReadingRow>(:readings), made.rows<PartsRow>(:parts))
  var next = 0
  for index, occupation in made.survey.occupations {
    station = made.survey.stations[occupation.station]
    for reading in occupation.readings {
      row = readings[next]
      expect row.occupation == index + 1 and row.station == station.name
      expect row.at() == reading.at and row.gravity_ugal == reading.value
      expect Metres.from_float(row.elevation_m, :half_even) == station.elevation
      expect parts[next] == PartsRow {
        reading: next + 1,
        signal_ugal: reading.signal,
        tide_ugal: reading.tide,
        drift_ugal: reading.drift,
        tares_ugal: reading.tares,
      }

      next += 1
    }
  }

  expect readings.size == next and parts.size == next
}

test "legs.csv explains all of the change from one occupation to the next" (small: SmallPlan) {
  made = Dataset.new(small.plan())
  (readings, parts) = (made.rows<ReadingRow>(:readings), made.rows<PartsRow>(:parts))
  legs = made.rows<LegRow>(:legs)
  expect (legs.size + 1) * small.readings == readings.size
  for index, leg in legs {
    (from, to) = (index * small.readings, (index + 1) * small.readings)
    expect leg.leg == index + 1
    expect leg.from == readings[from].station and leg.to == readings[to].station
    expect leg.drift_ugal == parts[to].drift_ugal - parts[from].drift_ugal
    expect leg.tare_ugal == parts[to].tares_ugal - parts[from].tares_ugal
  }
}
