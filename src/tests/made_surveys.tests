// Helpers that read back and check the files that `generate` wrote.
import generator/dataset { LegRow, PartsRow, ReadingRow, StationRow, rows_of }
import ../main { contents }

pub fn survey_files(folder: Str) -> List<Text> {
  dataset.File.all.map(file => contents("{folder}/{file.path}"))
}

pub fn reading_rows(folder: Str) -> List<ReadingRow> {
  rows_of<ReadingRow>(contents("{folder}/readings.csv"))
}

// Checks the spec's rules on the files alone, as someone who had only those would.
pub fn expect_consistent_files(folder: Str) {
  readings = reading_rows(folder)
  parts = rows_of<PartsRow>(contents("{folder}/truth/parts.csv"))
  legs = rows_of<LegRow>(contents("{folder}/truth/legs.csv"))
  stations = rows_of<StationRow>(contents("{folder}/truth/stations.csv"))
  signals = Map.of(stations, row => (row.station, row.gravity_ugal))

  expect parts.size == readings.size and signals.size == stations.size
  expect Set.of(readings.map(row => row.station)) == Set.of(signals.keys())
  expect legs.size == readings[readings.size - 1].occupation - 1
  for index, row in readings {
    part = parts[index]
    legs_before = legs[..row.occupation - 1]
    tares = legs_before.sum(leg => leg.tare_ugal)
    expect row.reading == index + 1 and part.reading == index + 1
    expect part.signal_ugal == signals[row.station] and part.tares_ugal == tares
    expect row.gravity_ugal == signals[row.station] + part.tide_ugal + part.drift_ugal + tares

    if index == 0 { continue }
    previous = readings[index - 1]
    expect previous.time < row.time
    if row.occupation == previous.occupation {
      expect row.station == previous.station and row.day == previous.day
    } else {
      leg = legs[previous.occupation - 1]
      expect leg.leg == previous.occupation and row.occupation == previous.occupation + 1
      expect leg.from == previous.station and leg.to == row.station
      expect part.drift_ugal == legs_before.sum(each_leg => each_leg.drift_ugal)
      if row.day == previous.day {
        expect leg.from != leg.to
      } else {
        expect row.day == previous.day + 1 and row.time.ends_with("T07:00:00.000Z")
        expect leg.from == "BASE" and leg.to == "BASE" and leg.tare_ugal == 0
      }
    }
  }
}
