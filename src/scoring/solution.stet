// Station values, drift and tares, as a reducer states them. The truth has the same form.
pub module

import csv
import system

// Exact to a nanogal, so that an error is never an artefact of floating point.
pub type Microgals = Decimal(3)

// This is a thousand times the earth's gravity, and about where a float loses the third place.
pub type Value = Microgals where -1_000_000_000_000 <= it <= 1_000_000_000_000

pub const base = "BASE"

pub data Leg { from: Text, to: Text, drift: Value, tare: Value }

pub type Stations = Map<Text, Value> where it.has(base) and it.size >= 2
pub type Legs = Map<Int, Leg> where it.size >= 1

pub data Solution { stations: Stations, legs: Legs }

// What's wrong with a file.
pub data Malformed { message: Text }

data StationRow { station: Text, gravity_ugal: F64 }
data LegRow { leg: Int, from: Text, to: Text, drift_ugal: F64, tare_ugal: F64 }

StationRow is csv.Csv
LegRow is csv.Csv

pub fn read_stations(file: [u8]) -> Stations fails Malformed {
  var stations = Map<Text, Value>()
  for_each_row<StationRow>(file, (row, line) => {
    if stations.has(row.station) { fail on_line(line, "station {row.station} is listed twice") }
    stations[row.station] = value(row.gravity_ugal, line)
  })

  Stations.of(stations) else fail Malformed { message: "{base} and another station are needed" }
}

pub fn read_legs(file: [u8]) -> Legs fails Malformed {
  var legs = Map<Int, Leg>()
  for_each_row<LegRow>(file, (row, line) => {
    if legs.has(row.leg) { fail on_line(line, "leg {row.leg} is listed twice") }
    (drift, tare) = (value(row.drift_ugal, line), value(row.tare_ugal, line))
    legs[row.leg] = Leg { from: row.from, to: row.to, drift, tare }
  })

  Legs.of(legs) else fail Malformed { message: "there are no legs" }
}

// Only `Row`'s own columns matter. The others may share a name, or hold text that isn't UTF-8, and
// a row with nothing in its own is skipped.
fn for_each_row<Row: csv.Csv + Owned>(file: [u8], handle: fn(Row, Int) fails Malformed) {
  if file is [0xff, 0xfe, ..] | [0xfe, 0xff, ..] {
    fail Malformed { message: "it's UTF-16, and has to be saved as UTF-8" }
  }

  var reader = csv.named_line_reader_with(csv.Options {
    header_rules: csv.HeaderRules { duplicate_names: :first },
    max_row_bytes: system.no_limit,
  })

  columns = csv.column_names<Row>()
  text = file.utf8_lossy()
  for line in text.lines() {
    match reader.add_line(line) {
      :row if columns.all(name => is_empty_cell(reader, name)) => {}
      :row => {
        row = reader.decode<Row>(csv.RecordOptions { trim_cells: true }) catch e {
          fail Malformed { message: "{e}" }
        }

        handle(row, reader.line)
      }
      :need_input => {}
      :invalid(kind) => fail not_csv(kind, reader.error_line())
    }
  }

  if reader.end() is :invalid(kind) { fail not_csv(kind, reader.error_line()) }
  for name in columns {
    if reader.names.count(heading => heading.trim() == name) > 1 {
      fail Malformed { message: "two columns are named {name}" }
    }
  }
}

// What `trim_cells` takes off each cell and each heading.
const padding = ascii_set(" \t")

// A column that's missing isn't empty, so that decoding the row says what's wrong with the header.
fn is_empty_cell(reader: csv.LineReader, name: Str) -> Bool {
  reader.names.find_where(heading => heading.trim_chars(padding) == name) is some(column)
    and reader.row[column].trim_chars(padding).is_empty()
}

fn not_csv(kind: csv.ErrorKind, line: Int) -> Malformed {
  error = csv.ParseError { line, kind }
  Malformed { message: "{error}" }
}

fn value(microgals: F64, line: Int) -> Value {
  if Microgals.from_float(microgals, :half_even) is some(rounded)
      and Value.of(rounded) is some(valid) {
    return valid
  }

  fail on_line(line, "a value must be from -1e12 to 1e12 microgals")
}

fn on_line(line: Int, problem: Str) -> Malformed {
  Malformed { message: "{problem}, on line {line}" }
}
