// Station values, drift and tares, as a reducer states them. The truth has the same form.
pub module

import csv
import system

// Exact to a nanogal, so that an error is never an artefact of floating point.
pub type Microgals = Decimal(3)

// This is a thousand times the earth's gravity, and about where a float loses the third place.
pub type Value = Microgals where -1_000_000_000_000 <= it <= 1_000_000_000_000

pub const base = "BASE"

pub data Leg { from: Text, to: Text, drift: Value, tare: Value }

pub type Stations = Map<Text, Value> where it.has(base) and it.size >= 2
pub type Legs = Map<Int, Leg> where it.size >= 1

pub data Solution { stations: Stations, legs: Legs }

// What's wrong with a file.
pub data Malformed { message: Text }

// How much of a station's name a refusal gives, in Unicode code points.
pub const max_name_characters = 100
pub type NameLength = Int where 0 <= it <= max_name_characters

// A station's name as a refusal gives it.
pub fn short_name(name: Str, max_characters: NameLength = max_name_characters) -> Text {
  claim result.size <= 4 * max_characters + 3

  var kept = "", count = 0
  for character in name.chars {
    invariant count <= max_characters and kept.size <= 4 * count

    if count == max_characters { return "{kept}..." }
    kept.push_char(character)
    count += 1
  }

  kept
}

data StationRow { station: Text, gravity_ugal: F64 }
data LegRow { leg: Int, from: Text, to: Text, drift_ugal: F64, tare_ugal: F64 }

StationRow is csv.Csv
LegRow is csv.Csv

pub fn read_stations(file: [u8]) -> Stations fails Malformed {
  var stations = Map<Text, Value>()
  for_each_row<StationRow>(file, (row, line) => {
    if stations.has(row.station) {
      fail on_line(line, "station {short_name(row.station)} is listed twice")
    }

    stations[row.station] = value(row.gravity_ugal, line)
  })

  Stations.of(stations) else fail Malformed { message: "{base} and another station are needed" }
}

pub fn read_legs(file: [u8]) -> Legs fails Malformed {
  var legs = Map<Int, Leg>()
  for_each_row<LegRow>(file, (row, line) => {
    if legs.has(row.leg) { fail on_line(line, "leg {row.leg} is listed twice") }
    (drift, tare) = (value(row.drift_ugal, line), value(row.tare_ugal, line))
    legs[row.leg] = Leg { from: row.from, to: row.to, drift, tare }
  })

  Legs.of(legs) else fail Malformed { message: "there are no legs" }
}

// Only `Row`'s own columns matter. The others may share a name, or hold text that isn't UTF-8, and
// a row with nothing in its own is skipped.
fn for_each_row<Row: csv.Csv + Owned>(file: [u8], handle: fn(Row, Int) fails Malformed) {
  if file is [0xff, 0xfe, ..] | [0xfe, 0xff, ..] {
    fail Malformed { message: "it's UTF-16, and has to be saved as UTF-8" }
  }

  text = file.utf8_lossy()
  lines = text.lines()
  var reader = new_reader(), header_lines = 0
  while reader.names.is_empty() and header_lines < lines.size {
    if reader.add_line(lines[header_lines]) is :invalid(kind) {
      fail not_csv(kind, reader.error_line())
    }

    header_lines += 1
  }

  names = csv.column_names<Row>()
  for name in names {
    if reader.names.count(heading => heading.trim() == name) > 1 {
      fail Malformed { message: "two columns are named {name}" }
    }
  }

  // If a column is missing, the first row is decoded even if it's empty, and that says what's wrong
  // with the header as it's written.
  columns = names.filter_map(name => find_column(reader.names, name))
  has_all_columns = columns.size == names.size
  if has_all_columns { restart_with_bare_header(edit reader, columns, header_lines) }

  for line in lines[header_lines..] {
    match reader.add_line(line) {
      :row if has_all_columns and columns.all(column => column.is_empty_in(reader.row)) => {}
      :row => {
        row = reader.decode<Row>(csv.RecordOptions { trim_cells: true }) catch e {
          fail bad_row(e, columns)
        }

        handle(row, reader.line)
      }
      :need_input => {}
      :invalid(kind) => fail not_csv(kind, reader.error_line())
    }
  }

  if reader.end() is :invalid(kind) { fail not_csv(kind, reader.error_line()) }
}

fn new_reader() -> csv.LineReader {
  csv.named_line_reader_with(csv.Options {
    header_rules: csv.HeaderRules { duplicate_names: :first },
    max_row_bytes: system.no_limit,
  })
}

// What `trim_cells` takes off each cell and each heading.
const padding = ascii_set(" \t")

// A column that's scored. Its heading is its name with any padding.
data Column { name: Text, heading: Text, position: Size }

fn find_column(headings: [Text], name: Str) -> Column? {
  position = try headings.find_where(heading => heading.trim_chars(padding) == name)
  Column { name, heading: headings[position], position }
}

fn Column.is_empty_in(self, row: [Text]) -> Bool { row[@position].trim_chars(padding).is_empty() }

// `decode` goes over every heading again for each row, so the rows are read under a header that has
// only the scored columns' names. It ends on the same line as the file's, to keep the line numbers.
fn restart_with_bare_header(edit reader: csv.LineReader, columns: [Column], header_lines: Int) {
  var header = ""
  for position in 0..reader.names.size {
    if position > 0 { header.push(',') }
    if columns.first_where(column => column.position == position) is some(scored) {
      header.add(scored.name)
    }
  }

  reader = new_reader()
  for _ in 1..header_lines { _ = reader.add_line("") }
  _ = reader.add_line(header)
}

// The message gives the column's heading as the file has it.
fn bad_row(error: csv.RecordError, columns: [Column]) -> Malformed {
  heading = columns.first_where(column => column.name == error.column)?.heading else error.column
  as_written = csv.RecordError { ..error, column: heading }
  Malformed { message: "{as_written}" }
}

fn not_csv(kind: csv.ErrorKind, line: Int) -> Malformed {
  error = csv.ParseError { line, kind }
  Malformed { message: "{error}" }
}

fn value(microgals: F64, line: Int) -> Value {
  if Microgals.from_float(microgals, :half_even) is some(rounded)
      and Value.of(rounded) is some(valid) {
    return valid
  }

  fail on_line(line, "a value must be from -1e12 to 1e12 microgals")
}

fn on_line(line: Int, problem: Str) -> Malformed {
  Malformed { message: "{problem}, on line {line}" }
}
