// Station values, drift and tares, as a reducer states them. The truth has the same form.
pub module

import csv
import ./refusal { short_name }
import ./rows { Malformed, for_each_row }

// Exact to a nanogal, so that an error is never an artefact of floating point.
pub type Microgals = Decimal(3)

// This is a thousand times the earth's gravity, and about where a float loses the third place.
pub type Value = Microgals where -1_000_000_000_000 <= it <= 1_000_000_000_000

pub const base = "BASE"

pub data Leg { from: Text, to: Text, drift: Value, tare: Value }

pub type Stations = Map<Text, Value> where it.has(base) and it.size >= 2
pub type Legs = Map<Int, Leg> where it.size >= 1

pub data Solution { stations: Stations, legs: Legs }

data StationRow { station: Text, gravity_ugal: F64 }
data LegRow { leg: Int, from: Text, to: Text, drift_ugal: F64, tare_ugal: F64 }

StationRow is csv.Csv
LegRow is csv.Csv

pub fn read_stations(file: [u8]) -> Stations fails Malformed {
  var stations = Map<Text, Value>()
  for_each_row<StationRow>(file, (row, line) => {
    if stations.has(row.station) {
      fail on_line(line, "station {short_name(row.station)} is listed twice")
    }

    stations[row.station] = value(row.gravity_ugal, line)
  })

  Stations.of(stations) else fail Malformed { message: "{base} and another station are needed" }
}

pub fn read_legs(file: [u8]) -> Legs fails Malformed {
  var legs = Map<Int, Leg>()
  for_each_row<LegRow>(file, (row, line) => {
    if legs.has(row.leg) { fail on_line(line, "leg {row.leg} is listed twice") }
    (drift, tare) = (value(row.drift_ugal, line), value(row.tare_ugal, line))
    legs[row.leg] = Leg { from: row.from, to: row.to, drift, tare }
  })

  Legs.of(legs) else fail Malformed { message: "there are no legs" }
}

// These two rules are only for the truth, once both of its files have been read. An answer's names
// have to be the truth's, so an empty one there is refused as a mismatch.
pub fn refuse_empty_name(stations: Stations) fails Malformed {
  if stations.has("") { fail Malformed { message: "a station's name is empty" } }
}

pub fn refuse_empty_end(legs: Legs) fails Malformed {
  for number, leg in legs {
    if leg.from.is_empty() or leg.to.is_empty() {
      fail Malformed { message: "leg {number}'s from or to is empty" }
    }
  }
}

fn value(microgals: F64, line: Int) -> Value {
  if Microgals.from_float(microgals, :half_even) is some(rounded)
      and Value.of(rounded) is some(valid) {
    return valid
  }

  fail on_line(line, "a value must be from -1e12 to 1e12 microgals")
}

fn on_line(line: Int, problem: Str) -> Malformed {
  Malformed { message: "{problem}, on line {line}" }
}
