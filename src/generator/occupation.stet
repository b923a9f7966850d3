// The readings that are taken while the meter stands at one station.
import ./plan { Count }
import ./timetable

// The tide and the drift move a standing meter by up to 4 µGal a minute, and a tare is at least 20.
const max_step_at_rest = 10

// Everything but the time is in whole µGal. `tares` is the total of all the tares so far.
pub data Reading { at: Moment, signal: Int, tide: Int, drift: Int, tares: Int, value: Int }

// One stay at a station, which is given by its position in `Survey.stations`. No proof covers the
// shape of the tide or of the drift curve, so a jump in either is caught here, as the program runs.
pub data Occupation {
  station: Size,
  day: Count,
  rested: Duration,  // The total of the nights so far.
  readings: List<Reading>,
} where has_no_jump(readings)

// The last reading takes as long as the others.
pub fn Occupation.end(self) -> Moment {
  require @readings.size > 0

  @readings[@readings.size - 1].at + timetable.reading_interval
}

fn has_no_jump(readings: [Reading]) -> Bool {
  every index in 1..readings.size {
    (i128(readings[index].value) - i128(readings[index - 1].value)).abs() <= max_step_at_rest
  }
}
