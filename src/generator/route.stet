// The order in which the meter visits the stations, which are numbered from 0.
import ./plan { Count, GridSize, Pattern }

pub const base = 0

// Returns a station's column and row. The numbers run along each row and back along the next, so
// that consecutive stations are neighbours.
pub fn cell(size: GridSize, station: Size) -> (Int, Int) {
  (row, along) = (station / size.columns, station % size.columns)
  (if row % 2 == 0 { along } else { size.columns - 1 - along }, row)
}

// Returns the station of each occupation. Each loop covers the next `per_loop` stations.
pub fn stops(station_count: Size, per_loop: Count, pattern: Pattern) -> List<Size> {
  require station_count >= 2

  claim result.size >= 3 and result[0] == base and result[result.size - 1] == base
  claim every station in result { station < station_count }
  claim every station in 0..station_count { result.has(station) }

  // Every leg is a real move, so there's no leg on which the meter stays where it is.
  claim every leg in 1..result.size { result[leg - 1] != result[leg] }

  var stops: List<Size> = [base], first_in_loop = 1
  for station in 1..station_count {
    previous = stops[stops.size - 1]
    stops.push(station)
    if pattern is :step {
      stops.push(previous)
      stops.push(station)
    }

    if station - first_in_loop + 1 == per_loop or station == station_count - 1 {
      if pattern is :ladder {
        for earlier in reverse first_in_loop..station { stops.push(earlier) }
      }

      stops.push(base)
      first_in_loop = station + 1
    }
  }

  stops
}
