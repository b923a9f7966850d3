// A small survey's truth, for the tests of the scoring modules.
import ./solution { Solution }

pub const true_stations = "BASE,1000\nA,1200\nB,700\n"
pub const true_legs = "1,BASE,A,2,0\n2,A,B,3,40\n3,B,BASE,4,-100\n"

pub fn solution_of(stations: Str = true_stations, legs: Str = true_legs) -> Solution {
  Solution {
    stations: solution.read_stations("station,gravity_ugal\n{stations}"),
    legs: solution.read_legs("leg,from,to,drift_ugal,tare_ugal\n{legs}"),
  }
}
