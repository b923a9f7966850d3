// Helpers that write a truth or an answer for `score` to read.
import server/scenarios { write_file }
import ../main { contents, run_cleanly }

pub const three_stations = "station,gravity_ugal\nBASE,980480000\nR1C2,980477000\nR1C3,980478500\n"

pub const three_legs =
  "leg,from,to,drift_ugal,tare_ugal\n1,BASE,R1C2,2,0\n2,R1C2,R1C3,3,100\n3,R1C3,BASE,1,0\n"

// The legs of a trip out to R1C3 and back, with these tares.
pub fn four_legs(tares: [Str; 4]) -> Text {
  """
    leg,from,to,drift_ugal,tare_ugal
    1,BASE,R1C2,2,{tares[0]}
    2,R1C2,R1C3,3,{tares[1]}
    3,R1C3,R1C2,2,{tares[2]}
    4,R1C2,BASE,1,{tares[3]}

    """
}

pub const one_tare = four_legs(["0", "100", "0", "0"])

pub fn write_solution(folder: Str, stations: Str, legs: Str) {
  write_file("{folder}/stations.csv", stations)
  write_file("{folder}/legs.csv", legs)
}

// Makes the survey s, and copies its truth to the folder a with a change to each file.
pub fn write_answer(options: Str, change: fn(Str) -> List<u8>) {
  run_cleanly("generate s --seed 7 {options}")
  for name in ["stations.csv", "legs.csv"] {
    write_file("a/{name}", change(contents("s/truth/{name}")))
  }
}

pub fn as_cell(bytes: [u8]) -> List<u8> {
  if not bytes.any(byte => byte is ',' | '"' | '\r' | '\n') { return copy bytes }
  concat(["\"", bytes.replace("\"", "\"\""), "\""])
}
