const station_header = "station,gravity_ugal\n"
const leg_header = "leg,from,to,drift_ugal,tare_ugal\n"

fn station_problem(file: [u8]) -> Text {
  _ = read_stations(file) catch e { return e.message }
  "accepted"
}

fn leg_problem(file: [u8]) -> Text {
  _ = read_legs(file) catch e { return e.message }
  "accepted"
}

test "columns are found by name, in a file as a spreadsheet or a script would write it" {
  stations = read_stations(
    "\u{feff}sigma, gravity_ugal, station\r\n1, -1.5e2, R1C2\r\n\r\n2,980480507.12349,\"BASE\"\r\n"
  )
  expect stations.size == 2 and stations["R1C2"] == -150 and stations["BASE"] == 980_480_507.123
}

test "legs are read with their ends" {
  legs = read_legs("{leg_header}2,R1C2,BASE,1e-9,-43\n1,BASE,R1C2,2.5,0")
  expect legs[1] == Leg { from: "BASE", to: "R1C2", drift: 2.5, tare: 0 }
  expect legs[2] == Leg { from: "R1C2", to: "BASE", drift: 0, tare: -43 }
}

test "whole microgals are read exactly" (microgals: i32) {
  expect read_stations("{station_header}BASE,0\nA,{microgals}\n")["A"] == Microgals(microgals)
}

test "a bad file of stations is refused, with the reason" {
  expect station_problem(
    each("", station_header, "{station_header}BASE,1\n", "{station_header}A,1\nB,2\n")
  ) == "BASE and another station are needed"
  expect station_problem("{station_header}BASE,1\nA,2\nA,2\n")
    == "station A is listed twice, on line 4"
  expect station_problem("{station_header}BASE,1\nA,{each("1.1e12", "-1e300", "nan", "inf")}\n")
    == "a value must be from -1e12 to 1e12 microgals, on line 3"
  expect station_problem("{station_header}BASE,1\nA,\n")
    == "gravity_ugal: is empty, but must be a number, on line 3"
  expect station_problem("station,gravity\nBASE,1\n")
    == "gravity_ugal: there's no column with this name (no field matches 'gravity'), on line 2"
  expect station_problem("{station_header}BASE,1\nA\n")
    == "a row has a different number of cells than the header, on line 3"
}

test "a bad file of legs is refused, with the reason" {
  expect leg_problem(leg_header) == "there are no legs"
  expect leg_problem("{leg_header}1,A,B,0,0\n1,A,B,0,0\n") == "leg 1 is listed twice, on line 3"
  expect leg_problem("{leg_header}1.5,A,B,0,0\n") == "leg: must be a whole number, on line 2"
}

test "a row is skipped if its scored cells are empty, wherever they are and however padded" {
  empty = each(",,", "my notes, ,  ", ",\t,", `"a,b",""," "`, "\"two\nlines\",,")
  stations =
    read_stations("note, gravity_ugal ,\tstation\n{empty}\n,1,BASE\n{empty}\n,2,A\n{empty}")
  expect stations == read_stations("{station_header}BASE,1\nA,2\n")
}

test "line numbers count the rows that are skipped" {
  expect station_problem("{station_header},\nBASE,1\n , \nA,2\n,\nA,2\n")
    == "station A is listed twice, on line 7"
  expect leg_problem("{leg_header},,,,\n1,A,B,2,\n")
    == "tare_ugal: is empty, but must be a number, on line 3"
}

test "empty rows don't make a file of stations or legs" {
  expect station_problem("{station_header}BASE,1\n,\n") == "BASE and another station are needed"
  expect leg_problem("{leg_header},,,,\n") == "there are no legs"
}

test "an empty row with the wrong number of cells is refused" {
  expect leg_problem("{leg_header}1,A,B,0,0\n{each(" ", ",,,", ",,,,,")}\n")
    == "a row has a different number of cells than the header, on line 3"
}

test "a header without the scored columns is refused, and doesn't make the rows empty" {
  header = each("Station,Gravity_ugal\nBASE,1", "station;gravity_ugal\nBASE;1", ",\n,")
  expect station_problem(header).starts_with("station: there's no column with this name")
  expect station_problem("station,gravity\n,1\n")
    .starts_with("gravity_ugal: there's no column with this name")
}

test "a missing column is reported on the first row's line, unless there's no such row" {
  expect station_problem("station\n\n\nBASE\n")
    == "gravity_ugal: there's no column with this name, on line 4"
  expect station_problem("station\n\n") == "BASE and another station are needed"
  expect station_problem("station\nBASE,0\n")
    == "a row has a different number of cells than the header, on line 2"
  expect station_problem("station\n\"BASE\n") == "a quote isn't closed, on line 2"
}

test "a column that's needed can't be given twice" {
  expect station_problem("station,gravity_ugal,gravity_ugal\nBASE,0,0\nA,1,2\n")
    == "two columns are named gravity_ugal"
  twice = each("leg", "from", "to", "drift_ugal", "tare_ugal")
  expect leg_problem("{leg_header.trim()},{each("", " ")}{twice}\n1,A,B,0,{each("0", "")},1\n")
    == "two columns are named {twice}"
}

test "a heading with a line break or a form feed isn't a scored column, but does repeat one" {
  odd = "\"station{each("\n", "\r", "\u{c}")}\""
  expect station_problem("{odd},gravity_ugal\nBASE,0\nA,1\n")
    .starts_with("station: there's no column with this name")
  expect station_problem("station,gravity_ugal,{odd}\nBASE,0,\nA,1,\n")
    == "two columns are named station"
}

test "a byte that isn't UTF-8 is never dropped from a value or a name" {
  odd: [u8] = [0xb5]
  expect station_problem(concat([station_header, "BASE,0\nA,1", odd, "2\n"]))
    == "gravity_ugal: must be a number, on line 3"
  expect station_problem(concat([station_header, "BA", odd, "SE,0\nA,1\n"]))
    == "BASE and another station are needed"
}

test "a file in UTF-16 is refused as such" {
  expect station_problem(each([0xff, 0xfe, 's', 0], [0xfe, 0xff, 0, 's']))
    == "it's UTF-16, and has to be saved as UTF-8"
}

test "a quote that's left open is refused, and hides no rows" {
  expect station_problem("station,gravity_ugal,note\nBASE,0,\nA,1,\nB,2,\"oh\nC,3,\n")
    == "a quote isn't closed, on line 4"
}

test "a damaged file is read or refused, and never panics" (position: u16, new_byte: u8?) {
  var bytes = copy "{leg_header}1,BASE,\"R1C2\",2.5e3,0\r\n2,R1C2,BASE,-3,40\n".bytes
  index = Int(position) % bytes.size
  if new_byte is some(byte) { bytes[index] = byte } else { bytes.truncate(index) }
  expect not leg_problem(bytes).is_empty()
}

test "a message gives a heading as it's written, and counts all the lines of the header" {
  expect station_problem("\n\"two\nlines\", station,  gravity_ugal \n\n,,\n,BASE,x\n")
    == "  gravity_ugal : must be a number, on line 6"
  expect station_problem("station,{" ".repeat(1000)}gravity_ugal\nBASE,\n")
    == "{" ".repeat(200)}...: is empty, but must be a number, on line 2"
  expect station_problem("    station,    gravity\n,\nBASE,0\n")
    == "gravity_ugal: there's no column with this name (no field matches '    gravity'), on line 2"
  expect station_problem("\n\"two\nlines\", station,gravity_ugal\n,BASE,0\n,A,\"1\n")
    == "a quote isn't closed, on line 5"
}
