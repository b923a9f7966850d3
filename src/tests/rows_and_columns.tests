// How `score` reads other columns, padded headings, empty rows and empty cells.
import server/scenarios { CommandResult, run_command, write_file }
import ../main { refusal, run_cleanly, with_tool }
import ./solutions {
  as_cell, four_legs, one_tare, three_legs, three_stations, write_answer, write_solution,
}

// A column that scoring has no use for. There are few headings, so that they're often repeated.
type Heading = sigma | padded_sigma | empty | blank | drawn(List<u8>)

fn Heading.bytes(self) -> List<u8> {
  match self {
    :sigma => concat(["sigma"])
    :padded_sigma => concat([" sigma"])
    :empty => []
    :blank => concat([" "])
    :drawn(bytes) => concat(["note ", bytes])
  }
}

// `place` counts from the end of the row.
data OtherColumn { place: u8 = 0, heading: Heading, cell: List<u8> }

type OtherColumns = List<OtherColumn> where it.size <= 6

fn with_columns(file: Str, others: [OtherColumn]) -> List<u8> {
  var bytes = List<u8>()
  for index, line in file.lines() {
    var cells = line.split(',').map(cell => copy cell.bytes)
    for other in others {
      cell = if index == 0 { other.heading.bytes() } else { other.cell }
      cells.insert(cells.size - Int(other.place) % (cells.size + 1), as_cell(cell))
    }

    bytes.extend(concat([cells.join(","), "\n"]))
  }

  bytes
}

test "an answer's other columns may share a name" with scenarios {
  sigmas = ["1.5", "8"].map(cell => OtherColumn { heading: :sigma, cell: concat([cell]) })
  with_tool(() => {
    write_answer("--size 3x2", file => with_columns(file, sigmas))
    expect run_command("score s/truth a") == run_command("score s/truth s/truth")
  })
}

test "an answer's other columns may have a µ as Windows writes it" with scenarios {
  unit = OtherColumn { heading: :drawn(concat(["unit"])), cell: [0xb5, 'G', 'a', 'l'] }
  with_tool(() => {
    write_answer("--size 3x2", file => with_columns(file, [unit]))
    expect run_command("score s/truth a") == run_command("score s/truth s/truth")
  })
}

const flawed_files: List<(Text, Text)> = [
  ("stations.csv", "station,gravity_ugal\nR1C2,-3000.5\nBASE,0\n"),
  ("legs.csv", "leg,from,to,drift_ugal,tare_ugal\n1,BASE,R1C2,2.5,40\n2,R1C2,BASE,3,0\n"),
]

test "no other column changes a score, whatever is in it" (others: OtherColumns) with scenarios {
  with_tool(() => {
    run_cleanly("generate s --seed 7 --size 2x1 --pattern circuit")
    for (name, file) in flawed_files {
      write_file("plain/{name}", file)
      write_file("wide/{name}", with_columns(file, others))
    }

    plain = run_command("score s/truth plain")
    expect plain.exit_code == 0 and run_command("score s/truth wide") == plain
  })
}

test "padded headings are accepted, with empty rows below them" with scenarios {
  stations = "      ,   gravity_ugal\t,\t station  \n,,\nsea level,1000,BASE\n,,\n,-2006,R1C2\n"
    + ", ,\n,-492,R1C3\n"
  legs = " \t leg,from  , to,drift_ugal   ,\ttare_ugal\t\n,,,,\n3,R1C3,BASE,1,0\n,,,,\n"
    + "2,R1C2,R1C3,5,88\n1,BASE,R1C2,2,9\n"
  expected = """
    station  gravity     answer   error
    BASE           0      0.000   0.000
    R1C2       -3000  -3006.000  -6.000
    R1C3       -1500  -1492.000   8.000

    leg  from  to    drift  answer  error  tare  answer    error
      1  BASE  R1C2      2   2.000  0.000     0   9.000    9.000  spurious
      2  R1C2  R1C3      3   5.000  2.000   100  88.000  -12.000  found
      3  R1C3  BASE      1   1.000  0.000     0   0.000    0.000

    error in uGal    rms  largest
    stations       7.071    8.000
    drift          1.155    2.000
    tares          8.660   12.000
    tares: 1 found, 0 missed, 1 spurious

    """
  with_tool(() => {
    write_solution("truth", three_stations, three_legs)
    write_solution("answer", stations, legs)
    expect run_command("score truth answer") == CommandResult { stdout: expected }

    write_file("answer/stations.csv", "    station,gravity_ugal    \n,\nBASE,0\n,\nR1C2,\nR1C3,0\n")
    expect run_command("score truth answer") == refusal(
      1,
      "answer/stations.csv: gravity_ugal    : is empty, but must be a number, on line 5",
    )
  })
}

test "the empty rows that a spreadsheet leaves are skipped" with scenarios {
  stations = "station,gravity_ugal,check\r\n,,\r\nBASE,0,ok\r\nR1C2,-2998,\r\n , ,0\r\n"
    + "R1C3,-1500,\r\n,,my notes\r\n"
  legs = four_legs(["0", "96", "0", "0"]).replace("\n2,", "\n,,,,\n2,") + ",,,,\n,,,,\n"
  expected = """
    station  gravity     answer  error
    BASE           0      0.000  0.000
    R1C2       -3000  -2998.000  2.000
    R1C3       -1500  -1500.000  0.000

    leg  from  to    drift  answer  error  tare  answer   error
      1  BASE  R1C2      2   2.000  0.000     0   0.000   0.000
      2  R1C2  R1C3      3   3.000  0.000   100  96.000  -4.000  found
      3  R1C3  R1C2      2   2.000  0.000     0   0.000   0.000
      4  R1C2  BASE      1   1.000  0.000     0   0.000   0.000

    error in uGal    rms  largest
    stations       1.414    2.000
    drift          0.000    0.000
    tares          2.000    4.000
    tares: 1 found, 0 missed, 0 spurious

    """
  with_tool(() => {
    write_solution("truth", three_stations, "{one_tare},,,,\n")
    write_solution("answer", stations, legs)
    expect run_command("score truth answer") == CommandResult { stdout: expected }
  })
}

test "an empty row stands in for no station or leg, and an empty cell isn't 0" with scenarios {
  (from, to, message) = each(
    ("R1C2,980477000", ",", "the answer leaves out station R1C2"),
    ("3,R1C3,R1C2,2,0", ",,,,", "the answer leaves out leg 3"),
    (
      "1,BASE,R1C2,2,0",
      ",,,,\n1,BASE,R1C2,2,",
      "answer/legs.csv: tare_ugal: is empty, but must be a number, on line 3",
    ),
  )
  with_tool(() => {
    write_solution("truth", three_stations, one_tare)
    write_solution("answer", three_stations.replace(from, to), one_tare.replace(from, to))
    expect run_command("score truth answer") == refusal(1, message)
  })
}

// A row whose scored cells are each `spaces` wide, and whose one other cell has the note.
type Spaces = Int where 0 <= it <= 3

data EmptyRow { file: u8, place: u8, spaces: Spaces, note: List<u8> }
type EmptyRows = List<EmptyRow> where it.size <= 12

// Also gives the file a first column, for the notes.
fn with_empty_rows(file: Str, rows: [EmptyRow]) -> List<u8> {
  var lines = file.lines().map(line => concat(["note,", line, "\n"]))
  scored_cells = file.lines()[0].split(',').count()
  for row in rows {
    line = concat([as_cell(row.note), ",{" ".repeat(row.spaces)}".repeat(scored_cells), "\n"])
    lines.insert(1 + Int(row.place) % lines.size, line)
  }

  lines.join("")
}

test "no empty row changes a score, in any of the four files" (rows: EmptyRows) with scenarios {
  files: List<(Text, Text)> = [
    ("truth/stations.csv", three_stations),
    ("truth/legs.csv", one_tare),
    ("answer/stations.csv", "station,gravity_ugal\nR1C3,-1500.5\nBASE,0\nR1C2,0\n"),
    ("answer/legs.csv", four_legs(["7", "96", "0", "0"])),
  ]
  with_tool(() => {
    for index, (path, file) in files {
      write_file("plain/{path}", file)
      own_rows = rows.filter(row => Int(row.file) % files.size == index)
      write_file("gappy/{path}", with_empty_rows(file, own_rows))
    }

    plain = run_command("score plain/truth plain/answer")
    expect plain.exit_code == 0 and run_command("score gappy/truth gappy/answer") == plain
  })
}

test "a row with only some of its scored cells empty is refused, in any file" with scenarios {
  (row, gappy_row) = each(
    ("R1C2,980477000", ",980477000"),
    ("R1C2,980477000", "R1C2, "),
    ("2,R1C2,R1C3,3,100", ",R1C2,R1C3,3,100"),
    ("2,R1C2,R1C3,3,100", "2,,R1C3,3,100"),
    ("2,R1C2,R1C3,3,100", "2,R1C2, ,3,100"),
    ("2,R1C2,R1C3,3,100", "2,R1C2,R1C3,,100"),
    ("2,R1C2,R1C3,3,100", "2,R1C2,R1C3,3,"),
  )
  folders = each("whole gappy", "gappy whole", "gappy gappy")
  with_tool(() => {
    write_solution("whole", three_stations, one_tare)
    write_solution(
      "gappy",
      three_stations.replace(row, gappy_row),
      one_tare.replace(row, gappy_row),
    )
    result = run_command("score {folders}")
    expect result.exit_code == 1 and result.stdout == ""
  })
}

test "a truth with an empty name is refused, with the reason" with scenarios {
  (from, to, message) = each(
    ("R1C2,980", ",980", "truth/stations.csv: a station's name is empty"),
    ("4,R1C2,BASE", "4,R1C2,", "truth/legs.csv: leg 4's from or to is empty"),
  )
  with_tool(() => {
    write_solution("truth", three_stations.replace(from, to), one_tare.replace(from, to))
    expect run_command("score truth truth") == refusal(1, message)
  })
}

test "an empty name is reported after the truth's other faults, and before the answer's"
    with scenarios {
  nameless = "{three_stations},980479000\n"
  with_tool(() => {
    write_solution("plain", three_stations, three_legs)
    write_solution("nameless", nameless, three_legs)
    expect run_command("score nameless {each("plain", "absent")}")
      == refusal(1, "nameless/stations.csv: a station's name is empty")

    write_solution("twice", nameless, "{three_legs}3,R1C3,,1,0\n")
    expect run_command("score twice plain")
      == refusal(1, "twice/legs.csv: leg 3 is listed twice, on line 5")

    // In an answer, it's just a name that the truth doesn't have.
    expect run_command("score plain nameless")
      == refusal(1, "the answer has station , which isn't in the survey")
  })
}
