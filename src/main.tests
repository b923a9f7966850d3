// These tests run the real main on a simulated machine.
import file_details
import generator/dataset { LegRow, StationRow, rows_of }
import server/scenarios { CommandResult, main_host, read_file, run_command, write_file }
import ./tests/entries { Entry }

pub fn with_tool(scene: fn()) { scenarios.run(main, autostart: false, scene) }

pub fn run_cleanly(command: Str) {
  result = run_command(command)
  expect result.exit_code == 0 and result.stderr == ""
}

pub fn refusal(exit_code: u8, message: Str) -> CommandResult {
  CommandResult { exit_code, stderr: "gravsim: {message}\n" }
}

pub fn contents(path: Str) -> Text { read_file(path) else panic("{path} is missing") }

test "the help gives the default pattern, --day-hours and --tare" with scenarios {
  words = each("(step by default)", "--day-hours H", "--tare READING:SIZE")
  with_tool(() => { expect run_command("generate --help").stdout.contains(words) })
}

test "the truth scored against itself has no error on any station or leg" with scenarios {
  pattern = each(Pattern.all)
  size = each("2x1", "4x3")
  with_tool(() => {
    run_cleanly("generate s --seed 9 --size {size} --pattern {pattern.name} --tare-chance 0.3")
    stations = rows_of<StationRow>(contents("s/truth/stations.csv"))
    legs = rows_of<LegRow>(contents("s/truth/legs.csv"))
    result = run_command("score s/truth s/truth")
    expect result.exit_code == 0 and result.stderr == ""

    [station_table, leg_table, summary] =
      result.stdout.split_text("\n\n").list() else panic("no tables")
    station_errors = station_table.lines()[1..].map(line => line.words().get(3))
    expect station_errors.size == stations.size and station_errors.all(error => error == "0.000")
    leg_errors = leg_table.lines()[1..].map(line => (line.words().get(5), line.words().get(8)))
    expect leg_errors.size == legs.size
    expect leg_errors.all(((drift, tare)) => drift == "0.000" and tare == "0.000")
    expect summary == """
      error in uGal    rms  largest
      stations       0.000    0.000
      drift          0.000    0.000
      tares          0.000    0.000
      tares: {legs.count(leg => leg.tare_ugal != 0)} found, 0 missed, 0 spurious

      """
  })
}

// Makes the survey s, and copies its truth to the folder a with a change to each file.
fn write_answer(options: Str, change: fn(Str) -> List<u8>) {
  run_cleanly("generate s --seed 7 {options}")
  for name in ["stations.csv", "legs.csv"] {
    write_file("a/{name}", change(contents("s/truth/{name}")))
  }
}

test "a tare that the answer leaves out shows on its leg" with scenarios {
  with_tool(() => {
    write_answer("--pattern circuit", file => {
      file.replace("31,R4C6,R4C5,5,179", "31,R4C6,R4C5,5,0").into_bytes()
    })

    output = run_command("score s/truth a").stdout
    expect output.contains(
      "31  R4C6  R4C5      5   5.000  0.000   179    0.000  -179.000  missed\n"
    )
    expect output.ends_with("tares: 2 found, 1 missed, 0 spurious\n")
  })
}

test "an answer that can't be scored is refused" with scenarios {
  (from, to, message) = each(
    ("31,R4C6,R4C5,5,179\n", "", "the answer leaves out leg 31"),
    ("R4C5,5,179", "R4C5,5,big", "a/legs.csv: tare_ugal: must be a number, on line 32"),
    ("BASE,980", "HOME,980", "a/stations.csv: BASE and another station are needed"),
  )
  with_tool(() => {
    write_answer("--pattern circuit", file => file.replace(from, to).into_bytes())
    expect run_command("score s/truth a") == refusal(1, message)
    expect run_command("score s a") == refusal(1, `"s/stations.csv": no such file or folder`)
  })
}

// A column that scoring has no use for. There are few headings, so that they're often repeated.
type Heading = sigma | padded_sigma | empty | blank | drawn(List<u8>)

// `place` counts from the end of the row.
data OtherColumn { place: u8 = 0, heading: Heading, cell: List<u8> }

type OtherColumns = List<OtherColumn> where it.size <= 6

fn Heading.bytes(self) -> List<u8> {
  match self {
    :sigma => concat(["sigma"])
    :padded_sigma => concat([" sigma"])
    :empty => []
    :blank => concat([" "])
    :drawn(bytes) => concat(["note ", bytes])
  }
}

fn as_cell(bytes: [u8]) -> List<u8> {
  if not bytes.any(byte => byte is ',' | '"' | '\r' | '\n') { return copy bytes }
  concat(["\"", bytes.replace("\"", "\"\""), "\""])
}

fn with_columns(file: Str, others: [OtherColumn]) -> List<u8> {
  var bytes = List<u8>()
  for index, line in file.lines() {
    var cells = line.split(',').map(cell => copy cell.bytes)
    for other in others {
      cell = if index == 0 { other.heading.bytes() } else { other.cell }
      cells.insert(cells.size - Int(other.place) % (cells.size + 1), as_cell(cell))
    }

    bytes.extend(concat([cells.join(","), "\n"]))
  }

  bytes
}

test "an answer's other columns may share a name" with scenarios {
  sigmas = ["1.5", "8"].map(cell => OtherColumn { heading: :sigma, cell: concat([cell]) })
  with_tool(() => {
    write_answer("--size 3x2", file => with_columns(file, sigmas))
    expect run_command("score s/truth a") == run_command("score s/truth s/truth")
  })
}

test "an answer's other columns may have a µ as Windows writes it" with scenarios {
  unit = OtherColumn { heading: :drawn(concat(["unit"])), cell: [0xb5, 'G', 'a', 'l'] }
  with_tool(() => {
    write_answer("--size 3x2", file => with_columns(file, [unit]))
    expect run_command("score s/truth a") == run_command("score s/truth s/truth")
  })
}

const flawed_files: List<(Text, Text)> = [
  ("stations.csv", "station,gravity_ugal\nR1C2,-3000.5\nBASE,0\n"),
  ("legs.csv", "leg,from,to,drift_ugal,tare_ugal\n1,BASE,R1C2,2.5,40\n2,R1C2,BASE,3,0\n"),
]

test "no other column changes a score, whatever is in it" (others: OtherColumns) with scenarios {
  with_tool(() => {
    run_cleanly("generate s --seed 7 --size 2x1 --pattern circuit")
    for (name, file) in flawed_files {
      write_file("plain/{name}", file)
      write_file("wide/{name}", with_columns(file, others))
    }

    plain = run_command("score s/truth plain")
    expect plain.exit_code == 0 and run_command("score s/truth wide") == plain
  })
}

const three_stations = "station,gravity_ugal\nBASE,980480000\nR1C2,980477000\nR1C3,980478500\n"

// The legs of a trip out to R1C3 and back, with these tares.
fn four_legs(tares: [Str; 4]) -> Text {
  """
    leg,from,to,drift_ugal,tare_ugal
    1,BASE,R1C2,2,{tares[0]}
    2,R1C2,R1C3,3,{tares[1]}
    3,R1C3,R1C2,2,{tares[2]}
    4,R1C2,BASE,1,{tares[3]}

    """
}

fn write_solution(folder: Str, stations: Str, legs: Str) {
  write_file("{folder}/stations.csv", stations)
  write_file("{folder}/legs.csv", legs)
}

const exact_station_table = """
  station  gravity     answer  error
  BASE           0      0.000  0.000
  R1C2       -3000  -3000.000  0.000
  R1C3       -1500  -1500.000  0.000

  """

test "a tare that's off by half is missed, as is one split evenly over two legs" with scenarios {
  expected = """
    {exact_station_table}
    leg  from  to    drift  answer  error  tare   answer    error
      1  BASE  R1C2      2   2.000  0.000   -21  -10.500   10.500  missed
      2  R1C2  R1C3      3   3.000  0.000   100   50.000  -50.000  missed
      3  R1C3  R1C2      2   2.000  0.000     0   50.000   50.000  spurious
      4  R1C2  BASE      1   1.000  0.000   100  150.000   50.000  missed

    error in uGal     rms  largest
    stations        0.000    0.000
    drift           0.000    0.000
    tares          43.618   50.000
    tares: 0 found, 3 missed, 1 spurious

    """
  with_tool(() => {
    write_solution("truth", three_stations, four_legs(["-21", "100", "0", "100"]))
    write_solution("answer", three_stations, four_legs(["-10.5", "50", "50", "150"]))
    expect run_command("score truth answer") == CommandResult { stdout: expected }
  })
}

test "a tare is found if it's off by less than half after rounding" with scenarios {
  expected = """
    {exact_station_table}
    leg  from  to    drift  answer  error  tare    answer    error
      1  BASE  R1C2      2   2.000  0.000   100    50.001  -49.999  found
      2  R1C2  R1C3      3   3.000  0.000  -100  -149.999  -49.999  found
      3  R1C3  R1C2      2   2.000  0.000    21    10.501  -10.499  found
      4  R1C2  BASE      1   1.000  0.000   100    50.000  -50.000  missed

    error in uGal     rms  largest
    stations        0.000    0.000
    drift           0.000    0.000
    tares          43.618   50.000
    tares: 3 found, 1 missed, 0 spurious

    """
  with_tool(() => {
    write_solution("truth", three_stations, four_legs(["100", "-100", "21", "100"]))
    write_solution("answer", three_stations, four_legs(["50.001", "-149.999", "10.501", "50.0004"]))
    expect run_command("score truth answer") == CommandResult { stdout: expected }
  })
}

test "a night is scored like any other leg, and a tare on it is spurious" with scenarios {
  legs = """
    leg,from,to,drift_ugal,tare_ugal
    1,BASE,R1C2,2,0
    2,R1C2,BASE,3,-60
    3,BASE,BASE,148,0
    4,BASE,R1C3,2,0
    5,R1C3,BASE,3,0

    """
  expected = """
    station  gravity     answer   error
    BASE           0      0.000   0.000
    R1C2       -3000  -3001.000  -1.000
    R1C3       -1500  -1500.000   0.000

    leg  from  to    drift   answer    error  tare    answer     error
      1  BASE  R1C2      2    2.000    0.000     0     0.000     0.000
      2  R1C2  BASE      3    3.000    0.000   -60   -58.000     2.000  found
      3  BASE  BASE    148  592.000  444.000     0  -444.000  -444.000  spurious
      4  BASE  R1C3      2    2.000    0.000     0     0.000     0.000
      5  R1C3  BASE      3    3.000    0.000     0     0.000     0.000

    error in uGal      rms  largest
    stations         0.707    1.000
    drift          198.563  444.000
    tares          198.565  444.000
    tares: 1 found, 0 missed, 1 spurious

    """
  with_tool(() => {
    write_solution("truth", three_stations, legs)
    write_solution(
      "answer",
      "station,gravity_ugal\nBASE,0\nR1C2,-3001\nR1C3,-1500\n",
      legs.replace("-60", "-58").replace("148,0", "592,-444"),
    )
    expect run_command("score truth answer") == CommandResult { stdout: expected }

    write_solution("sleepless", three_stations, legs.replace("3,BASE,BASE,148,0\n", ""))
    expect run_command("score truth sleepless") == refusal(1, "the answer leaves out leg 3")
  })
}

const one_tare = four_legs(["0", "100", "0", "0"])

test "the empty rows that a spreadsheet leaves are skipped" with scenarios {
  stations = "station,gravity_ugal,check\r\n,,\r\nBASE,0,ok\r\nR1C2,-2998,\r\n , ,0\r\n"
    + "R1C3,-1500,\r\n,,my notes\r\n"
  legs = four_legs(["0", "96", "0", "0"]).replace("\n2,", "\n,,,,\n2,") + ",,,,\n,,,,\n"
  expected = """
    station  gravity     answer  error
    BASE           0      0.000  0.000
    R1C2       -3000  -2998.000  2.000
    R1C3       -1500  -1500.000  0.000

    leg  from  to    drift  answer  error  tare  answer   error
      1  BASE  R1C2      2   2.000  0.000     0   0.000   0.000
      2  R1C2  R1C3      3   3.000  0.000   100  96.000  -4.000  found
      3  R1C3  R1C2      2   2.000  0.000     0   0.000   0.000
      4  R1C2  BASE      1   1.000  0.000     0   0.000   0.000

    error in uGal    rms  largest
    stations       1.414    2.000
    drift          0.000    0.000
    tares          2.000    4.000
    tares: 1 found, 0 missed, 0 spurious

    """
  with_tool(() => {
    write_solution("truth", three_stations, "{one_tare},,,,\n")
    write_solution("answer", stations, legs)
    expect run_command("score truth answer") == CommandResult { stdout: expected }
  })
}

test "an empty row stands in for no station or leg, and an empty cell isn't 0" with scenarios {
  (from, to, message) = each(
    ("R1C2,980477000", ",", "the answer leaves out station R1C2"),
    ("3,R1C3,R1C2,2,0", ",,,,", "the answer leaves out leg 3"),
    (
      "1,BASE,R1C2,2,0",
      ",,,,\n1,BASE,R1C2,2,",
      "answer/legs.csv: tare_ugal: is empty, but must be a number, on line 3",
    ),
  )
  with_tool(() => {
    write_solution("truth", three_stations, one_tare)
    write_solution("answer", three_stations.replace(from, to), one_tare.replace(from, to))
    expect run_command("score truth answer") == refusal(1, message)
  })
}

// A row whose scored cells are each `spaces` wide, and whose one other cell has the note.
type Spaces = Int where 0 <= it <= 3

data EmptyRow { file: u8, place: u8, spaces: Spaces, note: List<u8> }
type EmptyRows = List<EmptyRow> where it.size <= 12

// Also gives the file a first column, for the notes.
fn with_empty_rows(file: Str, rows: [EmptyRow]) -> List<u8> {
  var lines = file.lines().map(line => concat(["note,", line, "\n"]))
  scored_cells = file.lines()[0].split(',').count()
  for row in rows {
    line = concat([as_cell(row.note), ",{" ".repeat(row.spaces)}".repeat(scored_cells), "\n"])
    lines.insert(1 + Int(row.place) % lines.size, line)
  }

  lines.join("")
}

test "no empty row changes a score, in any of the four files" (rows: EmptyRows) with scenarios {
  files: List<(Text, Text)> = [
    ("truth/stations.csv", three_stations),
    ("truth/legs.csv", one_tare),
    ("answer/stations.csv", "station,gravity_ugal\nR1C3,-1500.5\nBASE,0\nR1C2,0\n"),
    ("answer/legs.csv", four_legs(["7", "96", "0", "0"])),
  ]
  with_tool(() => {
    for index, (path, file) in files {
      write_file("plain/{path}", file)
      own_rows = rows.filter(row => Int(row.file) % files.size == index)
      write_file("gappy/{path}", with_empty_rows(file, own_rows))
    }

    plain = run_command("score plain/truth plain/answer")
    expect plain.exit_code == 0 and run_command("score gappy/truth gappy/answer") == plain
  })
}

test "a truth with an empty name is refused, with the reason" with scenarios {
  (from, to, message) = each(
    ("R1C2,980", ",980", "truth/stations.csv: a station's name is empty"),
    ("4,R1C2,BASE", "4,R1C2,", "truth/legs.csv: leg 4's from or to is empty"),
  )
  with_tool(() => {
    write_solution("truth", three_stations.replace(from, to), one_tare.replace(from, to))
    expect run_command("score truth truth") == refusal(1, message)
  })
}

test "an empty name is reported after the truth's other faults, and before the answer's"
    with scenarios {
  nameless = "{three_stations},980479000\n"
  with_tool(() => {
    write_solution("plain", three_stations, three_legs)
    write_solution("nameless", nameless, three_legs)
    expect run_command("score nameless {each("plain", "absent")}")
      == refusal(1, "nameless/stations.csv: a station's name is empty")

    write_solution("twice", nameless, "{three_legs}3,R1C3,,1,0\n")
    expect run_command("score twice plain")
      == refusal(1, "twice/legs.csv: leg 3 is listed twice, on line 5")

    // In an answer, it's just a name that the truth doesn't have.
    expect run_command("score plain nameless")
      == refusal(1, "the answer has station , which isn't in the survey")
  })
}

fn as_windows_saves(file: Str) -> Text { "\u{feff}{file.replace("\n", "\r\n")}" }

test "a leg that's given backwards is refused, in files as Windows saves them" with scenarios {
  backwards = three_legs.replace("2,R1C2,R1C3", "2,R1C3,R1C2")
  with_tool(() => {
    write_solution("truth", three_stations, three_legs)
    write_solution("answer", as_windows_saves(three_stations), as_windows_saves(backwards))
    expect run_command("score truth answer")
      == refusal(1, "the answer's leg 2 should go from R1C2 to R1C3")
  })
}

test "a row with only some of its scored cells empty is refused, in any file" with scenarios {
  (row, gappy_row) = each(
    ("R1C2,980477000", ",980477000"),
    ("R1C2,980477000", "R1C2, "),
    ("2,R1C2,R1C3,3,100", ",R1C2,R1C3,3,100"),
    ("2,R1C2,R1C3,3,100", "2,,R1C3,3,100"),
    ("2,R1C2,R1C3,3,100", "2,R1C2, ,3,100"),
    ("2,R1C2,R1C3,3,100", "2,R1C2,R1C3,,100"),
    ("2,R1C2,R1C3,3,100", "2,R1C2,R1C3,3,"),
  )
  folders = each("whole gappy", "gappy whole", "gappy gappy")
  with_tool(() => {
    write_solution("whole", three_stations, one_tare)
    write_solution(
      "gappy",
      three_stations.replace(row, gappy_row),
      one_tare.replace(row, gappy_row),
    )
    result = run_command("score {folders}")
    expect result.exit_code == 1 and result.stdout == ""
  })
}

fn answer_is_link(path: Str) -> CommandResult {
  refusal(1, "{path}: it's a symbolic link, and an answer has to be a folder of its own")
}

test "an answer that's a link to the truth gets no marks" with scenarios {
  with_tool(() => {
    write_solution("survey/truth", three_stations, one_tare)
    io.make_folders("subs")
    file_details.make_symlink("../survey/truth", "subs/alice")
    expect run_command("score survey/truth subs/alice") == answer_is_link("subs/alice")
  })
}

// Any mix of these after a name still names the same folder.
table Ending | text: Str {
  slash      | "/"
  dot        | "/."
}

type Endings = List<Ending> where it.size <= 5

fn spelled(name: Str, endings: Endings) -> Text {
  name + endings.map(ending => ending.text).join("")
}

test "an answer is refused if it's a link, however it's spelled and wherever it leads" (
  endings: Endings,
) with scenarios {
  link = Entry.link_to(each("/here/truth", "bob", "bob/legs.csv", "nowhere", "alice"))
  answer = spelled("subs/alice", endings)
  with_tool(() => {
    write_solution("truth", three_stations, one_tare)
    write_solution("subs/bob", three_stations, one_tare)
    link.make("subs/alice")
    expect run_command("score truth {answer}") == answer_is_link(system.any_path(answer).display())
  })
}

test "a link is fine as the truth, higher up, or as both folders spelled alike" (endings: Endings)
    with scenarios {
  with_tool(() => {
    write_solution("survey/truth", three_stations, one_tare)
    write_solution("subs/bob", three_stations, four_legs(["0", "96", "0", "0"]))
    file_details.make_symlink("survey/truth", "key")
    file_details.make_symlink("survey", "exam")
    file_details.make_symlink("subs", "class")

    plain = run_command("score survey/truth subs/bob")
    key = spelled("key", endings)
    expect plain.exit_code == 0 and run_command("score {key} subs/bob") == plain
    expect run_command("score exam/truth {spelled("class/bob", endings)}") == plain
    expect run_command("score {key} {key}") == run_command("score survey/truth survey/truth")
    expect run_command("score {key}/./ {key}") == answer_is_link(system.any_path(key).display())
  })
}

const odd_files: List<Entry> = [
  :pipe,
  :folder_with("draft.csv"),
  :link_to("moved.csv"),
  :link_to("../whole/legs.csv"),
  :link_to("../pipe"),
  :link_to("nowhere"),
]

test "only an ordinary file is read, under either name in either folder" with scenarios {
  odd = each(odd_files)
  name = each("stations.csv", "legs.csv")
  folders = each("whole odd", "odd whole", "odd odd")
  with_tool(() => {
    write_solution("whole", three_stations, one_tare)
    write_solution("odd", three_stations, one_tare)
    io.rename("odd/{name}", "odd/moved.csv")
    Entry.pipe.make("pipe")
    odd.make("odd/{name}")
    expect run_command("score {folders}") == refusal(1, "odd/{name}: it's not an ordinary file")
  })
}

test "a file that's swapped while score runs is never followed or waited on" with scenarios {
  turn = each(0..60)
  with_tool(() => {
    write_solution("truth", three_stations, one_tare)
    write_solution("answer", three_stations, one_tare)

    // The disk fails the test if the program reads through the link or waits on the pipe.
    main_host().edit_disk(disk => disk.simulate_swap_attack("answer", turn))
    result = run_command("score truth answer")
    if result.exit_code != 0 {
      expect result.exit_code == 1 and result.stdout == "" and result.stderr.lines().size == 1
    }
  })
}

test "a device is not an ordinary file" with scenarios {
  with_tool(() => {
    write_solution("truth", three_stations, one_tare)
    write_solution("/dev", three_stations, one_tare)
    expect run_command("score truth /dev")
      == refusal(1, "/dev/stations.csv: it's not an ordinary file")
  })
}

test "a file that can't be found is named, with the reason" with scenarios {
  (answer, message) = each(
    ("half", `"half/legs.csv": no such file or folder`),
    ("half/.", `"half/legs.csv": no such file or folder`),
    ("absent", `"absent/stations.csv": no such file or folder`),
    ("truth/legs.csv", `"truth/legs.csv/stations.csv": it isn't a folder`),
    ("truth/legs.csv/a", `"truth/legs.csv/a/stations.csv": it isn't a folder`),
  )
  with_tool(() => {
    write_solution("truth", three_stations, one_tare)
    write_file("half/stations.csv", three_stations)
    expect run_command("score truth {answer}") == refusal(1, message)
  })
}

test "a folder that I may enter but not list is scored" with scenarios {
  with_tool(() => {
    write_solution("truth", three_stations, one_tare)
    write_solution("answer", three_stations, four_legs(["0", "96", "0", "0"]))
    plain = run_command("score truth answer")
    file_details.chmod("truth", 0o100)
    file_details.chmod("answer", 0o100)
    expect plain.exit_code == 0 and run_command("score truth answer") == plain
  })
}

const three_legs =
  "leg,from,to,drift_ugal,tare_ugal\n1,BASE,R1C2,2,0\n2,R1C2,R1C3,3,100\n3,R1C3,BASE,1,0\n"

test "an answer may be named with a slash or a dot, and be many times the truth's size"
    with scenarios {
  (folders, note) =
    each(("truth/ subs/alice/.", ""), ("truth subs/alice/", "tied to the base. ".repeat(100)))
  expected = """
    station  gravity     answer   error
    BASE           0      0.000   0.000
    R1C2       -3000  -2997.000   3.000
    R1C3       -1500  -1504.000  -4.000

    leg  from  to    drift  answer  error  tare  answer   error
      1  BASE  R1C2      2   2.000  0.000     0   0.000   0.000
      2  R1C2  R1C3      3   3.000  0.000   100  94.000  -6.000  found
      3  R1C3  BASE      1   4.000  3.000     0   0.000   0.000

    error in uGal    rms  largest
    stations       3.536    4.000
    drift          1.732    3.000
    tares          3.464    6.000
    tares: 1 found, 0 missed, 0 spurious

    """
  with_tool(() => {
    write_solution("truth", three_stations, three_legs)
    write_solution(
      "subs/alice",
      "station,gravity_ugal,notes\nBASE,0,{note}\nR1C2,-2997,\nR1C3,-1504,\n",
      three_legs.replace("3,100", "3,94").replace("BASE,1,0", "BASE,4,0"),
    )
    expect run_command("score {folders}") == CommandResult { stdout: expected }
  })
}

test "padded headings are accepted, with empty rows below them" with scenarios {
  stations = "      ,   gravity_ugal\t,\t station  \n,,\nsea level,1000,BASE\n,,\n,-2006,R1C2\n"
    + ", ,\n,-492,R1C3\n"
  legs = " \t leg,from  , to,drift_ugal   ,\ttare_ugal\t\n,,,,\n3,R1C3,BASE,1,0\n,,,,\n"
    + "2,R1C2,R1C3,5,88\n1,BASE,R1C2,2,9\n"
  expected = """
    station  gravity     answer   error
    BASE           0      0.000   0.000
    R1C2       -3000  -3006.000  -6.000
    R1C3       -1500  -1492.000   8.000

    leg  from  to    drift  answer  error  tare  answer    error
      1  BASE  R1C2      2   2.000  0.000     0   9.000    9.000  spurious
      2  R1C2  R1C3      3   5.000  2.000   100  88.000  -12.000  found
      3  R1C3  BASE      1   1.000  0.000     0   0.000    0.000

    error in uGal    rms  largest
    stations       7.071    8.000
    drift          1.155    2.000
    tares          8.660   12.000
    tares: 1 found, 0 missed, 1 spurious

    """
  with_tool(() => {
    write_solution("truth", three_stations, three_legs)
    write_solution("answer", stations, legs)
    expect run_command("score truth answer") == CommandResult { stdout: expected }

    write_file("answer/stations.csv", "    station,gravity_ugal    \n,\nBASE,0\n,\nR1C2,\nR1C3,0\n")
    expect run_command("score truth answer") == refusal(
      1,
      "answer/stations.csv: gravity_ugal    : is empty, but must be a number, on line 5",
    )
  })
}

const hundred_characters = "N" + "1234567890".repeat(10).first_bytes(99)

test "a refusal cuts a station's name after 100 characters" with scenarios {
  (name, shown) = each(
    (hundred_characters, hundred_characters),
    ("{hundred_characters}Z", "{hundred_characters}..."),
    ("A{"é".repeat(200)}", "A{"é".repeat(99)}..."),
  )
  with_tool(() => {
    write_solution("truth", three_stations, three_legs)
    write_solution("extra", "{three_stations}{name},1\n", three_legs)
    write_solution("twice", "{three_stations}{name},1\n{name},1\n", three_legs)
    expect run_command("score truth extra")
      == refusal(1, "the answer has station {shown}, which isn't in the survey")
    expect run_command("score extra truth") == refusal(1, "the answer leaves out station {shown}")
    expect run_command(each("score truth twice", "score twice truth"))
      == refusal(1, "twice/stations.csv: station {shown} is listed twice, on line 6")
  })
}

test "names that are alike for 100 characters are matched and reported whole" with scenarios {
  (first, second) = ("{hundred_characters}a", "{hundred_characters}b")
  with_tool(() => {
    write_solution(
      "truth",
      three_stations.replace("R1C2", first).replace("R1C3", second),
      three_legs.replace("R1C2", first).replace("R1C3", second),
    )
    write_solution(
      "answer",
      "station,gravity_ugal\n{second},-1504\nBASE,0\n{first},-2997\n",
      contents("truth/legs.csv"),
    )
    output = run_command("score truth answer").stdout
    expect output.contains("\n{first}    -3000  -2997.000   3.000\n")
    expect output.contains("\n{second}    -1500  -1504.000  -4.000\n")
    expect output.contains("\n  2  {first}  {second}      3   3.000  0.000   100  100.000  0.000")

    cut = "{hundred_characters}..."
    write_file("answer/legs.csv", contents("truth/legs.csv").replace("2,{first}", "2,{second}"))
    expect run_command("score truth answer")
      == refusal(1, "the answer's leg 2 should go from {cut} to {cut}")

    write_file("answer/stations.csv", "station,gravity_ugal\nBASE,0\n{first},-2997\n")
    expect run_command("score truth answer") == refusal(1, "the answer leaves out station {cut}")
  })
}

test "a name's characters are counted without its padding, and before they're escaped"
    with scenarios {
  (character, printed) = each(("😀", "😀"), ("\u{301}", "\u{301}"), ("\n", `\x0a`))
  (count, ending) = each((100, ""), (101, "..."))
  with_tool(() => {
    write_solution("truth", three_stations, three_legs)
    write_solution("answer", "{three_stations}\" \t{character.repeat(count)}  \",1\n", three_legs)
    expect run_command("score truth answer") == refusal(
      1,
      "the answer has station {printed.repeat(100)}{ending}, which isn't in the survey",
    )
  })
}

// What a long run is made of. A direction mark takes the most bytes of all to print.
type Filler = space | line_break | direction_mark | bad_byte | drawn(Char)

fn Filler.run(self) -> List<u8> {
  match self {
    :space => concat([" ".repeat(2001)])
    :line_break => concat(["\n".repeat(2001)])
    :direction_mark => concat(["\u{202e}".repeat(2001)])
    :bad_byte => List.filled(2001, u8(0xb5))
    :drawn(character) => concat(["{character}".repeat(2001)])
  }
}

// Puts a long run before the cell or heading, wherever it is in the file.
fn lengthened(file: Str, cell: Str, filler: Filler) -> List<u8> {
  long_cell = as_cell(concat([filler.run(), cell]))
  rows = file.lines().map(line => {
    line.split(',').map(own => if own == cell { long_cell } else { copy own.bytes }).join(",")
  })

  rows.join("\n")
}

fn expect_no_flood(result: CommandResult) {
  if result.exit_code == 0 { return }
  expect result.exit_code == 1 and result.stdout == ""
  expect result.stderr.lines().size == 1 and result.stderr.size <= 2000
}

test "a refusal is one short line, whichever cell is long and whatever else is wrong" (
  filler: Filler,
  line_number: u8,
  cell_number: u8,
) with scenarios {
  with_tool(() => {
    write_solution("plain", three_stations, three_legs)
    for (name, file) in [("stations.csv", three_stations), ("legs.csv", three_legs)] {
      line = file.lines()[Int(line_number) % file.lines().size]
      cells = line.split(',').list()
      write_solution("long", three_stations, three_legs)
      for flawed in [
        file,
        file.replace(line, "{line}\n{line}"),
        file.replace(line, "{line}x"),
        file.replace("\n", "x\n").replace("ugalx", "ugal"),
      ] {
        write_file("long/{name}", lengthened(flawed, cells[Int(cell_number) % cells.size], filler))
        expect_no_flood(run_command("score plain long"))
        expect_no_flood(run_command("score long plain"))
      }
    }
  })
}

test "a refusal that gives two names is one short line" (first: Filler, second: Filler)
    with scenarios {
  with_tool(() => {
    write_solution("answer", three_stations, three_legs)
    write_file("truth/stations.csv", three_stations)
    write_file("truth/legs.csv", concat([
      "leg,from,to,drift_ugal,tare_ugal\n1,",
      as_cell(concat([first.run(), "A"])),
      ",",
      as_cell(concat([second.run(), "B"])),
      ",0,0\n2,A,B,0,0\n3,A,B,0,0\n",
    ]))
    result = run_command("score truth answer")
    expect result.stderr.starts_with("gravsim: the answer's leg 1 should go from ")
    expect_no_flood(result)
  })
}

test "a leg's ends are cut to 80 characters only if the line would pass 2,000 bytes"
    with scenarios {
  (mark, printed) = ("\u{202e}", `\xe2\x80\xae`)
  (to, from_shown, to_shown) = each(
    ("{mark.repeat(62)}12345678", printed.repeat(100), "{printed.repeat(62)}12345678"),
    ("{mark.repeat(62)}123456789", "{printed.repeat(80)}...", "{printed.repeat(62)}123456789"),
    (mark.repeat(100), "{printed.repeat(80)}...", "{printed.repeat(80)}..."),
  )
  with_tool(() => {
    legs = three_legs.replace("1,BASE,R1C2", "1,{mark.repeat(100)},{to}")
    write_solution("truth", three_stations, legs)
    write_solution("answer", three_stations, three_legs)
    result = run_command("score truth answer")
    expect result == refusal(1, "the answer's leg 1 should go from {from_shown} to {to_shown}")
    expect_no_flood(result)
  })
}
