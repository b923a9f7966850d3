// These tests run the real main on a simulated machine.
import file_details
import server/scenarios { CommandResult, main_host, read_file, run_command, write_file }
import ./tests/entries { Entry }
import ./tests/solutions {
  as_cell, four_legs, one_tare, three_legs, three_stations, write_solution,
}

pub fn with_tool(scene: fn()) { scenarios.run(main, autostart: false, scene) }

pub fn run_cleanly(command: Str) {
  result = run_command(command)
  expect result.exit_code == 0 and result.stderr == ""
}

pub fn refusal(exit_code: u8, message: Str) -> CommandResult {
  CommandResult { exit_code, stderr: "gravsim: {message}\n" }
}

pub fn contents(path: Str) -> Text { read_file(path) else panic("{path} is missing") }

test "the help gives the default pattern, --day-hours and --tare" with scenarios {
  words = each("(step by default)", "--day-hours H", "--tare READING:SIZE")
  with_tool(() => { expect run_command("generate --help").stdout.contains(words) })
}

fn answer_is_link(path: Str) -> CommandResult {
  refusal(1, "{path}: it's a symbolic link, and an answer has to be a folder of its own")
}

test "an answer that's a link to the truth gets no marks" with scenarios {
  with_tool(() => {
    write_solution("survey/truth", three_stations, one_tare)
    io.make_folders("subs")
    file_details.make_symlink("../survey/truth", "subs/alice")
    expect run_command("score survey/truth subs/alice") == answer_is_link("subs/alice")
  })
}

// Any mix of these after a name still names the same folder.
table Ending | text: Str {
  slash      | "/"
  dot        | "/."
}

type Endings = List<Ending> where it.size <= 5

fn spelled(name: Str, endings: Endings) -> Text {
  name + endings.map(ending => ending.text).join("")
}

test "an answer is refused if it's a link, however it's spelled and wherever it leads" (
  endings: Endings,
) with scenarios {
  link = Entry.link_to(each("/here/truth", "bob", "bob/legs.csv", "nowhere", "alice"))
  answer = spelled("subs/alice", endings)
  with_tool(() => {
    write_solution("truth", three_stations, one_tare)
    write_solution("subs/bob", three_stations, one_tare)
    link.make("subs/alice")
    expect run_command("score truth {answer}") == answer_is_link(system.any_path(answer).display())
  })
}

test "a link is fine as the truth, higher up, or as both folders spelled alike" (endings: Endings)
    with scenarios {
  with_tool(() => {
    write_solution("survey/truth", three_stations, one_tare)
    write_solution("subs/bob", three_stations, four_legs(["0", "96", "0", "0"]))
    file_details.make_symlink("survey/truth", "key")
    file_details.make_symlink("survey", "exam")
    file_details.make_symlink("subs", "class")

    plain = run_command("score survey/truth subs/bob")
    key = spelled("key", endings)
    expect plain.exit_code == 0 and run_command("score {key} subs/bob") == plain
    expect run_command("score exam/truth {spelled("class/bob", endings)}") == plain
    expect run_command("score {key} {key}") == run_command("score survey/truth survey/truth")
    expect run_command("score {key}/./ {key}") == answer_is_link(system.any_path(key).display())
  })
}

const odd_files: List<Entry> = [
  :pipe,
  :folder_with("draft.csv"),
  :link_to("moved.csv"),
  :link_to("../whole/legs.csv"),
  :link_to("../pipe"),
  :link_to("nowhere"),
]

test "only an ordinary file is read, under either name in either folder" with scenarios {
  odd = each(odd_files)
  name = each("stations.csv", "legs.csv")
  folders = each("whole odd", "odd whole", "odd odd")
  with_tool(() => {
    write_solution("whole", three_stations, one_tare)
    write_solution("odd", three_stations, one_tare)
    io.rename("odd/{name}", "odd/moved.csv")
    Entry.pipe.make("pipe")
    odd.make("odd/{name}")
    expect run_command("score {folders}") == refusal(1, "odd/{name}: it's not an ordinary file")
  })
}

test "a file that's swapped while score runs is never followed or waited on" with scenarios {
  turn = each(0..60)
  with_tool(() => {
    write_solution("truth", three_stations, one_tare)
    write_solution("answer", three_stations, one_tare)

    // The disk fails the test if the program reads through the link or waits on the pipe.
    main_host().edit_disk(disk => disk.simulate_swap_attack("answer", turn))
    result = run_command("score truth answer")
    if result.exit_code != 0 {
      expect result.exit_code == 1 and result.stdout == "" and result.stderr.lines().size == 1
    }
  })
}

test "a device is not an ordinary file" with scenarios {
  with_tool(() => {
    write_solution("truth", three_stations, one_tare)
    write_solution("/dev", three_stations, one_tare)
    expect run_command("score truth /dev")
      == refusal(1, "/dev/stations.csv: it's not an ordinary file")
  })
}

test "a file that can't be found is named, with the reason" with scenarios {
  (answer, message) = each(
    ("half", `"half/legs.csv": no such file or folder`),
    ("half/.", `"half/legs.csv": no such file or folder`),
    ("absent", `"absent/stations.csv": no such file or folder`),
    ("truth/legs.csv", `"truth/legs.csv/stations.csv": it isn't a folder`),
    ("truth/legs.csv/a", `"truth/legs.csv/a/stations.csv": it isn't a folder`),
  )
  with_tool(() => {
    write_solution("truth", three_stations, one_tare)
    write_file("half/stations.csv", three_stations)
    expect run_command("score truth {answer}") == refusal(1, message)
  })
}

test "a folder that I may enter but not list is scored" with scenarios {
  with_tool(() => {
    write_solution("truth", three_stations, one_tare)
    write_solution("answer", three_stations, four_legs(["0", "96", "0", "0"]))
    plain = run_command("score truth answer")
    file_details.chmod("truth", 0o100)
    file_details.chmod("answer", 0o100)
    expect plain.exit_code == 0 and run_command("score truth answer") == plain
  })
}

test "an answer may be named with a slash or a dot, and be many times the truth's size"
    with scenarios {
  (folders, note) =
    each(("truth/ subs/alice/.", ""), ("truth subs/alice/", "tied to the base. ".repeat(100)))
  expected = """
    station  gravity     answer   error
    BASE           0      0.000   0.000
    R1C2       -3000  -2997.000   3.000
    R1C3       -1500  -1504.000  -4.000

    leg  from  to    drift  answer  error  tare  answer   error
      1  BASE  R1C2      2   2.000  0.000     0   0.000   0.000
      2  R1C2  R1C3      3   3.000  0.000   100  94.000  -6.000  found
      3  R1C3  BASE      1   4.000  3.000     0   0.000   0.000

    error in uGal    rms  largest
    stations       3.536    4.000
    drift          1.732    3.000
    tares          3.464    6.000
    tares: 1 found, 0 missed, 0 spurious

    """
  with_tool(() => {
    write_solution("truth", three_stations, three_legs)
    write_solution(
      "subs/alice",
      "station,gravity_ugal,notes\nBASE,0,{note}\nR1C2,-2997,\nR1C3,-1504,\n",
      three_legs.replace("3,100", "3,94").replace("BASE,1,0", "BASE,4,0"),
    )
    expect run_command("score {folders}") == CommandResult { stdout: expected }
  })
}

const hundred_characters = "N" + "1234567890".repeat(10).first_bytes(99)

test "a refusal cuts a station's name after 100 characters" with scenarios {
  (name, shown) = each(
    (hundred_characters, hundred_characters),
    ("{hundred_characters}Z", "{hundred_characters}..."),
    ("A{"é".repeat(200)}", "A{"é".repeat(99)}..."),
  )
  with_tool(() => {
    write_solution("truth", three_stations, three_legs)
    write_solution("extra", "{three_stations}{name},1\n", three_legs)
    write_solution("twice", "{three_stations}{name},1\n{name},1\n", three_legs)
    expect run_command("score truth extra")
      == refusal(1, "the answer has station {shown}, which isn't in the survey")
    expect run_command("score extra truth") == refusal(1, "the answer leaves out station {shown}")
    expect run_command(each("score truth twice", "score twice truth"))
      == refusal(1, "twice/stations.csv: station {shown} is listed twice, on line 6")
  })
}

test "names that are alike for 100 characters are matched and reported whole" with scenarios {
  (first, second) = ("{hundred_characters}a", "{hundred_characters}b")
  with_tool(() => {
    write_solution(
      "truth",
      three_stations.replace("R1C2", first).replace("R1C3", second),
      three_legs.replace("R1C2", first).replace("R1C3", second),
    )
    write_solution(
      "answer",
      "station,gravity_ugal\n{second},-1504\nBASE,0\n{first},-2997\n",
      contents("truth/legs.csv"),
    )
    output = run_command("score truth answer").stdout
    expect output.contains("\n{first}    -3000  -2997.000   3.000\n")
    expect output.contains("\n{second}    -1500  -1504.000  -4.000\n")
    expect output.contains("\n  2  {first}  {second}      3   3.000  0.000   100  100.000  0.000")

    cut = "{hundred_characters}..."
    write_file("answer/legs.csv", contents("truth/legs.csv").replace("2,{first}", "2,{second}"))
    expect run_command("score truth answer")
      == refusal(1, "the answer's leg 2 should go from {cut} to {cut}")

    write_file("answer/stations.csv", "station,gravity_ugal\nBASE,0\n{first},-2997\n")
    expect run_command("score truth answer") == refusal(1, "the answer leaves out station {cut}")
  })
}

test "a name's characters are counted without its padding, and before they're escaped"
    with scenarios {
  (character, printed) = each(("😀", "😀"), ("\u{301}", "\u{301}"), ("\n", `\x0a`))
  (count, ending) = each((100, ""), (101, "..."))
  with_tool(() => {
    write_solution("truth", three_stations, three_legs)
    write_solution("answer", "{three_stations}\" \t{character.repeat(count)}  \",1\n", three_legs)
    expect run_command("score truth answer") == refusal(
      1,
      "the answer has station {printed.repeat(100)}{ending}, which isn't in the survey",
    )
  })
}

// What a long run is made of. A direction mark takes the most bytes of all to print.
type Filler = space | line_break | direction_mark | bad_byte | drawn(Char)

fn Filler.run(self) -> List<u8> {
  match self {
    :space => concat([" ".repeat(2001)])
    :line_break => concat(["\n".repeat(2001)])
    :direction_mark => concat(["\u{202e}".repeat(2001)])
    :bad_byte => List.filled(2001, u8(0xb5))
    :drawn(character) => concat(["{character}".repeat(2001)])
  }
}

// Puts a long run before the cell or heading, wherever it is in the file.
fn lengthened(file: Str, cell: Str, filler: Filler) -> List<u8> {
  long_cell = as_cell(concat([filler.run(), cell]))
  rows = file.lines().map(line => {
    line.split(',').map(own => if own == cell { long_cell } else { copy own.bytes }).join(",")
  })

  rows.join("\n")
}

fn expect_no_flood(result: CommandResult) {
  if result.exit_code == 0 { return }
  expect result.exit_code == 1 and result.stdout == ""
  expect result.stderr.lines().size == 1 and result.stderr.size <= 2000
}

test "a refusal is one short line, whichever cell is long and whatever else is wrong" (
  filler: Filler,
  line_number: u8,
  cell_number: u8,
) with scenarios {
  with_tool(() => {
    write_solution("plain", three_stations, three_legs)
    for (name, file) in [("stations.csv", three_stations), ("legs.csv", three_legs)] {
      line = file.lines()[Int(line_number) % file.lines().size]
      cells = line.split(',').list()
      write_solution("long", three_stations, three_legs)
      for flawed in [
        file,
        file.replace(line, "{line}\n{line}"),
        file.replace(line, "{line}x"),
        file.replace("\n", "x\n").replace("ugalx", "ugal"),
      ] {
        write_file("long/{name}", lengthened(flawed, cells[Int(cell_number) % cells.size], filler))
        expect_no_flood(run_command("score plain long"))
        expect_no_flood(run_command("score long plain"))
      }
    }
  })
}

test "a refusal that gives two names is one short line" (first: Filler, second: Filler)
    with scenarios {
  with_tool(() => {
    write_solution("answer", three_stations, three_legs)
    write_file("truth/stations.csv", three_stations)
    write_file("truth/legs.csv", concat([
      "leg,from,to,drift_ugal,tare_ugal\n1,",
      as_cell(concat([first.run(), "A"])),
      ",",
      as_cell(concat([second.run(), "B"])),
      ",0,0\n2,A,B,0,0\n3,A,B,0,0\n",
    ]))
    result = run_command("score truth answer")
    expect result.stderr.starts_with("gravsim: the answer's leg 1 should go from ")
    expect_no_flood(result)
  })
}

test "a leg's ends are cut to 80 characters only if the line would pass 2,000 bytes"
    with scenarios {
  (mark, printed) = ("\u{202e}", `\xe2\x80\xae`)
  (to, from_shown, to_shown) = each(
    ("{mark.repeat(62)}12345678", printed.repeat(100), "{printed.repeat(62)}12345678"),
    ("{mark.repeat(62)}123456789", "{printed.repeat(80)}...", "{printed.repeat(62)}123456789"),
    (mark.repeat(100), "{printed.repeat(80)}...", "{printed.repeat(80)}..."),
  )
  with_tool(() => {
    legs = three_legs.replace("1,BASE,R1C2", "1,{mark.repeat(100)},{to}")
    write_solution("truth", three_stations, legs)
    write_solution("answer", three_stations, three_legs)
    result = run_command("score truth answer")
    expect result == refusal(1, "the answer's leg 1 should go from {from_shown} to {to_shown}")
    expect_no_flood(result)
  })
}
