// A refusal is one short line, however long the names and cells that it's about.
import server/scenarios { CommandResult, run_command, write_file }
import ../main { contents, refusal, with_tool }
import ./solutions { as_cell, three_legs, three_stations, write_solution }

const hundred_characters = "N" + "1234567890".repeat(10).first_bytes(99)

test "a refusal cuts a station's name after 100 characters" with scenarios {
  (name, shown) = each(
    (hundred_characters, hundred_characters),
    ("{hundred_characters}Z", "{hundred_characters}..."),
    ("A{"é".repeat(200)}", "A{"é".repeat(99)}..."),
  )
  with_tool(() => {
    write_solution("truth", three_stations, three_legs)
    write_solution("extra", "{three_stations}{name},1\n", three_legs)
    write_solution("twice", "{three_stations}{name},1\n{name},1\n", three_legs)
    expect run_command("score truth extra")
      == refusal(1, "the answer has station {shown}, which isn't in the survey")
    expect run_command("score extra truth") == refusal(1, "the answer leaves out station {shown}")
    expect run_command(each("score truth twice", "score twice truth"))
      == refusal(1, "twice/stations.csv: station {shown} is listed twice, on line 6")
  })
}

test "names that are alike for 100 characters are matched and reported whole" with scenarios {
  (first, second) = ("{hundred_characters}a", "{hundred_characters}b")
  with_tool(() => {
    write_solution(
      "truth",
      three_stations.replace("R1C2", first).replace("R1C3", second),
      three_legs.replace("R1C2", first).replace("R1C3", second),
    )
    write_solution(
      "answer",
      "station,gravity_ugal\n{second},-1504\nBASE,0\n{first},-2997\n",
      contents("truth/legs.csv"),
    )
    output = run_command("score truth answer").stdout
    expect output.contains("\n{first}    -3000  -2997.000   3.000\n")
    expect output.contains("\n{second}    -1500  -1504.000  -4.000\n")
    expect output.contains("\n  2  {first}  {second}      3   3.000  0.000   100  100.000  0.000")

    cut = "{hundred_characters}..."
    write_file("answer/legs.csv", contents("truth/legs.csv").replace("2,{first}", "2,{second}"))
    expect run_command("score truth answer")
      == refusal(1, "the answer's leg 2 should go from {cut} to {cut}")

    write_file("answer/stations.csv", "station,gravity_ugal\nBASE,0\n{first},-2997\n")
    expect run_command("score truth answer") == refusal(1, "the answer leaves out station {cut}")
  })
}

test "a name's characters are counted without its padding, and before they're escaped"
    with scenarios {
  (character, printed) = each(("😀", "😀"), ("\u{301}", "\u{301}"), ("\n", `\x0a`))
  (count, ending) = each((100, ""), (101, "..."))
  with_tool(() => {
    write_solution("truth", three_stations, three_legs)
    write_solution("answer", "{three_stations}\" \t{character.repeat(count)}  \",1\n", three_legs)
    expect run_command("score truth answer") == refusal(
      1,
      "the answer has station {printed.repeat(100)}{ending}, which isn't in the survey",
    )
  })
}

// What a long run is made of. A direction mark takes the most bytes of all to print.
type Filler = space | line_break | direction_mark | bad_byte | drawn(Char)

fn Filler.run(self) -> List<u8> {
  match self {
    :space => concat([" ".repeat(2001)])
    :line_break => concat(["\n".repeat(2001)])
    :direction_mark => concat(["\u{202e}".repeat(2001)])
    :bad_byte => List.filled(2001, u8(0xb5))
    :drawn(character) => concat(["{character}".repeat(2001)])
  }
}

// Puts a long run before the cell or heading, wherever it is in the file.
fn lengthened(file: Str, cell: Str, filler: Filler) -> List<u8> {
  long_cell = as_cell(concat([filler.run(), cell]))
  rows = file.lines().map(line => {
    line.split(',').map(own => if own == cell { long_cell } else { copy own.bytes }).join(",")
  })

  rows.join("\n")
}

fn expect_no_flood(result: CommandResult) {
  if result.exit_code == 0 { return }
  expect result.exit_code == 1 and result.stdout == ""
  expect result.stderr.lines().size == 1 and result.stderr.size <= 2000
}

test "a refusal is one short line, whichever cell is long and whatever else is wrong" (
  filler: Filler,
  line_number: u8,
  cell_number: u8,
) with scenarios {
  with_tool(() => {
    write_solution("plain", three_stations, three_legs)
    for (name, file) in [("stations.csv", three_stations), ("legs.csv", three_legs)] {
      line = file.lines()[Int(line_number) % file.lines().size]
      cells = line.split(',').list()
      write_solution("long", three_stations, three_legs)
      for flawed in [
        file,
        file.replace(line, "{line}\n{line}"),
        file.replace(line, "{line}x"),
        file.replace("\n", "x\n").replace("ugalx", "ugal"),
      ] {
        write_file("long/{name}", lengthened(flawed, cells[Int(cell_number) % cells.size], filler))
        expect_no_flood(run_command("score plain long"))
        expect_no_flood(run_command("score long plain"))
      }
    }
  })
}

test "a refusal that gives two names is one short line" (first: Filler, second: Filler)
    with scenarios {
  with_tool(() => {
    write_solution("answer", three_stations, three_legs)
    write_file("truth/stations.csv", three_stations)
    write_file("truth/legs.csv", concat([
      "leg,from,to,drift_ugal,tare_ugal\n1,",
      as_cell(concat([first.run(), "A"])),
      ",",
      as_cell(concat([second.run(), "B"])),
      ",0,0\n2,A,B,0,0\n3,A,B,0,0\n",
    ]))
    result = run_command("score truth answer")
    expect result.stderr.starts_with("gravsim: the answer's leg 1 should go from ")
    expect_no_flood(result)
  })
}

test "a leg's ends are cut to 80 characters only if the line would pass 2,000 bytes"
    with scenarios {
  (mark, printed) = ("\u{202e}", `\xe2\x80\xae`)
  (to, from_shown, to_shown) = each(
    ("{mark.repeat(62)}12345678", printed.repeat(100), "{printed.repeat(62)}12345678"),
    ("{mark.repeat(62)}123456789", "{printed.repeat(80)}...", "{printed.repeat(62)}123456789"),
    (mark.repeat(100), "{printed.repeat(80)}...", "{printed.repeat(80)}..."),
  )
  with_tool(() => {
    legs = three_legs.replace("1,BASE,R1C2", "1,{mark.repeat(100)},{to}")
    write_solution("truth", three_stations, legs)
    write_solution("answer", three_stations, three_legs)
    result = run_command("score truth answer")
    expect result == refusal(1, "the answer's leg 1 should go from {from_shown} to {to_shown}")
    expect_no_flood(result)
  })
}
