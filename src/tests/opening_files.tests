// Which folders and files `score` opens, when they may come from a student's archive.
import file_details
import io
import system
import server/scenarios { CommandResult, main_host, run_command, write_file }
import ../main { refusal, with_tool }
import ./entries { Entry }
import ./solutions { four_legs, one_tare, three_legs, three_stations, write_solution }

fn answer_is_link(path: Str) -> CommandResult {
  refusal(1, "{path}: it's a symbolic link, and an answer has to be a folder of its own")
}

test "an answer that's a link to the truth gets no marks" with scenarios {
  with_tool(() => {
    write_solution("survey/truth", three_stations, one_tare)
    io.make_folders("subs")
    file_details.make_symlink("../survey/truth", "subs/alice")
    expect run_command("score survey/truth subs/alice") == answer_is_link("subs/alice")
  })
}

// Any mix of these after a name still names the same folder.
table Ending | text: Str {
  slash      | "/"
  dot        | "/."
}

type Endings = List<Ending> where it.size <= 5

fn spelled(name: Str, endings: Endings) -> Text {
  name + endings.map(ending => ending.text).join("")
}

test "an answer is refused if it's a link, however it's spelled and wherever it leads" (
  endings: Endings,
) with scenarios {
  link = Entry.link_to(each("/here/truth", "bob", "bob/legs.csv", "nowhere", "alice"))
  answer = spelled("subs/alice", endings)
  with_tool(() => {
    write_solution("truth", three_stations, one_tare)
    write_solution("subs/bob", three_stations, one_tare)
    link.make("subs/alice")
    expect run_command("score truth {answer}") == answer_is_link(system.any_path(answer).display())
  })
}

test "a link is fine as the truth, higher up, or as both folders spelled alike" (endings: Endings)
    with scenarios {
  with_tool(() => {
    write_solution("survey/truth", three_stations, one_tare)
    write_solution("subs/bob", three_stations, four_legs(["0", "96", "0", "0"]))
    file_details.make_symlink("survey/truth", "key")
    file_details.make_symlink("survey", "exam")
    file_details.make_symlink("subs", "class")

    plain = run_command("score survey/truth subs/bob")
    key = spelled("key", endings)
    expect plain.exit_code == 0 and run_command("score {key} subs/bob") == plain
    expect run_command("score exam/truth {spelled("class/bob", endings)}") == plain
    expect run_command("score {key} {key}") == run_command("score survey/truth survey/truth")
    expect run_command("score {key}/./ {key}") == answer_is_link(system.any_path(key).display())
  })
}

test "an answer may be named with a slash or a dot, and be many times the truth's size"
    with scenarios {
  (folders, note) =
    each(("truth/ subs/alice/.", ""), ("truth subs/alice/", "tied to the base. ".repeat(100)))
  expected = """
    station  gravity     answer   error
    BASE           0      0.000   0.000
    R1C2       -3000  -2997.000   3.000
    R1C3       -1500  -1504.000  -4.000

    leg  from  to    drift  answer  error  tare  answer   error
      1  BASE  R1C2      2   2.000  0.000     0   0.000   0.000
      2  R1C2  R1C3      3   3.000  0.000   100  94.000  -6.000  found
      3  R1C3  BASE      1   4.000  3.000     0   0.000   0.000

    error in uGal    rms  largest
    stations       3.536    4.000
    drift          1.732    3.000
    tares          3.464    6.000
    tares: 1 found, 0 missed, 0 spurious

    """
  with_tool(() => {
    write_solution("truth", three_stations, three_legs)
    write_solution(
      "subs/alice",
      "station,gravity_ugal,notes\nBASE,0,{note}\nR1C2,-2997,\nR1C3,-1504,\n",
      three_legs.replace("3,100", "3,94").replace("BASE,1,0", "BASE,4,0"),
    )
    expect run_command("score {folders}") == CommandResult { stdout: expected }
  })
}

const odd_files: List<Entry> = [
  :pipe,
  :folder_with("draft.csv"),
  :link_to("moved.csv"),
  :link_to("../whole/legs.csv"),
  :link_to("../pipe"),
  :link_to("nowhere"),
]

test "only an ordinary file is read, under either name in either folder" with scenarios {
  odd = each(odd_files)
  name = each("stations.csv", "legs.csv")
  folders = each("whole odd", "odd whole", "odd odd")
  with_tool(() => {
    write_solution("whole", three_stations, one_tare)
    write_solution("odd", three_stations, one_tare)
    io.rename("odd/{name}", "odd/moved.csv")
    Entry.pipe.make("pipe")
    odd.make("odd/{name}")
    expect run_command("score {folders}") == refusal(1, "odd/{name}: it's not an ordinary file")
  })
}

test "a file that's swapped while score runs is never followed or waited on" with scenarios {
  turn = each(0..60)
  with_tool(() => {
    write_solution("truth", three_stations, one_tare)
    write_solution("answer", three_stations, one_tare)

    // The disk fails the test if the program reads through the link or waits on the pipe.
    main_host().edit_disk(disk => disk.simulate_swap_attack("answer", turn))
    result = run_command("score truth answer")
    if result.exit_code != 0 {
      expect result.exit_code == 1 and result.stdout == "" and result.stderr.lines().size == 1
    }
  })
}

test "a device is not an ordinary file" with scenarios {
  with_tool(() => {
    write_solution("truth", three_stations, one_tare)
    write_solution("/dev", three_stations, one_tare)
    expect run_command("score truth /dev")
      == refusal(1, "/dev/stations.csv: it's not an ordinary file")
  })
}

test "a file that can't be found is named, with the reason" with scenarios {
  (answer, message) = each(
    ("half", `"half/legs.csv": no such file or folder`),
    ("half/.", `"half/legs.csv": no such file or folder`),
    ("absent", `"absent/stations.csv": no such file or folder`),
    ("truth/legs.csv", `"truth/legs.csv/stations.csv": it isn't a folder`),
    ("truth/legs.csv/a", `"truth/legs.csv/a/stations.csv": it isn't a folder`),
  )
  with_tool(() => {
    write_solution("truth", three_stations, one_tare)
    write_file("half/stations.csv", three_stations)
    expect run_command("score truth {answer}") == refusal(1, message)
  })
}

test "a folder that I may enter but not list is scored" with scenarios {
  with_tool(() => {
    write_solution("truth", three_stations, one_tare)
    write_solution("answer", three_stations, four_legs(["0", "96", "0", "0"]))
    plain = run_command("score truth answer")
    file_details.chmod("truth", 0o100)
    file_details.chmod("answer", 0o100)
    expect plain.exit_code == 0 and run_command("score truth answer") == plain
  })
}
