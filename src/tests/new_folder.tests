// `generate` only makes a new folder, which appears whole or not at all.
import file_details
import io
import tasks
import unix { Metadata }
import server/scenarios {
  CommandResult, check_all_or_nothing, check_concurrent, read_file, run_command, start_command,
}
import ../main { refusal, run_cleanly, with_tool }
import ./entries { Entry, make_guarded_folder, staff }

fn file_exists(path: Str) -> CommandResult { refusal(1, "\"{path}\": it already exists") }

fn folder_exists(path: Str) -> CommandResult {
  refusal(1, "\"{path}\": it already exists; name a new folder inside it")
}

fn metadata(path: Path) -> Metadata? { file_details.metadata(path, follow: false) }

fn everything_here() -> List<(List<u8>?, Metadata?)> {
  io.walk(".", _ => true).map(entry => {
    is_file = io.stat_no_follow(entry.path)?.kind == :file
    bytes: List<u8>? = if is_file { io.read(entry.path) } else { none }
    (bytes, metadata(entry.path))
  })
}

const existing_folders: List<Entry> = [
  :empty_folder,
  :survey,
  :folder_with("notes.txt"),
  :folder_with(".hidden"),
  :folder_with("truth/legs.csv"),
  :folder_with("deep/down/notes.txt"),
  :link_to("/here/other"),
]

const existing_files: List<Entry> = [
  :file,
  :pipe,
  :link_to("/here/other/notes.txt"),
  :link_to("/here/nowhere"),
]

test "whatever has the survey's name is refused and left untouched" with scenarios {
  existing = each(existing_folders + existing_files)
  name = each("year/exam", "year/exam/", "./year//exam", "/here/year/exam")
  with_tool(() => {
    io.make_folders("year")
    Entry.folder_with("notes.txt").make("other")
    existing.make("year/exam")
    before = everything_here()
    result = run_command("generate {name} --seed 1 --size 2x1")
    expect everything_here() == before
    expect result
      == if existing_folders.has(existing) { folder_exists(name) } else { file_exists(name) }
  })
}

test "a folder that's named by dots already exists" with scenarios {
  name = each(".", "./", "..", "/", "exam/.", "exam/..")
  with_tool(() => {
    make_guarded_folder("exam")
    before = everything_here()
    expect run_command("generate {name} --seed 7 --size 2x1") == folder_exists(name)
    expect everything_here() == before
  })
}

test "an empty folder that guards the truth is refused, and can hold a new one" with scenarios {
  with_tool(() => {
    make_guarded_folder("exam")
    result = run_command("generate exam --seed 1")
    expect metadata("exam")?.group == staff
    expect result == folder_exists("exam")

    run_cleanly("generate exam/survey --seed 7 --size 3x1 --tare-chance 0 --tare 10:80")
    expect metadata("exam") is some(exam) and exam.group == staff and exam.mode == 0o750
  })
}

test "a folder that I make while generate runs isn't replaced" with scenarios {
  delay = each(0..40) * 2ms
  with_tool(() => {
    run = start_command("generate exam --seed 1 --size 2x1")
    _ = tasks.sleep(delay)
    make_guarded_folder("exam") catch io.Error { reason: :exists, .. } {
      expect run.wait_for_exit(10s) == 0
      return
    }

    mine = metadata("exam")
    expect run.wait_for_exit(10s) == 1 and run.stderr() == folder_exists("exam").stderr
    expect metadata("exam") == mine and not io.exists(".partial-tree-of-exam")
  })
}

test "a survey's folder needs a parent and a name" with scenarios {
  with_tool(() => {
    expect run_command("generate no/s --seed 1") == refusal(1, `"no/s": no such file or folder`)
    expect run_command("generate no/. --seed 1")
      == refusal(1, `"no/.": the path or the operation is invalid`)
    expect read_file("no/s/readings.csv") is none and read_file("readings.csv") is none
  })
}

test "whatever fails, a survey's folder is whole or absent" with scenarios {
  with_tool(() => check_all_or_nothing("generate s --seed 1 --size 2x1"))
}

test "two surveys made at once in one folder aren't mixed" with scenarios {
  with_tool(() => {
    check_concurrent("generate s --seed 1 --size 2x1", "generate s --seed 2 --size 2x1")
  })
}
