// The gravsim command. This is the only module that touches files or the terminal.
import cli
import error
import file_trees
import io
import system
import unix { FileInfo }
import generator/dataset { Dataset }
import generator/plan {
  Chance, Count, DayHours, GridSize, Pattern, PlacedTare, Plan, Spacing, Unworkable,
}
import scoring/report
import scoring/rows { Malformed }
import scoring/score
import scoring/solution { Solution }

// Makes gravity surveys whose true answer is known, and scores a reducer's answer.
type Command =
  | generate(folder: cli.File, GenerateOptions)  // write readings and their truth to a new folder
  | score(truth: cli.File, answer: cli.File)     // compare two folders' stations.csv and legs.csv

data GenerateOptions {
  seed: u64,                                          // chooses the terrain, date, drift and tares
  size: GridSize = GridSize { columns: 8, rows: 6 },  // stations along each side of the grid
  spacing: Spacing = 100,                             // distance between neighbouring stations
  stations_per_loop: Count = 6,                       // new stations in each loop from the base
  pattern: Pattern = :step,                           // order of the visits in a loop
  readings: Count = 3,                                // readings at each occupation
  tare_chance: Chance = 0.05,                         // chance of a tare on each leg, from 0 to 1
  day_hours: DayHours?,                               // work in field days of at most H hours
  placed_tares: List<PlacedTare>,                     // jump by SIZE uGal just before READING
}

Command is cli.Cli

GenerateOptions is cli.Cli {
  size as "--size COLUMNSxROWS"
  spacing as "--spacing METRES"
  stations_per_loop as "--loop N"
  pattern as "--pattern"
  day_hours as "--day-hours H"
  placed_tares as "--tare READING:SIZE"
}

const file_error: u8 = 1
const usage_error: u8 = 2

// A run changes files in one way only: it saves at most one new folder, and never asks for that to
// replace what's there, not even an empty folder.
claim never uses files except [
  files.read,
  file_trees.save_tree_with,
  file_trees.TreeWriter.add_folder,
  file_trees.TreeWriter.add_file,
]

claim before file_trees.save_tree_with(_, options, _) {
  not options.replace_target
    and not options.allow_empty_target
    and not file_trees.save_tree_with called
}

fn main() -> u8 {
  command = cli.read<Command>("gravsim") catch e { return cli.report(e) }
  match command {
    :generate(folder, options) => generate(folder.path(), options)
    :score(truth, answer) => print_score(truth, answer)
  }
}

fn generate(folder: Path, options: GenerateOptions) -> u8 {
  claim if result == 0 { file_trees.save_tree_with returned _ }

  made = Dataset.new(options.plan()) catch e {
    return io.report(usage_error, "gravsim: {e.message()}")
  }

  save(made, folder) catch e {
    return io.report(file_error, "gravsim: {why_unsaved(folder, e)}")
  }

  print(made.summary())
}

fn GenerateOptions.plan(self) -> Plan {
  Plan {
    seed: @seed,
    size: @size,
    spacing: @spacing,
    stations_per_loop: @stations_per_loop,
    pattern: @pattern,
    readings_per_occupation: @readings,
    tare_chance: @tare_chance,
    day_hours: @day_hours,
    placed_tares: @placed_tares,
  }
}

// The folder appears whole or not at all, so readings never lie beside another survey's truth.
fn save(made: Dataset, folder: Path) {
  options = system.TreeOptions { max_total_bytes: Size.largest(), mode: 0o666 }
  file_trees.save_tree_with(folder, options, tree => {
    tree.add_folder(dataset.truth_folder)
    for file in dataset.File.all { tree.add_file(file.path, add => made.write(file, add)) }
  })
}

// A save calls a name such as `.` invalid, and doesn't say what kind of thing is in its way.
fn why_unsaved(folder: Path, failure: error.Error) -> LogLine {
  is_taken = failure.had_no_effect() and (io.exists(folder) catch _ { false })
  if not is_taken { return failure.detail() }

  taken = io.error(folder, :exists)
  is_folder = (io.stat(folder)?.kind == :folder) catch _ { false }
  if is_folder { "{taken}; name a new folder inside it" } else { "{taken}" }
}

fn print_score(truth: cli.File, answer: cli.File) -> u8 {
  // Files are only opened to read, and by their name in an open folder. That way of opening follows
  // no link, and takes no pipe or device.
  claim never uses files except [
    io.stat_no_follow,
    FileInfo.open_parent,
    Disk.open,
    io.File.size,
    io.File.read_all,
  ]
  claim before Disk.open(at, mode, _) { at is :in_parent(_, _) and mode is :read }

  // A file is only read if it's within its limit, and no further if it grows.
  claim before io.File.read_all(_, max_bytes) {
    last open_ordinary_file(path) returned _
      and last io.File.size(_) returned size
      and size <= max_bytes
      and (is_limit_of(path, max_bytes, stations_file(truth.path()), stations_file(answer.path()))
        or is_limit_of(path, max_bytes, legs_file(truth.path()), legs_file(answer.path())))
  }

  scored = {
    if answer.text() != truth.text() { refuse_link(answer) }
    score.compare(load_truth(truth.path()), load_answer(answer.path(), truth.path()))
  } catch e {
    return match e {
      io.Error(failure) => io.report(file_error, "gravsim: {failure}")
      BadFile(bad) =>
        io.report(file_error, "gravsim: {bad.path}: {system.unquoted_line(bad.problem)}")
      score.Mismatch(mismatch) => io.report(file_error, mismatch_line(mismatch))
    }
  }

  print(report.as_text(scored))
}

// A refusal is at most 2,000 bytes with its line break. A character can take 12 once it's escaped,
// so there isn't always room for 100 of each of a leg's ends, but there is for 80.
fn mismatch_line(mismatch: score.Mismatch) -> LogLine {
  line: LogLine = "gravsim: {system.unquoted_line(mismatch.message())}"
  if line.size < 2000 { line } else { "gravsim: {system.unquoted_line(mismatch.message(80))}" }
}

// The truth's file has no limit, and its size sets the limit of the answer's.
spec fn is_limit_of(path: Path, max_bytes: Int, truth_file: Path, answer_file: Path) -> Bool {
  is_set_by_truth = any io.stat_no_follow(seen) returned some(stat) {
    seen.bytes == truth_file.bytes and max_bytes == max(100_000_000, 20 * stat.size)
  }

  path.bytes == truth_file.bytes or (path.bytes == answer_file.bytes and is_set_by_truth)
}

fn stations_file(folder: Path) -> Path { "{folder}/stations.csv" }
fn legs_file(folder: Path) -> Path { "{folder}/legs.csv" }

data BadFile { path: Path, problem: Text }

// A student's archive can hold a link to the truth in place of the answer's folder.
fn refuse_link(answer: cli.File) {
  // With a slash after it, a final `/.` drops out of the Path, and slashes don't follow a link.
  stat = io.stat_no_follow("{answer.setting()}/") catch e {
    // Nothing below such a path can be read either, and that read says why.
    if e.reason is :not_folder | :denied | :invalid { return }
    fail e
  }

  if stat?.kind == :link {
    problem = "it's a symbolic link, and an answer has to be a folder of its own"
    fail BadFile { path: answer.path(), problem }
  }
}

// An answer's names have to be the truth's, so this rules out an empty one there too.
fn load_truth(folder: Path) -> Solution {
  truth = load(folder, system.no_limit, system.no_limit)
  if truth.stations.has("") {
    fail BadFile { path: stations_file(folder), problem: "a station's name is empty" }
  }

  for number, leg in truth.legs {
    if leg.from.is_empty() or leg.to.is_empty() {
      fail BadFile { path: legs_file(folder), problem: "leg {number}'s from or to is empty" }
    }
  }

  truth
}

fn load_answer(folder: Path, truth: Path) -> Solution {
  load(folder, answer_limit(stations_file(truth)), answer_limit(legs_file(truth)))
}

// The most bytes that an answer's file may have, given the truth's file of the same name.
fn answer_limit(truth_file: Path) -> Int {
  stat = io.stat_no_follow(truth_file) else fail io.error(truth_file, :missing)
  max(100_000_000, 20 * stat.size)
}

fn load(folder: Path, max_stations_bytes: Int, max_legs_bytes: Int) -> Solution {
  Solution {
    stations: parse_file(stations_file(folder), max_stations_bytes, solution.read_stations),
    legs: parse_file(legs_file(folder), max_legs_bytes, solution.read_legs),
  }
}

fn parse_file<T: Owned>(path: Path, max_bytes: Int, parse: fn([u8]) -> T fails Malformed) -> T {
  file = open_ordinary_file(path)
  if file.size() > max_bytes {
    problem = "it's too large; the most allowed is {max_bytes.with_commas()} bytes"
    fail BadFile { path, problem }
  }

  bytes = file.read_all(max_bytes)
  parse(bytes) catch e { fail BadFile { path, problem: e.message } }
}

// The look at its kind only gives the reason. It's the way of opening that keeps out a link or a
// pipe, even one that's swapped in later. An `io.Folder` would too, but needs the right to list.
fn open_ordinary_file(path: Path) -> io.File {
  if io.stat_no_follow(path) is some(stat) and stat.kind is not :file {
    fail BadFile { path, problem: "it's not an ordinary file" }
  }

  folder = match FileInfo.open_parent(path, :read) {
    :ok(handle) => handle
    :failed(reason) => fail io.error(path, reason)
  }

  match Disk.open(:in_parent(folder.id(), path), :read, :default) {
    :ok(handle) => io.File.of(handle, path.display())
    :failed(reason) => fail io.error(path, reason)
  }
}

fn print(text: Str) -> u8 {
  io.write_stdout(text) catch e {
    return io.report(file_error, "gravsim: output was lost: {e}")
  }

  0
}
