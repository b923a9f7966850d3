// Reads the two folders that `score` compares. The answer may come from a student's archive, so
// nothing in it is trusted.
import cli
import io
import system
import unix { FileInfo }
import scoring/rows { Malformed }
import scoring/solution { Solution }

pub data BadFile { path: Path, problem: Text }

// Returns the truth and then the answer.
pub fn read_solutions(truth: cli.File, answer: cli.File) -> (Solution, Solution) {
  // Files are only opened to read, and by their name in an open folder. That way of opening follows
  // no link, and takes no pipe or device.
  claim never uses files except [
    io.stat_no_follow,
    FileInfo.open_parent,
    Disk.open,
    io.File.size,
    io.File.read_all,
  ]
  claim before Disk.open(at, mode, _) { at is :in_parent(_, _) and mode is :read }

  // A file is only read if it's within its limit, and no further if it grows.
  claim before io.File.read_all(_, max_bytes) {
    last open_ordinary_file(path) returned _
      and last io.File.size(_) returned size
      and size <= max_bytes
      and (is_limit_of(path, max_bytes, stations_file(truth.path()), stations_file(answer.path()))
        or is_limit_of(path, max_bytes, legs_file(truth.path()), legs_file(answer.path())))
  }

  if answer.text() != truth.text() { refuse_link(answer) }
  (load_truth(truth.path()), load_answer(answer.path(), truth.path()))
}

// The truth's file has no limit, and its size sets the limit of the answer's.
spec fn is_limit_of(path: Path, max_bytes: Int, truth_file: Path, answer_file: Path) -> Bool {
  is_set_by_truth = any io.stat_no_follow(seen) returned some(stat) {
    seen.bytes == truth_file.bytes and max_bytes == max(100_000_000, 20 * stat.size)
  }

  path.bytes == truth_file.bytes or (path.bytes == answer_file.bytes and is_set_by_truth)
}

fn stations_file(folder: Path) -> Path { "{folder}/stations.csv" }
fn legs_file(folder: Path) -> Path { "{folder}/legs.csv" }

// A student's archive can hold a link to the truth in place of the answer's folder.
fn refuse_link(answer: cli.File) {
  // The look has to be at the link itself, however it's spelled, but `alice/.` names the folder
  // that the link leads to. Adding a slash makes the Path drop the dot. The slash does no harm,
  // since `stat_no_follow` takes `alice/` for `alice`.
  stat = io.stat_no_follow("{answer.setting()}/") catch e {
    // Nothing below such a path can be read either, and that read says why.
    if e.reason is :not_folder | :denied | :invalid { return }
    fail e
  }

  if stat?.kind == :link {
    problem = "it's a symbolic link, and an answer has to be a folder of its own"
    fail BadFile { path: answer.path(), problem }
  }
}

fn load_truth(folder: Path) -> Solution {
  truth = load(folder, system.no_limit, system.no_limit)
  in_file(stations_file(folder), () => solution.refuse_empty_name(truth.stations))
  in_file(legs_file(folder), () => solution.refuse_empty_end(truth.legs))
  truth
}

fn load_answer(folder: Path, truth: Path) -> Solution {
  load(folder, answer_limit(stations_file(truth)), answer_limit(legs_file(truth)))
}

// The most bytes that an answer's file may have, given the truth's file of the same name.
fn answer_limit(truth_file: Path) -> Int {
  stat = io.stat_no_follow(truth_file) else fail io.error(truth_file, :missing)
  max(100_000_000, 20 * stat.size)
}

fn load(folder: Path, max_stations_bytes: Int, max_legs_bytes: Int) -> Solution {
  Solution {
    stations: parse_file(stations_file(folder), max_stations_bytes, solution.read_stations),
    legs: parse_file(legs_file(folder), max_legs_bytes, solution.read_legs),
  }
}

fn parse_file<T: Owned>(path: Path, max_bytes: Int, parse: fn([u8]) -> T fails Malformed) -> T {
  file = open_ordinary_file(path)
  if file.size() > max_bytes {
    problem = "it's too large; the most allowed is {max_bytes.with_commas()} bytes"
    fail BadFile { path, problem }
  }

  bytes = file.read_all(max_bytes)
  in_file(path, () => parse(bytes))
}

// Adds the file's path to whatever `work` finds wrong with it.
fn in_file<T: Owned>(path: Path, work: fn() -> T fails Malformed) -> T {
  work() catch e { fail BadFile { path, problem: e.message } }
}

// The look at its kind only gives the reason. It's the way of opening that keeps out a link or a
// pipe, even one that's swapped in later. An `io.Folder` would too, but needs the right to list.
fn open_ordinary_file(path: Path) -> io.File {
  if io.stat_no_follow(path) is some(stat) and stat.kind is not :file {
    fail BadFile { path, problem: "it's not an ordinary file" }
  }

  folder = match FileInfo.open_parent(path, :read) {
    :ok(handle) => handle
    :failed(reason) => fail io.error(path, reason)
  }

  match Disk.open(:in_parent(folder.id(), path), :read, :default) {
    :ok(handle) => io.File.of(handle, path.display())
    :failed(reason) => fail io.error(path, reason)
  }
}
