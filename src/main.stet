// The gravsim command. Only this module changes files or writes to the terminal.
import cli
import error
import file_trees
import io
import system
import generator/dataset { Dataset }
import generator/plan {
  Chance, Count, DayHours, GridSize, Pattern, PlacedTare, Plan, Spacing, Unworkable,
}
import scoring/refusal { Mismatch }
import scoring/report
import scoring/score
import ./folders

// Makes gravity surveys whose true answer is known, and scores a reducer's answer.
type Command =
  | generate(folder: cli.File, GenerateOptions)  // write readings and their truth to a new folder
  | score(truth: cli.File, answer: cli.File)     // compare two folders' stations.csv and legs.csv

data GenerateOptions {
  seed: u64,                                          // chooses the terrain, date, drift and tares
  size: GridSize = GridSize { columns: 8, rows: 6 },  // stations along each side of the grid
  spacing: Spacing = 100,                             // distance between neighbouring stations
  stations_per_loop: Count = 6,                       // new stations in each loop from the base
  pattern: Pattern = :step,                           // order of the visits in a loop
  readings: Count = 3,                                // readings at each occupation
  tare_chance: Chance = 0.05,                         // chance of a tare on each leg, from 0 to 1
  day_hours: DayHours?,                               // work in field days of at most H hours
  placed_tares: List<PlacedTare>,                     // jump by SIZE uGal just before READING
}

Command is cli.Cli

GenerateOptions is cli.Cli {
  size as "--size COLUMNSxROWS"
  spacing as "--spacing METRES"
  stations_per_loop as "--loop N"
  pattern as "--pattern"
  day_hours as "--day-hours H"
  placed_tares as "--tare READING:SIZE"
}

const file_error: u8 = 1
const usage_error: u8 = 2

// A run changes files in one way only: it saves at most one new folder, and never asks for that to
// replace what's there, not even an empty folder.
claim never uses files except [
  files.read,
  file_trees.save_tree_with,
  file_trees.TreeWriter.add_folder,
  file_trees.TreeWriter.add_file,
]

claim before file_trees.save_tree_with(_, options, _) {
  not options.replace_target
    and not options.allow_empty_target
    and not file_trees.save_tree_with called
}

fn main() -> u8 {
  command = cli.read<Command>("gravsim") catch e { return cli.report(e) }
  match command {
    :generate(folder, options) => generate(folder.path(), options)
    :score(truth, answer) => print_score(truth, answer)
  }
}

fn generate(folder: Path, options: GenerateOptions) -> u8 {
  claim if result == 0 { file_trees.save_tree_with returned _ }

  made = Dataset.new(options.plan()) catch e {
    return io.report(usage_error, "gravsim: {e.message()}")
  }

  save(made, folder) catch e {
    return io.report(file_error, "gravsim: {why_unsaved(folder, e)}")
  }

  print(made.summary())
}

fn GenerateOptions.plan(self) -> Plan {
  Plan {
    seed: @seed,
    size: @size,
    spacing: @spacing,
    stations_per_loop: @stations_per_loop,
    pattern: @pattern,
    readings_per_occupation: @readings,
    tare_chance: @tare_chance,
    day_hours: @day_hours,
    placed_tares: @placed_tares,
  }
}

// The folder appears whole or not at all, so readings never lie beside another survey's truth.
fn save(made: Dataset, folder: Path) {
  options = system.TreeOptions { max_total_bytes: Size.largest(), mode: 0o666 }
  file_trees.save_tree_with(folder, options, tree => {
    tree.add_folder(dataset.truth_folder)
    for file in dataset.File.all { tree.add_file(file.path, add => made.write(file, add)) }
  })
}

// A save calls a name such as `.` invalid, and doesn't say what kind of thing is in its way.
fn why_unsaved(folder: Path, failure: error.Error) -> LogLine {
  is_taken = failure.had_no_effect() and (io.exists(folder) catch _ { false })
  if not is_taken { return failure.detail() }

  taken = io.error(folder, :exists)
  is_folder = (io.stat(folder)?.kind == :folder) catch _ { false }
  if is_folder { "{taken}; name a new folder inside it" } else { "{taken}" }
}

fn print_score(truth: cli.File, answer: cli.File) -> u8 {
  // The folders are only read in the safe way, and each in its own role.
  claim never uses files except [folders.read_solutions]
  claim before folders.read_solutions(first, second) {
    first.path().bytes == truth.path().bytes and second.path().bytes == answer.path().bytes
  }

  scored = {
    (true_solution, answered) = folders.read_solutions(truth, answer)
    score.compare(true_solution, answered)
  } catch e {
    return match e {
      io.Error(failure) => io.report(file_error, "gravsim: {failure}")
      folders.BadFile(bad) =>
        io.report(file_error, "gravsim: {bad.path}: {system.unquoted_line(bad.problem)}")
      Mismatch(mismatch) => {
        line = mismatch.bounded_line(message => "gravsim: {system.unquoted_line(message)}")
        io.report(file_error, line)
      }
    }
  }

  print(report.as_text(scored))
}

fn print(text: Str) -> u8 {
  io.write_stdout(text) catch e {
    return io.report(file_error, "gravsim: output was lost: {e}")
  }

  0
}
