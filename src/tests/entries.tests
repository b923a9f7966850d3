// Helpers that put a file, a folder, a pipe or a link under a name.
import file_details
import system
import server/scenarios { write_file }
import ../main { run_cleanly }

// What can be found under a name.
pub type Entry =
  | file
  | pipe
  | empty_folder
  | folder_with(file: Text)
  | survey
  | link_to(target: Text)

pub fn Entry.make(self, name: Str) {
  path = system.any_path(name)
  match self {
    :file => write_file(name, "mine")
    :pipe => file_details.make_pipe(path, 0o600)
    :empty_folder => make_guarded_folder(path)
    :folder_with(file) => {
      make_guarded_folder(path)
      write_file("{name}/{file}", "mine")
    }
    :survey => run_cleanly("generate {name} --seed 2")
    :link_to(target) => file_details.make_symlink(system.any_path(target), path)
  }
}

pub const staff = 50

// An empty folder that only I and the staff may use.
pub fn make_guarded_folder(path: Path) {
  file_details.make_folder(path, 0o750)
  file_details.chown(path, none, staff)
}
