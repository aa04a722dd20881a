// The folder that has a run's documents. Its path may lead somewhere else at any moment, so the run
// follows it just once, and keeps a Root. It tells each built-in worker that folder's id and where
// to look, and the worker has to find that very folder, as its WorkerRoot.
import error
import exec { any_argument }
import file_details
import io
import unix { FileInfo }

// The folder is kept open so that no other can be given its id.
pub type Root { typed_path: Path, folder: io.Folder, id: Text }

pub fn Root.open(option: Path?) -> Root {
  typed_path = or_current_folder(option)
  folder = io.Folder.open_to_read(typed_path)
  Root { typed_path, id: id_of(folder), folder }
}

// Where the folder is now, with links followed. Fails if it has no such path, as when that would be
// too long.
pub fn Root.full_path(self) -> Text {
  match FileInfo.real_path_of(@folder.handle) {
    :ok(path) => path
    :failed(reason) => fail @folder.error("", reason)
  }
}

fn Root.full_path_if_any(self) -> Text? {
  @full_path() catch _ { none }
}

// Calls `start` with the command for a built-in worker in this folder. If the folder is moved just
// then, the worker misses it, and another is told where it went.
pub fn Root.start_worker<E>(
  self,
  start: fn(exec.Command) -> exec.StartResult fails E,
) -> exec.StartResult {
  loop {
    fallback = @full_path_if_any()
    return start(@worker_command(fallback)) catch e {
      if @full_path_if_any() == fallback { fail e }
      continue
    }
  }
}

// These options end up in WorkerRoot.find.
fn Root.worker_command(self, fallback: Text?) -> exec.Command {
  "/proc/self/exe worker --root={any_argument(@typed_path)} --id={any_argument(@id)} --fallback={any_argument(fallback)}"
}

pub type WorkerRoot { pub readonly folder: io.Folder, typed_name: Text }

// Opens the folder that has this id, by the typed path or else by the fallback. A worker that's run
// by hand has no id, and takes whichever folder the typed path leads to.
pub fn WorkerRoot.find(option: Path?, id: Text?, fallback: Path?) -> WorkerRoot {
  typed_path = or_current_folder(option)
  folder = if id is some(wanted) {
    open_by_id(wanted, if fallback is some(other) { [typed_path, other] } else { [typed_path] })
  } else {
    io.Folder.open_to_read(typed_path)
  }

  WorkerRoot { folder, typed_name: typed_path.display() }
}

// Names the file by the root as it was typed, whichever path the folder was opened by.
pub fn WorkerRoot.describe(self, failure: io.Error) -> Text {
  if @folder.name == @typed_name { return failure.unquoted() }
  below = failure.path.trim_prefix(@folder.name.trim_suffix("/"))
  io.Error { ..failure, path: @typed_name.trim_suffix("/") + below }.unquoted()
}

fn or_current_folder(option: Path?) -> Path { option else "." }

fn open_by_id(id: Str, paths: [Path]) -> io.Folder {
  for path in paths {
    folder = io.Folder.open_to_read(path) catch _ { continue }
    if id_of(folder) == id { return folder }
  }

  fail error.other("the folder that the run began with can't be opened")
}

fn id_of(folder: io.Folder) -> Text {
  details = file_details.metadata_of(folder)
  "{details.device}:{details.inode}"
}
