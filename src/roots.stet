// The folder that has a run's documents. Its path may lead somewhere else at any moment, so the run
// follows it just once. Each worker then has to find that very folder.
import error
import exec { any_argument }
import file_details
import io
import unix { FileInfo }

// The folder is kept open so that no other can be given its id.
pub type Root { path: Path, folder: io.Folder, id: Text }

pub fn Root.open(path: Path) -> Root {
  folder = io.Folder.open_to_read(path)
  Root { path, id: id_of(folder), folder }
}

// The full path that it has now, with links followed.
pub fn Root.real_path(self) -> Text {
  match FileInfo.real_path_of(@folder.handle) {
    :ok(path) => path
    :failed(reason) => fail @folder.error("", reason)
  }
}

// Its full path, unless it has none, as when that would be too long.
pub fn Root.place(self) -> Text? {
  @real_path() catch _ { none }
}

// Starts a built-in worker, which looks for the folder by the user's path and then at `place`.
pub fn Root.worker_command(self, place: Text?) -> exec.Command {
  "/proc/self/exe worker --root={any_argument(@path)} --id={any_argument(@id)} --fallback={any_argument(place)}"
}

// Opens the folder that has this id, by the first of the paths that still leads to it.
pub fn find(id: Str, paths: [Path]) -> io.Folder {
  for path in paths {
    folder = io.Folder.open_to_read(path) catch _ { continue }
    if id_of(folder) == id { return folder }
  }

  fail error.other("the folder that the run began with can't be opened")
}

fn id_of(folder: io.Folder) -> Text {
  details = file_details.metadata_of(folder)
  "{details.device}:{details.inode}"
}
