// ripple worker [--root FOLDER]
import cli
import io
import ./worker

// Follows references from item to item, with a pool of worker processes.
type Ripple =
  | worker(WorkerOptions)  // be the built-in worker, on standard input and output

data WorkerOptions {
  root: cli.File?,  // the folder that has the documents (default: the current one)
}

Ripple is cli.Cli
WorkerOptions is cli.Cli { root as "--root FOLDER" }

fn open_root(root: cli.File?) -> io.Folder {
  io.Folder.open_to_read(if root is some(folder) { folder.path() } else { "." })
}

fn run_worker(options: WorkerOptions) -> u8 {
  worker.serve(open_root(options.root)) catch e { return io.report(2, "ripple worker: {e}") }
  0
}

fn main() -> u8 {
  command = cli.read<Ripple>("ripple") catch e { return cli.report(e) }
  match command {
    :worker(options) => run_worker(options)
  }
}
