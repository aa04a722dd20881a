// ripple crawl [OPTIONS] START...
// ripple worker [--root FOLDER] [--id ID] [--fallback FOLDER]
import cli
import io
import sockets
import tasks
import unix
import ./crawl { Crawl }
import ./journal { Journal }
import ./names
import ./pool { Pool }
import ./programs { Program }
import ./replay
import ./report
import ./roots { Root, WorkerRoot }
import ./runner
import ./worker

// Follows references from item to item, with a pool of worker processes.
type Ripple =
  | crawl(start: Starts, CrawlOptions)  // visit these items, and all that they lead to
  | worker(WorkerOptions)               // be the built-in worker, on standard input and output

type Starts = List<Text> where it.size > 0
type Timeout = Duration where it > 0s

data CrawlOptions {
  depth: Size?,             // follow at most N references from a starting point (default: no limit)
  jobs: pool.WorkerCount?,  // how many workers to use (default: one for each CPU)
  timeout: Timeout?,        // how long a worker may take over one item (default: no limit)
  root: cli.File?,          // the folder that has the documents (default: the current one)
  worker: cli.Setting?,     // a program to run in place of the built-in worker
  journal: cli.File?,       // a file to save results in, and to take up those saved earlier from
  again: List<Text>,        // an item to visit again, in place of its saved result
}
  where root is none or worker is none, "--root is only for the built-in worker",
    again.is_empty() or journal is not none, "--again needs --journal"

data WorkerOptions {
  root: cli.File?,      // the folder that has the documents (default: the current one)
  id: Text?,            // set by a crawl: the device and inode that the folder must have
  fallback: cli.File?,  // set by a crawl: where else to look for that folder
}

Ripple is cli.Cli

CrawlOptions is cli.Cli {
  depth as "-d --depth N"
  jobs as "-j --jobs N"
  timeout as "-t --timeout DURATION"
  root as "--root FOLDER"
  worker as "-w --worker PROGRAM"
  journal as "--journal FILE"
  again as "--again ITEM"
}

WorkerOptions is cli.Cli {
  root as "--root FOLDER", id as "--id ID", fallback as "--fallback FOLDER"
}

// How a crawl asks the program to end.
type Ending = exit(code: u8) | closed_pipe

fn run_crawl(starts: [Text], program: Program, options: CrawlOptions) -> u8 {
  // Unless the journal is refused, the report is printed once and the exit code is the report's,
  // or 141 after a closed pipe. Nothing else is printed.
  claim if open_journal failed _ {
    result == 2 and print_report never called and runner.run never called
  } else {
    print_report.calls.size == 1
      and (print_report returned :exit(result)
        or (print_report returned :closed_pipe and result == 141))
  }

  claim never uses Stdout except [print_report]

  // Signals are caught from before the journal is opened until the report has been printed, and
  // none of them sets a time limit.
  claim before open_journal(_, _) { Signals.catch called }
  claim before print_report(_, _) { Signals.catch called and Signals.release never called }
  claim before sockets.until_signal(caught, grace, _) {
    caught.has(:int) and caught.has(:term) and caught.has(:hup) and grace == forever
  }

  // It's a report on the run that was asked for.
  claim before print_report(shown, _) { shown.is_of(starts, options.depth) }

  // It has the saved results of the journal that was opened.
  claim before print_report(shown, _) {
    any open_journal(_, _) returned opened { replay.has_taken_up(shown, opened.saved) }
  }

  // A saved item is only given to a worker if it's named.
  claim before Pool.assign(_, _, item) {
    any Journal.open(_, _) returned whole { options.again.has(item) or not whole.saved.has(item) }
      or options.journal is none
  }

  // A signal cancels the crawl. Only a second Ctrl-C ends the program before that returns.
  (ending, received) = sockets.until_signal([:int, :term, :hup], forever, () => {
    crawl_and_report(starts, program, options)
  })

  end_program(ending, received)
}

// Canceling this stops the workers, and nothing else.
fn crawl_and_report(starts: [Text], program: Program, options: CrawlOptions) -> Ending {
  var kept = tasks.uncanceled(forever, () => open_journal(program, options)) catch e {
    return :exit(io.report(2, "ripple: can't use the journal: {e}"))
  }

  var state = Crawl.new(starts, options.depth)
  runner.run(edit state, pool_options(program, options), edit kept) catch e {
    Log.line("ripple: can't start a worker: {e.reason}")
  }

  tasks.uncanceled(forever, () => kept.sync())
  tasks.uncanceled(forever, () => print_report(state, kept))
}

fn open_journal(program: Program, options: CrawlOptions) -> Journal {
  // The run takes up all that the journal holds, apart from the items that are named.
  claim if succeeds and options.journal is not none {
    any Journal.open(_, _) returned whole {
      journal.is_all_but(result.saved, whole.saved, options.again)
    }
  }

  file = options.journal else return Journal.new()
  var kept = Journal.open(file.path(), program.source())
  kept.set_aside(options.again)
  kept
}

fn pool_options(program: Program, options: CrawlOptions) -> pool.Options {
  pool.Options {
    program,
    max_workers: options.jobs else Process.cpu_count(),
    time_limit: options.timeout else forever,
  }
}

fn print_report(state: Crawl, kept: Journal) -> Ending {
  claim if result is :exit(0 | 1) { state.is_finished() }
  claim result
    == if report.print failed io.Error { reason: :closed, .. } {
      Ending.closed_pipe
    } else if report.print failed _ or kept.has_failed {
      :exit(3)
    } else {
      :exit(report.exit_code(state))
    }

  claim if report.print returned _ { io.printed() == report.listing(state) }

  report.print(state) catch e {
    if e.reason is :closed { return :closed_pipe }
    return :exit(io.report(3, "ripple: the output is incomplete: {e}"))
  }

  taken: LogLine = if kept.is_kept() {
    ", {replay.count_taken(state, kept.saved)} from the journal"
  } else {
    ""
  }

  Log.line("ripple: {report.summary(state)}{taken}")
  :exit(if kept.has_failed { 3 } else { report.exit_code(state) })
}

// Returns the exit code. If there's a signal to end by, that takes its place once main returns.
fn end_program(ending: Ending, received: unix.SignalKind?) -> u8 {
  match ending {
    :exit(code) => {
      if received is some(signal) { Signals.exit_with_signal(signal) }
      code
    }
    // While signals are being caught, a closed pipe doesn't end the program by itself.
    :closed_pipe => {
      Signals.exit_with_signal(:pipe)
      unix.SignalKind.pipe.exit_code()
    }
  }
}

fn crawl_documents(starts: [Text], options: CrawlOptions) -> u8 {
  if starts.any(start => start.starts_with("/")) {
    return cli.report(cli.invalid("ripple", "START has to be a path from the root folder"))
  }

  if options.again.any(item => item.starts_with("/")) {
    return cli.report(cli.invalid("ripple", "--again takes a path from the root folder"))
  }

  root = Root.open(options.root?.path()) catch e { return io.report(2, "ripple: {e}") }

  again = options.again.map(item => names.normalize(item))
  items = starts.map(start => names.normalize(start))
  run_crawl(items, :built_in(root), CrawlOptions { ..options, again })
}

fn run_worker(options: WorkerOptions) -> u8 {
  {
    root = WorkerRoot.find(options.root?.path(), options.id, options.fallback?.path())
    worker.serve(root)
  } catch e {
    return io.report(2, "ripple worker: {e}")
  }

  0
}

fn main() -> u8 {
  // Apart from --help and the worker, only a crawl's report can make the exit code 0.
  claim if result == 0 {
    print_report returned :exit(0) or run_worker called or cli.report returned 0
  }

  command = cli.read<Ripple>("ripple") catch e { return cli.report(e) }
  match command {
    :crawl(starts, options) => if options.worker is some(program) {
      run_crawl(starts, :given(program.setting()), options)
    } else {
      crawl_documents(starts, options)
    }
    :worker(options) => run_worker(options)
  }
}
