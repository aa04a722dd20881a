// The file that a run saves its results in, and takes up those of earlier runs from.
import io
import json
import ./crawl { Saved, Visit }
import ./entries { Source }

pub type Journal {
  pub readonly saved: Saved = Map(),      // what it held when the run began, less what's set aside
  pub readonly has_failed: Bool = false,  // saving has failed, and been given up
  file: JournalFile? = none,
}

// The log's lock keeps other runs out. Whatever follows `end` is an entry that was dropped.
type JournalFile { log: io.Appender, source: Source, end: Size }

pub data Refused { reason: LogLine }

pub Refused is Shown {
  fn text(self) -> LogLine { @reason }
}

// For a run that has no journal. It holds nothing, and saves nothing.
pub fn Journal.new() -> Journal { Journal {} }

pub fn Journal.is_kept(self) -> Bool { @file is not none }

// Creates an empty file if it's missing. Nothing is written until there's a result to save.
pub fn Journal.open(path: Path, source: Source) -> Journal {
  claim never uses files except [io.open_appender, files.read]

  log = io.open_appender(path, wait: 0s) catch e {
    fail Refused {
      reason: if e.reason is :busy { "another run is using it" } else { "{e.reason}" },
    }
  }

  entries.Contents { saved, end } = read_contents(log.file, source) catch e {
    fail Refused {
      reason: match e {
        io.Error(failure) => "{failure.reason}"
        entries.Refusal(refusal) => describe(refusal)
      },
    }
  }

  Journal { saved, file: JournalFile { log, source, end } }
}

fn read_contents(file: io.File, source: Source) -> entries.Contents {
  // Some other file may be too large to read.
  if file.read_exact(0, entries.first_line.size) is some(start) and not entries.is_journal(start) {
    fail entries.Refusal.not_a_journal
  }

  entries.decode(file.read_all(), source)
}

fn describe(refusal: entries.Refusal) -> LogLine {
  match refusal {
    :not_a_journal => "it isn't a journal"
    :damaged(line) => "line {line} is unreadable"
    :written_for(:worker(program)) => "it was written for the worker {program}"
    :written_for(:root(root)) => "it was written for the built-in worker, with the root {root}"
  }
}

// The named items are gone from `rest`, and every other has just what it has in `all`.
pub spec fn is_all_but(rest: Saved, all: Saved, named: [Text]) -> Bool {
  every item: Text {
    if named.has(item) { not rest.has(item) } else { identical(rest.get(item), all.get(item)) }
  }
}

// Has this run treat these items as if they had never been saved. Their entries stay in the file,
// and count for later runs unless new ones are saved.
pub fn Journal.set_aside(edit self, items: [Text]) {
  claim is_all_but(@saved, old @saved, items)
  claim identical(self, Journal { ..old self, saved: @saved })
  claim never uses files

  for item in Set.of(items) {
    if @saved.swap_remove(item) is none {
      Log.line("ripple: ignoring --again {item}, as it has no saved result")
    }
  }
}

// Saves the visit if it has a result. Once this returns it survives a kill, but not a power cut.
pub fn Journal.save(edit self, item: Str, visit: Visit) {
  claim identical(@saved, old @saved)
  claim if visit.outcome is :error(_) or old @has_failed { JournalFile.add never called }
  claim @has_failed == (old @has_failed or JournalFile.add failed _)

  :result(result) = visit.outcome else return
  if @has_failed { return }
  edit file = @file else return

  // A reply that arrives along with Ctrl-C is still saved.
  as_cleanup(() => file.add(item, result, visit.next)) catch e { @give_up(e) }
}

fn JournalFile.add(edit self, item: Str, result: json.RawJson, next: [Text]) {
  if @log.size > @end { @log.cut_to(@end) }
  if @end == 0 { @log.add(entries.encode_header(@source)) }
  @log.add(entries.encode(item, result, next))
  @end = @log.size
}

// Waits for the file to reach the disk, which may only now report a failure. It's needed even if
// this run saved nothing, since an earlier one may have been killed before it got here.
pub fn Journal.sync(edit self) {
  if @has_failed { return }
  edit file = @file else return
  file.log.sync() catch e { @give_up(e) }
}

fn Journal.give_up(edit self, failure: io.Error) {
  Log.line("ripple: nothing more is saved, as the journal can't be written: {failure}")
  @has_failed = true
}
