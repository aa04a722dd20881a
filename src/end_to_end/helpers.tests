// The tests in this folder run the real main on a simulated machine, with a file for each subject.
// This is what they share, along with the workers in fake_workers.tests.
import json
import unix
import server/scenarios { read_file_bytes, run_command, write_file }
import ../main
import ./fake_workers { Plan }

// Runs the scene on a machine that has these files, and the built-in worker.
pub fn with_files(files: [(Str, [u8])], scene: fn()) {
  scenarios.run(main.main, autostart: false, files: files, other_programs: _ => main.main(), scene)
}

// Runs the scene on a machine where any program that a crawl starts is this worker.
pub fn with_worker(worker: concurrent fn() -> u8, scene: fn()) {
  scenarios.run(main.main, autostart: false, other_programs: _ => worker(), scene)
}

pub fn with_documents(scene: fn()) {
  files: [(Str, [u8])] = [
    ("secret.md", "# Secret"),
    ("docs/README.md", "# Home\n[a](guide/a.md) [again](./guide/a.md#top) [web](https://x.org)"),
    ("docs/guide/a.md", "[home](..) [logo](/logo.png) [gone](gone.md) [out](../../secret.md)"),
    ("docs/logo.png", "[not](a-link.md)"),
  ]
  with_files(files, scene)
}

pub fn with_numbers(scene: fn()) { with_worker(() => fake_workers.numbers(), scene) }

// The seven items 1 to 7, each of which takes a second and kills no worker.
const steady: [Plan; 7] = [Plan { deaths: 0, seconds: 1 }; 7]
pub const steady_crawl = "crawl --worker planned --jobs 2 --depth 2 1"

pub fn with_steady_worker(scene: fn()) { with_worker(() => fake_workers.planned(steady), scene) }

// The message is all that it says on standard error.
pub fn check_crawl(arguments: Str, exit_code: Int, message: Str, output: [Str]) {
  run = run_command("crawl {arguments}")
  expect run.stdout.lines() == output and run.exit_code == exit_code
  expect run.stderr == "ripple: {message}\n"
}

pub data OutputLine { item: Text, chain: List<Text>, result: Int?, error: Text? }

pub OutputLine is json.Json

pub fn parse_output(output: Str) -> List<OutputLine> {
  output.lines().map(line => json.decode<OutputLine>(line))
}

pub fn journal_bytes() -> List<u8> { read_file_bytes("run.log") else [] }

pub fn check_journal_is_refused(arguments: Str, why: Str) {
  before = journal_bytes()
  check_crawl("--journal run.log {arguments}", 2, "can't use the journal: {why}", [])
  expect journal_bytes() == before
}

// A power cut may leave zeros among the entries that weren't synced. If that isn't in the last, the
// journal is refused until it's cut off there.
pub fn cut_off_at_hole(arguments: Str) {
  left = journal_bytes()
  if left.find(0) is some(hole)
      and (left[hole..left.size - 1].has('\n') or left[hole..].has(0x1e)) {
    line = left[..hole].count(byte => byte == '\n') + 1
    check_journal_is_refused(arguments, "line {line} is unreadable")
    write_file("run.log", left[..hole])
  }
}

pub type Jobs = Int where 1 <= it <= 5

// A moment in a short run, in tenths of a second.
pub type Tenths = Int where 0 <= it <= 45

// A way to stop a run, and the exit code that a shell then shows.
pub table Stop | signal: unix.SignalKind | exit_code: Int {
  kill         | :kill                   | 137
  int          | :int                    | 130
  term         | :term                   | 143
  hup          | :hup                    | 129
}
