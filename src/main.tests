// These tests run the real main on a simulated machine.
import exec
import file_details
import io
import server/scenarios {
  CommandResult, main_host, read_file, run_command, start_command, write_file,
}
import ./entries
import ./end_to_end/fake_workers { Plan, Tallies, Tally }
import ./end_to_end/helpers {
  Jobs, Stop, Tenths, check_crawl, check_journal_is_refused, journal_bytes, parse_output,
  steady_crawl, with_documents, with_numbers, with_steady_worker, with_worker,
}

test "a wrong command line is refused before any work" with scenarios {
  with_documents(() => {
    run = run_command(
      each(
        "crawl",
        "crawl -j 0 a",
        "crawl -d -1 a",
        "crawl -t 0s a",
        "crawl /a",
        "crawl --root x a",
        "crawl --root docs -w x a",
      )
    )
    expect run.exit_code == 2 and run.stdout == ""
  })
}

test "by default there's a worker for each CPU, and no time limit" with scenarios {
  with_worker(
    () => fake_workers.patient(),
    () => {
      began = Clock.monotonic()
      run = run_command("crawl --worker patient a b c d e f g h i j k l")
      expect run.stderr == "ripple: 12 visited, 0 failed, 0 too deep, 0 unfinished\n"

      // The simulated machine has four CPUs, so that's three rounds.
      expect Exec.calls.count(call => call.has("patient")) == 4
      expect 21h <= Clock.monotonic() - began < 22h
    },
  )
}

test "a journal is taken up by runs with other limits and starting points" with scenarios {
  with_documents(() => {
    write_file("index.md", "# Home\n[a](a.md)\n")
    write_file("a.md", "# A\n[b](b.md)\n")
    write_file("b.md", "# B\n[c](c.md)\n")
    write_file("c.md", "# C\n[more](gone.md)\n")
    check_crawl(
      "--journal run.log --depth 1 index.md",
      0,
      "2 visited, 0 failed, 1 too deep, 0 unfinished, 0 from the journal",
      [
        `{"item":"index.md","status":"visited","depth":0,"chain":["index.md"],"result":{"title":"Home","bytes":17}}`,
        `{"item":"a.md","status":"visited","depth":1,"chain":["index.md","a.md"],"result":{"title":"A","bytes":14}}`,
        `{"item":"b.md","status":"too_deep","depth":2,"chain":["index.md","a.md","b.md"]}`,
      ],
    )

    // A saved result is used even if its document has changed.
    write_file("a.md", "# Rewritten, with no links\n")
    check_crawl(
      "--journal run.log index.md",
      1,
      "4 visited, 1 failed, 0 too deep, 0 unfinished, 2 from the journal",
      [
        `{"item":"index.md","status":"visited","depth":0,"chain":["index.md"],"result":{"title":"Home","bytes":17}}`,
        `{"item":"a.md","status":"visited","depth":1,"chain":["index.md","a.md"],"result":{"title":"A","bytes":14}}`,
        `{"item":"b.md","status":"visited","depth":2,"chain":["index.md","a.md","b.md"],"result":{"title":"B","bytes":14}}`,
        `{"item":"c.md","status":"visited","depth":3,"chain":["index.md","a.md","b.md","c.md"],"result":{"title":"C","bytes":20}}`,
        `{"item":"gone.md","status":"failed","depth":4,"chain":["index.md","a.md","b.md","c.md","gone.md"],"error":"gone.md: no such file or folder"}`,
      ],
    )

    // A failure isn't saved.
    write_file("gone.md", "# Back\n")
    check_crawl(
      "--journal run.log --root ./ --jobs 1 index.md",
      0,
      "5 visited, 0 failed, 0 too deep, 0 unfinished, 4 from the journal",
      [
        `{"item":"index.md","status":"visited","depth":0,"chain":["index.md"],"result":{"title":"Home","bytes":17}}`,
        `{"item":"a.md","status":"visited","depth":1,"chain":["index.md","a.md"],"result":{"title":"A","bytes":14}}`,
        `{"item":"b.md","status":"visited","depth":2,"chain":["index.md","a.md","b.md"],"result":{"title":"B","bytes":14}}`,
        `{"item":"c.md","status":"visited","depth":3,"chain":["index.md","a.md","b.md","c.md"],"result":{"title":"C","bytes":20}}`,
        `{"item":"gone.md","status":"visited","depth":4,"chain":["index.md","a.md","b.md","c.md","gone.md"],"result":{"title":"Back","bytes":7}}`,
      ],
    )

    // Saved items may be too deep.
    write_file("faq.md", "# FAQ\n[c](c.md)\n")
    check_crawl(
      "--journal run.log --depth 1 index.md faq.md",
      0,
      "4 visited, 0 failed, 2 too deep, 0 unfinished, 3 from the journal",
      [
        `{"item":"faq.md","status":"visited","depth":0,"chain":["faq.md"],"result":{"title":"FAQ","bytes":16}}`,
        `{"item":"index.md","status":"visited","depth":0,"chain":["index.md"],"result":{"title":"Home","bytes":17}}`,
        `{"item":"a.md","status":"visited","depth":1,"chain":["index.md","a.md"],"result":{"title":"A","bytes":14}}`,
        `{"item":"c.md","status":"visited","depth":1,"chain":["faq.md","c.md"],"result":{"title":"C","bytes":20}}`,
        `{"item":"b.md","status":"too_deep","depth":2,"chain":["index.md","a.md","b.md"]}`,
        `{"item":"gone.md","status":"too_deep","depth":2,"chain":["faq.md","c.md","gone.md"]}`,
      ],
    )

    write_file("other/b.md", "# Another B\n")
    check_crawl(
      "--journal run.log --root other b.md",
      2,
      "can't use the journal: it was written for the built-in worker, with the root /here",
      [],
    )

    // They're still saved, and those that aren't reached aren't printed.
    write_file("b.md", "# Rewritten too\n")
    check_crawl(
      "--journal run.log b.md",
      0,
      "3 visited, 0 failed, 0 too deep, 0 unfinished, 3 from the journal",
      [
        `{"item":"b.md","status":"visited","depth":0,"chain":["b.md"],"result":{"title":"B","bytes":14}}`,
        `{"item":"c.md","status":"visited","depth":1,"chain":["b.md","c.md"],"result":{"title":"C","bytes":20}}`,
        `{"item":"gone.md","status":"visited","depth":2,"chain":["b.md","c.md","gone.md"],"result":{"title":"Back","bytes":7}}`,
      ],
    )
  })
}

test "a file that isn't a journal is refused, unless it's empty" with scenarios {
  with_documents(() => {
    write_file("a.md", "[notes](notes.txt)\n")
    write_file("notes.txt", "buy more milk")
    check_crawl("--journal notes.txt a.md", 2, "can't use the journal: it isn't a journal", [])
    expect read_file("notes.txt") == "buy more milk"

    write_file("empty.log", "")
    check_crawl(
      "--journal empty.log a.md",
      0,
      "2 visited, 0 failed, 0 too deep, 0 unfinished, 0 from the journal",
      [
        `{"item":"a.md","status":"visited","depth":0,"chain":["a.md"],"result":{"bytes":19}}`,
        `{"item":"notes.txt","status":"visited","depth":1,"chain":["a.md","notes.txt"],"result":{"bytes":13}}`,
      ],
    )
  })
}

test "a journal is only for its own worker, as that was typed" with scenarios {
  with_numbers(() => {
    expect run_command("crawl --journal run.log --worker numbers --depth 1 1").exit_code == 0

    // Even an incomplete entry is left as it was.
    write_file("run.log", journal_bytes()[..journal_bytes().size - 1])
    started = Exec.calls.size
    check_journal_is_refused(
      each("--worker ./numbers 1", "1"),
      "it was written for the worker numbers",
    )
    expect Exec.calls.size == started
  })
}

test "a journal that's damaged, or can't be written, is refused" with scenarios {
  with_numbers(() => {
    expect run_command("crawl --journal run.log --worker numbers --depth 1 1").exit_code == 0
    main_host().run_function(() => file_details.chmod("run.log", 0o444))
    check_journal_is_refused("--worker numbers 1", "access is denied")

    main_host().run_function(() => file_details.chmod("run.log", 0o644))
    write_file("run.log", journal_bytes().replace(`"item":"1"`, `"item":"7"`))
    check_journal_is_refused("--worker numbers 1", "line 3 is unreadable")
  })
}

test "of several runs at once, one has the journal and the others are refused" with scenarios {
  with_numbers(() => {
    command = "crawl --journal run.log --worker numbers --depth 0 slow 1"
    runs = List.filled_by(3, _ => start_command(command))
    scenarios.wait(10s)
    expect runs.count(run => run.exit_code() == 2 and run.stdout() == "") == 2
    check_journal_is_refused("--worker numbers 1", "another run is using it")

    // A run that's killed doesn't block the next.
    for run in runs.filter(run => run.exit_code() is none) { run.signal(:kill) }
    scenarios.wait(1s)
    expect run_command(command).stderr
      == "ripple: 2 visited, 0 failed, 3 too deep, 0 unfinished, 1 from the journal\n"
  })
}

test "saved results need no worker, and don't grow the journal" with scenarios {
  with_numbers(() => {
    command = "crawl --journal run.log --worker numbers"
    first = run_command("{command} --depth 2 1")
    (before, started) = (journal_bytes(), Exec.calls.size)
    expect run_command("{command} --depth 2 1").stdout == first.stdout
    expect Exec.calls.size == started

    // The item that needs a worker comes first, and doesn't hold up the others.
    Exec.register("numbers", exec.Script { runnable: false })
    expect run_command("{command} slow 1").stderr.lines() == [
      "ripple: can't start a worker: it isn't a program",
      "ripple: 7 visited, 0 failed, 0 too deep, 9 unfinished, 7 from the journal",
    ]
    expect journal_bytes() == before
  })
}

test "what the last worker's reply leads to is taken up, though no other can start" with scenarios {
  with_numbers(() => {
    command = "crawl --journal run.log --worker numbers --jobs 1"
    expect run_command("{command} --depth 1 2").exit_code == 0
    reply = `{"item":"1","result":1,"next":["3","2"]}`
    Exec.register_once("numbers", exec.Script { steps: [:read_until("\n"), :stdout(reply)] })
    Exec.register("numbers", exec.Script { runnable: false })
    run = run_command("{command} --depth 2 1")
    expect run.stderr.ends_with(
      "4 visited, 0 failed, 4 too deep, 1 unfinished, 3 from the journal\n"
    )
    expect run.exit_code == 2
  })
}

test "a run that saves nothing leaves a new journal empty" with scenarios {
  with_documents(() => {
    expect run_command("crawl --journal run.log gone.md").exit_code == 1
    expect read_file("run.log") == ""
  })
}

test "a later run asks again for just the items that failed, with both tries" (
  plans: [Plan; 7],
  jobs: Jobs,
) with scenarios, Tallies = Tally {} {
  with_worker(
    () => fake_workers.planned(plans),
    () => {
      command = "crawl --worker planned --jobs {jobs} --depth 1 1 2 3"
      plain = run_command(command)
      tries = Tallies.take_all().tries
      expect run_command("{command} --journal run.log").stdout == plain.stdout
      expect Tallies.take_all().tries == tries

      again = run_command("{command} --journal run.log")
      expect again.stdout == plain.stdout and again.exit_code == plain.exit_code
      failed = parse_output(plain.stdout).filter(line => line.error is not none)
      expect Tallies.take_all().tries == Map.of(failed, line => (copy line.item, 2))
    },
  )
}

test "a failure's references aren't saved" with scenarios {
  with_numbers(() => {
    command = "crawl --journal run.log --worker numbers --jobs 1 1"
    reply = `{"item":"1","result":1,"error":"no","next":["1"]}`
    Exec.register("numbers", exec.Script { steps: [:read_until("\n"), :stdout(reply)] })
    expect run_command(command).exit_code == 1 and journal_bytes().is_empty()
  })
}

// Finishes the run, which has to ask once for each item that wasn't saved. Returns how many were.
fn check_takes_up(plain: CommandResult) -> Int {
  _ = Tallies.take_all()
  run = run_command("{steady_crawl} --journal run.log")
  tries = Tallies.take_all().tries
  saved = 7 - tries.size
  expect tries.all((_, count) => count == 1)
  expect run
    == CommandResult { ..plain, stderr: "{plain.stderr.trim()}, {saved} from the journal\n" }

  // All that it saved can be read.
  expect run_command("{steady_crawl} --journal run.log").stdout == plain.stdout
  expect Tallies.take_all().started == 0
  saved
}

test "a journal that's cut off at any byte is taken up, and added to"
    with scenarios, Tallies = Tally {} {
  set_time_limit(120s)
  with_steady_worker(() => {
    plain = run_command(steady_crawl)
    expect check_takes_up(plain) == 0
    whole = journal_bytes()
    for size in 0..=whole.size {
      write_file("run.log", whole[..size])

      // The first two lines are the header.
      expect check_takes_up(plain) == max(whole[..size].count(byte => byte == '\n') - 2, 0)
    }
  })
}

test "however often runs are stopped, each loses at most one visit for each worker" (
  stops: [(Tenths, Stop); 3],
) with scenarios, Tallies = Tally {} {
  with_steady_worker(() => {
    plain = run_command(steady_crawl)
    _ = Tallies.take_all()
    var saved = Set<Text>()
    for (tenths, stop) in stops {
      process = start_command("{steady_crawl} --journal run.log")
      scenarios.wait(tenths * 100ms)
      process.signal(stop.signal)
      expect process.wait_for_exit(10s) is not none
      scenarios.wait(10s)

      visited = Tallies.take_all().tries.keys()
      expect not visited.any(item => saved.has(item))
      saved = Set.of(entries.decode(journal_bytes(), :worker("planned")).saved.keys())
      expect visited.count(item => not saved.has(item)) <= 2

      // Whatever was shown as visited has been saved.
      for line in parse_output(process.stdout()) {
        expect (line.result is not none) == saved.has(line.item)
      }
    }

    expect check_takes_up(plain) == saved.size
  })
}

// A power cut may leave zeros among the entries that weren't synced. If that isn't in the last, the
// journal is refused until it's cut off there.
fn cut_off_at_hole(arguments: Str) {
  left = journal_bytes()
  if left.find(0) is some(hole)
      and (left[hole..left.size - 1].has('\n') or left[hole..].has(0x1e)) {
    line = left[..hole].count(byte => byte == '\n') + 1
    check_journal_is_refused(arguments, "line {line} is unreadable")
    write_file("run.log", left[..hole])
  }
}

test "whatever fails in a run, what was saved before it is kept"
    with scenarios, Tallies = Tally {} {
  with_steady_worker(() => {
    plain = run_command(steady_crawl)
    expect run_command("crawl --worker planned --depth 1 --journal run.log 1").exit_code == 0
    write_file("run.log", journal_bytes()[..journal_bytes().size - 5])
    main_host().run_function(() => io.sync("run.log"))

    run = simulate(() => run_command("{steady_crawl} --journal run.log"))
    cut_off_at_hole("--worker planned 1")

    saved = check_takes_up(plain)
    expect saved >= 2
    if run.exit_code == 0 { expect run.stdout == plain.stdout and saved == 7 }
  })
}

const not_saving = "ripple: nothing more is saved, as the journal can't be written: "

test "on a full disk the run carries on, and what was saved stays usable"
    with scenarios, Tallies = Tally {} {
  with_steady_worker(() => {
    plain = run_command(steady_crawl)

    // The header has 49 bytes, and each of the first four entries 51.
    (room, saved) = each((0, 0), (10, 0), (49, 0), (99, 0), (100, 1), (230, 3))
    write_file("run.log", "")
    main_host().edit_disk((edit disk) => { disk.free_bytes = room })
    run = run_command("{steady_crawl} --journal run.log")
    expect run.exit_code == 3 and run.stdout == plain.stdout
    expect run.stderr.count(not_saving) == 1 and run.stderr.lines().size == 2

    main_host().edit_disk((edit disk) => { disk.free_bytes = 1_000_000 })
    expect check_takes_up(plain) == saved
  })
}

test "a failure to save comes before a failed or unfinished item in the exit code" with scenarios {
  with_numbers(() => {
    reply = `{"item":"1","result":1,"next":["2"]}`
    Exec.register_once("numbers", exec.Script { steps: [:read_until("\n"), :stdout(reply)] })
    (runnable, status) = each((true, "1 failed"), (false, "1 unfinished"))
    Exec.register("numbers", exec.Script { runnable, code: 1 })
    main_host().edit_disk((edit disk) => { disk.failing_syncs = 1 })
    run = run_command("crawl --journal run.log --worker numbers 1")
    expect run.exit_code == 3 and run.stdout.lines().size == 2
    expect run.stderr.contains(status) and run.stderr.count(not_saving) == 1
  })
}

test "removing the journal during a run is a failure to save" with scenarios {
  with_numbers(() => {
    process = start_command("crawl --journal run.log --worker numbers --depth 0 slow 1")
    scenarios.wait(10s)
    scenarios.remove_file("run.log")
    expect process.wait_for_exit(1m) == 3 and process.stderr().count(not_saving) == 1
  })
}

test "a mended document is visited again, and later runs have its new result" with scenarios {
  with_documents(() => {
    write_file("index.md", "# Home\n[guide](guide.md) [faq](faq.md)\n")
    write_file("guide.md", "# Guide\n[setup](setpu.md)\n")
    write_file("faq.md", "# FAQ\n")
    write_file("setup.md", "# Setup\n")
    check_crawl(
      "--journal run.log index.md",
      1,
      "3 visited, 1 failed, 0 too deep, 0 unfinished, 0 from the journal",
      [
        `{"item":"index.md","status":"visited","depth":0,"chain":["index.md"],"result":{"title":"Home","bytes":39}}`,
        `{"item":"faq.md","status":"visited","depth":1,"chain":["index.md","faq.md"],"result":{"title":"FAQ","bytes":6}}`,
        `{"item":"guide.md","status":"visited","depth":1,"chain":["index.md","guide.md"],"result":{"title":"Guide","bytes":26}}`,
        `{"item":"setpu.md","status":"failed","depth":2,"chain":["index.md","guide.md","setpu.md"],"error":"setpu.md: no such file or folder"}`,
      ],
    )

    // Only the named item is read again, and its old link isn't followed.
    write_file("guide.md", "# The guide\n[setup](setup.md)\n")
    write_file("faq.md", "# Questions\n[setup](setup.md)\n")
    mended: [Str] = [
      `{"item":"index.md","status":"visited","depth":0,"chain":["index.md"],"result":{"title":"Home","bytes":39}}`,
      `{"item":"faq.md","status":"visited","depth":1,"chain":["index.md","faq.md"],"result":{"title":"FAQ","bytes":6}}`,
      `{"item":"guide.md","status":"visited","depth":1,"chain":["index.md","guide.md"],"result":{"title":"The guide","bytes":30}}`,
      `{"item":"setup.md","status":"visited","depth":2,"chain":["index.md","guide.md","setup.md"],"result":{"title":"Setup","bytes":8}}`,
    ]
    check_crawl(
      "--journal run.log --again guide.md index.md",
      0,
      "4 visited, 0 failed, 0 too deep, 0 unfinished, 2 from the journal",
      mended,
    )

    // The new result is saved.
    write_file("guide.md", "# User's guide\n[tuning](tuning.md)\n")
    write_file("tuning.md", "# Tuning\n")
    check_crawl(
      "--journal run.log index.md",
      0,
      "4 visited, 0 failed, 0 too deep, 0 unfinished, 4 from the journal",
      mended,
    )

    // A slip in typing changes nothing.
    check_crawl(
      "--journal run.log --again gide.md index.md",
      0,
      "ignoring --again gide.md, as it has no saved result\n"
        + "ripple: 4 visited, 0 failed, 0 too deep, 0 unfinished, 4 from the journal",
      mended,
    )

    // A name is read as a starting point is, and what it refers to still comes from the journal.
    write_file("setup.md", "# Setting up\n")
    revised: [Str] = [
      `{"item":"index.md","status":"visited","depth":0,"chain":["index.md"],"result":{"title":"Home","bytes":39}}`,
      `{"item":"faq.md","status":"visited","depth":1,"chain":["index.md","faq.md"],"result":{"title":"Questions","bytes":30}}`,
      `{"item":"guide.md","status":"visited","depth":1,"chain":["index.md","guide.md"],"result":{"title":"User's guide","bytes":35}}`,
      `{"item":"setup.md","status":"visited","depth":2,"chain":["index.md","faq.md","setup.md"],"result":{"title":"Setup","bytes":8}}`,
      `{"item":"tuning.md","status":"visited","depth":2,"chain":["index.md","guide.md","tuning.md"],"result":{"title":"Tuning","bytes":9}}`,
    ]
    check_crawl(
      "--journal run.log --again ./faq.md --again guide.md --again guide.md index.md",
      0,
      "5 visited, 0 failed, 0 too deep, 0 unfinished, 2 from the journal",
      revised,
    )

    // An item's latest result counts.
    check_crawl(
      "--journal run.log index.md",
      0,
      "5 visited, 0 failed, 0 too deep, 0 unfinished, 5 from the journal",
      revised,
    )
  })
}

test "--again needs a journal, and a path from the root" with scenarios {
  with_documents(() => {
    write_file("index.md", "# Home\n")
    (arguments, why) = each(
      ("--again index.md", "--again needs --journal"),
      ("--again index.md --worker numbers", "--again needs --journal"),
      ("--again /index.md --journal run.log", "--again takes a path from the root folder"),
    )
    run = run_command("crawl {arguments} index.md")
    expect run.exit_code == 2 and run.stdout == "" and run.stderr.contains(why)
    expect read_file("run.log") is none
  })
}

test "for a worker of the user's, --again takes the exact name" with scenarios {
  with_numbers(() => {
    command = "crawl --journal run.log --worker numbers --depth 0 ./a /a a"
    first = run_command(command)
    (name, is_saved) = each(("./a", true), ("/a", true), ("a/", false), ("A", false))
    run = run_command("{command} --again {name} --again {name}")
    expect run.stdout == first.stdout and run.exit_code == 0

    summary = "ripple: 3 visited, 0 failed, 1 too deep, 0 unfinished"
    expect run.stderr
      == if is_saved {
        "{summary}, 2 from the journal\n"
      } else {
        "ripple: ignoring --again {name}, as it has no saved result\n{summary}, 3 from the journal\n"
      }
  })
}

test "a named item keeps its saved result if the run gets no new one" with scenarios {
  with_numbers(() => {
    command = "crawl --journal run.log --worker numbers"
    first = run_command("{command} --depth 2 1")
    before = journal_bytes()
    failure = `{"item":"2","error":"no"}`
    (script, arguments, counts) = each(
      (exec.Script { is_main: true }, "--depth 0 1", "1 visited, 0 failed, 2 too deep, 0"),
      (exec.Script { is_main: true }, "--depth 1 3", "3 visited, 0 failed, 4 too deep, 0"),
      (exec.Script { runnable: false }, "--depth 2 1", "4 visited, 0 failed, 4 too deep, 1"),
      (exec.Script { code: 1 }, "--depth 2 1", "4 visited, 1 failed, 4 too deep, 0"),
      (
        exec.Script { steps: [:read_until("\n"), :stdout(failure)] },
        "--depth 2 1",
        "4 visited, 1 failed, 4 too deep, 0",
      ),
    )
    Exec.register("numbers", script)
    run = run_command("{command} --again 2 {arguments}")
    expect run.stderr.contains("ripple: {counts} unfinished") and journal_bytes() == before

    // Its old references weren't followed.
    expect not parse_output(run.stdout).any(line => line.item is "4" | "5")

    started = Exec.calls.size
    expect run_command("{command} --depth 2 1").stdout == first.stdout
    expect Exec.calls.size == started
  })
}

fn with_scripted_worker(scene: fn()) { with_worker(() => fake_workers.scripted(), scene) }

// With no result, it's a failure.
fn set_reply(item: Str, result: Int?, next: [Text]) {
  write_file("replies/{item}", fake_workers.reply(item, result, next))
}

type Page = a | b | c | d | e
type Limit = Int where 0 <= it <= 3
data Draft { links: [Page?; 2], is_broken: Bool }
data Round { drafts: [Draft; 5], start: Page, again: [Page?; 3], limit: Limit?, jobs: Jobs }

fn names_of(pages: [Page?]) -> List<Text> { pages.filter_map(page => copy (try page).name) }

test "each run is like a plain one that gets the latest saved reply for each unnamed item" (
  rounds: [Round; 4],
) with scenarios, Tallies = Tally {} {
  set_time_limit(120s)
  with_scripted_worker(() => {
    // A result is the number of the round that it came from.
    var saved = Map<Text, Int>()
    for now, round in rounds {
      named = names_of(round.again)
      reused = saved.filter((item, _) => not named.has(item))
      depth = if round.limit is some(limit) { "--depth {limit}" } else { "" }
      command = "crawl --worker scripted --jobs {round.jobs} {depth} {round.start.name}"

      for page in Page.all { set_draft(rounds, page, reused.get(page.name) else now) }
      plain = run_command(command)
      expected_tries = Tallies.take_all().tries.filter((item, _) => not reused.has(item))

      for page in Page.all { set_draft(rounds, page, now) }
      options = named.map(item => "--again {item}").join(" ")
      run = run_command("{command} --journal run.log {options}")
      expect run.stdout == plain.stdout and run.exit_code == plain.exit_code
      expect Tallies.take_all().tries == expected_tries

      unknown = Set.of(named).keys().filter(item => not saved.has(item))
      taken = parse_output(plain.stdout).count(line => line.result is some(from) and from < now)
      notes = unknown.map(item => "ripple: ignoring --again {item}, as it has no saved result\n")
      expect run.stderr == notes.join("") + "{plain.stderr.trim()}, {taken} from the journal\n"

      for line in parse_output(plain.stdout) {
        if line.result is some(from) { saved[line.item] = from }
      }
    }
  })
}

fn set_draft(rounds: [Round], page: Page, number: Int) {
  draft = rounds[number].drafts[Int(page)]
  set_reply(page.name, if draft.is_broken { none } else { number }, names_of(draft.links))
}

// Saves a chain from a to d, and then changes every reply, so that b leads to d by way of e.
// Returns the outputs that a later run may have, before and after b's new result is saved.
fn mend_chain(command: Str) -> (Text, Text) {
  for (item, next) in [("a", "b"), ("b", "c"), ("c", "d"), ("d", "a")] {
    set_reply(item, 1, [next])
  }

  stale = run_command("{command} --journal run.log").stdout
  set_reply("b", 2, ["e"])
  set_reply("e", 2, ["d"])
  mended = run_command(command).stdout
  for item in ["a", "c", "d"] { set_reply(item, 2, []) }
  _ = Tallies.take_all()
  (stale, mended)
}

test "a new entry that's cut off at any byte leaves the old result, until it's named again"
    with scenarios, Tallies = Tally {} {
  set_time_limit(120s)
  with_scripted_worker(() => {
    (stale, mended) = mend_chain("crawl --worker scripted a")
    command = "crawl --worker scripted --journal run.log a"
    before = journal_bytes()
    expect run_command("{command} --again b").stdout == mended
    whole = journal_bytes()
    expect whole.starts_with(before)
    for size in before.size..=whole.size {
      write_file("run.log", whole[..size])
      is_saved = whole[before.size..size].has('\n')
      expect run_command(command).stdout == if is_saved { mended } else { stale }
      expect run_command("{command} --again b").stdout == mended
      expect run_command(command).stdout == mended
    }

    expect Tallies.take_all().tries.keys() == ["b", "e"]
  })
}

test "whatever fails in a run, a named item has its old result or its new one"
    with scenarios, Tallies = Tally {} {
  with_scripted_worker(() => {
    (stale, mended) = mend_chain("crawl --worker scripted a")
    command = "crawl --worker scripted --journal run.log a"
    run = simulate(() => run_command("{command} --again b"))
    cut_off_at_hole("--worker scripted a")

    later = run_command(command)
    expect later.exit_code == 0
    expect later.stdout == mended or (later.stdout == stale and run.exit_code != 0)
    expect Tallies.take_all().tries.all((item, _) => item is "b" | "e")
  })
}
