// What a journal keeps when its run is stopped, its file is cut off or the disk fails.
import exec
import io
import server/scenarios { CommandResult, main_host, run_command, start_command, write_file }
import ../entries
import ./fake_workers { Tallies, Tally }
import ./helpers {
  Stop, Tenths, cut_off_at_hole, journal_bytes, parse_output, steady_crawl, with_numbers,
  with_steady_worker,
}

const not_saving = "ripple: nothing more is saved, as the journal can't be written: "

// Finishes the run, which has to ask once for each item that wasn't saved. Returns how many were.
fn check_takes_up(plain: CommandResult) -> Int {
  _ = Tallies.take_all()
  run = run_command("{steady_crawl} --journal run.log")
  tries = Tallies.take_all().tries
  saved = 7 - tries.size
  expect tries.all((_, count) => count == 1)
  expect run
    == CommandResult { ..plain, stderr: "{plain.stderr.trim()}, {saved} from the journal\n" }

  // All that it saved can be read.
  expect run_command("{steady_crawl} --journal run.log").stdout == plain.stdout
  expect Tallies.take_all().started == 0
  saved
}

test "a journal that's cut off at any byte is taken up, and added to"
    with scenarios, Tallies = Tally {} {
  set_time_limit(120s)
  with_steady_worker(() => {
    plain = run_command(steady_crawl)
    expect check_takes_up(plain) == 0
    whole = journal_bytes()
    for size in 0..=whole.size {
      write_file("run.log", whole[..size])

      // The first two lines are the header.
      expect check_takes_up(plain) == max(whole[..size].count(byte => byte == '\n') - 2, 0)
    }
  })
}

test "however often runs are stopped, each loses at most one visit for each worker" (
  stops: [(Tenths, Stop); 3],
) with scenarios, Tallies = Tally {} {
  with_steady_worker(() => {
    plain = run_command(steady_crawl)
    _ = Tallies.take_all()
    var saved = Set<Text>()
    for (tenths, stop) in stops {
      process = start_command("{steady_crawl} --journal run.log")
      scenarios.wait(tenths * 100ms)
      process.signal(stop.signal)
      expect process.wait_for_exit(10s) is not none
      scenarios.wait(10s)

      visited = Tallies.take_all().tries.keys()
      expect not visited.any(item => saved.has(item))
      saved = Set.of(entries.decode(journal_bytes(), :worker("planned")).saved.keys())
      expect visited.count(item => not saved.has(item)) <= 2

      // Whatever was shown as visited has been saved.
      for line in parse_output(process.stdout()) {
        expect (line.result is not none) == saved.has(line.item)
      }
    }

    expect check_takes_up(plain) == saved.size
  })
}

test "whatever fails in a run, what was saved before it is kept"
    with scenarios, Tallies = Tally {} {
  with_steady_worker(() => {
    plain = run_command(steady_crawl)
    expect run_command("crawl --worker planned --depth 1 --journal run.log 1").exit_code == 0
    write_file("run.log", journal_bytes()[..journal_bytes().size - 5])
    main_host().run_function(() => io.sync("run.log"))

    run = simulate(() => run_command("{steady_crawl} --journal run.log"))
    cut_off_at_hole("--worker planned 1")

    saved = check_takes_up(plain)
    expect saved >= 2
    if run.exit_code == 0 { expect run.stdout == plain.stdout and saved == 7 }
  })
}

test "on a full disk the run carries on, and what was saved stays usable"
    with scenarios, Tallies = Tally {} {
  with_steady_worker(() => {
    plain = run_command(steady_crawl)

    // The header has 49 bytes, and each of the first four entries 51.
    (room, saved) = each((0, 0), (10, 0), (49, 0), (99, 0), (100, 1), (230, 3))
    write_file("run.log", "")
    main_host().edit_disk((edit disk) => { disk.free_bytes = room })
    run = run_command("{steady_crawl} --journal run.log")
    expect run.exit_code == 3 and run.stdout == plain.stdout
    expect run.stderr.count(not_saving) == 1 and run.stderr.lines().size == 2

    main_host().edit_disk((edit disk) => { disk.free_bytes = 1_000_000 })
    expect check_takes_up(plain) == saved
  })
}

test "a failure to save comes before a failed or unfinished item in the exit code" with scenarios {
  with_numbers(() => {
    reply = `{"item":"1","result":1,"next":["2"]}`
    Exec.register_once("numbers", exec.Script { steps: [:read_until("\n"), :stdout(reply)] })
    (runnable, status) = each((true, "1 failed"), (false, "1 unfinished"))
    Exec.register("numbers", exec.Script { runnable, code: 1 })
    main_host().edit_disk((edit disk) => { disk.failing_syncs = 1 })
    run = run_command("crawl --journal run.log --worker numbers 1")
    expect run.exit_code == 3 and run.stdout.lines().size == 2
    expect run.stderr.contains(status) and run.stderr.count(not_saving) == 1
  })
}

test "removing the journal during a run is a failure to save" with scenarios {
  with_numbers(() => {
    process = start_command("crawl --journal run.log --worker numbers --depth 0 slow 1")
    scenarios.wait(10s)
    scenarios.remove_file("run.log")
    expect process.wait_for_exit(1m) == 3 and process.stderr().count(not_saving) == 1
  })
}
