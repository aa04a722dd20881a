// One signal stops the workers, and never costs any of the report.
import server/scenarios { run_command, start_command }
import ../entries
import ./fake_workers { Tallies, Tally }
import ./helpers {
  Stop, Tenths, journal_bytes, parse_output, steady_crawl, with_numbers, with_steady_worker,
}

test "a signal ends the run, and what was found is still printed" with scenarios {
  with_numbers(() => {
    stop: Stop = each(:hup, :int, :term)
    process = start_command("crawl --worker numbers --jobs 2 --depth 0 slow 1")
    scenarios.wait(10s)
    process.signal(stop.signal)
    expect process.wait_for_exit(5s) == stop.exit_code
    expect process.stdout().lines().first_items(2) == [
      `{"item":"1","status":"visited","depth":0,"chain":["1"],"result":1}`,
      `{"item":"slow","status":"unfinished","depth":0,"chain":["slow"]}`,
    ]
    expect process.stderr() == "ripple: 1 visited, 0 failed, 2 too deep, 1 unfinished\n"
  })
}

test "Ctrl-C costs no line, however long the journal takes to read" with scenarios {
  with_numbers(() => {
    command = "crawl --journal run.log --worker numbers --depth 1 1"
    first = run_command(command)
    scenarios.set_disk_fault(:stalled("run.log"))
    process = start_command(command)
    scenarios.wait(500ms)
    process.signal(:int)
    scenarios.wait(1h)
    scenarios.set_disk_fault(:ok)
    expect process.wait_for_exit(1m) == 130 and process.stdout() == first.stdout
    expect process.stderr()
      == "ripple: 3 visited, 0 failed, 4 too deep, 0 unfinished, 3 from the journal\n"
  })
}

type CaughtStop = Stop where it is not :kill

test "whenever a signal comes, and however slow the disk is then, the whole report is printed" (
  stop: CaughtStop,
  until_stall: Tenths,
  until_signal: Tenths,
) with scenarios, Tallies = Tally {} {
  with_steady_worker(() => {
    expect run_command("crawl --worker planned --depth 0 --journal run.log 1").exit_code == 0
    if until_stall == 0 { scenarios.set_disk_fault(:stalled("run.log")) }
    process = start_command("{steady_crawl} --journal run.log")
    scenarios.wait(until_stall * 100ms)
    scenarios.set_disk_fault(:stalled("run.log"))
    scenarios.wait((until_signal + 1) * 100ms)
    if process.exit_code() is not none { return }

    process.signal(stop.signal)
    scenarios.wait(1h)
    scenarios.set_disk_fault(:ok)
    expect process.wait_for_exit(1m) == stop.exit_code

    // Each saved item is shown with its result, and has led to two more.
    saved = entries.decode(journal_bytes(), :worker("planned")).saved
    output = parse_output(process.stdout())
    expect output.size == 2 * saved.size + 1
    expect output.all(line => (line.result is not none) == saved.has(line.item))
    expect process.stderr().starts_with("ripple: {saved.size} visited, 0 failed, ")
    expect process.stderr().ends_with(" unfinished, 1 from the journal\n")
  })
}
