// What a run takes up from a journal, what it saves there, and which journals it refuses.
import exec
import file_details
import server/scenarios { main_host, read_file, run_command, start_command, write_file }
import ./fake_workers { Plan, Tallies, Tally }
import ./helpers {
  Jobs, check_crawl, check_journal_is_refused, journal_bytes, parse_output, with_documents,
  with_numbers, with_worker,
}

test "a journal is taken up by runs with other limits and starting points" with scenarios {
  with_documents(() => {
    write_file("index.md", "# Home\n[a](a.md)\n")
    write_file("a.md", "# A\n[b](b.md)\n")
    write_file("b.md", "# B\n[c](c.md)\n")
    write_file("c.md", "# C\n[more](gone.md)\n")
    check_crawl(
      "--journal run.log --depth 1 index.md",
      0,
      "2 visited, 0 failed, 1 too deep, 0 unfinished, 0 from the journal",
      [
        `{"item":"index.md","status":"visited","depth":0,"chain":["index.md"],"result":{"title":"Home","bytes":17}}`,
        `{"item":"a.md","status":"visited","depth":1,"chain":["index.md","a.md"],"result":{"title":"A","bytes":14}}`,
        `{"item":"b.md","status":"too_deep","depth":2,"chain":["index.md","a.md","b.md"]}`,
      ],
    )

    // A saved result is used even if its document has changed.
    write_file("a.md", "# Rewritten, with no links\n")
    check_crawl(
      "--journal run.log index.md",
      1,
      "4 visited, 1 failed, 0 too deep, 0 unfinished, 2 from the journal",
      [
        `{"item":"index.md","status":"visited","depth":0,"chain":["index.md"],"result":{"title":"Home","bytes":17}}`,
        `{"item":"a.md","status":"visited","depth":1,"chain":["index.md","a.md"],"result":{"title":"A","bytes":14}}`,
        `{"item":"b.md","status":"visited","depth":2,"chain":["index.md","a.md","b.md"],"result":{"title":"B","bytes":14}}`,
        `{"item":"c.md","status":"visited","depth":3,"chain":["index.md","a.md","b.md","c.md"],"result":{"title":"C","bytes":20}}`,
        `{"item":"gone.md","status":"failed","depth":4,"chain":["index.md","a.md","b.md","c.md","gone.md"],"error":"gone.md: no such file or folder"}`,
      ],
    )

    // A failure isn't saved.
    write_file("gone.md", "# Back\n")
    check_crawl(
      "--journal run.log --root ./ --jobs 1 index.md",
      0,
      "5 visited, 0 failed, 0 too deep, 0 unfinished, 4 from the journal",
      [
        `{"item":"index.md","status":"visited","depth":0,"chain":["index.md"],"result":{"title":"Home","bytes":17}}`,
        `{"item":"a.md","status":"visited","depth":1,"chain":["index.md","a.md"],"result":{"title":"A","bytes":14}}`,
        `{"item":"b.md","status":"visited","depth":2,"chain":["index.md","a.md","b.md"],"result":{"title":"B","bytes":14}}`,
        `{"item":"c.md","status":"visited","depth":3,"chain":["index.md","a.md","b.md","c.md"],"result":{"title":"C","bytes":20}}`,
        `{"item":"gone.md","status":"visited","depth":4,"chain":["index.md","a.md","b.md","c.md","gone.md"],"result":{"title":"Back","bytes":7}}`,
      ],
    )

    // Saved items may be too deep.
    write_file("faq.md", "# FAQ\n[c](c.md)\n")
    check_crawl(
      "--journal run.log --depth 1 index.md faq.md",
      0,
      "4 visited, 0 failed, 2 too deep, 0 unfinished, 3 from the journal",
      [
        `{"item":"faq.md","status":"visited","depth":0,"chain":["faq.md"],"result":{"title":"FAQ","bytes":16}}`,
        `{"item":"index.md","status":"visited","depth":0,"chain":["index.md"],"result":{"title":"Home","bytes":17}}`,
        `{"item":"a.md","status":"visited","depth":1,"chain":["index.md","a.md"],"result":{"title":"A","bytes":14}}`,
        `{"item":"c.md","status":"visited","depth":1,"chain":["faq.md","c.md"],"result":{"title":"C","bytes":20}}`,
        `{"item":"b.md","status":"too_deep","depth":2,"chain":["index.md","a.md","b.md"]}`,
        `{"item":"gone.md","status":"too_deep","depth":2,"chain":["faq.md","c.md","gone.md"]}`,
      ],
    )

    write_file("other/b.md", "# Another B\n")
    check_crawl(
      "--journal run.log --root other b.md",
      2,
      "can't use the journal: it was written for the built-in worker, with the root /here",
      [],
    )

    // They're still saved, and those that aren't reached aren't printed.
    write_file("b.md", "# Rewritten too\n")
    check_crawl(
      "--journal run.log b.md",
      0,
      "3 visited, 0 failed, 0 too deep, 0 unfinished, 3 from the journal",
      [
        `{"item":"b.md","status":"visited","depth":0,"chain":["b.md"],"result":{"title":"B","bytes":14}}`,
        `{"item":"c.md","status":"visited","depth":1,"chain":["b.md","c.md"],"result":{"title":"C","bytes":20}}`,
        `{"item":"gone.md","status":"visited","depth":2,"chain":["b.md","c.md","gone.md"],"result":{"title":"Back","bytes":7}}`,
      ],
    )
  })
}

test "saved results need no worker, and don't grow the journal" with scenarios {
  with_numbers(() => {
    command = "crawl --journal run.log --worker numbers"
    first = run_command("{command} --depth 2 1")
    (before, started) = (journal_bytes(), Exec.calls.size)
    expect run_command("{command} --depth 2 1").stdout == first.stdout
    expect Exec.calls.size == started

    // The item that needs a worker comes first, and doesn't hold up the others.
    Exec.register("numbers", exec.Script { runnable: false })
    expect run_command("{command} slow 1").stderr.lines() == [
      "ripple: can't start a worker: it isn't a program",
      "ripple: 7 visited, 0 failed, 0 too deep, 9 unfinished, 7 from the journal",
    ]
    expect journal_bytes() == before
  })
}

test "what the last worker's reply leads to is taken up, though no other can start" with scenarios {
  with_numbers(() => {
    command = "crawl --journal run.log --worker numbers --jobs 1"
    expect run_command("{command} --depth 1 2").exit_code == 0
    reply = `{"item":"1","result":1,"next":["3","2"]}`
    Exec.register_once("numbers", exec.Script { steps: [:read_until("\n"), :stdout(reply)] })
    Exec.register("numbers", exec.Script { runnable: false })
    run = run_command("{command} --depth 2 1")
    expect run.stderr.ends_with(
      "4 visited, 0 failed, 4 too deep, 1 unfinished, 3 from the journal\n"
    )
    expect run.exit_code == 2
  })
}

test "a run that saves nothing leaves a new journal empty" with scenarios {
  with_documents(() => {
    expect run_command("crawl --journal run.log gone.md").exit_code == 1
    expect read_file("run.log") == ""
  })
}

test "a later run asks again for just the items that failed, with both tries" (
  plans: [Plan; 7],
  jobs: Jobs,
) with scenarios, Tallies = Tally {} {
  with_worker(
    () => fake_workers.planned(plans),
    () => {
      command = "crawl --worker planned --jobs {jobs} --depth 1 1 2 3"
      plain = run_command(command)
      tries = Tallies.take_all().tries
      expect run_command("{command} --journal run.log").stdout == plain.stdout
      expect Tallies.take_all().tries == tries

      again = run_command("{command} --journal run.log")
      expect again.stdout == plain.stdout and again.exit_code == plain.exit_code
      failed = parse_output(plain.stdout).filter(line => line.error is not none)
      expect Tallies.take_all().tries == Map.of(failed, line => (copy line.item, 2))
    },
  )
}

test "a failure's references aren't saved" with scenarios {
  with_numbers(() => {
    command = "crawl --journal run.log --worker numbers --jobs 1 1"
    reply = `{"item":"1","result":1,"error":"no","next":["1"]}`
    Exec.register("numbers", exec.Script { steps: [:read_until("\n"), :stdout(reply)] })
    expect run_command(command).exit_code == 1 and journal_bytes().is_empty()
  })
}

test "a file that isn't a journal is refused, unless it's empty" with scenarios {
  with_documents(() => {
    write_file("a.md", "[notes](notes.txt)\n")
    write_file("notes.txt", "buy more milk")
    check_crawl("--journal notes.txt a.md", 2, "can't use the journal: it isn't a journal", [])
    expect read_file("notes.txt") == "buy more milk"

    write_file("empty.log", "")
    check_crawl(
      "--journal empty.log a.md",
      0,
      "2 visited, 0 failed, 0 too deep, 0 unfinished, 0 from the journal",
      [
        `{"item":"a.md","status":"visited","depth":0,"chain":["a.md"],"result":{"bytes":19}}`,
        `{"item":"notes.txt","status":"visited","depth":1,"chain":["a.md","notes.txt"],"result":{"bytes":13}}`,
      ],
    )
  })
}

test "a journal is only for its own worker, as that was typed" with scenarios {
  with_numbers(() => {
    expect run_command("crawl --journal run.log --worker numbers --depth 1 1").exit_code == 0

    // Even an incomplete entry is left as it was.
    write_file("run.log", journal_bytes()[..journal_bytes().size - 1])
    started = Exec.calls.size
    check_journal_is_refused(
      each("--worker ./numbers 1", "1"),
      "it was written for the worker numbers",
    )
    expect Exec.calls.size == started
  })
}

test "a journal that's damaged, or can't be written, is refused" with scenarios {
  with_numbers(() => {
    expect run_command("crawl --journal run.log --worker numbers --depth 1 1").exit_code == 0
    main_host().run_function(() => file_details.chmod("run.log", 0o444))
    check_journal_is_refused("--worker numbers 1", "access is denied")

    main_host().run_function(() => file_details.chmod("run.log", 0o644))
    write_file("run.log", journal_bytes().replace(`"item":"1"`, `"item":"7"`))
    check_journal_is_refused("--worker numbers 1", "line 3 is unreadable")
  })
}

test "of several runs at once, one has the journal and the others are refused" with scenarios {
  with_numbers(() => {
    command = "crawl --journal run.log --worker numbers --depth 0 slow 1"
    runs = List.filled_by(3, _ => start_command(command))
    scenarios.wait(10s)
    expect runs.count(run => run.exit_code() == 2 and run.stdout() == "") == 2
    check_journal_is_refused("--worker numbers 1", "another run is using it")

    // A run that's killed doesn't block the next.
    for run in runs.filter(run => run.exit_code() is none) { run.signal(:kill) }
    scenarios.wait(1s)
    expect run_command(command).stderr
      == "ripple: 2 visited, 0 failed, 3 too deep, 0 unfinished, 1 from the journal\n"
  })
}
