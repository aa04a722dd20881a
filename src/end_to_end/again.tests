// Visiting saved items again, with --again.
import exec
import server/scenarios { run_command, write_file }
import ./fake_workers { Tallies, Tally }
import ./helpers {
  Jobs, check_crawl, cut_off_at_hole, journal_bytes, parse_output, with_documents, with_files,
  with_numbers, with_worker,
}

fn with_scripted_worker(scene: fn()) { with_worker(() => fake_workers.scripted(), scene) }

// With no result, it's a failure.
fn set_reply(item: Str, result: Int?, next: [Text]) {
  write_file("replies/{item}", fake_workers.reply(item, result, next))
}

// Saves a chain from a to d, and then changes every reply, so that b leads to d by way of e.
// Returns the outputs that a later run may have, before and after b's new result is saved.
fn mend_chain(command: Str) -> (Text, Text) {
  for (item, next) in [("a", "b"), ("b", "c"), ("c", "d"), ("d", "a")] {
    set_reply(item, 1, [next])
  }

  stale = run_command("{command} --journal run.log").stdout
  set_reply("b", 2, ["e"])
  set_reply("e", 2, ["d"])
  mended = run_command(command).stdout
  for item in ["a", "c", "d"] { set_reply(item, 2, []) }
  _ = Tallies.take_all()
  (stale, mended)
}

test "a mended document is visited again, and later runs have its new result" with scenarios {
  with_documents(() => {
    write_file("index.md", "# Home\n[guide](guide.md) [faq](faq.md)\n")
    write_file("guide.md", "# Guide\n[setup](setpu.md)\n")
    write_file("faq.md", "# FAQ\n")
    write_file("setup.md", "# Setup\n")
    check_crawl(
      "--journal run.log index.md",
      1,
      "3 visited, 1 failed, 0 too deep, 0 unfinished, 0 from the journal",
      [
        `{"item":"index.md","status":"visited","depth":0,"chain":["index.md"],"result":{"title":"Home","bytes":39}}`,
        `{"item":"faq.md","status":"visited","depth":1,"chain":["index.md","faq.md"],"result":{"title":"FAQ","bytes":6}}`,
        `{"item":"guide.md","status":"visited","depth":1,"chain":["index.md","guide.md"],"result":{"title":"Guide","bytes":26}}`,
        `{"item":"setpu.md","status":"failed","depth":2,"chain":["index.md","guide.md","setpu.md"],"error":"setpu.md: no such file or folder"}`,
      ],
    )

    // Only the named item is read again, and its old link isn't followed.
    write_file("guide.md", "# The guide\n[setup](setup.md)\n")
    write_file("faq.md", "# Questions\n[setup](setup.md)\n")
    mended: [Str] = [
      `{"item":"index.md","status":"visited","depth":0,"chain":["index.md"],"result":{"title":"Home","bytes":39}}`,
      `{"item":"faq.md","status":"visited","depth":1,"chain":["index.md","faq.md"],"result":{"title":"FAQ","bytes":6}}`,
      `{"item":"guide.md","status":"visited","depth":1,"chain":["index.md","guide.md"],"result":{"title":"The guide","bytes":30}}`,
      `{"item":"setup.md","status":"visited","depth":2,"chain":["index.md","guide.md","setup.md"],"result":{"title":"Setup","bytes":8}}`,
    ]
    check_crawl(
      "--journal run.log --again guide.md index.md",
      0,
      "4 visited, 0 failed, 0 too deep, 0 unfinished, 2 from the journal",
      mended,
    )

    // The new result is saved.
    write_file("guide.md", "# User's guide\n[tuning](tuning.md)\n")
    write_file("tuning.md", "# Tuning\n")
    check_crawl(
      "--journal run.log index.md",
      0,
      "4 visited, 0 failed, 0 too deep, 0 unfinished, 4 from the journal",
      mended,
    )

    // A slip in typing changes nothing.
    check_crawl(
      "--journal run.log --again gide.md index.md",
      0,
      "ignoring --again gide.md, as it has no saved result\n"
        + "ripple: 4 visited, 0 failed, 0 too deep, 0 unfinished, 4 from the journal",
      mended,
    )

    // A name is read as a starting point is, and what it refers to still comes from the journal.
    write_file("setup.md", "# Setting up\n")
    revised: [Str] = [
      `{"item":"index.md","status":"visited","depth":0,"chain":["index.md"],"result":{"title":"Home","bytes":39}}`,
      `{"item":"faq.md","status":"visited","depth":1,"chain":["index.md","faq.md"],"result":{"title":"Questions","bytes":30}}`,
      `{"item":"guide.md","status":"visited","depth":1,"chain":["index.md","guide.md"],"result":{"title":"User's guide","bytes":35}}`,
      `{"item":"setup.md","status":"visited","depth":2,"chain":["index.md","faq.md","setup.md"],"result":{"title":"Setup","bytes":8}}`,
      `{"item":"tuning.md","status":"visited","depth":2,"chain":["index.md","guide.md","tuning.md"],"result":{"title":"Tuning","bytes":9}}`,
    ]
    check_crawl(
      "--journal run.log --again ./faq.md --again guide.md --again guide.md index.md",
      0,
      "5 visited, 0 failed, 0 too deep, 0 unfinished, 2 from the journal",
      revised,
    )

    // An item's latest result counts.
    check_crawl(
      "--journal run.log index.md",
      0,
      "5 visited, 0 failed, 0 too deep, 0 unfinished, 5 from the journal",
      revised,
    )
  })
}

test "for a worker of the user's, --again takes the exact name" with scenarios {
  with_numbers(() => {
    command = "crawl --journal run.log --worker numbers --depth 0 ./a /a a"
    first = run_command(command)
    (name, is_saved) = each(("./a", true), ("/a", true), ("a/", false), ("A", false))
    run = run_command("{command} --again {name} --again {name}")
    expect run.stdout == first.stdout and run.exit_code == 0

    summary = "ripple: 3 visited, 0 failed, 1 too deep, 0 unfinished"
    expect run.stderr
      == if is_saved {
        "{summary}, 2 from the journal\n"
      } else {
        "ripple: ignoring --again {name}, as it has no saved result\n{summary}, 3 from the journal\n"
      }
  })
}

test "a named item keeps its saved result if the run gets no new one" with scenarios {
  with_numbers(() => {
    command = "crawl --journal run.log --worker numbers"
    first = run_command("{command} --depth 2 1")
    before = journal_bytes()
    failure = `{"item":"2","error":"no"}`
    (script, arguments, counts) = each(
      (exec.Script { is_main: true }, "--depth 0 1", "1 visited, 0 failed, 2 too deep, 0"),
      (exec.Script { is_main: true }, "--depth 1 3", "3 visited, 0 failed, 4 too deep, 0"),
      (exec.Script { runnable: false }, "--depth 2 1", "4 visited, 0 failed, 4 too deep, 1"),
      (exec.Script { code: 1 }, "--depth 2 1", "4 visited, 1 failed, 4 too deep, 0"),
      (
        exec.Script { steps: [:read_until("\n"), :stdout(failure)] },
        "--depth 2 1",
        "4 visited, 1 failed, 4 too deep, 0",
      ),
    )
    Exec.register("numbers", script)
    run = run_command("{command} --again 2 {arguments}")
    expect run.stderr.contains("ripple: {counts} unfinished") and journal_bytes() == before

    // Its old references weren't followed.
    expect not parse_output(run.stdout).any(line => line.item is "4" | "5")

    started = Exec.calls.size
    expect run_command("{command} --depth 2 1").stdout == first.stdout
    expect Exec.calls.size == started
  })
}

test "a named item that's too deep keeps its old result, though its document has changed"
    with scenarios {
  files: [(Str, [u8])] = [("index.md", "# Home\n[a](a.md)\n"), ("a.md", "# Old\n")]
  with_files(files, () => {
    check_crawl(
      "--journal run.log index.md",
      0,
      "2 visited, 0 failed, 0 too deep, 0 unfinished, 0 from the journal",
      [
        `{"item":"index.md","status":"visited","depth":0,"chain":["index.md"],"result":{"title":"Home","bytes":17}}`,
        `{"item":"a.md","status":"visited","depth":1,"chain":["index.md","a.md"],"result":{"title":"Old","bytes":6}}`,
      ],
    )

    write_file("a.md", "# Rewritten\n")
    check_crawl(
      "--journal run.log --again a.md --depth 0 index.md",
      0,
      "1 visited, 0 failed, 1 too deep, 0 unfinished, 1 from the journal",
      [
        `{"item":"index.md","status":"visited","depth":0,"chain":["index.md"],"result":{"title":"Home","bytes":17}}`,
        `{"item":"a.md","status":"too_deep","depth":1,"chain":["index.md","a.md"]}`,
      ],
    )

    check_crawl(
      "--journal run.log index.md",
      0,
      "2 visited, 0 failed, 0 too deep, 0 unfinished, 2 from the journal",
      [
        `{"item":"index.md","status":"visited","depth":0,"chain":["index.md"],"result":{"title":"Home","bytes":17}}`,
        `{"item":"a.md","status":"visited","depth":1,"chain":["index.md","a.md"],"result":{"title":"Old","bytes":6}}`,
      ],
    )
  })
}

test "a new entry that's cut off at any byte leaves the old result, until it's named again"
    with scenarios, Tallies = Tally {} {
  set_time_limit(120s)
  with_scripted_worker(() => {
    (stale, mended) = mend_chain("crawl --worker scripted a")
    command = "crawl --worker scripted --journal run.log a"
    before = journal_bytes()
    expect run_command("{command} --again b").stdout == mended
    whole = journal_bytes()
    expect whole.starts_with(before)
    for size in before.size..=whole.size {
      write_file("run.log", whole[..size])
      is_saved = whole[before.size..size].has('\n')
      expect run_command(command).stdout == if is_saved { mended } else { stale }
      expect run_command("{command} --again b").stdout == mended
      expect run_command(command).stdout == mended
    }

    expect Tallies.take_all().tries.keys() == ["b", "e"]
  })
}

test "whatever fails in a run, a named item has its old result or its new one"
    with scenarios, Tallies = Tally {} {
  with_scripted_worker(() => {
    (stale, mended) = mend_chain("crawl --worker scripted a")
    command = "crawl --worker scripted --journal run.log a"
    run = simulate(() => run_command("{command} --again b"))
    cut_off_at_hole("--worker scripted a")

    later = run_command(command)
    expect later.exit_code == 0
    expect later.stdout == mended or (later.stdout == stale and run.exit_code != 0)
    expect Tallies.take_all().tries.all((item, _) => item is "b" | "e")
  })
}

type Letter = a | b | c | d | e
type Depth = Int where 0 <= it <= 3
data Draft { links: [Letter?; 2], is_broken: Bool }
data Round { drafts: [Draft; 5], start: Letter, again: [Letter?; 3], limit: Depth?, jobs: Jobs }

fn names_of(letters: [Letter?]) -> List<Text> {
  letters.filter_map(letter => copy (try letter).name)
}

fn set_draft(rounds: [Round], letter: Letter, number: Int) {
  draft = rounds[number].drafts[Int(letter)]
  set_reply(letter.name, if draft.is_broken { none } else { number }, names_of(draft.links))
}

test "each run is like a plain one that gets the latest saved reply for each unnamed item" (
  rounds: [Round; 4],
) with scenarios, Tallies = Tally {} {
  set_time_limit(120s)
  with_scripted_worker(() => {
    // A result is the number of the round that it came from.
    var saved = Map<Text, Int>()
    for now, round in rounds {
      named = names_of(round.again)
      reused = saved.filter((item, _) => not named.has(item))
      depth = if round.limit is some(limit) { "--depth {limit}" } else { "" }
      command = "crawl --worker scripted --jobs {round.jobs} {depth} {round.start.name}"

      for letter in Letter.all { set_draft(rounds, letter, reused.get(letter.name) else now) }
      plain = run_command(command)
      expected_tries = Tallies.take_all().tries.filter((item, _) => not reused.has(item))

      for letter in Letter.all { set_draft(rounds, letter, now) }
      options = named.map(item => "--again {item}").join(" ")
      run = run_command("{command} --journal run.log {options}")
      expect run.stdout == plain.stdout and run.exit_code == plain.exit_code
      expect Tallies.take_all().tries == expected_tries

      unknown = Set.of(named).keys().filter(item => not saved.has(item))
      taken = parse_output(plain.stdout).count(line => line.result is some(from) and from < now)
      notes = unknown.map(item => "ripple: ignoring --again {item}, as it has no saved result\n")
      expect run.stderr == notes.join("") + "{plain.stderr.trim()}, {taken} from the journal\n"

      for line in parse_output(plain.stdout) {
        if line.result is some(from) { saved[line.item] = from }
      }
    }
  })
}
