// The command line and its defaults. The other tests of whole runs are in end_to_end/.
import server/scenarios { read_file, run_command, write_file }
import ./end_to_end/fake_workers
import ./end_to_end/helpers { with_documents, with_worker }

test "a wrong command line is refused before any work" with scenarios {
  with_documents(() => {
    run = run_command(
      each(
        "crawl",
        "crawl -j 0 a",
        "crawl -d -1 a",
        "crawl -t 0s a",
        "crawl /a",
        "crawl --root x a",
        "crawl --root docs -w x a",
      )
    )
    expect run.exit_code == 2 and run.stdout == ""
  })
}

test "a starting point for the built-in worker can't be an absolute path" with scenarios {
  with_documents(() => {
    write_file("a.md", "# A\n")
    run = run_command("crawl /a.md")
    expect run.exit_code == 2 and run.stdout == ""
    expect run.stderr.contains("START has to be a path from the root folder")
  })
}

test "by default there's a worker for each CPU, and no time limit" with scenarios {
  with_worker(
    () => fake_workers.patient(),
    () => {
      began = Clock.monotonic()
      run = run_command("crawl --worker patient a b c d e f g h i j k l")
      expect run.stderr == "ripple: 12 visited, 0 failed, 0 too deep, 0 unfinished\n"

      // The simulated machine has four CPUs, so that's three rounds.
      expect Exec.calls.count(call => call.has("patient")) == 4
      expect 21h <= Clock.monotonic() - began < 22h
    },
  )
}

test "--again needs a journal, and a path from the root" with scenarios {
  with_documents(() => {
    write_file("index.md", "# Home\n")
    (arguments, why) = each(
      ("--again index.md", "--again needs --journal"),
      ("--again index.md --worker numbers", "--again needs --journal"),
      ("--again /index.md --journal run.log", "--again takes a path from the root folder"),
    )
    run = run_command("crawl {arguments} index.md")
    expect run.exit_code == 2 and run.stdout == "" and run.stderr.contains(why)
    expect read_file("run.log") is none
  })
}
