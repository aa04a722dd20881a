// What a crawl does when some of its workers, or all of them, can't be started.
import exec
import server/scenarios { CommandResult, run_command }
import ../pool { carrying_on }
import ./fake_workers { Plan, Seconds, Tallies, Tally }
import ./helpers { Jobs, parse_output, with_documents, with_numbers, with_worker }

test "the run ends if no worker can be started, and doesn't say that it's carrying on"
    with scenarios {
  with_numbers(() => {
    Exec.only_scripts = true
    a = `{"item":"a","status":"unfinished","depth":0,"chain":["a"]}` + "\n"
    b = `{"item":"b","status":"unfinished","depth":0,"chain":["b"]}` + "\n"
    (arguments, stdout, count) =
      each(("--worker nothing a", a, 1), ("--jobs 4 --worker ./nowhere a b", a + b, 2))
    expect run_command("crawl {arguments}") == CommandResult {
      exit_code: 2,
      stdout,
      stderr: "ripple: can't start a worker: no such file or folder\n"
        + "ripple: 0 visited, 0 failed, 0 too deep, {count} unfinished\n",
    }
  })
}

test "the run carries on with the workers that it could start" with scenarios {
  with_numbers(() => {
    command = "crawl --worker numbers --jobs 8 --depth 3 slow 1"
    enough = run_command(command)
    for _ in 0..each(1, 2, 5) { Exec.register_once("numbers", exec.Script { is_main: true }) }
    Exec.register("numbers", exec.Script { runnable: false })
    expect run_command(command)
      == CommandResult { ..enough, stderr: "{carrying_on}it isn't a program\n{enough.stderr}" }
  })
}

test "failed starts change nothing, unless no worker is left" (
  plans: [Plan; 7],
  jobs: Jobs,
  can_start: List<Bool>,
  can_start_later: Bool,
) with scenarios, Tallies = Tally {} {
  with_worker(
    () => fake_workers.planned(plans),
    () => {
      enough = run_command("crawl --worker unlimited --jobs {jobs} --depth 1 1 2 3")
      expected_tries = Tallies.take_all().tries
      for runnable in can_start {
        Exec.register_once("limited", exec.Script { runnable, is_main: true })
      }

      Exec.register("limited", exec.Script { runnable: can_start_later, is_main: true })
      run = run_command("crawl --worker limited --jobs {jobs} --depth 1 1 2 3")
      tally = Tallies.take_all()
      refusals = Exec.calls.count(call => call.has("limited")) - tally.started
      warnings = run.stderr.count(carrying_on)
      if run.exit_code == 2 {
        // Every worker has died, and the last start failed.
        expect tally.died == tally.started and warnings <= 1
        expect not (can_start.get(tally.started + refusals - 1) else can_start_later)
        expect parse_output(run.stdout).count(line => line.item is "1" | "2" | "3") == 3
      } else {
        expect run.stdout == enough.stdout and run.exit_code == enough.exit_code
        expect tally.tries == expected_tries and warnings == min(refusals, 1)
      }
    },
  )
}

// At the limit on processes, the built-in worker may be run and then be refused a thread.
test "a built-in worker that exits before it's ready has failed to start" with scenarios {
  with_documents(() => {
    command = "crawl --root docs --jobs 8 README.md"
    enough = run_command(command)
    Exec.register_once("/proc/self/exe", exec.Script { is_main: true })
    Exec.register("/proc/self/exe", exec.Script { code: 102 })
    expect run_command(command)
      == CommandResult { ..enough, stderr: "{carrying_on}it exited with code 102\n{enough.stderr}" }
  })
}

type Launch = works | is_refused | exits_after(Seconds)

test "however the other built-in workers fail to start, one is enough" (launches: List<Launch>)
    with scenarios {
  with_documents(() => {
    command = "crawl --root docs --jobs 8 README.md guide/a.md logo.png"
    enough = run_command(command)
    for launch in [Launch.works] + launches {
      Exec.register_once("/proc/self/exe", match launch {
        :works => exec.Script { is_main: true }
        :is_refused => exec.Script { runnable: false }
        :exits_after(seconds) => exec.Script { steps: [:sleep(seconds * 1s)], code: 102 }
      })
    }

    run = run_command(command)
    expect run.stdout == enough.stdout and run.exit_code == enough.exit_code
    expect not run.stderr.contains("again") and run.stderr.count(carrying_on) <= 1
  })
}
