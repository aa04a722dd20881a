// How a crawl shares its workers, and what comes of those that are slow or are killed.
import exec
import server/scenarios { run_command }
import ./fake_workers
import ./helpers { parse_output, with_numbers, with_worker }

test "the run waits for the last reply, whose shorter route brings more work" with scenarios {
  with_numbers(() => {
    run = run_command("crawl --worker numbers --jobs {each(1, 2, 5)} --depth 3 slow 1")

    // 1 to 15 are within reach of 1. Through "slow", so are 16, 17 and 32 to 35.
    expect run.stderr == "ripple: 22 visited, 0 failed, 22 too deep, 0 unfinished\n"
    expect run.exit_code == 0
    expect run.stdout.lines()
      .has(`{"item":"35","status":"visited","depth":3,"chain":["slow","8","17","35"],"result":2}`)
  })
}

test "a starting point doesn't wait for another's backlog, however few workers start"
    with scenarios {
  began = Clock.monotonic()
  with_worker(
    () => fake_workers.lopsided(began),
    () => {
      // With one worker the two take turns, and with more the small one has its own.
      (workers, minutes) = each((1, 8), (2, 4), (5, 4))
      for _ in 0..workers {
        Exec.register_once("lopsided", exec.Script { is_main: true })
      }

      Exec.register("lopsided", exec.Script { runnable: false })
      output = parse_output(run_command("crawl --worker lopsided --jobs 100 large small").stdout)
      expect output.size == 65
      expect output.first_where(line => line.item == "small+++")?.result == minutes
    },
  )
}

test "one slow item doesn't leave the other worker idle" with scenarios {
  began = Clock.monotonic()
  with_worker(
    () => fake_workers.chain(began),
    () => {
      output = parse_output(run_command("crawl --worker chain -j2 r").stdout)
      seconds = Map.of(output, line => (copy line.item, line.result))
      expect seconds.size == 23 and seconds["slow"] == 3601
      for n in 0..=20 { expect seconds["q{n}"] == n + 2 }
    },
  )
}

test "an item that takes too long fails, and the rest are still visited" with scenarios {
  with_numbers(() => {
    run = run_command("crawl --worker numbers --jobs 1 --depth 3 --timeout 2s slow 1")
    expect run.exit_code == 1
    expect run.stderr.lines() == [
      "ripple: trying slow again, as its worker took too long",
      "ripple: 15 visited, 1 failed, 16 too deep, 0 unfinished",
    ]
  })
}

test "killing workers changes nothing, unless one item loses two of them" with scenarios {
  with_numbers(() => {
    command = "crawl --worker numbers --jobs 2 --depth 2 1 3"
    undisturbed = parse_output(run_command(command).stdout)
    run = simulate(only: [:process_crash], () => run_command(command))
    if run.exit_code == 137 { return }  // The crawl itself was killed, which nothing can survive.

    output = parse_output(run.stdout)
    lost = output.filter(line => line.error is not none).map(line => copy line.item)
    for item in lost { expect run.stderr.contains("trying {item} again") }
    expect run.exit_code == if lost.is_empty() { 0 } else { 1 }

    // Each item has only one shortest chain, so what's behind a lost item is never discovered.
    var expected = undisturbed.filter(line => {
      not line.chain.any(step => step != line.item and lost.has(step))
    })

    for edit line in expected {
      if lost.has(line.item) {
        line.result = none
        line.error = "the worker was killed by signal 9"
      }
    }

    expect output == expected
  })
}
