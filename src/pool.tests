// These tests give the pool fake workers that play a script, in simulated time.
import exec { FakeExec, FakeStreams, Script, ScriptStep, Scripts }
import system { FakeLog }
import ./programs { CannotStart }

with Exec, Scripts = FakeExec.new(), Net = FakeStreams.new(), Log = FakeLog.new()

const request: ScriptStep = :read_until("\n")

fn reply(item: Str) -> ScriptStep { :stdout("\{\"item\":\"{item}\",\"result\":1}\n") }

// Runs these items through a pool, and returns what was recorded for each, in order. Before each of
// its first waits, the caller is busy for as long as `pauses` says.
fn outcomes_of(items: [Str], max_workers: WorkerCount = 1, pauses: [Duration] = []) -> List<Text> {
  var pool = Pool.new(Options { program: :given("helper"), max_workers, time_limit: 2h })
  var recorded = List<Text>(), assigned = 0, waits = 0
  while recorded.size < items.size {
    pool.send_retries()
    while assigned < items.size and pool.make_room() {
      pool.assign(assigned, items[assigned])
      assigned += 1
    }

    if pauses.get(waits) is some(pause) { _ = tasks.sleep(pause) }
    waits += 1
    pool.wait()
    while pool.next_answer() is some(answer) {
      expect answer.item == items[answer.id]
      recorded.push(match answer.visit.outcome {
        :result(result) => "{answer.item} = {result.text()}"
        :error(error) => "{answer.item}: {error}"
      })
    }
  }

  pool.shut_down()
  recorded
}

test "a worker is kept for the next item, and exits when its input is closed" {
  Exec.register("helper", Script {
    steps: [request, reply("a"), request, reply("b"), :read_to_end],
  })

  expect outcomes_of(["a", "b"]) == ["a = 1", "b = 1"]
  expect Exec.calls.size == 1 and not Exec.signals.has(:term)
  expect Exec.stdin_of(0).lines() == [`{"item":"a"}`, `{"item":"b"}`]
}

test "a worker that's halfway through a reply doesn't hold up the others" {
  slow: List<ScriptStep> = [request, :stdout(`{"item":"a",`), :sleep(1h), :stdout(`"result":2}`)]
  Exec.register_once("helper", Script { steps: slow })
  Exec.register("helper", Script {
    steps: [request, reply("b"), request, reply("c"), :read_to_end],
  })

  expect outcomes_of(["a", "b", "c"], 2) == ["b = 1", "c = 1", "a = 2"]
}

test "a request and a reply may both be larger than a pipe" {
  item = "x".repeat(200_000)
  Exec.register("helper", Script { steps: [reply(item), :read_to_end] })
  expect outcomes_of([item]) == ["{item} = 1"]
}

test "an item whose worker dies is given to a new one" {
  Exec.register_once("helper", Script { steps: [request, :stdout(`{"item":"a",`)], code: 3 })
  Exec.register("helper", Script { steps: [request, reply("a"), :read_to_end] })
  expect outcomes_of(["a"]) == ["a = 1"]
}

test "an item that kills two workers has failed" {
  Exec.register("helper", Script { steps: [request], code: 3 })
  expect outcomes_of(["a"]) == ["a: the worker exited with code 3"]
  expect Exec.calls.size == 2
}

test "an error from the worker isn't tried again" {
  Exec.register("helper", Script { steps: [request, :stdout(`{"item":"a","error":"no"}`)] })
  expect outcomes_of(["a"]) == ["a: no"] and Exec.calls.size == 1
}

test "an item isn't blamed for a worker that was about to exit" {
  Exec.register_once("helper", Script { steps: [request, reply("a"), :sleep(1s)] })
  Exec.register("helper", Script { steps: [request, reply("b"), :read_to_end] })
  expect outcomes_of(["a", "b"]) == ["a = 1", "b = 1"]
}

test "a worker that hangs is stopped" {
  Exec.register("helper", Script {
    steps: [request, :sleep(24h)],
    ignores_signals: each(true, false),
  })

  expect outcomes_of(["a"]) == ["a: the worker took too long"]
}

test "the time limit is for each item, and doesn't run while a worker is idle" {
  pause: ScriptStep = :sleep(90m)
  Exec.register_once("helper", Script {
    steps: [request, reply("a"), request, reply("c"), :read_to_end],
  })

  Exec.register_once("helper", Script { steps: [request, pause] })
  Exec.register_once("helper", Script { steps: [request, pause, reply("b"), :read_to_end] })
  expect outcomes_of(["a", "b", "c"], 2) == ["a = 1", "c = 1", "b = 1"]
  expect not Exec.signals.has(:term)
}

test "a reply about another item isn't recorded" {
  Exec.register("helper", Script { steps: [request, reply("b"), reply("a"), :read_to_end] })
  expect outcomes_of(["a"]) == [`a: the worker sent a bad reply (it's about "b")`]
}

test "a worker that replies twice is replaced" {
  twice = `{"item":"a","result":1}` + "\n" + `{"item":"a","result":2}` + "\n"
  Exec.register_once("helper", Script { steps: [request, :stdout(twice), :read_to_end] })
  Exec.register("helper", Script { steps: [request, reply("b"), :read_to_end] })
  expect outcomes_of(["a", "b"]) == ["a = 1", "b = 1"]
}

test "a worker that won't exit is killed" {
  Exec.register("helper", Script {
    steps: [request, reply("a"), :sleep(24h)],
    ignores_signals: true,
  })

  began = Clock.monotonic()
  expect outcomes_of(["a"]) == ["a = 1"]
  expect Clock.monotonic() - began < 5s
}

test "a worker has 2 seconds to exit before SIGTERM, and 2 more before SIGKILL" {
  (delay, ignores_signals, took) =
    each((1900ms, false, 1900ms), (24h, false, 2s), (3s, true, 3s), (24h, true, 4s))
  Exec.register("helper", Script {
    steps: [request, reply("a"), :read_to_end, :sleep(delay)],
    ignores_signals,
    code: 3,
  })

  began = Clock.monotonic()
  expect outcomes_of(["a"]) == ["a = 1"]
  expect took <= Clock.monotonic() - began < took + 50ms
  expect Exec.signals.has(:term) == (delay > 2s)
}

test "a worker that writes a line when it owes nothing is stopped" {
  // The extra line comes with the reply, or later.
  extra = `{"item":"a","result":2}` + "\n"
  chatter: List<ScriptStep> = each(
    [:stdout(`{"item":"a","result":1}` + "\n" + extra)],
    [reply("a"), :sleep(1s), :stdout(extra)],
  )
  Exec.register_once("helper", Script { steps: [request] + chatter + [:read_to_end] })
  Exec.register("helper", Script { steps: [request, :sleep(1m), reply("b"), :read_to_end] })
  expect outcomes_of(["a", "b"], 2) == ["a = 1", "b = 1"]
  expect Log.lines == ["ripple: an idle worker replied without being asked"]
}

test "a worker isn't started while another is idle" {
  Exec.register("helper", Script {
    steps: [request, reply("a"), request, reply("b"), :read_to_end],
  })

  var pool = Pool.new(Options { program: :given("helper"), max_workers: 8, time_limit: 2h })
  for id, item in ["a", "b"] {
    expect pool.make_room()
    pool.assign(id, item)
    pool.wait()
    expect pool.next_answer()?.id == id
  }

  pool.shut_down()
  expect Exec.calls.size == 1
}

test "a worker that can't be started is reported, for a first try or a second" {
  if each(false, true) {
    Exec.register_once("helper", Script { steps: [request], code: 3 })
  }

  Exec.register("helper", Script { runnable: false })
  expect outcomes_of(["a"]) fails CannotStart { .. }
}

pub const carrying_on = "ripple: carrying on with fewer workers, as one can't be started: "

test "after a failed start the items wait for a worker, and no more starts are tried" {
  Exec.register_once("helper", Script {
    steps: [request, reply("a"), request, reply("b"), request, reply("c"), :read_to_end],
  })

  Exec.register("helper", Script { runnable: false })
  expect outcomes_of(["a", "b", "c"], 8) == ["a = 1", "b = 1", "c = 1"]
  expect Exec.calls.size == 2 and Log.lines == ["{carrying_on}it isn't a program"]
}

test "a second try waits for a running worker if no other can be started, ahead of new items" {
  Exec.register_once("helper", Script {
    steps: [request, :sleep(90m), reply("a")]
      + [request, :sleep(90m), reply("b"), request, reply("c"), :read_to_end],
  })

  // The wait doesn't count against its time limit either.
  Exec.register_once("helper", Script { steps: [request], code: 3 })
  Exec.register("helper", Script { runnable: false })
  expect outcomes_of(["a", "b", "c"], 2) == ["a = 1", "b = 1", "c = 1"]
  expect Log.lines.count(line => line.starts_with(carrying_on)) == 1
}

test "a second try isn't lost on a running worker that was about to exit" {
  Exec.register_once("helper", Script { steps: [request, :sleep(1m), reply("a"), :sleep(1s)] })
  Exec.register_once("helper", Script { steps: [request], code: 3 })
  Exec.register_once("helper", Script { runnable: false })
  Exec.register_once("helper", Script { runnable: false })
  Exec.register("helper", Script { steps: [request, reply("b"), :read_to_end] })
  expect outcomes_of(["a", "b"], 2) == ["a = 1", "b = 1"]
}

test "an item that makes workers exit cleanly fails, and doesn't take the last one with it" {
  workers = each(3, 4, 6)
  Exec.register_once("helper", Script { steps: [request] })
  for n in 1..workers {
    Exec.register_once("helper", Script { steps: [request, :sleep(n * 1m), reply("a"), request] })
  }

  Exec.register("helper", Script { runnable: false })
  outcomes = outcomes_of(["b"] + List.filled(workers - 1, "a"), workers)
  expect outcomes.last_items(2) == ["b: the worker exited with code 0", "a = 1"]
  expect outcomes.size == workers
}

test "after a failed start, a worker that exits is replaced, and the pool may grow again" {
  Exec.register_once("helper", Script { steps: [request, :sleep(1h), reply("a"), :read_to_end] })
  Exec.register_once("helper", Script {
    steps: [request, :sleep(1m), :stdout(`{"item":"b","result":1}`)],
  })

  Exec.register_once("helper", Script { runnable: false })
  Exec.register_once("helper", Script { steps: [request, :sleep(1m), reply("c"), :read_to_end] })
  Exec.register_once("helper", Script { steps: [request, reply("d"), :read_to_end] })
  expect outcomes_of(["a", "b", "c", "d"], 3) == ["b = 1", "d = 1", "c = 1", "a = 1"]
}

test "a worker that's being stopped is waited for, since its exit may make room" {
  Exec.register_once("helper", Script {
    steps: [request, :sleep(2h + 1s), reply("a"), :read_to_end],
    ignores_signals: true,
  })

  Exec.register_once("helper", Script { runnable: false })
  Exec.register("helper", Script { steps: [request, reply("b"), :read_to_end] })
  expect outcomes_of(["a", "b"], 2) == ["a = 1", "b = 1"]
}

test "a worker that replies late doesn't cost the next item a try" {
  Exec.register_once("helper", Script {
    steps: [request, :sleep(2h + 1s), reply("a"), :read_to_end],
    ignores_signals: true,
  })

  Exec.register_once("helper", Script { steps: [request], code: 3 })
  Exec.register("helper", Script { steps: [request, reply("b"), :read_to_end] })
  expect outcomes_of(["a", "b"]) == ["a = 1", "b = 1"]
}

// What a worker does with a request, and the error if that was the item's last try. It's only asked
// again after a reply in time.
table Conduct | error: Str? {
  prompt      | none
  slow        | none
  late        | none
  hangs       | "took too long"
  crashes     | "exited with code 3"
  babbles     | `sent a bad reply (it's about "other")`
  stalls      | "took too long"
  breaks_off  | "exited with code 3"
  quits       | none
}

// How much of its reply a worker writes before it stalls or breaks off.
type Cut = Int where 1 <= it <= 26

fn steps_for(conduct: Conduct, item: Str, cut: Cut) -> List<ScriptStep> {
  unended = "\{\"item\":\"{item}\",\"result\":1}"
  match conduct {
    :prompt => [request, reply(item)]
    :slow => [request, :sleep(2h - 1s), reply(item)]
    :late => [request, :sleep(2h + 1s), reply(item), :read_to_end]
    :hangs => [request, :sleep(24h)]
    :crashes => [request]
    :babbles => [request, reply("other"), :read_to_end]
    :stalls => [request, :stdout(unended[..cut]), :sleep(24h)]
    :breaks_off => [request, :stdout(unended[..cut])]
    :quits => [request, :stdout(unended)]
  }
}

test "each item has two tries of its own, whatever came before it" (
  plans: List<[Conduct; 2]>,
  cut: Cut,
) {
  var items = List<Text>(), expected = List<Text>(), steps = List<ScriptStep>()
  for number, tries in plans {
    item = "item{number}"
    var outcome = ""
    for conduct in tries {
      steps.append(steps_for(conduct, item, cut))
      if conduct is not :prompt | :slow {
        script = Script { steps: replace(edit steps, []), code: 3, ignores_signals: true }
        Exec.register_once("helper", script)
      }

      outcome = if conduct.error is some(why) { "{item}: the worker {why}" } else { "{item} = 1" }
      if conduct.error is none { break }
    }

    items.push(item)
    expected.push(outcome)
  }

  Exec.register("helper", Script { steps: steps + [:read_to_end] })
  expect outcomes_of(items.map(item => item[..])) == expected
}

test "a worker isn't out of time because the pool was too busy to read its reply" {
  item = "x".repeat(200_000)
  Exec.register("helper", Script { steps: [request, reply(item), :read_to_end] })
  expect outcomes_of([item], pauses: List.filled(20, 1h)).map(outcome => outcome.last_bytes(13))
    == ["xxxxxxxxx = 1"]
}

type Pipefuls = Int where 0 <= it <= 3
type Minutes = Int where 0 <= it < 120

test "no worker that's within its time is stopped, however busy the pool is" (
  pipefuls: Pipefuls,
  think_times: [Minutes; 3],
  pause_minutes: List<u8>,
) {
  item = "a" + "x".repeat(pipefuls << 16)
  for minutes in think_times {
    steps: List<ScriptStep> = [request, :sleep(minutes * 1m), reply(item), :read_to_end]
    Exec.register_once("helper", Script { steps })
  }

  pauses = pause_minutes.map(minutes => Int(minutes) * 1m)
  expect outcomes_of([item, item, item], 3, pauses).count(outcome => outcome == "{item} = 1") == 3
  expect Exec.calls.size == 3 and not Exec.signals.has(:term)
}

test "a worker that dies halfway through a reply is reported as having died" {
  Exec.register("helper", Script { steps: [request, :stdout(`{"item":"a",`)], code: 3 })
  expect outcomes_of(["a"]) == ["a: the worker exited with code 3"]
}
