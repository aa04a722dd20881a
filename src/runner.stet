// The loop that feeds the workers, and feeds their discoveries back.
import tasks
import ./crawl { Crawl, Saved, is_owed }
import ./journal { Journal }
import ./pool { Pool }
import ./replay
import ./routes { Id }

// Each item that the state counts as owed is held by the pool exactly once, under its own name, and
// the pool holds nothing else.
spec fn are_in_step(state: Crawl, workers: Pool) -> Bool {
  every id: Id {
    every item: Text {
      is_due = is_owed(state.schedule.stages, id) and state.routes.items[id].name == item
      workers.holders(id, item) == if is_due { 1 } else { 0 }
    }
  }
}

// Every worker that can be had is busy, or else nothing is waiting for one.
spec fn wastes_no_worker(state: Crawl, workers: Pool) -> Bool {
  workers.is_full()
    or (not workers.has_retries()
      and every stage in state.schedule.stages { stage is not :waiting(_) })
}

// Runs until the crawl is finished or the task is canceled. Fails if no worker is left and none
// can be started. However it ends, no worker is left running.
pub fn run(edit state: Crawl, options: pool.Options, edit kept: Journal) {
  proved require state.outcomes.is_empty()
  proved require every id: Id { not is_owed(state.schedule.stages, id) }
  claim state.continues(old state)
  claim if succeeds {
    state.is_finished() or is_canceled returned true
  } else {
    not state.is_finished()
  }

  // However the run ends, it has taken up all the saved visits that it reached.
  claim identical(kept.saved, old kept.saved) and replay.has_taken_up(state, kept.saved)

  replay.catch_up(edit state, kept.saved, List.filled_by(state.routes.items.size, id => id))

  var workers = Pool.new(options)
  visit_all(edit state, edit workers, edit kept) catch e {
    workers.shut_down()

    // Canceling the task also makes a start fail, which isn't worth reporting.
    if is_canceled() { return }
    fail e
  }

  workers.shut_down()
}

fn visit_all(edit state: Crawl, edit workers: Pool, edit kept: Journal) {
  proved require are_in_step(state, workers) and replay.is_caught_up(state, kept.saved, [])
  claim identical(kept.saved, old kept.saved) and replay.is_caught_up(state, kept.saved, [])
  claim state.continues(old state)
  claim if succeeds {
    state.is_finished() or is_canceled returned true
  } else {
    not state.is_finished()
  }

  // It never gives up while it has a worker.
  claim if fails { workers.has_no_workers() }

  // Every wait has to meet that function's rule.
  claim never uses Pool.wait except [wait_for_news]

  // When it's finished, no worker owes a reply.
  claim if state.is_finished() { workers.holds_nothing() }

  while not state.is_finished() and not is_canceled() {
    // The prover finds this for itself. It's here because it's why the loop is right.
    invariant are_in_step(state, workers) and state.continues(old state)

    hand_out(edit state, edit workers, proof_only(kept.saved))
    wait_for_news(state, edit workers)
    found = record_answers(edit state, edit workers, edit kept)
    replay.catch_up(edit state, kept.saved, found)
  }
}

// An item stays in its queue until there's a worker for it, so a failed start costs it nothing, and
// the workers are shared in the same way however few they are.
fn hand_out(edit state: Crawl, edit workers: Pool, saved: ProofOnly<Saved>) {
  proved require are_in_step(state, workers) and replay.is_caught_up(state, saved, [])
  proved require not state.is_finished()
  claim not state.is_finished() and state.continues(old state)
  claim are_in_step(state, workers) and replay.is_caught_up(state, saved, [])
  claim if succeeds { workers.expects_news() } else { workers.has_no_workers() }

  // An item that has a saved result is never given to a worker.
  claim before Pool.assign(_, _, item) { not saved.has(item) }

  // No item is left waiting while there's a worker for it.
  claim if succeeds { wastes_no_worker(state, workers) }

  workers.send_retries()
  while state.schedule.has_waiting() and workers.make_room() {
    invariant are_in_step(state, workers) and not state.is_finished()
    invariant replay.is_caught_up(state, saved, [])

    id = state.start_next() else panic("an item is waiting")
    workers.assign(id, state.routes.items[id].name)
  }

  proof pool.a_full_pool_expects_news(workers)
  prove every id, stage in state.schedule.stages {
    if stage is :running(_) { workers.expects_news() }
  } by {
    pool.a_holder_owes_news(workers, id, state.routes.items[id].name)
  }
}

// The run never waits while there's both work to hand out and a worker to take it.
fn wait_for_news(state: Crawl, edit workers: Pool) {
  proved require wastes_no_worker(state, workers) and workers.expects_news()
  claim workers.has_given_up(old workers, none)
  claim Pool.wait.calls.size == 1

  workers.wait()
}

// Each answer is saved before its worker gets another item, so a kill loses at most one for each
// worker. Returns the items that are new or nearer.
fn record_answers(edit state: Crawl, edit workers: Pool, edit kept: Journal) -> List<Id> {
  proved require are_in_step(state, workers) and replay.is_caught_up(state, kept.saved, [])
  claim identical(kept.saved, old kept.saved) and replay.is_caught_up(state, kept.saved, result)
  claim state.continues(old state)
  claim are_in_step(state, workers)
  claim before Crawl.record(_, id, visit) {
    last Pool.next_answer returned some(answer)
      and answer.id == id
      and identical(answer.visit, visit)
  }

  // Each answer is passed to the journal once, under its own name.
  claim Journal.save.calls.size == Crawl.record.calls.size
  claim before Journal.save(_, item, visit) {
    last Pool.next_answer returned some(answer)
      and answer.item == item
      and identical(answer.visit, visit)
  }

  claim before Crawl.record(_, _, visit) {
    last Pool.next_answer returned some(answer)
      and last Journal.save(_, item, passed) returned _
      and item == answer.item
      and identical(passed, visit)
  }

  var found = List<Id>()
  while workers.next_answer() is some(answer) {
    invariant are_in_step(state, workers) and state.continues(old state)
    invariant identical(kept.saved, old kept.saved)
    invariant replay.is_caught_up(state, kept.saved, found)

    kept.save(answer.item, answer.visit)
    found.append(state.record(answer.id, answer.visit))
  }

  found
}

// This has a name of its own because a claim can't ask about the calls of tasks.is_canceled.
fn is_canceled() -> Bool { tasks.is_canceled() }
