// The loop that feeds the workers, and feeds their discoveries back.
import tasks
import ./crawl { Crawl }
import ./pool { Pool }

// Runs until the crawl is finished or the task is canceled. Fails if a worker can't be started.
// However it ends, no worker is left running.
pub fn run(edit state: Crawl, options: pool.Options) {
  var workers = Pool.new(options)
  visit_all(edit state, edit workers) catch e {
    workers.shut_down()

    // Canceling the task also makes a start fail, which isn't worth reporting.
    if tasks.is_canceled() { return }
    fail e
  }

  workers.shut_down()
}

fn visit_all(edit state: Crawl, edit workers: Pool) {
  while not state.is_finished() and not tasks.is_canceled() {
    while workers.has_room() and state.start_next() is some(id) {
      workers.assign(id, state.routes.items[id].name)
    }

    workers.wait()
    while workers.next_answer() is some(answer) { state.record(answer.id, answer.visit) }
  }
}
