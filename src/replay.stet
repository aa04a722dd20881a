// Takes up saved visits. Each is recorded just as a worker's reply would be, as soon as its item is
// queued, so depths and chains are this run's own and no saved item waits for a worker.
import ./crawl { Crawl, Saved }
import ./routes { Id }

// Records the saved visit of each of these items that's waiting, and of all that they lead to.
pub fn catch_up(edit state: Crawl, saved: Saved, take found: List<Id>) {
  // Going breadth first finds the shortest routes first, so that few have to be shortened.
  var at = 0
  while at < found.size {
    id = found[at]
    at += 1
    if state.schedule.stages[id] is not :waiting(_) { continue }
    visit = saved.get(state.routes.items[id].name) else continue
    state.start_out_of_turn(id)
    found.append(state.record(id, visit))
  }
}

// How many of the visited items were taken from `saved`.
pub fn count_taken(state: Crawl, saved: Saved) -> Int {
  state.outcomes.count((id, _) => saved.has(state.routes.items[id].name))
}
