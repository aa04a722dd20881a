// Takes up saved visits. Each is recorded just as a worker's reply would be, as soon as its item is
// queued, so depths and chains are this run's own and no saved item waits for a worker.
import ./crawl { Crawl, Saved, Visit, is_owed }
import ./routes { Id }

// The item has this visit's result, and refers to just what it found.
spec fn has_visit(state: Crawl, id: Id, visit: Visit) -> Bool {
  items = state.routes.items
  id < items.size
    and identical(state.outcomes.get(id), some(visit.outcome))
    and items[id].references.size == visit.next.size
    and every at, name in visit.next { items[items[id].references[at]].name == name }
}

// Each saved item has its own saved visit, unless it's too deep or is waiting among `found`.
pub spec fn is_caught_up(state: Crawl, saved: Saved, found: [Id]) -> Bool {
  (every id in found { id < state.routes.items.size }) and every id, item in state.routes.items {
    if saved.get(item.name) is some(visit) {
      match state.schedule.stages[id] {
        :held => true
        :waiting(_) => found.has(id)
        :running(_) => false
        :done => has_visit(state, id, visit)
      }
    }
  }
}

// What the user relies on: each saved item within the limit has its saved result and references,
// and one beyond the limit has neither.
pub spec fn has_taken_up(state: Crawl, saved: Saved) -> Bool {
  every id, item in state.routes.items {
    if saved.get(item.name) is some(visit) {
      if crawl.is_too_deep(item.route.depth, state.max_depth) {
        not state.outcomes.has(id) and item.references.is_empty()
      } else {
        has_visit(state, id, visit)
      }
    }
  }
}

// Records the saved visit of each of these items that's waiting, and of all that they lead to.
pub fn catch_up(edit state: Crawl, saved: Saved, take found: List<Id>) {
  proved require is_caught_up(state, saved, found)
  claim terminates
  claim never panics
  claim is_caught_up(state, saved, []) and state.continues(old state)

  // The workers owe what they did before, and an item that isn't saved gets no result.
  claim every id: Id {
    is_owed(state.schedule.stages, id) == is_owed((old state).schedule.stages, id)
  }

  claim every id, item in state.routes.items {
    saved.has(item.name) or state.outcomes.has(id) == (old state).outcomes.has(id)
  }

  // Going breadth first finds the shortest routes first, so that few have to be shortened.
  var at = 0
  spec var unused: [Text] = saved.keys()
  while at < found.size {
    invariant is_caught_up(state, saved, found[at..]) and state.continues(old state)
    invariant every name, _ in saved {
      unused.has(name)
        or any done, item in state.routes.items { item.name == name and state.outcomes.has(done) }
    }

    decreases (unused.size, found.size - at)

    id = found[at]
    at += 1
    if state.schedule.stages[id] is not :waiting(_) { continue }
    visit = saved.get(state.routes.items[id].name) else continue
    spec used = state.routes.items[id].name
    prove unused.has(used)
    spec unused = unused.filter(name => name != used)
    state.start_out_of_turn(id)
    found.append(state.record(id, visit))
  }
}

// How many of the visited items were taken from `saved`.
pub fn count_taken(state: Crawl, saved: Saved) -> Int {
  state.outcomes.count((id, _) => saved.has(state.routes.items[id].name))
}
