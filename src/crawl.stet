// The state of a whole run: what to visit next, what came of each visit, and when it's over. It
// knows nothing about processes, so its rules hold for any order of replies.
import json
import ./routes { Id, Routes }
import ./schedule { Schedule, Stage }

pub type Outcome = result(json.RawJson) | error(Text)

// What came of visiting an item, and the items that it refers to.
pub data Visit { outcome: Outcome, next: List<Text> = [] }

// The visits that earlier runs saved, by item.
pub type Saved = Map<Text, Visit>

pub type Crawl {
  pub readonly max_depth: Size?,
  pub readonly routes: Routes,
  pub readonly schedule: Schedule,
  pub readonly outcomes: Map<Id, Outcome> = Map(),
}
  claim @schedule.stages.size == @routes.items.size
  claim @schedule.start_count() == @routes.start_count

  // An item is held back exactly while its shortest route is too long.
  claim every id, item in @routes.items {
    (@schedule.stages[id] is :held) == is_too_deep(item.route.depth, @max_depth)
  }

  // It waits in the queue of a nearest starting point (see routes.start_is_nearest).
  claim every id, stage in @schedule.stages {
    if stage is :waiting(start) { start == @routes.items[id].route.start }
  }

  claim every id, stage in @schedule.stages { @outcomes.has(id) == (stage is :done) }
  claim every id, _ in @outcomes { id < @routes.items.size }

  // References only come from visits.
  claim every id, item in @routes.items { @outcomes.has(id) or item.references.is_empty() }

pub spec fn is_too_deep(depth: Int, max_depth: Size?) -> Bool {
  max_depth is some(limit) and depth > limit
}

// The run has this depth limit, and just these starting points.
pub spec fn Crawl.is_of(self, starts: [Text], max_depth: Size?) -> Bool {
  @max_depth == max_depth
    and (every id in 0..@routes.start_count { starts.has(@routes.items[id].name) })
    and every name in starts {
      any id in 0..@routes.start_count { @routes.items[id].name == name }
    }
}

// It's a later state of the same run, which has lost no item and no result.
pub spec fn Crawl.continues(self, before: Crawl) -> Bool {
  @max_depth == before.max_depth
    and @routes.start_count == before.routes.start_count
    and @routes.items.size >= before.routes.items.size
    and (every id, item in before.routes.items { @routes.items[id].name == item.name })
    and every id: Id {
      not before.outcomes.has(id) or identical(@outcomes.get(id), before.outcomes.get(id))
    }
}

// When the run is over, whatever can be reached within the limit has been visited.
pub proof fn nothing_is_missed(state: Crawl, chain: [Id]) {
  require state.is_finished() and state.routes.is_chain(chain)
  require not is_too_deep(chain.size - 1, state.max_depth)
  claim state.outcomes.has(chain[chain.size - 1])

  routes.no_chain_is_shorter(state.routes, chain)
}

pub fn Crawl.new(starts: [Text], max_depth: Size?) -> Crawl {
  claim terminates
  claim never panics
  claim result.is_of(starts, max_depth) and result.outcomes.is_empty()
  claim every id: Id { not is_owed(result.schedule.stages, id) }
  claim result.routes.start_count == result.routes.items.size

  found = Routes.new(starts)
  var queues = Schedule.new(found.start_count)
  queues.grow_to(found.start_count)
  for id in 0..found.start_count { queues.enqueue(id, id) }

  Crawl { max_depth, routes: found, schedule: queues }
}

pub fn Crawl.is_finished(self) -> Bool {
  claim result == every id, item in @routes.items {
    @outcomes.has(id) or is_too_deep(item.route.depth, @max_depth)
  }

  claim if result {
    every stage in @schedule.stages { stage is not :waiting(_) | :running(_) }
  }

  @schedule.is_finished()
}

// Hands out the next item to visit. The run can't finish until its visit is recorded.
pub fn Crawl.start_next(edit self) -> Id? {
  claim terminates
  claim never panics
  claim identical(self, Crawl { ..old self, schedule: @schedule })
  claim if result is some(id) {
    (old @schedule).stages[id] is :waiting(_)
      and @schedule.stages[id] == :running(@routes.items[id].route.start)
      and not is_too_deep(@routes.items[id].route.depth, @max_depth)
  }

  claim match result {
    some(id) => schedule.only_changes(id, @schedule.stages, (old @schedule).stages)
    none => @schedule.stages == (old @schedule).stages
  }

  // No waiting item's nearest starting point has fewer workers than this one's.
  claim if result is some(id) {
    before = (old @schedule).stages
    every other, stage in before {
      if stage is :waiting(_) {
        schedule.workers_of(before, @routes.items[id].route.start)
          <= schedule.workers_of(before, @routes.items[other].route.start)
      }
    }
  }

  // The run never waits for a reply that nobody owes.
  claim result is not none
    or @is_finished()
    or any stage in @schedule.stages { stage is :running(_) }

  @schedule.start_next()
}

// Hands out this waiting item at once, for a visit that needs no worker.
pub fn Crawl.start_out_of_turn(edit self, id: Id) {
  proved require is_waiting(@schedule.stages, id)
  claim never panics
  claim identical(self, Crawl { ..old self, schedule: @schedule })
  claim is_owed(@schedule.stages, id)
  claim schedule.only_changes(id, @schedule.stages, (old @schedule).stages)

  @schedule.start_out_of_turn(id)
}

pub spec fn is_waiting(stages: [Stage], id: Id) -> Bool { stages.get(id) is some(:waiting(_)) }

// The item has been handed out, and its visit hasn't been recorded yet.
pub spec fn is_owed(stages: [Stage], id: Id) -> Bool { stages.get(id) is some(:running(_)) }

// Records the visit to an item that was handed out, and queues all that it brings within the limit.
// That includes items which were found earlier, by a route that was too long. Returns the items
// that are new or nearer.
pub fn Crawl.record(edit self, id: Id, take visit: Visit) -> List<Id> {
  proved require is_owed(@schedule.stages, id)
  claim terminates
  claim never panics

  // A result is never replaced.
  claim not (old @outcomes).has(id) and identical(@outcomes.get(id), some(old visit.outcome))
  claim every other: Id {
    other == id or identical(@outcomes.get(other), (old @outcomes).get(other))
  }

  // The item refers to just what the visit found, and no other item's references change.
  claim @routes.items[id].references.size == old visit.next.size
  claim every at, name in old visit.next {
    @routes.items[@routes.items[id].references[at]].name == name
  }

  claim every other, before in (old @routes).items {
    @routes.items[other].name == before.name
      and (other == id or @routes.items[other].references == before.references)
  }

  claim @continues(old self)

  // The same replies are owed as before, apart from this one. So no item goes back to the queue,
  // and none is waited for without having been handed out.
  claim every other: Id {
    is_owed(@schedule.stages, other) == (other != id and is_owed((old @schedule).stages, other))
  }

  // An item that's running goes on counting against the starting point that it was handed out for.
  claim every other, stage in (old @schedule).stages {
    if other != id and stage is :running(_) { @schedule.stages[other] == stage }
  }

  // It returns every item that it queues.
  claim every other in result { other < @routes.items.size }
  claim every other: Id {
    if is_waiting(@schedule.stages, other) {
      is_waiting((old @schedule).stages, other) or result.has(other)
    }
  }

  @schedule.finish(id)
  changed = @routes.add_references(id, visit.next)
  @outcomes[id] = take visit.outcome
  @schedule.grow_to(@routes.items.size)
  spec stages = @schedule.stages
  for at, each in changed {
    invariant @schedule.stages.size == stages.size
    invariant every other, stage in stages {
      if stage is :running(_) | :done {
        @schedule.stages[other] == stage
      } else if stage is :waiting(_)
          or (changed[..at].has(other)
            and not is_too_deep(@routes.items[other].route.depth, @max_depth)) {
        @schedule.stages[other] is :waiting(_)
      } else {
        @schedule.stages[other] is :held
      }
    }

    invariant every other, stage in @schedule.stages {
      if stage is :waiting(start) {
        start == @routes.items[other].route.start or changed[at..].has(other)
      }
    }

    route = @routes.items[each].route
    if is_within(route.depth, @max_depth) { @schedule.enqueue(each, route.start) }
  }

  changed
}

fn is_within(depth: Size, max_depth: Size?) -> Bool {
  if max_depth is some(limit) { depth <= limit } else { true }
}
