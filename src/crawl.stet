// The state of a whole run: what to visit next, what came of each visit, and when it's over. It
// knows nothing about processes, so its rules hold for any order of replies.
import json
import ./routes { Id, Routes }
import ./schedule { Schedule }

pub type Outcome = result(json.RawJson) | error(Text)

// What came of visiting an item, and the items that it refers to.
pub data Visit { outcome: Outcome, next: List<Text> = [] }

pub type Crawl {
  pub readonly max_depth: Size?,
  pub readonly routes: Routes,
  pub readonly schedule: Schedule,
  pub readonly outcomes: Map<Id, Outcome> = Map(),
}

pub fn Crawl.new(starts: [Text], max_depth: Size?) -> Crawl {
  routes = Routes.new(starts)
  var schedule = Schedule.new(routes.items.size)
  schedule.grow_to(routes.items.size)
  for id in 0..routes.items.size { schedule.enqueue(id, id) }
  Crawl { max_depth, routes, schedule }
}

pub fn Crawl.is_finished(self) -> Bool { @schedule.is_finished() }

// Hands out the next item to visit. The run can't finish until its visit is recorded.
pub fn Crawl.start_next(edit self) -> Id? { @schedule.start_next() }

// Records the visit to an item that `start_next` handed out, and queues all that it brings within
// the limit. That includes items which were found earlier, by a route that was too long.
pub fn Crawl.record(edit self, id: Id, take visit: Visit) {
  @schedule.finish(id)
  changed = @routes.add_references(id, visit.next)
  @outcomes[id] = take visit.outcome
  @schedule.grow_to(@routes.items.size)
  for each in changed {
    route = @routes.items[each].route
    if is_within(route.depth, @max_depth) { @schedule.enqueue(each, route.start) }
  }
}

pub fn is_within(depth: Size, max_depth: Size?) -> Bool {
  if max_depth is some(limit) { depth <= limit } else { true }
}
