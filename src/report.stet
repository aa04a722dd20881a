// The output, which has a line of JSON for each item that was discovered. It's written at the end,
// because until the last reply any chain may still get shorter.
import json { Json }
import ./crawl { Crawl }
import ./routes { Id }

// An item is only `unfinished` if the run was cut short.
pub type Status = visited | failed | too_deep | unfinished

data Line is Json {
  item: Text,
  status: Status,
  depth: Size,
  chain: List<Text>,
  result: json.RawJson? = none,
  error: Text? = none,
}

pub fn status_of(state: Crawl, id: Id) -> Status {
  match state.outcomes.get(id) {
    some(:result(_)) => :visited
    some(:error(_)) => :failed
    none => if state.schedule.stages[id] is :held { :too_deep } else { :unfinished }
  }
}

pub fn count(state: Crawl, status: Status) -> Int {
  var total = 0
  for id in 0..state.routes.items.size {
    if status_of(state, id) == status { total += 1 }
  }

  total
}

// Writes the nearest items first, and those at one depth by name.
pub fn write<E>(state: Crawl, add: fn([u8]) fails E) {
  items = state.routes.items
  var order: List<Id> = List.filled_by(items.size, id => id)
  order.sort_by(id => (items[id].route.depth, items[id].name[..]))
  for id in order { add(json.encode(line_for(state, id)) + "\n") }
}

pub fn summary(state: Crawl) -> LogLine {
  visited = count(state, :visited)
  failed = count(state, :failed)
  too_deep = count(state, :too_deep)
  unfinished = count(state, :unfinished)
  "{visited} visited, {failed} failed, {too_deep} too deep, {unfinished} unfinished"
}

fn line_for(state: Crawl, id: Id) -> Line {
  items = state.routes.items
  var line = Line {
    item: items[id].name,
    status: status_of(state, id),
    depth: items[id].route.depth,
    chain: state.routes.chain(id).map(step => copy items[step].name),
  }

  match state.outcomes.get(id) {
    some(:result(result)) => line.result = result
    some(:error(error)) => line.error = error
    none => {}
  }

  line
}
