// The output, which has a line of JSON for each item that was discovered. It's written at the end,
// because until the last reply any chain may still get shorter.
import io
import json { Json }
import ./crawl { Crawl }
import ./routes { Id }

// An item is only `unfinished` if the run was cut short.
pub type Status = visited | failed | too_deep | unfinished

data Line is Json {
  item: Text,
  status: Status,
  depth: Size,
  chain: List<Text>,
  result: json.RawJson? = none,
  error: Text? = none,
}

spec fn is_status(status: Status, state: Crawl, id: Id) -> Bool {
  outcome = state.outcomes.get(id)
  is_beyond = crawl.is_too_deep(state.routes.items[id].route.depth, state.max_depth)
  match status {
    :visited => outcome is some(:result(_))
    :failed => outcome is some(:error(_))
    :too_deep => outcome is none and is_beyond
    :unfinished => outcome is none and not is_beyond
  }
}

pub fn status_of(state: Crawl, id: Id) -> Status {
  claim id < state.routes.items.size and is_status(result, state, id)

  match state.outcomes.get(id) {
    some(:result(_)) => :visited
    some(:error(_)) => :failed
    none => if state.schedule.stages[id] is :held { :too_deep } else { :unfinished }
  }
}

pub fn count(state: Crawl, status: Status) -> Int {
  claim result == range_list(0, state.routes.items.size).count(id => is_status(status, state, id))

  var total = 0
  for id in 0..state.routes.items.size {
    if status_of(state, id) == status { total += 1 }
  }

  total
}

// All of the output, which is each item's line in turn.
pub spec fn listing(state: Crawl) -> [u8] {
  in_order(state).flat_map(id => encode_line(state, id).bytes)
}

pub fn print(state: Crawl) fails io.Error {
  claim if succeeds { io.printed() == listing(state) }

  io.with_stdout(add => write(state, add))
}

fn write<E>(state: Crawl, add: fn([u8]) fails E) {
  for id in in_order(state) { add(encode_line(state, id)) }
}

// Lists every item once: the nearest first, and those at one depth by name.
fn in_order(state: Crawl) -> List<Id> {
  claim result.size == state.routes.items.size
  claim every id in 0..state.routes.items.size { result.count_of(id) == 1 }
  claim every at in 1..result.size {
    earlier = state.routes.items[result[at - 1]]
    later = state.routes.items[result[at]]
    earlier.route.depth < later.route.depth
      or (earlier.route.depth == later.route.depth and earlier.name <= later.name)
  }

  items = state.routes.items
  var order: List<Id> = List.filled_by(items.size, id => id)
  order.sort_by(id => (items[id].route.depth, items[id].name[..]))
  order
}

fn encode_line(state: Crawl, id: Id) -> Text {
  claim result == json.encode(line_for(state, id)) + "\n"

  json.encode(line_for(state, id)) + "\n"
}

pub spec fn has_failures(state: Crawl) -> Bool {
  any _, outcome in state.outcomes { outcome is :error(_) }
}

// The exit code, once the output has been written.
pub fn exit_code(state: Crawl) -> u8 {
  claim result == if not state.is_finished() { 2 } else if has_failures(state) { 1 } else { 0 }

  // A script that sees 0 can rely on a result for everything within the limit.
  claim if result == 0 {
    every id, item in state.routes.items {
      state.outcomes.get(id) is some(:result(_))
        or crawl.is_too_deep(item.route.depth, state.max_depth)
    }
  }

  prove every id, outcome in state.outcomes {
    if outcome is :error(_) {
      range_list(0, state.routes.items.size)[id] == id and is_status(:failed, state, id)
    }
  }

  if not state.is_finished() { 2 } else if count(state, :failed) > 0 { 1 } else { 0 }
}

pub fn summary(state: Crawl) -> LogLine {
  visited = count(state, :visited)
  failed = count(state, :failed)
  too_deep = count(state, :too_deep)
  unfinished = count(state, :unfinished)
  "{visited} visited, {failed} failed, {too_deep} too deep, {unfinished} unfinished"
}

fn line_for(state: Crawl, id: Id) -> Line {
  claim result.item == state.routes.items[id].name and is_status(result.status, state, id)
  claim match state.outcomes.get(id) {
    some(:result(value)) => identical(result.result, some(value)) and result.error is none
    some(:error(message)) => result.result is none and result.error == some(message)
    none => result.result is none and result.error is none
  }

  // The chain that's shown is the one that's proved to be real and shortest.
  claim result.depth == state.routes.items[id].route.depth and result.chain.size == result.depth + 1
  claim every at, step in state.routes.chain(id) {
    result.chain[at] == state.routes.items[step].name
  }

  items = state.routes.items
  var line = Line {
    item: items[id].name,
    status: status_of(state, id),
    depth: items[id].route.depth,
    chain: state.routes.chain(id).map(step => copy items[step].name),
  }

  match state.outcomes.get(id) {
    some(:result(result)) => line.result = result
    some(:error(error)) => line.error = error
    none => {}
  }

  line
}
