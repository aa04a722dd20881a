import ./crawl { Limit, Page, Workers, visit_to }

fn start_with(starts: [Text], limit: Limit?, saved: Saved) -> Crawl {
  var state = Crawl.new(starts, limit)
  catch_up(edit state, saved, List.filled_by(state.routes.start_count, id => id))
  state
}

// Runs a crawl to its end, and returns the items that workers were asked for. `delays` chooses
// which of the workers replies next.
fn finish(
  edit state: Crawl,
  saved: Saved,
  replies: Saved,
  workers: Workers = 1,
  delays: [u8; 8] = [0; 8],
) -> List<Text> {
  var owed = List<Id>(), asked = List<Text>()
  while not state.is_finished() {
    while owed.size < workers and state.start_next() is some(id) { owed.push(id) }
    replying = owed.remove(Int(delays[asked.size % 8]) % owed.size)
    name = copy state.routes.items[replying].name
    found = state.record(replying, replies[name])
    catch_up(edit state, saved, found)
    asked.push(name)
  }

  asked
}

// Each item's chain, and what came of it.
fn findings(state: Crawl) -> Map<List<Text>, crawl.Outcome?> {
  var all = Map<List<Text>, crawl.Outcome?>()
  for id, _ in state.routes.items {
    chain = state.routes.chain(id).map(step => copy state.routes.items[step].name)
    all[chain] = state.outcomes.get(id)
  }

  all
}

test "a run finds the same whichever visits were saved, and asks for just the others" (
  starts: List<Page>,
  links: List<(Page, Page)>,
  is_saved: [Bool; 8],
  limit: Limit?,
  workers: Workers,
  delays: [u8; 8],
) {
  // There's one long route through all the pages, for the links to cut short.
  var replies = Saved(), saved = Saved()
  for at, page in Page.all {
    var next = links.filter(link => link.0 == page).map(link => copy link.1.name)
    if Page.all.get(at + 1) is some(following) { next.push(following.name) }
    replies[page.name] = visit_to(page.name, next)
    if is_saved[at] { saved[page.name] = replies[page.name] }
  }

  names = starts.first_items(3).map(page => copy page.name)
  var plain = Crawl.new(names, limit), resumed = start_with(names, limit, saved)
  all = finish(edit plain, Saved(), replies)
  asked = finish(edit resumed, saved, replies, workers, delays)
  expect findings(resumed) == findings(plain)
  expect asked.sorted() == all.filter(name => not saved.has(name)).sorted()
  expect count_taken(resumed, saved) == all.size - asked.size
}

test "a saved item beyond the limit is left until a worker's reply brings it within" {
  saved = Map.of([("a", "b"), ("b", "c"), ("c", "d"), ("d", "e")], ((name, next)) => {
    (copy name, visit_to(name, [next]))
  })

  var state = start_with(["a", "new"], 2, saved)
  expect count_taken(state, saved) == 3 and state.routes.items.size == 5

  expect finish(edit state, saved, Map.of_pairs([("new", visit_to("new", ["c"]))])) == ["new"]
  expect count_taken(state, saved) == 4
}

test "saved items use up no turns" {
  saved: Saved = Map.of_pairs([
    ("a", visit_to("a", ["a1", "a2", "a3", "a4"])),
    ("a1", visit_to("a1", [])),
    ("a2", visit_to("a2", [])),
    ("b", visit_to("b", ["b1", "b2"])),
  ])
  var state = start_with(["a", "b"], none, saved)
  replies = Map.of(["a3", "a4", "b1", "b2"], name => (copy name, visit_to(name, [])))
  expect finish(edit state, saved, replies) == ["a3", "b1", "a4", "b2"]
}
