pub fn visit_to(name: Str, next: [Text]) -> Visit {
  Visit { outcome: :result(json.encode_raw("about {name}")), next: copy next }
}

fn Crawl.name(self, id: Id) -> Text { copy @routes.items[id].name }

// Hands out the next item, which has to be this one.
fn Crawl.start(edit self, name: Str) -> Id {
  id = @start_next() else panic("{name} isn't waiting")
  expect @name(id) == name
  id
}

fn Crawl.visit(edit self, name: Str, next: [Text]) {
  id = @start(name)
  _ = @record(id, visit_to(name, next))
}

test "a late, shorter route brings an item within the limit" {
  var crawl = Crawl.new(["slow", "a"], 2)
  slow = crawl.start("slow")
  crawl.visit("a", ["b"])
  crawl.visit("b", ["c"])
  crawl.visit("c", ["d"])

  // The queue is empty, since d is too deep, but a reply is still owed.
  expect crawl.start_next() is none and not crawl.is_finished()

  _ = crawl.record(slow, visit_to("slow", ["c"]))
  crawl.visit("d", ["e"])
  expect crawl.is_finished() and crawl.outcomes.size == 5
}

test "a route that gets shorter during a visit counts for what the visit finds" {
  var crawl = Crawl.new(["slow", "a"], 2)
  slow = crawl.start("slow")
  crawl.visit("a", ["b"])
  crawl.visit("b", ["c"])
  c = crawl.start("c")
  _ = crawl.record(slow, visit_to("slow", ["c"]))
  _ = crawl.record(c, visit_to("c", ["d"]))
  crawl.visit("d", [])
  expect crawl.is_finished()
}

test "a waiting item leaves a long queue when a nearer starting point finds it" {
  var crawl = Crawl.new(["slow", "a"], none)
  slow = crawl.start("slow")
  crawl.visit("a", ["b"])
  crawl.visit("b", ["c", "d", "e", "f"])
  _ = crawl.record(slow, visit_to("slow", ["f"]))
  for name in ["c", "f", "d", "e"] { crawl.visit(name, []) }
  expect crawl.is_finished()
}

test "a limit of 0 visits only the starting points" {
  var crawl = Crawl.new(["a"], 0)
  crawl.visit("a", ["b", "a"])
  expect crawl.is_finished() and crawl.outcomes.size == 1
}

test "with nowhere to start, it's finished at once" { expect Crawl.new([], none).is_finished() }

pub type Page = a | b | c | d | e | f | g | h
pub type Limit = Int where 0 <= it <= 4
pub type Workers = Int where 1 <= it <= 5

// The model, from the spec's words. It lists the chains of each length in turn, and keeps the first
// that reaches each page. It only follows references from pages within the limit.
fn model_chains(starts: [Page], links: [(Page, Page)], limit: Limit?) -> Map<Text, List<Text>> {
  var chains = Map<Text, List<Text>>()
  for page in starts { chains[page.name] = [page.name] }
  for length in 1..=8 {
    if limit is some(most) and length - 1 > most { break }
    for from in Page.all {
      chain = copy (chains.get(from.name) else continue)
      for (source, target) in links {
        if chain.size == length and source == from and not chains.has(target.name) {
          chains[target.name] = chain + [target.name]
        }
      }
    }
  }

  chains
}

// Runs a crawl to its end, and compares it with the model. `choose` is given the number of replies
// so far and the items that are owed, oldest first, and says which of those replies next.
fn check_against_model(
  starts: [Page],
  links: [(Page, Page)],
  limit: Limit?,
  workers: Workers,
  choose: fn(Size, [Id]) -> Int,
) {
  var crawl = Crawl.new(starts.map(page => copy page.name), limit)
  var owed = List<Id>(), visited = List<Text>()
  while not crawl.is_finished() {
    while owed.size < workers and crawl.start_next() is some(id) { owed.push(id) }
    expect not owed.is_empty() and not crawl.is_finished()

    replying = owed.remove(choose(visited.size, owed))
    name = crawl.name(replying)
    next = links.filter(link => link.0.name == name).map(link => copy link.1.name)
    _ = crawl.record(replying, visit_to(name, next))
    visited.push(name)
  }

  expected = model_chains(starts, links, limit)
  within = expected.filter((_, chain) => chain.size - 1 <= (limit else 8))
  expect owed.is_empty() and visited.sorted() == within.keys().sorted()
  expect crawl.routes.items.size == expected.size
  for id, item in crawl.routes.items {
    expect expected.get(item.name) == crawl.routes.chain(id).map(step => crawl.name(step))
    expect crawl.outcomes.has(id) == within.has(item.name)
  }
}

// One long route through all the pages, for other links to cut short.
fn spine() -> List<(Page, Page)> { List.filled_by(7, at => (Page.all[at], Page.all[at + 1])) }

test "matches a simple model, in any order of replies" (
  starts: List<Page>,
  other_links: List<(Page, Page)>,
  has_spine: Bool,
  limit: Limit?,
  workers: Workers,
  delays: [u8; 8],
) {
  links = if has_spine { other_links + spine() } else { other_links }
  check_against_model(starts.first_items(3), links, limit, workers, (replies, owed) => {
    Int(delays[replies]) % owed.size
  })
}

// Generated inputs seldom have a shortcut that arrives late, so this tries every one.
test "matches the model, wherever a shortcut leads and whenever it arrives" {
  shortcut = (Page.h, each(Page.all))
  limit: Limit? = each(none, 1, 2, 3, 4)
  arrival = each(0..8)

  // h is handed out first, and its reply is held back behind `arrival` others.
  check_against_model([:h, :a], spine() + [shortcut], limit, 2, (replies, owed) => {
    if replies < arrival { owed.size - 1 } else { 0 }
  })
}
