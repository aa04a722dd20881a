// Every item that has been discovered, and the shortest known route to each. Replies arrive in any
// order, so a short route may turn up after a long one. The references of each item are kept so
// that the saving can be passed on to everything behind it, without visiting anything again.

// An item's position in the order of discovery.
pub type Id = Size

pub data Route {
  depth: Size,  // how many references lead from the starting point to the item
  via: Id?,     // the item before it, or none if it's a starting point
  start: Id,    // a starting point at that distance, whose share of the workers it uses

  // The item that passed `start` on to this one. It differs from `via` once a tie has changed that.
  first_via: ProofOnly<Id>,
}

pub data Item { name: Text, route: Route, references: List<Id> = [] }

// The starting points have the first `start_count` ids.
pub type Routes {
  pub readonly items: List<Item>,
  pub readonly start_count: Size,
  ids: Map<Text, Id>,
}
  claim is_index(@ids, @items)
  claim @start_count <= @items.size and are_real(@items, @start_count)
  claim every id in 0..@items.size { has_no_shortcut(@items, id) }
  claim have_real_starts(@items, @start_count)

// Each name has one id, so no item is kept twice.
spec fn is_index(ids: Map<Text, Id>, items: [Item]) -> Bool {
  (every id, item in items { ids.get(item.name) == some(id) })
    and every name, id in ids { id < items.size and items[id].name == name }
}

// Every route ends with a reference from a nearer item, unless it's a starting point's.
spec fn are_real(items: [Item], start_count: Int) -> Bool {
  every id, item in items {
    item.route.start < start_count
      and item.route.depth <= id
      and (every target in item.references { target < items.size })
      and match item.route.via {
        none => id < start_count and item.route.depth == 0
        some(via) => start_count <= id
          and via < items.size
          and items[via].references.has(id)
          and items[via].route.depth < item.route.depth
      }
  }
}

// A starting point counts against itself. Any other item has the start of a nearer one that refers
// to it, unless that one has just got nearer still, and is about to pass on its new route.
spec fn have_real_starts(items: [Item], start_count: Int) -> Bool {
  every id, item in items {
    if id < start_count {
      item.route.start == id
    } else {
      source = item.route.first_via
      source < items.size
        and items[source].references.has(id)
        and items[source].route.depth < item.route.depth
        and (items[source].route.start == item.route.start
          or items[source].route.depth + 1 < item.route.depth)
    }
  }
}

// None of this item's references would make a route shorter.
spec fn has_no_shortcut(items: [Item], id: Int) -> Bool {
  0 <= id < items.size and every target in items[id].references {
    target < items.size and items[target].route.depth <= items[id].route.depth + 1
  }
}

// The two routes are equally long, and count against the same starting point.
pub spec fn has_same_origin(route: Route, other: Route) -> Bool {
  route.depth == other.depth and route.start == other.start
}

pub spec fn extends(ids: [Id], before: [Id], added: Int) -> Bool {
  added >= 0 and ids.size == before.size + added and ids[..before.size] == before
}

// It begins at a starting point, and each of its items refers to the next.
pub spec fn Routes.is_chain(self, chain: [Id]) -> Bool {
  chain.size > 0
    and chain[0] < @start_count
    and (every id in chain { id < @items.size })
    and every at in 1..chain.size { @items[chain[at - 1]].references.has(chain[at]) }
}

// No chain reaches an item in fewer references than its depth.
pub proof fn no_chain_is_shorter(routes: Routes, chain: [Id]) {
  require routes.is_chain(chain)
  claim routes.items[chain[chain.size - 1]].route.depth <= chain.size - 1

  if chain.size > 1 { no_chain_is_shorter(routes, chain[..chain.size - 1]) }
}

// The starting point that an item counts against reaches it, and no other is nearer to it.
pub proof fn start_is_nearest(routes: Routes, id: Id, other: [Id]) {
  require id < routes.items.size and routes.is_chain(other) and other.last() == id

  spec own = routes.first_chain(id)
  claim routes.is_chain(own) and own[0] == routes.items[id].route.start and own.last() == id
  claim own.size <= other.size

  no_chain_is_shorter(routes, other)
}

// The chain along which an item's starting point was passed on to it.
pub spec fn Routes.first_chain(self, id: Id) -> [Id] {
  require id < @items.size
  claim @is_chain(result) and result[0] == @items[id].route.start and result.last() == id
  claim result.size - 1 == @items[id].route.depth
  decreases @items[id].route.depth

  if id < @start_count { [id] } else { @first_chain(@items[id].route.first_via) + [id] }
}

// A starting point that's named twice counts once.
pub fn Routes.new(starts: [Text]) -> Routes {
  claim result.start_count == result.items.size
  claim every item in result.items { starts.has(item.name) and item.references.is_empty() }
  claim every name in starts {
    any item in result.items { item.name == name }
  }

  var items = List<Item>(), ids = Map<Text, Id>()
  for name in starts {
    route = Route { depth: 0, via: none, start: items.size, first_via: proof_only(0) }
    _ = find_or_add(edit items, edit ids, name, route)
  }

  Routes { start_count: items.size, items, ids }
}

// Notes that the item `from` refers to each of `names`. Returns the items that are new, or nearer
// than they were.
pub fn Routes.add_references(edit self, from: Id, names: [Text]) -> List<Id> {
  proved require from < @items.size
  claim terminates
  claim never panics
  claim @start_count == old @start_count and @items.size >= old @items.size

  // The references are exactly those that were there, and those that were given.
  claim extends(@items[from].references, (old @items)[from].references, names.size)
  claim every at, name in names {
    @items[@items[from].references[(old @items)[from].references.size + at]].name == name
  }

  claim every id, before in old @items {
    @items[id].name == before.name
      and (id == from or @items[id].references == before.references)
      and @items[id].route.depth <= before.route.depth
      and (has_same_origin(@items[id].route, before.route) or result.has(id))
  }

  claim every id in old @items.size..@items.size {
    result.has(id) and @items[id].references.is_empty()
  }

  claim every id in result { id < @items.size }

  known = @items.size
  link(edit @items, edit @ids, from, names, proof_only(@start_count))
  var changed = shorten_routes(edit @items, from, proof_only(@start_count))
  for id in known..@items.size { changed.push(id) }

  changed
}

// Returns the items that lead from a starting point to this one, including both.
pub fn Routes.chain(self, id: Id) -> List<Id> {
  proved require id < @items.size
  claim terminates
  claim never panics
  claim @is_chain(result) and result.last() == id
  claim result.size - 1 == @items[id].route.depth

  var chain = List.filled(@items[id].route.depth + 1, id), at = chain.size - 1
  while @items[chain[at]].route.via is some(previous) {
    invariant @items[chain[at]].route.depth == at
    invariant every k in at + 1..chain.size { @items[chain[k - 1]].references.has(chain[k]) }

    at -= 1
    chain[at] = previous
  }

  chain
}

fn find_or_add(edit items: List<Item>, edit ids: Map<Text, Id>, name: Str, route: Route) -> Id {
  proved require is_index(ids, items)
  claim is_index(ids, items) and ids.get(name) == some(result)
  claim every other, _ in old ids { ids.has(other) }
  claim items == old items
    or (result == old items.size and items == old items + [Item { name, route }])

  if ids.get(name) is some(known) { return known }
  id = items.size
  ids[name] = id
  items.push(Item { name, route })
  id
}

// Adds the references, and any items that are new. It leaves the known items' routes alone.
fn link(
  edit items: List<Item>,
  edit ids: Map<Text, Id>,
  from: Id,
  names: [Text],
  start_count: ProofOnly<Size>,
) {
  proved require is_index(ids, items) and start_count <= items.size and are_real(items, start_count)
  proved require have_real_starts(items, start_count)
  claim is_index(ids, items) and are_real(items, start_count) and items.size >= old items.size
  claim have_real_starts(items, start_count)
  claim from < old items.size
  claim extends(items[from].references, (old items)[from].references, names.size)
  claim every at, name in names {
    items[items[from].references[(old items)[from].references.size + at]].name == name
  }

  claim every id, before in old items {
    items[id].name == before.name
      and items[id].route == before.route
      and (id == from or items[id].references == before.references)
  }

  claim every id in old items.size..items.size { items[id].references.is_empty() }

  route = route_through(items, from)
  for name in names {
    id = find_or_add(edit items, edit ids, name, route)
    items[from].references.push(id)
  }
}

// The route that follows one of this item's references.
fn route_through(items: [Item], via: Id) -> Route {
  route = items[via].route
  Route { depth: route.depth + 1, via, start: route.start, first_via: proof_only(via) }
}

// Only routes have changed. None is longer, and each item that's nearer is listed.
spec fn are_shortened(items: [Item], before: [Item], nearer: [Id]) -> Bool {
  items.size == before.size
    and (every id in nearer { id < items.size })
    and every id, item in items {
      item.name == before[id].name
        and item.references == before[id].references
        and item.route.depth <= before[id].route.depth
        and (has_same_origin(item.route, before[id].route) or nearer.has(id))
    }
}

// Each item that's listed as nearer lowers this, so the search can't go on for ever.
spec fn total_depth(items: [Item]) -> Int { items.sum(item => item.route.depth) }

// Searches breadth first from an item that has new references, for as long as routes get shorter.
// Returns the items that are now nearer.
fn shorten_routes(edit items: List<Item>, from: Id, start_count: ProofOnly<Size>) -> List<Id> {
  proved require are_real(items, start_count) and have_real_starts(items, start_count)
  proved require every id in 0..items.size { id == from or has_no_shortcut(items, id) }
  claim are_real(items, start_count) and have_real_starts(items, start_count)
  claim are_shortened(items, old items, result)
  claim every id in 0..items.size { has_no_shortcut(items, id) }

  var nearer = offer_routes(edit items, from, start_count), searched = 0
  while searched < nearer.size {
    invariant every id in 0..items.size { has_no_shortcut(items, id) or nearer[searched..].has(id) }
    decreases total_depth(items) + nearer.size - searched

    more = offer_routes(edit items, nearer[searched], start_count)
    nearer.append(more)
    searched += 1
  }

  nearer
}

// Offers the route through `via` to each item that it refers to. Returns those that are now nearer.
fn offer_routes(edit items: List<Item>, via: Id, start_count: ProofOnly<Size>) -> List<Id> {
  proved require are_real(items, start_count) and have_real_starts(items, start_count)
  claim are_real(items, start_count) and have_real_starts(items, start_count)
  claim are_shortened(items, old items, result)
  claim has_no_shortcut(items, via)
  claim total_depth(items) + result.size <= total_depth(old items)

  offered = route_through(items, via)
  var nearer = List<Id>()
  for at in 0..items[via].references.size {
    invariant are_real(items, start_count) and have_real_starts(items, start_count)
    invariant items[via].route.depth + 1 == offered.depth
      and items[via].route.start == offered.start
    invariant total_depth(items) + nearer.size <= total_depth(old items)
    invariant every target in items[via].references[..at] {
      items[target].route.depth <= offered.depth
    }

    id = items[via].references[at]
    route = items[id].route
    if offered.depth < route.depth {
      items[id].route = offered
      nearer.push(id)
    } else if offered.depth == route.depth and route.via is some(rival) {
      // A tie goes to the first name, so that chains don't depend on which worker was quicker.
      if items[via].name < items[rival].name { items[id].route.via = via }
    }
  }

  nearer
}
