// Every item that has been discovered, and the shortest known route to each. Replies arrive in any
// order, so a short route may turn up after a long one. The references of each item are kept so
// that the saving can be passed on to everything behind it, without visiting anything again.

// An item's position in the order of discovery.
pub type Id = Size

pub data Route {
  depth: Size,  // how many references lead from the starting point to the item
  via: Id?,     // the item before it, or none if it's a starting point
  start: Id,    // a starting point at that distance, whose share of the workers it uses
}

pub data Item { name: Text, route: Route, references: List<Id> = [] }

pub type Routes { pub readonly items: List<Item>, ids: Map<Text, Id> }

// The starting points get the first ids. One that's named twice counts once.
pub fn Routes.new(starts: [Text]) -> Routes {
  var routes = Routes { items: [], ids: Map() }
  for name in starts {
    _ = routes.find_or_add(name, Route { depth: 0, via: none, start: routes.items.size })
  }

  routes
}

// Notes that the item `from` refers to each of `names`. Returns the items that are new, or nearer
// than they were.
pub fn Routes.add_references(edit self, from: Id, names: [Text]) -> List<Id> {
  known = @items.size
  route = route_through(@items, from)
  for name in names {
    id = @find_or_add(name, route)
    @items[from].references.push(id)
  }

  var changed = shorten_routes(edit @items, from)
  for id in known..@items.size { changed.push(id) }
  changed
}

// Returns the items that lead from a starting point to this one, including both.
pub fn Routes.chain(self, id: Id) -> List<Id> {
  var chain: List<Id> = [id], at = id
  while @items[at].route.via is some(previous) {
    chain.push(previous)
    at = previous
  }

  chain.reverse()
  chain
}

fn Routes.find_or_add(edit self, name: Str, route: Route) -> Id {
  if @ids.get(name) is some(known) { return known }
  id = @items.size
  @ids[name] = id
  @items.push(Item { name, route })
  id
}

// The route that follows one of this item's references.
fn route_through(items: [Item], via: Id) -> Route {
  route = items[via].route
  Route { depth: route.depth + 1, via, start: route.start }
}

// Searches breadth first from an item that has new references, for as long as routes get shorter.
// Returns the items that are now nearer.
fn shorten_routes(edit items: List<Item>, from: Id) -> List<Id> {
  var nearer = List<Id>(), searched = 0
  offer_routes(edit items, from, edit nearer)
  while searched < nearer.size {
    offer_routes(edit items, nearer[searched], edit nearer)
    searched += 1
  }

  nearer
}

// Offers the route through `via` to each item that it refers to, and adds those that get nearer to
// `nearer`.
fn offer_routes(edit items: List<Item>, via: Id, edit nearer: List<Id>) {
  offered = route_through(items, via)
  for at in 0..items[via].references.size {
    id = items[via].references[at]
    route = items[id].route
    if offered.depth < route.depth {
      items[id].route = offered
      nearer.push(id)
    } else if offered.depth == route.depth and route.via is some(rival) {
      // A tie goes to the first name, so that chains don't depend on which worker was quicker.
      if items[via].name < items[rival].name { items[id].route.via = via }
    }
  }
}
