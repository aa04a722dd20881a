fn Routes.id(self, name: Str) -> Id { @ids.get(name) else panic("{name} is unknown") }

// Adds references by name, and returns the names of the items that changed.
fn Routes.refer(edit self, from: Str, names: [Text]) -> List<Text> {
  changed = @add_references(@id(from), names)
  changed.map(id => copy @items[id].name)
}

fn Routes.shown(self, name: Str) -> Text {
  @chain(@id(name)).map(id => copy @items[id].name).join(" ")
}

test "an item is kept once, however often it's named" {
  var routes = Routes.new(["a", "b", "a"])
  expect routes.refer("a", ["c", "c", "a", "b"]) == ["c"]
  expect routes.refer("b", ["c"]) == []
  expect routes.items.map(item => copy item.name) == ["a", "b", "c"]
  expect routes.shown("b") == "b" and routes.shown("c") == "a c"
}

test "a shorter route is passed on to everything behind it" {
  var routes = Routes.new(["a", "z"])
  _ = routes.refer("a", ["b"])
  _ = routes.refer("b", ["c"])
  _ = routes.refer("c", ["d"])
  _ = routes.refer("d", ["e", "b"])
  expect routes.shown("e") == "a b c d e"

  expect routes.refer("z", ["c"]) == ["c", "d", "e"]
  expect routes.shown("e") == "z c d e" and routes.shown("b") == "a b"
  route = routes.items[routes.id("e")].route
  expect route.depth == 3 and route.via == routes.id("d") and route.start == routes.id("z")
}

test "a tie goes the same way, whichever reply comes first" {
  var routes = Routes.new(["b", "a"])
  order: List<Text> = each(["a", "b"], ["b", "a"])
  for name in order { _ = routes.refer(name, ["c"]) }
  expect routes.shown("c") == "a c"
}

test "in a tie, an item counts against the first starting point to reach it" {
  var routes = Routes.new(["b", "a"])
  order: List<Text> = each(["a", "b"], ["b", "a"])
  for name in order { _ = routes.refer(name, ["c"]) }
  expect routes.items[routes.id("c")].route.start == routes.id(order[0])
}
