test "a link is relative to its document, or to the root if it begins with a slash" {
  expect resolve("a.md", "b.md") == "b.md"
  expect resolve("guide/a.md", "./b.md") == "guide/b.md"
  expect resolve("guide/a.md", "../x//y/../b.md") == "x/b.md"
  expect resolve("guide/a.md", "/b.md") == "b.md"
  expect resolve("guide/a.md", "..") == "."
  expect resolve("guide/a.md", "../../../b.md") == "../../b.md"
}

test "escapes are decoded, and a query or a fragment isn't part of the name" {
  expect resolve("a.md", "my%20notes.md?x=1#top") == "my notes.md"
  expect resolve("a.md", "c%23.md") == "c#.md"
  expect resolve("a.md", "100%.md") == "100%.md"
  expect resolve("a.md", "50%%20off.md") == "50% off.md"
  expect resolve("a.md", "./10:30.md") == "10:30.md"
}

test "links to other sites, and within a document, aren't followed" {
  link = each("https://example.org/a.md", "//example.org", "mailto:ann", "#top", "?page=2", "")
  expect resolve("a.md", link) is none
}

table Part | text: Str {
  name     | "a"
  empty    | ""
  here     | "."
  up       | ".."
}

test "a name has one spelling" (parts: List<Part>) {
  path = parts.map(part => part.text).join("/")
  name = normalize(path)
  expect normalize(name) == name and normalize("./x/../{path}/") == name
  expect is_outside_root(name) == name.split('/').has("..")
}
