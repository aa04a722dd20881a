test "a link is relative to its folder, or to the root if it begins with a slash" {
  expect resolve(".", "b.md") == "b.md"
  expect resolve("guide", "./b.md") == "guide/b.md"
  expect resolve("guide", "../x//y/../b.md") == "x/b.md"
  expect resolve("guide", "/b.md") == "b.md"
  expect resolve("guide", "..") == "."
  expect resolve("guide", "../../../b.md") == "../../b.md"
}

test "escapes are decoded, and a query or a fragment isn't part of the name" {
  expect resolve(".", "my%20notes.md?x=1#top") == "my notes.md"
  expect resolve(".", "c%23.md") == "c#.md"
  expect resolve(".", "100%.md") == "100%.md"
  expect resolve(".", "50%%20off.md") == "50% off.md"
  expect resolve(".", "./10:30.md") == "10:30.md"
}

test "links to other sites, and within a document, aren't followed" {
  link = each("https://example.org/a.md", "//example.org", "mailto:ann", "#top", "?page=2", "")
  expect resolve(".", link) is none
}

test "links are relative to the document's own folder, unless its base names another" {
  expect base_folder("a.md", none) == "." and base_folder("guide/a.md", none) == "guide"
  expect base_folder("guide/a.html", each("", "#top", "?a/b", ".", "v2", "data")) == "guide"
  expect base_folder("guide/a.html", each("v2/", "v2/start.html", "v2/.", "v2/x/..")) == "guide/v2"
  expect base_folder("guide/a.html", each("..", "../", "/", "/start.html")) == "."
}

test "a base that's data or a script is ignored, and isn't another site" {
  expect base_folder("guide/a.html", each("data:text/html,a/b", "JavaScript:;")) == "guide"
}

table Part | text: Str {
  name     | "a"
  empty    | ""
  here     | "."
  up       | ".."
}

test "a name has one spelling" (parts: List<Part>) {
  path = parts.map(part => part.text).join("/")
  name = normalize(path)
  expect normalize(name) == name and normalize("./x/../{path}/") == name
  expect is_outside_root(name) == name.split('/').has("..")
}
