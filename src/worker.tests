// These tests compare the worker's reading of HTML links with the library's reading of URLs.
import system { FakeDisk }
import url

with Fs, Disk, FileInfo, FileControl = FakeDisk.new()

// The root is far down its site, so that a link can lead above it.
const root_url = "https://site/1/2/3/4/5/6/root/"
const page_name = "100%25/docs/page.html"
const page_url = root_url + "100%2525/docs/page.html"

table Origin | text: Str {
  relative   | ""
  root       | "/"
  host       | "//other/"
  scheme     | "https://other/"
}

table Segment | text: Str {
  folder      | "v2"
  file        | "a.html"
  here        | "."
  up          | ".."
  escaped_up  | "%2e%2E"
  escapes     | "b%2541%5C"
}

table Ending | text: Str {
  plain      | ""
  query      | "?x=a/b"
  fragment   | "#a/../b"
}

data Address { origin: Origin, segments: List<Segment>, is_folder: Bool, ending: Ending }

fn Address.path(self) -> Text {
  segments = @segments.first_items(3).map(segment => segment.text).join("/")
  @origin.text + segments + if @is_folder and not segments.is_empty() { "/" } else { "" }
}

fn Address.text(self) -> Text { @path() + @ending.text }

fn Address.url_from(self, base: Str) -> Text {
  is_from_root = @origin is :root and base.starts_with("https://site/")
  reference = if is_from_root { root_url + @text()[1..] } else { @text() }
  url.resolve(base, reference) else panic("each address is a URL")
}

// Lists the item that a browser would open for this link, or "outside", if it's followed at all.
fn model_targets(base: Address?, link: Address) -> List<Text> {
  target = link.url_from(base?.url_from(page_url) else copy page_url)
  if link.path().is_empty() or not target.starts_with("https://site/") { return [] }
  path = target.cut('#').0.cut('?').0.strip_prefix(root_url) else return ["outside"]
  if path.is_empty() { return ["."] }
  [path.trim_suffix("/").replace("%5C", "\\").replace("%25", "%")]
}

fn targets_in(page: Str) -> List<Text> {
  Fs.files["site/{page_name}"] = copy page.bytes
  next = visit_path(io.Folder.open_to_read("site"), page_name).next
  next.map(name => if names.is_outside_root(name) { "outside" } else { copy name })
}

test "a link leads where a browser would go, wherever the page's bases are" (
  bases: List<Address>,
  link: Address,
  position: u8,
) {
  var tags: List<Text> = [`<base target="_top">`]
  for base in bases { tags.push("<base href=\"{base.text()}\" src=\"no.html\">") }
  tags.insert(Int(position) % (tags.size + 1), "<a href=\"{link.text()}\">")

  expect targets_in(tags.join("")) == model_targets(bases.first(), link)
}

table Gap     | text: Str {
  nothing     | ""
  tab         | "\t"
  line_feed   | "\n"
  windows     | "\r\n\t"
  as_entities | "&#13;&#10;"
}

// How to write a character: what goes before it, and whether to turn it round if it's a slash.
data Spelling { gap: Gap, is_backward: Bool }

fn Address.spelled(self, spellings: [Spelling; 5]) -> Text {
  var text = ""
  for at, byte in @text().bytes {
    spelling = spellings[at % 5]
    text.add(spelling.gap.text)
    text.push_char(if byte == '/' and spelling.is_backward { '\\' } else { Char(byte) })
  }

  text + spellings[0].gap.text
}

test "a link leads where a browser would go, however it and its base are spelled" (
  base: Address?,
  link: Address,
  spellings: [Spelling; 5],
  is_picture: Bool,
) {
  head = if base is some(address) { "<base href=\"{address.spelled(spellings)}\">" } else { "" }
  opening = if is_picture { "<img src" } else { "<a href" }
  expect targets_in("{head}{opening}=\"{link.spelled(spellings)}\">") == model_targets(base, link)
}
