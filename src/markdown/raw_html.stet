// Recognizes HTML and autolinks in Markdown, by CommonMark's rules. Nothing in them is code.
import ../names
import ./syntax { space }

// The line that a block of HTML ends at.
pub type Ending = blank_line | raw_end_tag | line_with(Text)

// Their contents may have blank lines.
const raw_names: List<Text> = ["pre", "script", "style", "textarea"]

const block_names = names_in("""
  address article aside base basefont blockquote body caption center col colgroup dd details dialog
  dir div dl dt fieldset figcaption figure footer form frame frameset h1 h2 h3 h4 h5 h6 head header
  hr html iframe legend li link main menu menuitem nav noframes ol optgroup option p param search
  section summary table tbody td tfoot th thead title tr track ul
  """)

fn names_in(text: Str) -> Set<Text> { Set.of(text.words().map(word => copy word)) }

// If this line begins a block of HTML, returns how that ends.
pub fn open_block(line: Str, is_in_paragraph: Bool) -> Ending? {
  if not line.starts_with("<") { return none }
  if closer_of(line) is some(closer) { return :line_with(closer) }

  is_end_tag = line.starts_with("</")
  start = if is_end_tag { 2 } else { 1 }
  end = line.skip(start, tag_name)
  name = line[start..end].lower_ascii()
  is_whole = line.get(end) is none | some(' ' | '\t' | '>')
  if raw_names.has(name) and is_whole and not is_end_tag { return :raw_end_tag }
  if block_names.has(name) and (is_whole or line[end..].starts_with("/>")) { return :blank_line }
  if not is_in_paragraph and end_of_tag(line, 0) == line.size { :blank_line } else { none }
}

pub fn Ending.is_met_by(self, line: Str) -> Bool {
  match self {
    :blank_line => line.is_empty()
    :raw_end_tag => {
      lower = line.lower_ascii()
      lower.contains("</") and raw_names.any(name => lower.contains("</{name}>"))
    }
    :line_with(closer) => line.contains(closer)
  }
}

// Reads the HTML or the autolink whose `<` is at `start`. `missing` has the closers that the rest
// of the text is known to lack, so that each is only searched for once.
pub fn end_of_inline(text: Str, start: Size, edit missing: Set<Text>) -> Size? {
  if end_of_autolink(text, start) is some(end) { return end }
  closer = closer_of(text[start..]) else return end_of_tag(text, start)
  if missing.has(closer) { return none }
  if text[start + 2..].find_bytes(closer) is some(at) { return start + 2 + at + closer.size }
  missing.add(closer)
  none
}

// If the text begins with a comment, an instruction or a declaration, returns what closes it.
fn closer_of(text: Str) -> Text? {
  if text.starts_with("<!--") { return "-->" }
  if text.starts_with("<?") { return "?>" }
  if text.starts_with("<![CDATA[") { return "]]>" }
  if text.starts_with("<!") and text.get(2) is some(first) and first.is_letter() {
    ">"
  } else {
    none
  }
}

const tag_name = ascii_set_where(c => c.is_letter() or c.is_digit() or c == '-')
const attribute_start = ascii_set_where(c => c.is_letter() or c is '_' | ':')
const attribute_name = ascii_set_where(c => tag_name.has(c) or c is '_' | ':' | '.')
const unquoted_end = ascii_set(" \t\n\"'=<>`")

// Reads the start tag or the end tag whose `<` is at `start`.
fn end_of_tag(text: Str, start: Size) -> Size? {
  is_end_tag = text.get(start + 1) == '/'
  name = start + if is_end_tag { 2 } else { 1 }
  if not (try text.get(name)).is_letter() { return none }
  var at = text.skip(name, tag_name)
  while not is_end_tag and end_of_attribute(text, at) is some(end) { at = end }

  at = text.skip(at, space)
  if not is_end_tag and text.get(at) == '/' { at += 1 }
  if text.get(at) == '>' { at + 1 } else { none }
}

// Reads ` name`, or ` name=value`.
fn end_of_attribute(text: Str, from: Size) -> Size? {
  name = text.skip(from, space)
  if name == from or not attribute_start.has(try text.get(name)) { return none }
  name_end = text.skip(name, attribute_name)
  equals = text.skip(name_end, space)
  if text.get(equals) != '=' { return name_end }

  value = text.skip(equals + 1, space)
  first = try text.get(value)
  if first is '"' | '\'' { return value + 2 + try text.bytes[value + 1..].find(first) }
  if unquoted_end.has(first) { none } else { value + try text[value..].find_in(unquoted_end) }
}

const autolink_end = ascii_set_where(c => c <= ' ' or c is '<' | '>' | 0x7f)
const mailbox = ascii_set_where(c => tag_name.has(c) or ".!#$%&'*+/=?^_`\{|}~".has(c))

// Reads `<scheme:address>` or `<name@host>`.
fn end_of_autolink(text: Str, start: Size) -> Size? {
  close = start + 1 + try text[start + 1..].find_in(autolink_end)
  address = text[start + 1..close]
  if text[close] == '>' and (is_uri(address) or is_email(address)) { close + 1 } else { none }
}

fn is_uri(address: Str) -> Bool {
  names.scheme_of(address) is some(scheme) and 2 <= scheme.size <= 32
}

fn is_email(address: Str) -> Bool {
  at = address.skip(0, mailbox)
  at > 0 and address.get(at) == '@' and address[at + 1..].split('.').all(part => {
    1 <= part.size <= 63 and part.skip(0, tag_name) == part.size and part.trim_chars("-") == part
  })
}
