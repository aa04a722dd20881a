// Splits Markdown into blocks as CommonMark does, with GitHub's tables, and leaves out its fenced
// code. The blocks decide which backticks and tildes make code, so a slip here can hide a link.
import ./links
import ./raw_html
import ./tables

// Its lines don't have the markers of the quotes and lists that it's in.
pub data Block { kind: Kind, place: Place, text: Text }

// An underlined heading doesn't include its underline. Like a paragraph, it may begin with
// definitions.
pub type Kind = paragraph | heading | underlined(sign: u8) | html | row

// Only a block at the top can be the title. Those of the front matter are kept for their links.
pub type Place = top | front_matter | nested | indented_code

// What a line can be inside. Indented code is split like any other text, since some dialects keep
// prose and fences there.
type Container = quote | item(width: Size) | indented_code

// What the last line left open, in the innermost container.
type Leaf =
  | nothing
  | empty_item
  | paragraph(min_depth: Size)  // its later lines only have to be inside this many containers
  | fence(opener: Text)
  | html(raw_html.Ending)
  | rows

// An indentation of this many columns makes code.
const code_indent = 4

const blank = ascii_set(" \t")

type Splitter {
  outermost: Place,  // the place of a block that's in no container
  blocks: List<Block> = [],
  containers: List<Container> = [],  // outermost first
  quotes: List<Size> = [],           // which of those are quotes
  leaf: Leaf = :nothing,
}

pub fn split(text: Str) -> List<Block> {
  var lines = text.lines()
  if text.has('\r') { lines = lines.flat_map(line => line.split('\r').list()) }
  body = end_of_front_matter(lines) else 0

  var splitter = Splitter {
    outermost: :top,
    blocks: split_front_matter(lines[..body], lines[body..]),
  }

  splitter.add_lines(lines[body..])
  take splitter.blocks
}

// CommonMark knows no front matter, so a fence or HTML that's left open there runs on into the
// body. Then this also returns the body's blocks as CommonMark sees them, so that a link which
// either reading finds is followed.
fn split_front_matter(matter: [Str], body: [Str]) -> List<Block> {
  var splitter = Splitter { outermost: :front_matter }
  splitter.add_lines(matter)
  if splitter.leaf is not :nothing { splitter.add_lines(body) }
  take splitter.blocks
}

fn end_of_front_matter(lines: [Str]) -> Size? {
  if lines.first() != "---" { return none }
  2 + try lines[1..].find("---")
}

fn Splitter.add_lines(edit self, lines: [Str]) {
  for whole in lines {
    line = whole.trim_end_chars(blank)
    if has_leading_tab(line) { @add_line(expand_leading_tabs(line)) } else { @add_line(line) }
  }
}

// A line has the markers of the containers that it continues, then those of any that it opens, and
// then its content.
fn Splitter.add_line(edit self, line: Str) {
  (matched, unmarked) = @match_containers(line)
  if matched == @containers.size and @add_to_leaf(unmarked) { return }

  // A blank line ends an item that has nothing in it yet.
  ends_item = @leaf is :empty_item and unmarked.is_empty()
  continued = if ends_item { min(matched, @containers.size - 1) } else { matched }
  if not @may_continue_leaf(continued) { @leaf = :nothing }

  (depth, content) = @open_containers(unmarked, continued)
  if @leaf is not :empty_item { @add_content(content, depth) }
}

// Returns how many containers the line is inside, and the part of it that's inside them.
fn Splitter.match_containers(self, line: Str) -> (Size, Str) {
  from line

  var rest = line
  for depth, container in @containers {
    // Only a quote ends at a blank line. Going straight to it keeps deep nesting from being slow.
    if rest.is_empty() {
      return (@quotes.first_where(at => at >= depth) else @containers.size, rest)
    }

    rest = inside(container, rest) else return (depth, rest)
  }

  (@containers.size, rest)
}

// Whether a line that's inside this many containers, and that `add_to_leaf` didn't take, may still
// belong to the leaf.
fn Splitter.may_continue_leaf(self, depth: Size) -> Bool {
  match @leaf {
    :paragraph(min_depth) => depth >= min_depth
    :rows => depth == @containers.size
    :nothing | :empty_item | :fence(_) | :html(_) => false
  }
}

// Opens the containers that begin on this line, inside the first `continued`. Returns how many the
// line is then inside, and the part of it that's inside them.
fn Splitter.open_containers(edit self, line: Str, continued: Size) -> (Size, Str) {
  from line

  rule_tail = measure_rule_tail(line)
  var depth = continued, rest = line
  while read_marker(rest, rule_tail) is some((opened, inner)) {
    if @leaf is :paragraph(_) and not ends_paragraph(opened, rest, depth == @containers.size) {
      break
    }

    @close_containers(depth)
    if opened is :quote { @quotes.push(depth) }
    @containers.push(opened)
    @leaf = if opened is :item(_) and inner.is_empty() { :empty_item } else { :nothing }
    rest = inner
    depth += 1
  }

  (depth, rest)
}

fn Splitter.close_containers(edit self, depth: Size) {
  @containers.truncate(depth)
  while @quotes.last() is some(at) and at >= depth { @quotes.pop() }
}

// For a line that's inside every container. Returns false if it may begin something else.
fn Splitter.add_to_leaf(edit self, line: Str) -> Bool {
  match @leaf {
    :fence(opener) => if closes_fence(line, opener) { @leaf = :nothing }
    :html(ending) => {
      if ending.is_met_by(line) { @leaf = :nothing }
      @extend_block(line)
    }
    :paragraph(_) => {
      sign = underline_of(line) else return false
      edit block = @last_block()
      if links.leading_definitions(block.text).1 == block.text.size { return false }
      block.kind = :underlined(sign)
      @leaf = :nothing
    }
    :nothing | :empty_item | :rows => return false
  }

  true
}

// Adds what's left of a line once all of its markers have been read.
fn Splitter.add_content(edit self, line: Str, depth: Size) {
  content = line.trim_start_chars(blank)
  if is_indented_as_code(line) {
    @extend_block(content)  // Anywhere but in a paragraph, this would have opened a container.
  } else if content.is_empty() or is_rule(content, measure_rule_tail(content)) {
    @begin_leaf(:nothing, depth)
  } else if fence_of(content) is some(opener) {
    @begin_leaf(:fence(opener), depth)
  } else if is_heading(content) {
    @begin_leaf(:nothing, depth)
    @add_block(:heading, content)
  } else if raw_html.open_block(content, @leaf is :paragraph(_)) is some(ending) {
    @begin_leaf(if ending.is_met_by(content) { :nothing } else { :html(ending) }, depth)
    @add_block(:html, content)
  } else if @leaf is :paragraph(_) {
    if depth == @containers.size and tables.is_delimiter_for(@last_block().text, content) {
      @begin_table()
    } else {
      @extend_block(content)
    }
  } else if @leaf is :rows and content != "|" {
    @add_block(:row, content)
  } else {
    // A paragraph's later lines may leave out their markers, but can't lead it out of code.
    code = @containers[..depth].find_last_where(container => container is :indented_code)
    @begin_leaf(:paragraph(if code is some(at) { at + 1 } else { 0 }), depth)
    @add_block(:paragraph, content)
  }
}

// The last line of the paragraph becomes the table's first row.
fn Splitter.begin_table(edit self) {
  text = (@blocks.pop() else panic("a paragraph is open")).text
  header = tables.start_of_header(text)
  if header > 0 { @add_block(:paragraph, text[..header - 1]) }
  @add_block(:row, text[header..])
  @leaf = :rows
}

fn Splitter.begin_leaf(edit self, take leaf: Leaf, depth: Size) {
  @close_containers(depth)
  @leaf = leaf
}

fn Splitter.add_block(edit self, kind: Kind, text: Str) {
  place: Place = if @containers.has(:indented_code) {
    :indented_code
  } else if @containers.is_empty() {
    @outermost
  } else {
    :nested
  }

  @blocks.push(Block { kind, place, text })
}

fn Splitter.extend_block(edit self, line: Str) { @last_block().text.add("\n{line}") }

fn Splitter.last_block(self) -> edit Block { @blocks[@blocks.size - 1] }

// A block of HTML may hold Markdown, as a comment often does. Returns the paragraphs of that, with
// no markers or indentation.
pub fn paragraphs_in_html(text: Str) -> List<Text> {
  lines = text.split('\n').map(line => without_markers(line))
  lines.join("\n").split_text("\n\n").map(paragraph => copy paragraph)
}

fn without_markers(line: Str) -> Str {
  rule_tail = measure_rule_tail(line)
  var rest = line
  while read_marker(rest, rule_tail) is some((_, inner)) { rest = inner }

  rest.trim_start_chars(blank)
}

fn is_indented_as_code(line: Str) -> Bool { strip_indent(line, code_indent) is not none }

// Returns the line without its indentation, or none if that's enough to make it code.
fn strip_short_indent(line: Str) -> Str? {
  indent = line.first_bytes(code_indent).skip(0, " ")
  if indent < code_indent { line[indent..] } else { none }
}

// Returns the part of the line that's inside the container, or none if the line ends it.
fn inside(container: Container, line: Str) -> Str? {
  match container {
    :quote => (try strip_short_indent(line)?.strip_prefix(">")).trim_prefix(" ")
    :item(width) => strip_indent(line, width)
    :indented_code => strip_indent(line, code_indent)
  }
}

fn strip_indent(line: Str, width: Size) -> Str? {
  if line.first_bytes(width).skip(0, " ") == width { line[width..] } else { none }
}

// Returns the container that begins on this line, and the part of the line that's inside it.
fn read_marker(line: Str, rule_tail: Size) -> (Container, Str)? {
  if inside(:indented_code, line) is some(inner) { return (:indented_code, inner) }
  if inside(:quote, line) is some(inner) { return (:quote, inner) }
  if is_rule(line, rule_tail) { return none }
  marker_end = try end_of_list_marker(line)
  text_start = line.skip(marker_end, " ")
  if text_start == line.size { return (:item(marker_end + 1), "") }
  if text_start == marker_end { return none }

  // An item that begins with indented code has just one space of its own.
  width = if text_start - marker_end > code_indent { marker_end + 1 } else { text_start }
  (:item(width), line[width..])
}

// Whether the container that this line would open does so after a line of a paragraph. An item
// that's empty, or numbered from other than 1, can't do so in the paragraph's own container.
fn ends_paragraph(opened: Container, line: Str, is_in_own_container: Bool) -> Bool {
  match opened {
    :quote => true
    :indented_code => false
    :item(width) => {
      start = line.skip(0, " ")
      number = line[start..line.skip(start, digits)]
      not is_in_own_container or (width < line.size and (number.is_empty() or number.to_int() == 1))
    }
  }
}

const digits = ascii_set_where(c => c.is_digit())
const max_digits = 9  // This limit is CommonMark's.

fn end_of_list_marker(line: Str) -> Size? {
  start = line.skip(0, " ")
  end = line.skip(start, digits)
  sign = try line.get(end)
  is_marker = if end == start { sign is '-' | '+' | '*' } else { sign is '.' | ')' }
  if is_marker and end - start <= max_digits { end + 1 } else { none }
}

// Returns the backticks or tildes at the start of a line that opens or closes a block of code.
pub fn fence_of(line: Str) -> Str? {
  if line.starts_with("~~~") { return line[..line.skip(0, "~")] }
  size = line.skip(0, "`")
  if size >= 3 and not line[size..].has('`') { line[..size] } else { none }
}

fn closes_fence(line: Str, opener: Str) -> Bool {
  content = strip_short_indent(line) else return false
  fence_of(content) == content and content.starts_with(opener)
}

// A line such as `* * *`. `rule_tail` is measured on this line, or on any that ends with it.
fn is_rule(line: Str, rule_tail: Size) -> Bool {
  line.size <= rule_tail and line.bytes.count(byte => not blank.has(byte)) >= 3
}

// How much of the line's end is one of a rule's signs, and blanks. It's found once for a line, so
// that each marker of many doesn't read all the rest.
fn measure_rule_tail(line: Str) -> Size {
  sign = line.bytes.last() else return 0
  if sign is not '-' | '*' | '_' { return 0 }
  other = line.bytes.find_last_where(byte => byte != sign and not blank.has(byte))
  if other is some(at) { line.size - at - 1 } else { line.size }
}

fn is_heading(line: Str) -> Bool {
  level = line.skip(0, "#")
  1 <= level <= 6 and line.get(level) is none | some(' ' | '\t')
}

// Returns the sign of a line that's all `=` or all `-`.
fn underline_of(line: Str) -> u8? {
  content = try strip_short_indent(line)
  sign = try content.get(0)
  if sign is '=' | '-' and content.bytes.all(byte => byte == sign) { sign } else { none }
}

const marker_bytes = ascii_set(" \t>-+*0123456789.)")

fn has_leading_tab(line: Str) -> Bool { line[..line.skip(0, marker_bytes)].has('\t') }

// A tab among the markers and indentation reaches the next multiple of four columns.
fn expand_leading_tabs(line: Str) -> Text {
  end = line.skip(0, marker_bytes)
  var expanded = ""
  for at, piece in line[..end].split('\t').list() {
    if at > 0 { expanded.add(" ".repeat(4 - expanded.size % 4)) }
    expanded.add(piece)
  }

  expanded + line[end..]
}
