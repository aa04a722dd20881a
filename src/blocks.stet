// Splits Markdown into paragraphs, and leaves out its fenced code. It has to follow quotes and
// lists as CommonMark does, since a fence may open after their markers, and ends when they do.

// Its lines have no markers or indentation. A heading or a table's row is a paragraph of its own.
pub data Paragraph { text: Text, is_nested: Bool }

// What a line can be inside. Indented code counts as one more level, since some dialects keep prose
// and fences there.
type Container = quote | indented(width: Size)

// An indentation of this many columns makes code.
const code_indent = 4

// Markers beyond this depth are read as text, which bounds the work for each line.
const max_nesting = 100

type Splitter {
  paragraphs: List<Paragraph> = [],
  containers: List<Container> = [],  // outermost first
  fence: Text? = none,               // what opened the code that's being skipped
  is_in_paragraph: Bool = false,     // whether the last paragraph can have more lines
}

pub fn paragraphs(text: Str) -> List<Paragraph> {
  var splitter = Splitter {}
  for line in text.lines() { splitter.add_line(expand_leading_tabs(line)) }

  take splitter.paragraphs
}

fn Splitter.add_line(edit self, line: Str) {
  var rest = line, depth = 0
  while @containers.get(depth) is some(container) and inside(container, rest) is some(inner) {
    rest = inner
    depth += 1
  }

  if depth == @containers.size and @fence is some(opener) {
    if closes_fence(rest, opener) { @fence = none }
    return
  }

  while depth < max_nesting and open_container(rest, @is_in_paragraph) is some((opened, inner)) {
    @containers.truncate(depth)
    @containers.push(opened)
    @is_in_paragraph = false
    rest = inner
    depth += 1
  }

  content = rest.trim()
  @fence = fence_of(content)
  is_prose = not content.is_empty() and @fence is none and not is_rule(content)
  may_wrap = is_prose and not is_heading(content) and not content.starts_with("|")

  // A paragraph's later lines may leave out the markers of its containers.
  if may_wrap and @is_in_paragraph {
    @paragraphs[@paragraphs.size - 1].text.add("\n{content}")
    return
  }

  @containers.truncate(depth)
  @is_in_paragraph = may_wrap
  if is_prose {
    @paragraphs.push(Paragraph { text: content, is_nested: depth > 0 })
  }
}

// Returns the part of the line that's inside the container, or none if the line ends it.
fn inside(container: Container, line: Str) -> Str? {
  indent = line.skip(0, " ")
  match container {
    :quote => if indent >= code_indent {
      none
    } else {
      (try line[indent..].strip_prefix(">")).trim_prefix(" ")
    }
    :indented(width) => if indent >= min(width, line.size) {
      line[min(width, indent)..]
    } else {
      none
    }
  }
}

// Returns the container that begins on this line, and the part of the line that's inside it.
fn open_container(line: Str, is_in_paragraph: Bool) -> (Container, Str)? {
  indent = line.skip(0, " ")
  if indent == line.size or is_rule(line[indent..]) { return none }
  if indent >= code_indent {
    if is_in_paragraph and fence_of(line[indent..]) is none { return none }
    return (:indented(code_indent), line[code_indent..])
  }

  if inside(:quote, line) is some(inner) { return (:quote, inner) }
  marker_end = try end_of_list_marker(line, indent)
  text_start = line.skip(marker_end, " ")
  if text_start == line.size { return (:indented(marker_end + 1), "") }
  if text_start == marker_end { return none }

  // An item that begins with indented code has just one space of its own.
  width = if text_start - marker_end > code_indent { marker_end + 1 } else { text_start }
  (:indented(width), line[width..])
}

const digits = ascii_set_where(c => c.is_digit())

fn end_of_list_marker(line: Str, start: Size) -> Size? {
  end = line.skip(start, digits)
  sign = try line.get(end)
  is_marker = if end == start { sign is '-' | '+' | '*' } else { sign is '.' | ')' }
  if is_marker { end + 1 } else { none }
}

// Returns the backticks or tildes at the start of a line that opens or closes a block of code.
pub fn fence_of(line: Str) -> Str? {
  if line.starts_with("~~~") { return line[..line.skip(0, "~")] }
  size = line.skip(0, "`")
  if size >= 3 and not line[size..].has('`') { line[..size] } else { none }
}

fn closes_fence(line: Str, opener: Str) -> Bool {
  content = line.trim()
  line.skip(0, " ") < code_indent and fence_of(content) == content and content.starts_with(opener)
}

// A line such as `* * *`, or a heading's underline.
fn is_rule(line: Str) -> Bool {
  line.get(0) is some(mark)
    and mark is '-' | '*' | '_' | '='
    and line.bytes.all(byte => byte == mark or byte == ' ')
    and line.bytes.count(byte => byte == mark) >= 3
}

fn is_heading(line: Str) -> Bool {
  level = line.skip(0, "#")
  1 <= level <= 6 and line.get(level) is none | some(' ' | '\t')
}

const marker_bytes = ascii_set(" \t>-+*0123456789.)")

// A tab among the markers and indentation reaches the next multiple of four columns.
fn expand_leading_tabs(line: Str) -> Text {
  end = line.skip(0, marker_bytes)
  var expanded = ""
  for at, piece in line[..end].split('\t').list() {
    if at > 0 { expanded.add(" ".repeat(4 - expanded.size % 4)) }
    expanded.add(piece)
  }

  expanded + line[end..]
}
