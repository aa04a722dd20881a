// Finds the title and the links of a Markdown or an HTML document.
import html
import ./blocks

// Each link is a URL, as the document gives it.
pub data Document { title: Text? = none, links: List<Text> = [] }

pub type Format = markdown | html

// Returns none for a file that has no links to read, such as a picture.
pub fn format_of(name: Str) -> Format? {
  (_, extension) = name.cut_last('.')
  match (try extension).lower_ascii() {
    "md" | "markdown" => :markdown
    "html" | "htm" => :html
    else => none
  }
}

pub fn parse(format: Format, text: Str) -> Document {
  match format {
    :markdown => parse_markdown(text.trim_prefix("\u{feff}"))
    :html => parse_html(text)
  }
}

fn parse_html(text: Str) -> Document {
  var document = Document {}, is_in_title = false
  for token in html.tokenizer(text) {
    match token {
      :start(tag) => for attribute in ["href", "src"] {
        if tag.get(attribute) is some(link) { document.links.push(link.trim()) }
      }
      :text(words) => if is_in_title and document.title is none {
        document.title = words.words().list().join(" ")
      }
      :end(_) | :comment(_) => {}
    }

    is_in_title = token is :start(opened) and opened.name == "title"
  }

  document
}

fn parse_markdown(text: Str) -> Document {
  var document = Document {}
  for paragraph in blocks.paragraphs(text) {
    if document.title is none and not paragraph.is_nested {
      if paragraph.text.strip_prefix("# ") is some(heading) { document.title = heading.trim() }
    }

    for line in paragraph.text.lines() {
      if defined_link(line) is some(link) {
        document.links.push(link)
      } else {
        add_inline_links(line, edit document.links)
      }
    }
  }

  document
}

// Reads a line such as `[label]: target "title"`. One that begins with `[^` is a footnote.
fn defined_link(line: Str) -> Text? {
  (label, after) = (try line.strip_prefix("[")).cut(']')
  if label.starts_with("^") { return none }
  rest = try (try after).strip_prefix(":")
  (link, end) = read_target(rest, 0)
  if link.is_empty() or not may_follow_target(rest[end..]) { none } else { link }
}

// Finds each `[text](target)` that's outside a span of code.
fn add_inline_links(line: Str, edit links: List<Text>) {
  var at = 0
  while at < line.size {
    if line[at] == '\\' {
      at += 2
    } else if line[at] == '`' {
      at = end_of_code(line, at)
    } else if line.bytes[at..].starts_with("](") {
      (link, end) = read_target(line, at + 2)
      if end < line.size and may_follow_target(line[end..]) { links.push(link) }
      at = end
    } else {
      at += 1
    }
  }
}

// A span of code ends at the next run of as many backticks. With no such run, they're plain text.
fn end_of_code(line: Str, start: Size) -> Size {
  opened = line.skip(start, "`")
  var at = opened
  while line[at..].find('`') is some(offset) {
    run = at + offset
    at = line.skip(run, "`")
    if at - run == opened - start { return at }
  }

  opened
}

const blank = ascii_set(" \t")
const punctuation = ascii_set_where(c => c is '!'..='/' | ':'..='@' | '['..='`' | '{'..='~')

// Reads `<a target>`, or a word whose parentheses are balanced. Returns it and where it ends.
fn read_target(line: Str, from: Size) -> (Text, Size) {
  start = line.skip(from, blank)
  is_bracketed = line.get(start) == '<'
  var target = List<u8>(), depth = 0, at = if is_bracketed { start + 1 } else { start }
  while line.get(at) is some(byte) {
    if byte == '\\' and line.get(at + 1) is some(escaped) and punctuation.has(escaped) {
      at += 1
    } else if is_bracketed {
      if byte == '>' {
        at += 1
        break
      }
    } else if blank.has(byte) or (byte == ')' and depth == 0) {
      break
    } else if byte == '(' {
      depth += 1
    } else if byte == ')' {
      depth -= 1
    }

    target.push(line[at])
    at += 1
  }

  (html.unescape_attribute(target.utf8() else panic("only ASCII was left out")), at)
}

// Only a title or the end of the link may follow its target. Anything else makes it prose.
fn may_follow_target(rest: Str) -> Bool {
  rest.get(rest.skip(0, blank)) is none | some(')' | '"' | '\'' | '(')
}
