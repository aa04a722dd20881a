// Reads Markdown's links and definitions.
import html
import unicode
import ./syntax { Span, space }

// A link's target, and where the text that was read for it ends.
data Link { target: Text, end: Size }

// Returns the target of each definition and each `[text](target)` that's outside the spans of code,
// which are in order.
pub fn targets_in(text: Str, code: [Span]) -> List<Text> {
  var targets = List<Text>(), at = 0, passed = 0
  while at < text.size {
    if code.get(passed) is some(span) and at >= span.start {
      at = max(at, span.end)
      passed += 1
    } else if text[at] == '\\' {
      at += 2
    } else if (read_inline_link(text, at) else read_intended_definition(text, at)) is some(link) {
      targets.push(link.target)
      at = link.end
    } else {
      at += 1 + (text.bytes[at + 1..].find_in(brackets_and_escapes) else break)
    }
  }

  targets
}

// The labels that a document defines. Case and spacing don't count.
pub type Labels { keys: Set<Text> = Set() }

pub fn Labels.new() -> Labels { Labels {} }

pub fn Labels.add_from(edit self, paragraph: Str) {
  for label in leading_definitions(paragraph).0 { @keys.add(key_of(label)) }
}

fn Labels.has(self, label: Str) -> Bool { is_label(label) and @keys.has(key_of(label)) }

fn key_of(label: Str) -> Text { unicode.fold_full(label.words().list().join(" ")) }

// If the brackets at `open` and `close` hold a link's text, returns where that link ends.
pub fn end_of_link(text: Str, open: Size, close: Size, labels: Labels) -> Size? {
  if read_inline_link(text, close) is some(link) { return link.end }
  following = read_brackets(text, close + 1)
  if following is some(label) and is_label(label) {
    return if labels.has(label) { close + label.size + 3 } else { none }
  }

  // In `[text]` and `[text][]`, the text is the label.
  own = try read_brackets(text, open)
  if open + own.size + 1 != close or not labels.has(own) { return none }
  if following == "" { close + 3 } else { close + 1 }
}

// Reads `](target "title")`.
fn read_inline_link(text: Str, start: Size) -> Link? {
  if not text.bytes[start..].starts_with("](") { return none }
  link = try read_target(text, start + 2)
  close = text.skip(end_of_title(text, link.end) else link.end, space)
  if text.get(close) == ')' { Link { ..link, end: close + 1 } } else { none }
}

// Reads a definition on any line of a paragraph, and not just at its start as CommonMark does.
fn read_intended_definition(text: Str, start: Size) -> Link? {
  if start > 0 and text[start - 1] != '\n' { return none }
  (label, link) = try read_definition(text, start)

  // With `[^` it's a footnote. If a whole link follows the colon, that's the one that was meant.
  if label.starts_with("^") or link.target.is_empty() or link.target.contains("](") { return none }
  link
}

// Returns the labels that a paragraph begins by defining, and where the rest of it begins.
pub fn leading_definitions(text: Str) -> (List<Str>, Size) {
  var labels = List<Str>(), at = 0
  while read_definition(text, at) is some((label, link)) and is_label(label) {
    labels.push(label)
    at = text.skip(link.end, space)
  }

  (labels, at)
}

// Reads `[label]: target "title"`, up to the end of a line.
fn read_definition(text: Str, start: Size) -> (Str, Link)? {
  label = try read_brackets(text, start)
  colon = start + label.size + 2
  if text.get(colon) != ':' or colon + 1 == text.size { return none }
  link = try read_target(text, colon + 1)
  if end_of_title(text, link.end) is some(end) and ends_line(text, end) {
    return (label, Link { ..link, end })
  }

  if ends_line(text, link.end) { (label, link) } else { none }
}

// Reads `[text]` that has no other brackets in it, and returns the text.
fn read_brackets(text: Str, start: Size) -> Str? {
  if text.get(start) != '[' { return none }
  close = try find_unescaped(text, start + 1, brackets)
  if text[close] == ']' { text[start + 1..close] } else { none }
}

const max_label_chars = 999  // This limit is CommonMark's.

fn is_label(text: Str) -> Bool { not text.is_blank() and text.char_count() <= max_label_chars }

fn ends_line(text: Str, at: Size) -> Bool { text.get(at) is none | some('\n') }

const brackets = ascii_set("[]")
const brackets_and_escapes = ascii_set("[]\\")
const special_in_target = ascii_set(" \t\n()<>\\")
const parentheses = ascii_set("()")
const punctuation = ascii_set_where(c => c is '!'..='/' | ':'..='@' | '['..='`' | '{'..='~')

// CommonMark allows a limit. Without one, each `](` of many would be read to the end of them all.
const max_parentheses = 32

// Reads `<a target>`, or a word whose parentheses are balanced.
fn read_target(text: Str, from: Size) -> Link? {
  start = text.skip(from, space)
  is_bracketed = text.get(start) == '<'
  first = if is_bracketed { start + 1 } else { start }
  var depth = 0, at = first
  while text.get(at) is some(byte) {
    if is_escape(text, at) {
      at += 1
    } else if is_bracketed {
      if byte is '<' | '>' | '\n' { break }
    } else if space.has(byte) or (byte == ')' and depth == 0) or depth > max_parentheses {
      break
    } else if byte == '(' {
      depth += 1
    } else if byte == ')' {
      depth -= 1
    }

    at += 1
    at += text.bytes[at..].find_in(special_in_target) else text.size - at
  }

  if depth > 0 or (is_bracketed and text.get(at) != '>') { return none }
  Link {
    target: html.unescape_attribute(without_escapes(text[first..at])),
    end: if is_bracketed { at + 1 } else { at },
  }
}

fn is_escape(text: Str, at: Size) -> Bool {
  text[at] == '\\' and text.get(at + 1) is some(escaped) and punctuation.has(escaped)
}

fn without_escapes(text: Str) -> Text {
  var plain = "", rest = text
  while rest.find('\\') is some(at) {
    plain.add(rest[..at])
    kept = if is_escape(rest, at) { at + 1 } else { at }
    plain.add(rest[kept..kept + 1])
    rest = rest[kept + 1..]
  }

  plain + rest
}

// A title comes after a space, in quotes or in parentheses.
fn end_of_title(text: Str, from: Size) -> Size? {
  start = text.skip(from, space)
  if start == from { return none }
  close = try match try text.get(start) {
    '"' => find_unescaped(text, start + 1, "\"")
    '\'' => find_unescaped(text, start + 1, "'")
    '(' => find_unescaped(text, start + 1, parentheses)
    else => none
  }

  if text[close] == '(' { none } else { close + 1 }
}

fn find_unescaped(text: Str, from: Size, wanted: AsciiSet) -> Size? {
  var at = from
  while text.get(at) is some(byte) {
    if wanted.has(byte) { return at }
    at += if byte == '\\' { 2 } else { 1 }
  }

  none
}
