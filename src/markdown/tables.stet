// Reads the rows of GitHub's tables. A row has no blanks at either end.
import ./syntax { Span }

// A bar ends a cell even between backticks, unless it follows a backslash. The outer bars may be
// left out.
pub fn cells(row: Str) -> List<Span> {
  var found = List<Span>(), start = 0
  for at, byte in row.bytes {
    if byte != '|' or (at > 0 and row[at - 1] == '\\') { continue }
    if at > 0 { found.push(Span { start, end: at }) }
    start = at + 1
  }

  if start < row.size { found.push(Span { start, end: row.size }) }
  found
}

const delimiter_bytes = ascii_set("|:- \t")

// Whether a line such as `|--|:-:|` makes the last line of this paragraph a table's header.
pub fn is_delimiter_for(paragraph: Str, line: Str) -> Bool {
  // Dashes alone are an underline.
  if line.skip(0, delimiter_bytes) < line.size or line.skip(0, "-") == line.size { return false }
  columns = cells(line).map(cell => line[cell.start..cell.end].trim())
  not columns.is_empty()
    and columns.all(column => is_dashes(column.trim_prefix(":").trim_suffix(":")))
    and columns.size == cells(paragraph[start_of_header(paragraph)..]).size
}

pub fn start_of_header(paragraph: Str) -> Size {
  if paragraph.find_last('\n') is some(end) { end + 1 } else { 0 }
}

fn is_dashes(text: Str) -> Bool { not text.is_empty() and text.skip(0, "-") == text.size }
