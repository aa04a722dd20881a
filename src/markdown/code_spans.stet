// Finds a block's spans of code, as CommonMark does. It reads from left to right, and a backtick
// opens nothing if it's in a definition, in HTML, in an autolink or after a link's text.
import ./blocks { Block }
import ./links { Labels }
import ./raw_html
import ./syntax { Span }
import ./tables

pub fn find(block: Block, labels: Labels) -> List<Span> {
  text = block.text
  if not text.has('`') { return [] }
  match block.kind {
    :paragraph | :underlined(_) => scan(text, links.leading_definitions(text).1, labels)
    :heading => scan(text, 0, labels)
    :row => tables.cells(text).flat_map(cell => scan(text[..cell.end], cell.start, labels))
    :html => []
  }
}

// A `[` that may begin a link's text.
data Bracket { at: Size, is_picture: Bool }

fn scan(text: Str, from: Size, labels: Labels) -> List<Span> {
  last_runs = find_last_runs(text, from)
  var spans = List<Span>(), brackets = List<Bracket>(), missing = Set<Text>()
  var at = from, last_link = from
  while text.get(at) is some(byte) {
    var next = at + 1
    match byte {
      '\\' => next = at + 2
      '`' => {
        next = text.skip(at, "`")
        if end_of_code(text, at, last_runs) is some(end) {
          spans.push(Span { start: at, end })
          next = end
        }
      }
      '<' => next = raw_html.end_of_inline(text, at, edit missing) else next
      '[' => brackets.push(Bracket { at, is_picture: false })
      '!' if text.get(at + 1) == '[' => {
        brackets.push(Bracket { at: at + 1, is_picture: true })
        next = at + 2
      }
      // A picture may have a link in it, but a link may not.
      ']' => if brackets.pop() is some(open) and (open.is_picture or open.at >= last_link) {
        if links.end_of_link(text, open.at, at, labels) is some(end) {
          if not open.is_picture { last_link = at }
          next = end
        }
      }
      else => {}
    }

    at = next
  }

  spans
}

// A span of code ends at the next run of as many backticks. With no such run, they're plain text.
fn end_of_code(text: Str, start: Size, last_runs: Map<Int, Size>) -> Size? {
  opened = text.skip(start, "`")
  if (try last_runs.get(opened - start)) <= start { return none }

  var at = opened
  loop {
    (run, end) = next_run(text, at) else panic("a run of this length is still to come")
    if end - run == opened - start { return end }
    at = end
  }
}

// Where the last run of backticks of each length begins. It saves a search for one that isn't
// there.
fn find_last_runs(text: Str, from: Size) -> Map<Int, Size> {
  var last_runs = Map<Int, Size>(), at = from
  while next_run(text, at) is some((run, end)) {
    last_runs[end - run] = run
    at = end
  }

  last_runs
}

fn next_run(text: Str, from: Size) -> (Size, Size)? {
  run = from + try text[from..].find('`')
  (run, text.skip(run, "`"))
}
