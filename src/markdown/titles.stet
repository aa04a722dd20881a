// Finds a Markdown document's title, which is its first heading of level one that has any text.
import html
import ./blocks { Block }
import ./links

pub fn find(parts: [Block]) -> Text? {
  var is_in_comment = false
  for block in parts {
    if block.place is :top
        and not is_in_comment
        and title_in(block) is some(title)
        and not title.is_empty() {
      return title
    }

    is_in_comment = ends_in_comment(block, is_in_comment)
  }

  none
}

fn title_in(block: Block) -> Text? {
  text = block.text
  match block.kind {
    :heading => without_closing_signs(try text.strip_prefix("# ")).trim()
    :underlined('=') => text[links.leading_definitions(text).1..].replace("\n", " ")
    :underlined(_) | :paragraph | :html | :row => none
  }
}

fn without_closing_signs(heading: Str) -> Str {
  rest = heading.trim_end_chars("#")
  if rest.bytes.last() is none | some(' ' | '\t') { rest } else { heading }
}

// A comment that opens partway through a block of HTML may outlast that block.
fn ends_in_comment(block: Block, begins_in_comment: Bool) -> Bool {
  rest = if begins_in_comment { block.text.cut_text("-->").1 else return true } else { block.text }
  if block.place is not :top or block.kind is not :html or not rest.contains("<!--") {
    return false
  }

  leaves_comment_open(rest)
}

// The tokenizer doesn't say whether a comment was closed, so this adds a tag, which an open comment
// would swallow. It also counts `<?a` and `<!a` as comments, and those end at any `>`. So the added
// `>` closes them first, and the space keeps it from completing a `-->`.
fn leaves_comment_open(text: Str) -> Bool {
  var is_open = false
  probed = "{text} ><br>"
  for token in html.tokenizer(probed) { is_open = token is :comment(_) }

  is_open
}
