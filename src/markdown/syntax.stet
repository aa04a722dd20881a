// What Markdown's modules have in common.

// A part of a block's text, such as a span of code or a table's cell.
pub data Span { start: Size, end: Size }

// What may come between the parts of a link or of a tag.
pub const space = ascii_set(" \t\n")
