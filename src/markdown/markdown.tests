fn links_in(text: Str) -> List<Text> { parse(text).links }

test "Markdown's links, pictures and definitions" {
  expect links_in("See [a](a.md), ![b](b.png \"B\") and [![c](c.png)](d.md).")
    == ["a.md", "b.png", "c.png", "d.md"]
  expect links_in("[over\ntwo lines](a.md)") == ["a.md"]
  expect links_in("[a]: a.md\r\n  [b]: <b c.md> 'B'") == ["a.md", "b c.md"]
  expect links_in(`[a](<my notes.md>) [b](f(1).md) [c](a\_b.md) [d](é&amp;.md)`)
    == ["my notes.md", "f(1).md", "a_b.md", "é&.md"]
}

test "code, footnotes and prose aren't links" {
  expect links_in("`[a](a.md)` ``a ` [b](b.md)`` ` [c](c.md)") == ["c.md"]
  expect links_in("````md\n```\n[a](a.md)\n````\n[b](b.md)\n~~~\n[c](c.md)") == ["b.md"]
  expect links_in("```a``` [b](b.md)") == ["b.md"]
  expect links_in("[^1]: Ibid.\n[note]: this is prose, with [a](a.md)") == ["a.md"]
  expect links_in(`\[a\](a.md) [b](two words) [c](open`) == []
}

test "a link, a definition or a span of code may be wrapped over lines" {
  expect links_in("See the [instructions](\na.md).") == ["a.md"]
  expect links_in("[issue tracker]:\n  a.md") == ["a.md"]
  expect links_in("Run `git\nlog`, read [this](a.md), and run `make`.") == ["a.md"]
}

test "what only begins like a link isn't one, and hides none" {
  expect links_in("[Warning]: deprecated (see [a](a.md)) in 2.0") == ["a.md"]
  expect links_in("[x]: Read \"[a](a.md)\" first") == ["a.md"]
  expect links_in("[Next]: [a](a.md)") == ["a.md"]
  expect links_in("If f[i](<3, see [a](a.md)") == ["a.md"]
  expect links_in("f[0](x 'quoted' word)") == []
}

test "a link's title is neither code nor a link" {
  expect links_in("[a](a.md \"`\") [b](b.md '[no](no.md)') `c`") == ["a.md", "b.md"]
}

test "a fenced block in a list, in a quote or in indented code doesn't hide what follows" {
  block = each(
    "1. ```sh\n   [no](no.md)\n   ```",
    "> ```\n> [no](no.md)\n> ```",
    "- It's never closed.\n  ```\n  [no](no.md)",
    "Begin a block with\n\n    ```",
    "```md\n- Quoted:\n\n      ```\n[no](no.md)\n```",
  )
  expect links_in("{block}\n\n[a](a.md)") == ["a.md"]
}

test "a tab indents as far as four spaces do" {
  expect links_in("-\t```\n\t[no](no.md)\n    ```\n\t[a](a.md)") == ["a.md"]
  expect links_in("1. Run:\n\n\t```\n\t[no](no.md)\n\t```\n\t[a](a.md)") == ["a.md"]
}

test "a definition may be in a list or a quote" {
  expect links_in("> [a]: a.md\n\n- [b]: b.md") == ["a.md", "b.md"]
}

test "links and definitions in a comment are followed, even between backticks" {
  expect links_in("<!--\n- [a]: a.md\n\n> [b](\n> b.md) `[c](c.md)`\n[Note]:\n\nold\n-->")
    == ["a.md", "b.md", "c.md"]
}

test "a label that's defined in indented code doesn't count outside it" {
  expect links_in("    [`]: a.md\n\n[b][`] c` [d](d.md) `e`") == ["a.md", "d.md"]
}

test "a Markdown title is the first top heading outside code" {
  expect parse("```\n# comment\n```\n## Small\n# One \n# Two").title == "One"
  expect parse("\u{feff}# One").title == "One"
  expect parse("    # comment\n\n# One").title == "One"
  expect parse("text").title is none
}

table Piece | text: Str {
  open      | "["
  close     | "]"
  target    | "]("
  defines   | "]:"
  left      | "("
  right     | ")"
  less      | "<"
  greater   | ">"
  tick      | "`"
  backslash | "\\"
  space     | " "
  accent    | "é"
}

test "a damaged line doesn't hide the link on the next" (pieces: List<Piece>) {
  damaged = pieces.map(piece => piece.text).join("")
  if blocks.fence_of(damaged.trim()) is none {
    expect links_in("{damaged}\n[a](a.md)").last() == "a.md"
  }
}

// What goes before the first line of something that's nested, and before its other lines.
table Nesting | first: Str         | others: Str {
  quote       | "> "               | "> "
  bullet      | "- "               | "  "
  wide_bullet | " *  "             | "    "
  number      | "10. "             | "    "
  admonition  | "!!! note\n\n    " | "    "
}

// Each has one link, to HERE, or else only something like a link in its code.
table Passage    | text: Str {
  link           | "See [this](HERE)."
  definition     | "[label]: HERE"
  code           | "```sh\n[no](no.md)\n\n# no\n```"
  code_of_fences | "~~~~\n~~~\n> ~~~~\n    ~~~~\n[no](no.md)\n~~~~"
  code_then_link | "```\n```\n[this](HERE)"
  rule_then_link | "* * *\n[this](HERE)"
}

fn nest(text: Str, nestings: [Nesting]) -> Text {
  var nested: Text = text
  for nesting in nestings.first_items(4) {
    nested = nesting.first + nested.replace("\n", "\n{nesting.others}")
  }

  nested
}

data Section { nestings: List<Nesting>, passage: Passage }

test "just the links that were written are found, however they're nested" (
  sections: List<Section>,
) {
  var document = "", expected = List<Text>()
  for number, section in sections {
    text = nest(section.passage.text.replace("HERE", "{number}.md"), section.nestings)
    document.add("{text}\n\nAnd then:\n\n")
    if section.passage.text.contains("HERE") { expected.push("{number}.md") }
  }

  expect parse("{document}# End") == Contents { title: "End", links: expected }
}

// A paragraph may be wrapped at any ~, which is otherwise a space.
table Phrase       | text: Str {
  link             | "[some~words](~HERE~)"
  titled           | "[this](HERE~\"a~` and~[no](no.md)\")"
  bracketed        | "![this](<HERE>~(a~title))"
  code             | "`a~[no](no.md)~b`"
  code_with_tick   | "``a~`~[no](no.md)``"
  escaped_tick     | "\\`"
  open_angle       | "f[i](<3~or"
  open_parenthesis | "f[i](g(x~or"
  call             | "f[i](x~'y'~z)"
  aside            | "[Note]:~old (really) and"
}

test "just the links that were written are found, however a paragraph is wrapped" (
  phrases: List<Phrase>,
  breaks: [Bool; 7],
  is_defined: Bool,
) {
  var text = if is_defined { "[label]:~first.md~'a~title'\n" } else { "" }
  var expected: List<Text> = if is_defined { ["first.md"] } else { [] }
  for number, phrase in phrases {
    text.add(phrase.text.replace("HERE", "{number}.md") + "~")
    if phrase.text.contains("HERE") { expected.push("{number}.md") }
  }

  var wrapped = ""
  for at, words in text.split('~').list() {
    wrapped.add(words + if breaks[at % 7] { "\n" } else { " " })
  }

  expect links_in(wrapped) == expected
}

// In each, CommonMark with GitHub's tables leaves LINK outside code, whichever mark is put for @.
table StrayInBlock | text: Str {
  comment          | "<!-- @\n@\n\nLINK @ -->"
  after_comment    | "a @\n<!-- @ -->\nLINK @"
  preformatted     | "<PRE>\n\n@\nLINK @\n</pre>"
  script           | "<script src=a>\n\n@\nLINK @</script>"
  instruction      | "<?php\n\n@\nLINK @ ?>"
  declaration      | "<!DOCTYPE\n\n@\nLINK @>"
  character_data   | "<![CDATA[ >\n\n@\nLINK @ ]]>"
  block_tag        | "a\n<div>b\n@\nLINK @"
  lone_tag         | "<my-tag a='b' c>\n@\nLINK @"
  tag_in_span      | "a `b\n<my-tag>\n<!-x\nc` LINK `d`"
  cells            | "| a | b | c |\n|-|:-:|-|\n| @ | LINK | @ |"
  header           | "a @\nb @ | LINK | @\n--|--|--"
  rows             | "a\n:-\nb @\nLINK @"
  bar_in_cell      | "| a |\n|-|\n| `b \\| c` LINK `d` |"
  bar_in_span      | "a `b\n| c` LINK `d`"
  not_a_table      | "a `b | c\n|-|\nd` LINK `e`"
  number_in_span   | "a `b\n2) c` LINK `d`"
  long_number      | "1234567890. a `b\n2) c` LINK `d`"
  bullet_in_span   | "a `b\n+\nc` LINK `d`"
  signs_in_span    | "a `b\n= = =\n####### c` LINK `d`"
  indented_in_span | "a `b\n    - - -\n    # c` LINK `d`"
  feed_in_span     | "a `b\n\u{c}\nc` LINK `d`"
  indented_mark    | "a\n    @\n    LINK"
  after_indented   | "a\n\n    b @\nLINK @"
  after_underline  | "a @\n=\nb @\n--\nLINK @"
  lazy_underline   | "> a `b\n===\nc` LINK `d`"
  after_empty_item | "a\n\n-\n\n  ```\n```\nLINK"
}

table StrayInLine  | text: Str {
  comment          | "a <!-- @ > --> LINK @"
  instruction      | "a <? @ > ?> LINK @"
  declaration      | "a <!A @> LINK @"
  character_data   | "a <![CDATA[ > @ ]]> LINK @"
  attribute        | "a <b c=\"@ >\"\nd='@'/> LINK @"
  address          | "a <https://b/@> LINK @"
  email            | "<a@b%c.org> LINK @"
  not_a_tag        | "a <b `c> d` LINK `e`"
  tag_in_span      | "a `<b c='` LINK `'>`"
  title            | "[a](https://b '@') LINK @"
  not_a_title      | "a](https://b '`') c` LINK `d`"
  link_in_link     | "[[a](https://b)](https://c '`') d` LINK `e`"
  picture_in_link  | "[![a](https://b)](https://c '@') LINK @"
  reference_inside | "[A]: https://b\n\n[[a]](https://c '`') d` LINK `e`"
  label            | "[a][É @] LINK @\n\n[é  @]: https://b"
  unknown_label    | "[a][`] b` LINK `c`"
  definition       | "[^a]: https://b '@'\nLINK @"
  not_a_definition | "a\n[b]: https://c '`'\nd` LINK `e`"
}

table Mark    | text: Str {
  tick        | "`"
  two_ticks   | "``"
  three_ticks | "```"
  tildes      | "~~~"
}

table LineEnding | text: Str {
  unix           | "\n"
  windows        | "\r\n"
  old_mac        | "\r"
}

// The text is followed by real code, which still has to hide what's in it. A % stands for an @.
fn check_stray(stray: Str, mark: Mark, nestings: [Nesting], ending: LineEnding) {
  text = stray.replace("@", mark.text).replace("%", "@").replace("LINK", "[this](a.md)")
  document = "{nest(text, nestings)}\n\n`[no](no.md)`\n~~~\n[no](no.md)\n~~~\n[last](z.md)"
  found = links_in(document.replace("\n", ending.text))
  expect found.filter(link => not link.starts_with("https:")) == ["a.md", "z.md"]
}

test "whatever block a backtick or a tilde is in, it hides a link only if it makes code" (
  mark: Mark,
  nestings: List<Nesting>,
  ending: LineEnding,
) {
  for stray in StrayInBlock.all { check_stray(stray.text, mark, nestings, ending) }
}

test "whatever is around it in its line, a backtick hides a link only if it makes code" (
  mark: Mark,
  nestings: List<Nesting>,
  ending: LineEnding,
) {
  for stray in StrayInLine.all { check_stray(stray.text, mark, nestings, ending) }
}

test "code is told from prose however deep it's nested" {
  markers = each("> ", "- ").repeat(300)
  others = markers.replace("-", " ")
  expect links_in("{markers}a `\n{others}\n{others}[a](a.md) `") == ["a.md"]
  expect links_in("{markers}~~~\n{others}[no](no.md)\n[a](a.md)") == ["a.md"]
}

table Heading | text: Str                          | title: Str {
  plain       | "# A  title"                       | "A  title"
  indented    | "   #   Title\t"                   | "Title"
  closed      | "# Title  ###  "                   | "Title"
  with_sign   | "# Using C#"                       | "Using C#"
  closed_sign | "# C# #"                           | "C#"
  inner_sign  | "# The # sign \\#"                 | "The # sign \\#"
  underlined  | "Title #\n====="                   | "Title #"
  wrapped     | " A long \n     title\n| here\n =" | "A long title | here"
  defined     | "[a]: a.md\n'A'\nTitle\n=="        | "Title"
  after_table | "a | b\n-|-\n# Title"              | "Title"
  after_note  | "<!-- a -->\nTitle\n="             | "Title"
}

// None of these has a title.
table Decoy    | text: Str {
  small        | "## No\n\nNo\n--\n\n#No"
  empty        | "#\n# ##"
  listed       | "- # No\n\n  No\n  ==\n***"
  quoted       | "> # No\n> No\n> ==\n> No\n=="
  fenced       | "~~~\n# No\nNo\n==\n~~~"
  indented     | "## No\n    # No\n    No\n    =="
  preformatted | "<pre>\n\n# No\n\n</pre>"
  comment      | "<!--\n# No\n\nNo\n==\n\n-->"
  late_comment | "<div>\n<!-- a --> <!--\n\n# No\n\nNo\n==\n\n-->\n</div>"
  list_comment | "<div><!--\n\n# No\n- a\n-->\n***"
  no_comment   | "`<!--`\n\n<script>'<!--'</script>\n<a b='<!--'>"
  not_a_line   | "No\n= =\n    ==\n\n=="
  definition   | "[a]: a.md\n=="
  row          | "a | b\n-|-\nNo\n=="
  rules        | "***\n---\n\n---"
}

// Each is valid YAML, and the last three leave something open for a reader of Markdown.
table FrontMatter | text: Str {
  empty           | "---\n---\n"
  comment         | "---\n# No\n\nsee: '[this](first.md)'\n---\n"
  underline       | "---\na: |\n No\n ==\n ---\n---\n"
  open_fence      | "---\nsee: '[this](first.md)'\na: |\n ```\n---\n"
  open_comment    | "---\na: |\n <!--\n---\n"
  open_tag        | "---\na: |\n <div>\n---\n"
}

test "the title is the first top heading that a reader sees, whatever comes before it" (
  front_matter: FrontMatter?,
  decoys: List<Decoy>,
  headings: List<Heading>,
  ending: LineEnding,
) {
  matter = front_matter?.text else ""
  parts = decoys.map(decoy => decoy.text) + headings.map(heading => heading.text)
  text = "{matter}{parts.join("\n\n")}\n\n[last](last.md)"
  document = parse(text.replace("\n", ending.text))
  expect document.title == headings.first()?.title
  expect document.links.has("last.md")
  expect document.links.has("first.md") == matter.contains("first.md")
}

test "only a real comment that a block of HTML leaves open hides a later heading" {
  expect parse("<div><!-- a --><{each("?", "!")}b\n\n# A").title == "A"
  expect parse("<div><!-- a --\n\n# A").title is none
}

test "front matter needs a first line and a later one of just three dashes" {
  text = each("---\n# A", "\n---\n# A\n---", "----\n# A\n---", "---\n# A\n--- x\n ---\n----")
  expect parse(text).title == "A"
  expect parse("\u{feff}---\n# A\n---").title is none
}

test "what looks like front matter doesn't make code of prose" {
  expect links_in("---\n```yaml\n---\n```\n[a](a.md)") == ["a.md"]
}
