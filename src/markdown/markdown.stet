// Finds the title and the links of a Markdown document. Most of the work is to tell code from
// prose, since a link in code isn't followed. The modules in this folder do it in these steps:
//
// 1. `blocks` splits the text into paragraphs, headings, blocks of HTML and the rows of tables, and
//    leaves out fenced code.
// 2. `code_spans` finds the code between backticks in each block.
// 3. `links` reads the links and definitions in the rest of each block.
// 4. `titles` picks the title from among the blocks.
//
// The first two rely on `raw_html` and `tables` to recognize HTML and tables, and on `links` to
// know where a link or a definition ends. `syntax` has the few things that several of them share.
import ./blocks { Block }
import ./code_spans
import ./links { Labels }
import ./titles

pub data Contents { title: Text?, links: List<Text> }

pub fn parse(text: Str) -> Contents {
  parts = blocks.split(text.trim_prefix("\u{feff}"))
  Contents { title: titles.find(parts), links: find_links(parts) }
}

fn find_links(parts: [Block]) -> List<Text> {
  // CommonMark sees no definitions in indented code, so those mustn't count outside it.
  var real_labels = Labels.new(), all_labels = Labels.new()
  for block in parts {
    if block.kind is not :paragraph | :underlined(_) { continue }
    all_labels.add_from(block.text)
    if block.place is not :indented_code { real_labels.add_from(block.text) }
  }

  var targets = List<Text>()
  for block in parts {
    if block.kind is :html {
      for text in blocks.paragraphs_in_html(block.text) {
        targets.append(links.targets_in(text, []))
      }
    } else {
      labels = if block.place is :indented_code { all_labels } else { real_labels }
      targets.append(links.targets_in(block.text, code_spans.find(block, labels)))
    }
  }

  targets
}
