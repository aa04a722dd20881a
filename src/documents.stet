// Finds the title and the links of a Markdown or an HTML document.
import html
import ./markdown/blocks
import ./markdown/code_spans
import ./markdown/links
import ./markdown/titles

// The base and each link are URLs, whose escapes haven't been decoded.
pub data Document { title: Text? = none, base: Text? = none, links: List<Text> = [] }

pub type Format = markdown | html

// Returns none for a file that has no links to read, such as a picture.
pub fn format_of(name: Str) -> Format? {
  (_, extension) = name.cut_last('.')
  match (try extension).lower_ascii() {
    "md" | "markdown" => :markdown
    "html" | "htm" => :html
    else => none
  }
}

pub fn parse(format: Format, text: Str) -> Document {
  match format {
    :markdown => parse_markdown(text.trim_prefix("\u{feff}"))
    :html => parse_html(text)
  }
}

fn parse_html(text: Str) -> Document {
  var document = Document {}, is_in_title = false
  for token in html.tokenizer(text) {
    match token {
      :start(tag) if tag.name == "base" => if document.base is none {
        if tag.get("href") is some(base) { document.base = url_in(base) }
      }
      :start(tag) => for attribute in ["href", "src"] {
        if tag.get(attribute) is some(link) { document.links.push(url_in(link)) }
      }
      :text(words) => if is_in_title and document.title is none {
        document.title = words.words().list().join(" ")
      }
      :end(_) | :comment(_) => {}
    }

    is_in_title = token is :start(opened) and opened.name == "title"
  }

  document
}

// Reads an attribute's URL as a browser does.
fn url_in(attribute: Str) -> Text {
  attribute.trim().split_in(tabs_and_breaks).list().join("").replace("\\", "/")
}

const tabs_and_breaks = ascii_set("\t\n\r")

fn parse_markdown(text: Str) -> Document {
  parts = blocks.split(text)
  Document { title: titles.find(parts), links: find_links(parts) }
}

fn find_links(parts: [blocks.Block]) -> List<Text> {
  // CommonMark sees no definitions in indented code, so those mustn't count outside it.
  var real_labels = links.Labels.new(), all_labels = links.Labels.new()
  for block in parts {
    if block.kind is not :paragraph | :underlined(_) { continue }
    all_labels.add_from(block.text)
    if block.place is not :indented_code { real_labels.add_from(block.text) }
  }

  var targets = List<Text>()
  for block in parts {
    if block.kind is :html {
      for text in blocks.paragraphs_in_html(block.text) { targets.append(links.find(text, [])) }
    } else {
      labels = if block.place is :indented_code { all_labels } else { real_labels }
      targets.append(links.find(block.text, code_spans.find(block, labels)))
    }
  }

  targets
}
