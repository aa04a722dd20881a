// Finds the title and the links of a document. HTML is read here, and Markdown in markdown/.
import html
import ./markdown/markdown

// The base and each link are URLs, whose escapes haven't been decoded.
pub data Document { title: Text? = none, base: Text? = none, links: List<Text> = [] }

pub type Format = markdown | html

// Returns none for a file that has no links to read, such as a picture.
pub fn format_of(name: Str) -> Format? {
  (_, extension) = name.cut_last('.')
  match (try extension).lower_ascii() {
    "md" | "markdown" => :markdown
    "html" | "htm" => :html
    else => none
  }
}

pub fn parse(format: Format, text: Str) -> Document {
  match format {
    :markdown => {
      markdown.Contents { title, links } = markdown.parse(text)
      Document { title, links }
    }
    :html => parse_html(text)
  }
}

fn parse_html(text: Str) -> Document {
  var document = Document {}, is_in_title = false
  for token in html.tokenizer(text) {
    match token {
      :start(tag) if tag.name == "base" => if document.base is none {
        if tag.get("href") is some(base) { document.base = url_in(base) }
      }
      :start(tag) => for attribute in ["href", "src"] {
        if tag.get(attribute) is some(link) { document.links.push(url_in(link)) }
      }
      :text(words) => if is_in_title and document.title is none {
        document.title = words.words().list().join(" ")
      }
      :end(_) | :comment(_) => {}
    }

    is_in_title = token is :start(opened) and opened.name == "title"
  }

  document
}

// Reads an attribute's URL as a browser does.
fn url_in(attribute: Str) -> Text {
  attribute.trim().split_in(tabs_and_breaks).list().join("").replace("\\", "/")
}

const tabs_and_breaks = ascii_set("\t\n\r")
