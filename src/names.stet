// A document's name is its path from the root folder, in one spelling. Duplicates are recognized by
// name, so a/../b.md and ./b.md both have to become b.md.
import system

// The root itself is ".". A path that leads out of it keeps its leading "..".
pub fn normalize(path: Str) -> Text {
  var parts = List<Str>()
  for part in path.split('/') {
    if part == ".." and parts.last() is some(parent) and parent != ".." {
      parts.pop()
    } else if part != "" and part != "." {
      parts.push(part)
    }
  }

  if parts.is_empty() { "." } else { parts.join("/") }
}

pub fn is_outside_root(name: Str) -> Bool { name == ".." or name.starts_with("../") }

// Returns the name that a link in the document `from` refers to. Returns none if it's a link to
// another site, or within the same document.
pub fn resolve(from: Str, link: Str) -> Text? {
  (address, _) = link.cut('#')
  (encoded, _) = address.cut('?')
  if encoded.is_empty() or encoded.starts_with("//") or has_scheme(encoded) { return none }

  // As in a browser, a % that doesn't begin an escape stands for itself.
  path = system.decode_file_name(encoded.bytes.percent_decode_lenient())
  normalize(if path.starts_with("/") { path } else { "{from}/../{path}" })
}

const scheme_bytes = ascii_set_where(c => c.is_letter() or c.is_digit() or c is '+' | '-' | '.')

fn has_scheme(link: Str) -> Bool {
  link.get(0) is some(first) and first.is_letter() and link.get(link.skip(0, scheme_bytes)) == ':'
}
