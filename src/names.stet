// A document's name is its path from the root folder, in one spelling. Duplicates are recognized by
// name, so a/../b.md and ./b.md both have to become b.md.
import system

// The root itself is ".". A path that leads out of it keeps its leading "..".
pub fn normalize(path: Str) -> Text {
  var parts = List<Str>()
  for part in path.split('/') {
    if part == ".." and parts.last() is some(parent) and parent != ".." {
      parts.pop()
    } else if part != "" and part != "." {
      parts.push(part)
    }
  }

  if parts.is_empty() { "." } else { parts.join("/") }
}

pub fn is_outside_root(name: Str) -> Bool { name == ".." or name.starts_with("../") }

// Returns the folder that the links of the document `name` are relative to, or none if its base is
// on another site.
pub fn base_folder(name: Str, base: Str?) -> Text? {
  own_folder = normalize("{name}/..")
  address = base else return own_folder

  // A browser ignores these two kinds of base.
  if address.cut(':') is (scheme, some(_)) and scheme.lower_ascii() is "data" | "javascript" {
    return own_folder
  }

  // What follows the last slash is a file in that folder, unless it's "..".
  path = try local_path(address)
  file_start = if path.find_last('/') is some(slash) { slash + 1 } else { 0 }
  follow(own_folder, if decode(path[file_start..]) == ".." { path } else { path[..file_start] })
}

// Returns the name that a link which is relative to `folder` refers to. Returns none if it's a link
// to another site, or within the same document.
pub fn resolve(folder: Str, link: Str) -> Text? {
  path = try local_path(link)
  if path.is_empty() { none } else { follow(folder, path) }
}

// Returns a link without its query and fragment, or none if it leads to another site.
fn local_path(link: Str) -> Str? {
  (address, _) = link.cut('#')
  (path, _) = address.cut('?')
  if path.starts_with("//") or scheme_of(path) is not none { none } else { path }
}

fn follow(folder: Str, encoded: Str) -> Text {
  path = decode(encoded)
  normalize(if path.starts_with("/") { path } else { "{folder}/{path}" })
}

// As in a browser, a % that doesn't begin an escape stands for itself.
fn decode(encoded: Str) -> Text {
  system.decode_file_name(encoded.bytes.percent_decode_lenient())
}

const scheme_bytes = ascii_set_where(c => c.is_letter() or c.is_digit() or c is '+' | '-' | '.')

// Returns the scheme that a URL begins with, such as "https", without its colon.
pub fn scheme_of(link: Str) -> Str? {
  if not (try link.get(0)).is_letter() { return none }
  end = link.skip(0, scheme_bytes)
  if link.get(end) == ':' { link[..end] } else { none }
}
