// What a journal's file holds. After a line that says what it is, there's an entry that names the
// source of its results, and then one for each result. Each line here begins with the byte 1E:
//
//     ripple journal 1
//     9cd874c1 {"root":"/home/ann/docs"}
//     52ddfc19 {"item":"a.md","result":{"title":"A"},"next":["b.md"]}
//
// The number is the CRC-32 of the JSON that follows it.
import crc
import json { Json }
import ./crawl { Saved, Visit }

// JSON never has this byte or a line break in it. With both ends of each entry marked, one damaged
// byte can't make two entries pass for an incomplete one.
const mark: u8 = 0x1e

// It begins with the mark, so that no short text file passes for a journal that was cut off.
pub const first_line = "\u{1e}ripple journal 1\n"

// The mark, the checksum and a space.
const prefix_size = 10

// Where the results come from: a worker of the user's, or the built-in one with this root.
pub type Source = worker(Text) | root(Text)

pub Source is Json { is_saved = true }

data Entry { item: Text, result: json.RawJson, next: List<Text> }

Entry is Json { is_saved = true }

// `end` is where the last whole entry ends, or 0 if there's no whole header.
pub data Contents { saved: Saved = Map(), end: Size = 0 }

pub type Refusal = not_a_journal | damaged(line: Int) | written_for(Source)

pub fn encode_header(source: Source) -> Text { first_line + wrap(json.encode(source)) }

pub fn encode(item: Str, result: json.RawJson, next: [Text]) -> Text {
  wrap(json.encode(Entry { item, result, next: copy next }))
}

fn wrap(body: Str) -> Text { "{prefix_for(body)}{body}\n" }

fn prefix_for(body: [u8]) -> Text { "{Char(mark)}{Int(crc.crc32(0, body)).hex(8)} " }

// Whether a file that begins with these bytes may be a journal.
pub fn is_journal(start: [u8]) -> Bool {
  start.starts_with(first_line) or first_line.bytes.starts_with(start)
}

// Reads a journal of results from `source`. It may be cut off anywhere.
pub fn decode(bytes: [u8], source: Source) -> Contents {
  if not is_journal(bytes) { fail Refusal.not_a_journal }
  var contents = Contents {}, at = first_line.size, line_number = 2
  while at < bytes.size {
    rest = bytes[at..]
    line = if rest.find('\n') is some(end) { rest[..end + 1] } else { rest }
    is_readable = if line_number == 2 {
      check_source(line, source)
    } else {
      add_result(edit contents.saved, line)
    }

    if not is_readable {
      if line.size == rest.size and not line[1..].has(mark) { break }
      fail Refusal.damaged(line_number)
    }

    at += line.size
    line_number += 1
    contents.end = at
  }

  contents
}

// Returns false if the line is unreadable, and fails if it names another source.
fn check_source(line: [u8], source: Source) -> Bool {
  found = unwrap<Source>(line) else return false
  if found != source { fail Refusal.written_for(found) }
  true
}

// Returns false if the line is unreadable. An item's later entry replaces its earlier one.
fn add_result(edit saved: Saved, line: [u8]) -> Bool {
  claim if unwrap<Entry>(line) is some(entry) {
    result
      and saved.get(entry.item) is some(visit)
      and visit.outcome is :result(value)
      and identical(value, entry.result)
      and visit.next == entry.next
      and every other: Text {
        other == entry.item or identical(saved.get(other), (old saved).get(other))
      }
  } else {
    not result and identical(saved, old saved)
  }

  Entry { item, result, next } = unwrap<Entry>(line) else return false
  saved[item] = Visit { outcome: :result(result), next }
  true
}

fn unwrap<T: Json + Owned>(line: [u8]) -> T? {
  body = try line.strip_suffix("\n")?.slice(prefix_size, line.size - 1)
  if not line.starts_with(prefix_for(body)) { return none }
  json.decode_saved<T>(body) catch _ { none }
}
