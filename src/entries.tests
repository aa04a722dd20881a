import ./protocol

const docs: Source = :root("/docs")

fn entry_for(item: Str) -> Text { encode(item, json.encode_raw("about {item}"), ["{item}+"]) }

// The header and each entry of a small journal.
fn sample() -> List<Text> {
  [encode_header(docs), entry_for("a"), entry_for("b"), entry_for("c")]
}

test "a journal from this version can always be read" {
  written = "\u{1e}ripple journal 1\n"
    + "\u{1e}73ce2b1f "
    + `{"root":"/docs"}`
    + "\n"
    + "\u{1e}6eaa9d34 "
    + `{"item":"a","result":"about a","next":["a+"]}`
    + "\n"
  visit = Visit { outcome: :result(json.encode_raw("about a")), next: ["a+"] }
  expect encode_header(docs) + entry_for("a") == written
  expect decode(written, docs)
    == Contents { saved: Map.of_pairs([("a", visit)]), end: written.size }
}

data Reply { item: Text, result: json.Sample, next: List<Text> }

test "any names and results read back, and an item keeps its last" (
  source: Source,
  replies: List<Reply>,
) {
  var written = encode_header(source), expected = Map<Text, Visit>()
  for reply in replies.map(reply => Reply { ..reply, next: ["earlier"] }) + replies {
    result = json.encode_raw(reply.result.tree())
    written.add(encode(reply.item, result, reply.next))
    expected[reply.item] = Visit { outcome: :result(result), next: reply.next }
  }

  expect decode(written, source) == Contents { saved: expected, end: written.size }
}

test "a result is printed the same after it's saved, however its worker wrote it" {
  written = each(
    "null",
    "-0",
    "1e999",
    "12345678901234567890.10",
    `"\ud800 \u001e \n \/"`,
    "\{ \"b\":\t1,\r\"a\": [ ] }",
    "[".repeat(100) + "]".repeat(100),
  )
  visit = protocol.decode_reply("a", `{"item":"a","result":` + written + "}")
  :result(result) = visit.outcome else panic("it has a result")
  saved = decode(encode_header(docs) + encode("a", result, []), docs).saved
  expect saved["a"].outcome is :result(read_back) and json.encode(read_back) == json.encode(result)
}

test "a journal that's cut off at any byte loses only its incomplete entry" {
  whole = sample().join("")
  for size in 0..=whole.size {
    whole_parts = [1, 2, 3, 4].count(count => sample()[..count].join("").size <= size)

    // After a power cut, what hadn't reached the disk may read as zeros.
    for zeros in [0, if size < first_line.size { 0 } else { 200 }] {
      contents = decode(concat([whole.bytes[..size], List.filled(zeros, u8(0))]), docs)
      expect contents.end == sample()[..whole_parts].join("").size
      expect contents.saved.keys().join("") == "abc"[..max(whole_parts - 1, 0)]
    }
  }
}

test "an item keeps its old result and references until its new entry is whole" {
  before = sample().join("")
  result = json.encode_raw("mended")
  whole = before + encode("b", result, ["d"])
  var expected = decode(before, docs).saved
  for size in before.size..whole.size { expect decode(whole[..size], docs).saved == expected }

  expected["b"] = Visit { outcome: :result(result), next: ["d"] }
  expect decode(whole, docs).saved == expected
}

test "any damaged byte is refused, unless it's in the last entry, which is dropped" {
  whole = sample().join("")
  last = whole.size - entry_for("c").size
  for at in 0..whole.size {
    for byte in [whole[at] ^ 1, whole[at] ^ 0x20, 0, 0xff, '\n', mark] {
      if byte == whole[at] { continue }
      var damaged = copy whole.bytes
      damaged[at] = byte
      if at < first_line.size {
        expect decode(damaged, docs) fails :not_a_journal
      } else if at < last or byte == '\n' or byte == mark {
        // A new line break or mark makes two entries of the last.
        expect decode(damaged, docs) fails :damaged(_)
      } else {
        expect decode(damaged, docs) == decode(whole[..last], docs)
      }
    }
  }
}

test "a journal from another source is refused" {
  other: Source = each(:root("/docs/guide"), :root("/Docs"), :worker("/docs"))
  expect decode(sample().join(""), other) fails :written_for(:root("/docs"))
}

test "no text is taken for a journal, however short" {
  text = each("buy more milk", "\n", "r", "ripple", "\{", "ripple journal 1\n", "\u{1e}\{}\n")
  expect decode(text, docs) fails :not_a_journal
}
