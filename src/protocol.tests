test "any name fits on one line, and reads back" (item: Text) {
  line = encode_request(item)
  expect line.find('\n') == line.size - 1 and decode_request(line) == item
}

test "a reply fits on one line, and reads back" (
  item: Text,
  words: Text,
  has_failed: Bool,
  next: List<Text>,
) {
  outcome: Outcome = if has_failed { :error(words) } else { :result(json.encode_raw(words)) }
  line = encode_reply(item, Visit { outcome, next })
  expect line.find('\n') == line.size - 1 and decode_reply(item, line) == Visit { outcome, next }
}

test "a result is passed on as it was written, even a null" {
  written = each("null", "12345678901234567890.10", `{"b": 1, "a": []}`)
  visit = decode_reply("a", `{"item":"a","result":` + written + "}")
  expect visit.outcome is :result(result) and result.text() == written
}

test "an error counts for more than a result" {
  expect decode_reply("a", `{"item":"a","result":null,"error":"no"}`).outcome == :error("no")
}

test "a reply that's damaged, incomplete or about another item is refused" {
  line = each(
    "",
    "hello",
    `{"item":"a","result":1`,
    `{"item":"b","result":1}`,
    `{"result":1}`,
    `{"item":"a"}`,
    `{"item":"a","result":1,"nxet":["b"]}`,
    `{"item":"a","result":1,"next":[2]}`,
  )
  expect decode_reply("a", line) fails BadReply { .. }
}

test "a null list of references is an empty one" {
  expect decode_reply("a", `{"item":"a","result":1,"next":null}`)
    == decode_reply("a", `{"item":"a","result":1,"next":[]}`)
}
