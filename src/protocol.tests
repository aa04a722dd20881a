test "any name fits on one line, and reads back" (item: Text) {
  line = encode_request(item)
  expect line.find('\n') == line.size - 1 and decode_request(line) == item
}

test "a reply fits on one line, and reads back" (
  item: Text,
  words: Text,
  has_failed: Bool,
  next: List<Text>,
) {
  outcome: Outcome = if has_failed { :error(words) } else { :result(json.encode_raw(words)) }
  line = encode_reply(item, Visit { outcome, next })
  expect line.find('\n') == line.size - 1 and decode_reply(item, line) == Visit { outcome, next }
}

test "a result is passed on as it was written, even a null" {
  written = each("null", "12345678901234567890.10", `{"b": 1, "a": []}`)
  visit = decode_reply("a", `{"item":"a","result":` + written + "}")
  expect visit.outcome is :result(result) and result.text() == written
}

test "an error counts for more than a result" {
  expect decode_reply("a", `{"item":"a","result":null,"error":"no"}`).outcome == :error("no")
}

test "a reply that's damaged, incomplete or about another item is refused" {
  line = each(
    "",
    "hello",
    `{"item":"a","result":1`,
    `{"item":"b","result":1}`,
    `{"result":1}`,
    `{"item":"a"}`,
    `{"item":"a","result":1,"nxet":["b"]}`,
    `{"item":"a","result":1,"next":[2]}`,
  )
  expect decode_reply("a", line) fails BadReply { .. }
}

test "a null list of references is an empty one" {
  expect decode_reply("a", `{"item":"a","result":1,"next":null}`)
    == decode_reply("a", `{"item":"a","result":1,"next":[]}`)
}

// The ways to write each member of a reply about "a", and what each means.
table ItemMember | text: Str {
  right          | `"item":"a"`
  wrong          | `"item":"b"`
  null           | `"item":null`
  absent         | ""
}

table OutcomeMembers | text: Str                 | meaning: Str? {
  result             | `"result":1`              | "1"
  null_result        | `"result":null`           | "null"
  null_error         | `"result":1,"error":null` | "1"
  error              | `"error":"no"`            | "no"
  only_null_error    | `"error":null`            | none
  unknown_null       | `"result":1,"nxet":null`  | none
  repeated_inside    | `"result":{"x":1,"x":2}`  | none
  absent             | ""                        | none
}

table NextMember | text: Str                  | count: Int? {
  absent         | ""                         | 0
  empty          | `"next":[]`                | 0
  null           | `"next":null`              | 0
  two            | `"next":["b","c"]`         | 2
  null_inside    | `"next":[null]`            | none
  quoted         | `"next":"null"`            | none
  object         | `"next":{}`                | none
  boolean        | `"next":false`             | none
  repeated       | `"next":null,"next":["b"]` | none
}

test "a reply is accepted just when each of its members is, and means what they say" {
  (item, outcome, next) = (each(ItemMember.all), each(OutcomeMembers.all), each(NextMember.all))
  members = [item.text, outcome.text, next.text].filter(text => not text.is_empty())
  line = "\{{members.join(",")}}"
  if item is :right and outcome.meaning is some(meaning) and next.count is some(count) {
    visit = decode_reply("a", line)
    expect visit.next == ["b", "c"][..count].map(name => copy name)
    match visit.outcome {
      :result(value) => expect value.text() == meaning
      :error(message) => expect message == meaning
    }
  } else {
    expect decode_reply("a", line) fails BadReply { .. }
  }
}
