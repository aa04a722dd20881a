// What goes through the pipes. Each request and each reply is one line of JSON:
//
//     {"item":"a.md"}
//     {"item":"a.md","result":{"title":"A"},"next":["b.md"]}
//     {"item":"a.md","error":"no such file or folder"}
import json { Json }
import ./crawl { Outcome, Visit }

data Request is Json { item: Text }

// A reply repeats its item, so that a worker which gets out of step can't mix up the results.
// Some languages write an empty list as null, so `next` is optional.
data Reply is Json { item: Text, result: json.RawJson?, error: Text?, next: List<Text>? }

pub data BadReply { why: Text }

pub fn encode_request(item: Str) -> Text { json.encode(Request { item }) + "\n" }

pub fn decode_request(line: [u8]) -> Text { json.decode<Request>(line).item }

pub fn encode_reply(item: Str, visit: Visit) -> Text {
  reply = match visit.outcome {
    :result(result) => Reply { item, result, error: none, next: visit.next }
    :error(error) => Reply { item, result: none, error, next: visit.next }
  }

  json.encode(reply) + "\n"
}

// Reads the reply to a request for `item`. An unknown field is refused, since a misspelled "next"
// would otherwise lose work without a word.
pub fn decode_reply(item: Str, line: [u8]) -> Visit {
  // It accepts just the replies that are about this item and say what came of it.
  claim succeeds
    == (json.decode_strict<Reply>(line) returns sent
      and sent.item == item
      and (sent.error is not none or sent.result is not none))
  claim if succeeds {
    json.decode_strict<Reply>(line) returns sent
      and result.next == (sent.next else [])
      and match result.outcome {
        :result(value) => sent.error is none and identical(sent.result, some(value))
        :error(message) => sent.error == some(message)
      }
  }

  reply = json.decode_strict<Reply>(line) catch e { fail BadReply { why: "{e}" } }
  Reply { item: subject, result, error, next: listed } = take reply
  next = (take listed) else []
  if subject != item { fail BadReply { why: "it's about {json.quote(subject)}" } }
  if error is some(message) { return Visit { outcome: :error(message), next } }
  value = result else fail BadReply { why: `it has neither "result" nor "error"` }
  Visit { outcome: :result(value), next }
}
