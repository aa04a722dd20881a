import ./crawl { Outcome, Visit }

fn record_next(edit state: Crawl, outcome: Outcome, next: List<Text>) {
  id = state.start_next() else panic("nothing is waiting")
  _ = state.record(id, Visit { outcome, next })
}

test "each item has a line, by depth and then by name" {
  var state = Crawl.new(["z"], 1)
  record_next(edit state, :result(json.encode_raw(7)), ["d", "c\n", "b"])
  record_next(edit state, :result(json.encode_raw("D")), ["a"])
  record_next(edit state, :error("no"), [])

  var output = List<u8>()
  write(state, bytes => output.extend(bytes))
  expect output.utf8_lossy().lines() == [
    `{"item":"z","status":"visited","depth":0,"chain":["z"],"result":7}`,
    `{"item":"b","status":"unfinished","depth":1,"chain":["z","b"]}`,
    `{"item":"c\n","status":"failed","depth":1,"chain":["z","c\n"],"error":"no"}`,
    `{"item":"d","status":"visited","depth":1,"chain":["z","d"],"result":"D"}`,
    `{"item":"a","status":"too_deep","depth":2,"chain":["z","d","a"]}`,
  ]
  expect "{summary(state)}" == "2 visited, 1 failed, 1 too deep, 1 unfinished"
}

data Reply { error: Text?, result: json.Sample, next: List<Text> }

// No proof says how JSON is written, so this reads the output back with a general parser.
test "any names, results and errors fit on their lines, and read back" (replies: List<Reply>) {
  var state = Crawl.new(["start"], none), given = Map<Text, Reply>()
  for reply in replies {
    id = state.start_next() else break
    given[state.routes.items[id].name] = reply

    // A worker may lay its result out over several lines, if it ends them with a bare CR.
    spaced = json.pretty(json.encode(reply.result.tree())).replace("\n", "\r")
    result = json.RawJson.read_json(spaced) else panic("it's JSON")
    outcome: Outcome = if reply.error is some(error) { :error(error) } else { :result(result) }
    _ = state.record(id, Visit { outcome, next: reply.next })
  }

  var output = List<u8>(), names = List<Text>()
  write(state, bytes => output.extend(bytes))
  expect not output.has('\r') and output.last() == '\n'
  for text in output.utf8_lossy().lines() {
    line = json.parse(text)
    name = line.at("item").text()
    names.push(name)
    reply = given.get(name) else {
      expect line.at("status").text() == "unfinished"
      continue
    }

    if reply.error is some(error) {
      expect line.at("status").text() == "failed" and line.at("error").text() == error
    } else {
      expect line.at("status").text() == "visited"
      expect line.at("result").decode<json.Tree>() == reply.result.tree()
    }
  }

  expect names.sorted() == state.routes.items.map(item => copy item.name).sorted()
}
