import ./crawl { Outcome, Visit }

fn record_next(edit state: Crawl, outcome: Outcome, next: List<Text>) {
  id = state.start_next() else panic("nothing is waiting")
  state.record(id, Visit { outcome, next })
}

test "each item has a line, by depth and then by name" {
  var state = Crawl.new(["z"], 1)
  record_next(edit state, :result(json.encode_raw(7)), ["d", "c\n", "b"])
  record_next(edit state, :result(json.encode_raw("D")), ["a"])
  record_next(edit state, :error("no"), [])

  var output = List<u8>()
  write(state, bytes => output.extend(bytes))
  expect output.utf8_lossy().lines() == [
    `{"item":"z","status":"visited","depth":0,"chain":["z"],"result":7}`,
    `{"item":"b","status":"unfinished","depth":1,"chain":["z","b"]}`,
    `{"item":"c\n","status":"failed","depth":1,"chain":["z","c\n"],"error":"no"}`,
    `{"item":"d","status":"visited","depth":1,"chain":["z","d"],"result":"D"}`,
    `{"item":"a","status":"too_deep","depth":2,"chain":["z","d","a"]}`,
  ]
  expect "{summary(state)}" == "2 visited, 1 failed, 1 too deep, 1 unfinished"
}
