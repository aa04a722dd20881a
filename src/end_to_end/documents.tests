// The built-in worker, alone and in a crawl.
import server/scenarios { CommandResult, run_command, write_file }
import ./helpers { with_documents }

// Returns the built-in worker's reply to one request.
fn reply_to(item: Str) -> Text {
  run = run_command("worker --root docs", input: "\{\"item\":\"{item}\"}\n")
  expect run.exit_code == 0 and run.stderr == ""
  copy run.stdout.trim()
}

test "the worker replies with a summary, and each local reference once" with scenarios {
  with_documents(() => {
    expect reply_to("README.md")
      == `{"item":"README.md","result":{"title":"Home","bytes":69},"next":["guide/a.md"]}`
    expect reply_to("logo.png") == `{"item":"logo.png","result":{"bytes":16},"next":[]}`
    expect reply_to(".") == `{"item":".","result":{},"next":["README.md"]}`
    expect reply_to("guide") == `{"item":"guide","result":{},"next":[]}`
  })
}

test "a link to a folder leads on to each of its index files" with scenarios {
  with_documents(() => {
    for name in ["README.md", "index.html", "index.md", "other.md"] {
      write_file("docs/all/{name}", "")
    }

    expect reply_to("all")
      == `{"item":"all","result":{},"next":["all/index.html","all/index.md","all/README.md"]}`
  })
}

test "the worker reads nothing outside its root" with scenarios {
  with_documents(() => {
    item = each("../secret.md", "guide/../../secret.md", "/here/secret.md")
    expect reply_to(item).contains(`"error":`)
  })
}

test "the worker stops if it has no root, or gets something other than a request" with scenarios {
  with_documents(() => {
    expect run_command("worker --root x")
      == CommandResult { exit_code: 2, stderr: "ripple worker: \"x\": no such file or folder\n" }
    expect run_command("worker", input: "README.md\n").exit_code == 2
  })
}

test "a crawl follows the documents' references, with any number of workers" with scenarios {
  with_documents(() => {
    run = run_command("crawl --root docs --jobs {each(1, 2, 8)} ./README.md README.md")
    expect run.stdout.lines() == [
      `{"item":"README.md","status":"visited","depth":0,"chain":["README.md"],"result":{"title":"Home","bytes":69}}`,
      `{"item":"guide/a.md","status":"visited","depth":1,"chain":["README.md","guide/a.md"],"result":{"bytes":67}}`,
      `{"item":".","status":"visited","depth":2,"chain":["README.md","guide/a.md","."],"result":{}}`,
      `{"item":"../secret.md","status":"failed","depth":2,"chain":["README.md","guide/a.md","../secret.md"],"error":"it's outside the root"}`,
      `{"item":"guide/gone.md","status":"failed","depth":2,"chain":["README.md","guide/a.md","guide/gone.md"],"error":"docs/guide/gone.md: no such file or folder"}`,
      `{"item":"logo.png","status":"visited","depth":2,"chain":["README.md","guide/a.md","logo.png"],"result":{"bytes":16}}`,
    ]
    expect run.stderr == "ripple: 4 visited, 2 failed, 0 too deep, 0 unfinished\n"
    expect run.exit_code == 1
  })
}

test "items beyond the depth limit aren't visited, and aren't a failure" with scenarios {
  with_documents(() => {
    run = run_command("crawl --root docs --depth 1 README.md")
    expect run.stderr == "ripple: 2 visited, 0 failed, 4 too deep, 0 unfinished\n"
    expect run.exit_code == 0
  })
}
