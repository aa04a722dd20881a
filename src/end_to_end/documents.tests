// The built-in worker, alone and in a crawl.
import server/scenarios { CommandResult, run_command, write_file }
import ./helpers { check_crawl, with_documents, with_files }

// Returns the built-in worker's reply to one request.
fn reply_to(item: Str) -> Text {
  run = run_command("worker --root docs", input: "\{\"item\":\"{item}\"}\n")
  expect run.exit_code == 0 and run.stderr == ""
  copy run.stdout.trim()
}

test "the worker replies with a summary, and each local reference once" with scenarios {
  with_documents(() => {
    expect reply_to("README.md")
      == `{"item":"README.md","result":{"title":"Home","bytes":69},"next":["guide/a.md"]}`
    expect reply_to("logo.png") == `{"item":"logo.png","result":{"bytes":16},"next":[]}`
    expect reply_to(".") == `{"item":".","result":{},"next":["README.md"]}`
    expect reply_to("guide") == `{"item":"guide","result":{},"next":[]}`
  })
}

test "a link to a folder leads on to each of its index files" with scenarios {
  with_documents(() => {
    for name in ["README.md", "index.html", "index.md", "other.md"] {
      write_file("docs/all/{name}", "")
    }

    expect reply_to("all")
      == `{"item":"all","result":{},"next":["all/index.html","all/index.md","all/README.md"]}`
  })
}

test "the worker reads nothing outside its root" with scenarios {
  with_documents(() => {
    item = each("../secret.md", "guide/../../secret.md", "/here/secret.md")
    expect reply_to(item).contains(`"error":`)
  })
}

test "the worker stops if it has no root, or gets something other than a request" with scenarios {
  with_documents(() => {
    expect run_command("worker --root x")
      == CommandResult { exit_code: 2, stderr: "ripple worker: \"x\": no such file or folder\n" }
    expect run_command("worker", input: "README.md\n").exit_code == 2
  })
}

test "a crawl follows the documents' references, with any number of workers" with scenarios {
  with_documents(() => {
    run = run_command("crawl --root docs --jobs {each(1, 2, 8)} ./README.md README.md")
    expect run.stdout.lines() == [
      `{"item":"README.md","status":"visited","depth":0,"chain":["README.md"],"result":{"title":"Home","bytes":69}}`,
      `{"item":"guide/a.md","status":"visited","depth":1,"chain":["README.md","guide/a.md"],"result":{"bytes":67}}`,
      `{"item":".","status":"visited","depth":2,"chain":["README.md","guide/a.md","."],"result":{}}`,
      `{"item":"../secret.md","status":"failed","depth":2,"chain":["README.md","guide/a.md","../secret.md"],"error":"it's outside the root"}`,
      `{"item":"guide/gone.md","status":"failed","depth":2,"chain":["README.md","guide/a.md","guide/gone.md"],"error":"docs/guide/gone.md: no such file or folder"}`,
      `{"item":"logo.png","status":"visited","depth":2,"chain":["README.md","guide/a.md","logo.png"],"result":{"bytes":16}}`,
    ]
    expect run.stderr == "ripple: 4 visited, 2 failed, 0 too deep, 0 unfinished\n"
    expect run.exit_code == 1
  })
}

test "items beyond the depth limit aren't visited, and aren't a failure" with scenarios {
  with_documents(() => {
    run = run_command("crawl --root docs --depth 1 README.md")
    expect run.stderr == "ripple: 2 visited, 0 failed, 4 too deep, 0 unfinished\n"
    expect run.exit_code == 0
  })
}

test "a crawl goes through a folder and an escaped name, and never out of the root" with scenarios {
  files: [(Str, [u8])] = [
    (
      "docs/index.md",
      "# Home\n[guide](guide/) [notes](my%20notes.txt?v=2#top) [up](../secret.md) [web](https://example.com/a.md) [top](#top)\n",
    ),
    ("docs/guide/index.html", "<title>The\n guide</title>\n"),
    ("docs/guide/README.md", "# Read me\n"),
    ("docs/guide/other.md", "# Other\n"),
    ("docs/my notes.txt", "[no](no.md)\n"),
    ("secret.md", "# Secret\n"),
  ]
  with_files(files, () => {
    check_crawl("--root docs ./index.md", 1, "5 visited, 1 failed, 0 too deep, 0 unfinished", [
      `{"item":"index.md","status":"visited","depth":0,"chain":["index.md"],"result":{"title":"Home","bytes":118}}`,
      `{"item":"../secret.md","status":"failed","depth":1,"chain":["index.md","../secret.md"],"error":"it's outside the root"}`,
      `{"item":"guide","status":"visited","depth":1,"chain":["index.md","guide"],"result":{}}`,
      `{"item":"my notes.txt","status":"visited","depth":1,"chain":["index.md","my notes.txt"],"result":{"bytes":12}}`,
      `{"item":"guide/README.md","status":"visited","depth":2,"chain":["index.md","guide","guide/README.md"],"result":{"title":"Read me","bytes":10}}`,
      `{"item":"guide/index.html","status":"visited","depth":2,"chain":["index.md","guide","guide/index.html"],"result":{"title":"The guide","bytes":26}}`,
    ])
  })
}

test "starting points are kept once, and a tie goes to the first name in byte order"
    with scenarios {
  files: [(Str, [u8])] = [
    ("a.md", "[c](c.md)\n"),
    ("Z.md", "[c](c.md) [a](a.md)\n"),
    ("c.md", "[d](d.md) [back](Z.md)\n"),
  ]
  with_files(files, () => {
    check_crawl("--depth 1 a.md Z.md ./a.md", 0, "3 visited, 0 failed, 1 too deep, 0 unfinished", [
      `{"item":"Z.md","status":"visited","depth":0,"chain":["Z.md"],"result":{"bytes":20}}`,
      `{"item":"a.md","status":"visited","depth":0,"chain":["a.md"],"result":{"bytes":10}}`,
      `{"item":"c.md","status":"visited","depth":1,"chain":["Z.md","c.md"],"result":{"bytes":23}}`,
      `{"item":"d.md","status":"too_deep","depth":2,"chain":["Z.md","c.md","d.md"]}`,
    ])
  })
}
