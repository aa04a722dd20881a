// Where a crawl goes from the links in HTML.
import server/scenarios
import ./helpers { check_crawl, with_files }

test "a page's links are relative to its base" with scenarios {
  files: [(Str, [u8])] = [
    ("guide/a.html", "<base href=\"../\"><title>Guide</title><a href=\"faq.html\">FAQ</a>\n"),
    ("faq.html", "<title>FAQ</title>\n"),
  ]
  with_files(files, () => {
    check_crawl("guide/a.html", 0, "2 visited, 0 failed, 0 too deep, 0 unfinished", [
      `{"item":"guide/a.html","status":"visited","depth":0,"chain":["guide/a.html"],"result":{"title":"Guide","bytes":64}}`,
      `{"item":"faq.html","status":"visited","depth":1,"chain":["guide/a.html","faq.html"],"result":{"title":"FAQ","bytes":19}}`,
    ])
  })
}

test "the first base with an href counts for all of a page's links, and for no other page's"
    with scenarios {
  files: [(Str, [u8])] = [
    (
      "index.html",
      "<link href=\"s.css\"><base target=\"_top\"><base href=\"v2/\"><base href=\"v1/\">\n<a href=\"a.html\">A</a> <a href=\"/top.html\">Top</a>\n",
    ),
    ("v2/s.css", "p \{}\n"),
    ("v2/a.html", "<title>Two</title>\n"),
    ("v1/a.html", "<title>One</title>\n"),
    ("top.html", "<a href=\"a.html\">A</a>\n"),
    ("a.html", "<title>Plain</title>\n"),
  ]
  with_files(files, () => {
    check_crawl("index.html", 0, "5 visited, 0 failed, 0 too deep, 0 unfinished", [
      `{"item":"index.html","status":"visited","depth":0,"chain":["index.html"],"result":{"bytes":125}}`,
      `{"item":"top.html","status":"visited","depth":1,"chain":["index.html","top.html"],"result":{"bytes":23}}`,
      `{"item":"v2/a.html","status":"visited","depth":1,"chain":["index.html","v2/a.html"],"result":{"title":"Two","bytes":19}}`,
      `{"item":"v2/s.css","status":"visited","depth":1,"chain":["index.html","v2/s.css"],"result":{"bytes":5}}`,
      `{"item":"a.html","status":"visited","depth":2,"chain":["index.html","top.html","a.html"],"result":{"title":"Plain","bytes":21}}`,
    ])
  })
}

test "a base is read from the page's own place" with scenarios {
  files: [(Str, [u8])] = [
    ("doc/old/p.html", "<base href=\"..\"><a href=\"q.html\">Q</a> <a href=\"#top\">Top</a>\n"),
    (
      "doc/q.html",
      "<base href=\"/v2/start.html?x=a/b\"><img src=\"i.png\"><a href=\"?page=2\">More</a>\n",
    ),
    ("v2/i.png", "png"),
    ("v2/start.html", "<title>Start</title>\n"),
  ]
  with_files(files, () => {
    check_crawl("doc/old/p.html", 0, "3 visited, 0 failed, 0 too deep, 0 unfinished", [
      `{"item":"doc/old/p.html","status":"visited","depth":0,"chain":["doc/old/p.html"],"result":{"bytes":62}}`,
      `{"item":"doc/q.html","status":"visited","depth":1,"chain":["doc/old/p.html","doc/q.html"],"result":{"bytes":78}}`,
      `{"item":"v2/i.png","status":"visited","depth":2,"chain":["doc/old/p.html","doc/q.html","v2/i.png"],"result":{"bytes":3}}`,
    ])
  })
}

test "no link is followed if the base is on another site" with scenarios {
  files: [(Str, [u8])] = [
    (
      "index.html",
      "<base href=\"https://example.com/docs/\"><a href=\"a.html\">A</a> <a href=\"/b.html\">B</a>\n",
    ),
    ("a.html", "<title>A</title>\n"),
  ]
  with_files(files, () => {
    check_crawl("index.html", 0, "1 visited, 0 failed, 0 too deep, 0 unfinished", [
      `{"item":"index.html","status":"visited","depth":0,"chain":["index.html"],"result":{"bytes":86}}`,
    ])
  })
}

test "a base doesn't lead a link out of the root" with scenarios {
  files: [(Str, [u8])] = [
    ("site/index.html", "<base href=\"../\"><a href=\"a.html\">A</a>\n"),
    ("site/a.html", "in\n"),
    ("a.html", "out\n"),
  ]
  with_files(files, () => {
    check_crawl("--root site index.html", 1, "1 visited, 1 failed, 0 too deep, 0 unfinished", [
      `{"item":"index.html","status":"visited","depth":0,"chain":["index.html"],"result":{"bytes":40}}`,
      `{"item":"../a.html","status":"failed","depth":1,"chain":["index.html","../a.html"],"error":"it's outside the root"}`,
    ])
  })
}

test "an HTML link may have backslashes, tabs and line breaks" with scenarios {
  files: [(Str, [u8])] = [
    (
      "index.html",
      "<a href=\"guide\\a.html\">A</a> <a href=\"fa\r\n\tq.html\">FAQ</a> <a href=\"odd%5Cname.txt\">Odd</a> <a href=\"\\\\example.com\\x.html\">Away</a>\n",
    ),
    ("guide/a.html", "<title>A</title>\n"),
    ("faq.html", "<title>FAQ</title>\n"),
    (`odd\name.txt`, "odd\n"),
  ]
  with_files(files, () => {
    check_crawl("index.html", 0, "4 visited, 0 failed, 0 too deep, 0 unfinished", [
      `{"item":"index.html","status":"visited","depth":0,"chain":["index.html"],"result":{"bytes":132}}`,
      `{"item":"faq.html","status":"visited","depth":1,"chain":["index.html","faq.html"],"result":{"title":"FAQ","bytes":19}}`,
      `{"item":"guide/a.html","status":"visited","depth":1,"chain":["index.html","guide/a.html"],"result":{"title":"A","bytes":17}}`,
      `{"item":"odd\\name.txt","status":"visited","depth":1,"chain":["index.html","odd\\name.txt"],"result":{"bytes":4}}`,
    ])
  })
}
