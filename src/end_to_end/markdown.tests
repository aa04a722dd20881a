// The links and titles that a crawl finds in Markdown.
import server/scenarios
import ./helpers { check_crawl, with_files }

test "Markdown has no base, and keeps its backslashes" with scenarios {
  files: [(Str, [u8])] = [
    ("a.md", "<base href=\"v2/\">\n\nSee [this](odd\\name.txt).\n"),
    (`odd\name.txt`, "odd\n"),
  ]
  with_files(files, () => {
    check_crawl("a.md", 0, "2 visited, 0 failed, 0 too deep, 0 unfinished", [
      `{"item":"a.md","status":"visited","depth":0,"chain":["a.md"],"result":{"bytes":45}}`,
      `{"item":"odd\\name.txt","status":"visited","depth":1,"chain":["a.md","odd\\name.txt"],"result":{"bytes":4}}`,
    ])
  })
}

test "a fence that's commented out hides no link" with scenarios {
  files: [(Str, [u8])] = [
    (
      "a.md",
      "# Guide\n\n<!-- ```sh\nmake old\n``` -->\n\nSee [setup](missing.md).\n\n```\n[x](sample.md)\n```\n",
    ),
  ]
  with_files(files, () => {
    check_crawl("a.md", 1, "1 visited, 1 failed, 0 too deep, 0 unfinished", [
      `{"item":"a.md","status":"visited","depth":0,"chain":["a.md"],"result":{"title":"Guide","bytes":87}}`,
      `{"item":"missing.md","status":"failed","depth":1,"chain":["a.md","missing.md"],"error":"missing.md: no such file or folder"}`,
    ])
  })
}

test "tildes and backticks in HTML hide no link" with scenarios {
  files: [(Str, [u8])] = [
    ("a.md", "<pre>\n~~~~~~^~~\n</pre>\n\nSee [setup](m1.md).\n"),
    ("b.md", "<!-- don`t edit -->\nSee [setup](m2.md) and run `make`.\n"),
    ("c.md", "<!-- [old](m3.md) -->\n"),
  ]
  with_files(files, () => {
    check_crawl("a.md b.md c.md", 1, "3 visited, 3 failed, 0 too deep, 0 unfinished", [
      `{"item":"a.md","status":"visited","depth":0,"chain":["a.md"],"result":{"bytes":44}}`,
      `{"item":"b.md","status":"visited","depth":0,"chain":["b.md"],"result":{"bytes":55}}`,
      `{"item":"c.md","status":"visited","depth":0,"chain":["c.md"],"result":{"bytes":22}}`,
      `{"item":"m1.md","status":"failed","depth":1,"chain":["a.md","m1.md"],"error":"m1.md: no such file or folder"}`,
      `{"item":"m2.md","status":"failed","depth":1,"chain":["b.md","m2.md"],"error":"m2.md: no such file or folder"}`,
      `{"item":"m3.md","status":"failed","depth":1,"chain":["c.md","m3.md"],"error":"m3.md: no such file or folder"}`,
    ])
  })
}

test "a span of code doesn't cross a table's cells" with scenarios {
  files: [(Str, [u8])] = [
    ("a.md", "| Key | Page | Command |\n|-|-|-|\n| ` | [console](m1.md) | `toggle` |\n"),
    ("b.md", "| Key | Page | Command |\n|-|-|-|\n| <kbd>`</kbd> | [console](m2.md) | `toggle` |\n"),
    ("c.md", "Key | Page\n--|--\n` | [console](m3.md)\n`F1` | help\n"),
  ]
  with_files(files, () => {
    check_crawl("a.md b.md c.md", 1, "3 visited, 3 failed, 0 too deep, 0 unfinished", [
      `{"item":"a.md","status":"visited","depth":0,"chain":["a.md"],"result":{"bytes":69}}`,
      `{"item":"b.md","status":"visited","depth":0,"chain":["b.md"],"result":{"bytes":80}}`,
      `{"item":"c.md","status":"visited","depth":0,"chain":["c.md"],"result":{"bytes":50}}`,
      `{"item":"m1.md","status":"failed","depth":1,"chain":["a.md","m1.md"],"error":"m1.md: no such file or folder"}`,
      `{"item":"m2.md","status":"failed","depth":1,"chain":["b.md","m2.md"],"error":"m2.md: no such file or folder"}`,
      `{"item":"m3.md","status":"failed","depth":1,"chain":["c.md","m3.md"],"error":"m3.md: no such file or folder"}`,
    ])
  })
}

test "a span of code may be wrapped before a bar or a number" with scenarios {
  files: [(Str, [u8])] = [
    ("a.md", "Run `ls\n| wc` as [setup](m1.md) says, then `make`.\n"),
    ("b.md", "Run `(make || exit\n2) &` as [setup](m2.md) says, then `wait`.\n"),
  ]
  with_files(files, () => {
    check_crawl("a.md b.md", 1, "2 visited, 2 failed, 0 too deep, 0 unfinished", [
      `{"item":"a.md","status":"visited","depth":0,"chain":["a.md"],"result":{"bytes":51}}`,
      `{"item":"b.md","status":"visited","depth":0,"chain":["b.md"],"result":{"bytes":62}}`,
      `{"item":"m1.md","status":"failed","depth":1,"chain":["a.md","m1.md"],"error":"m1.md: no such file or folder"}`,
      `{"item":"m2.md","status":"failed","depth":1,"chain":["b.md","m2.md"],"error":"m2.md: no such file or folder"}`,
    ])
  })
}

test "code beside HTML or in a table still hides its links" with scenarios {
  files: [(Str, [u8])] = [
    ("a.md", "<!-- a note -->\n```\n[x](sample.md)\n```\n"),
    ("b.md", "<details>\n\n```\n[x](sample.md)\n```\n\n</details>\n"),
    ("c.md", "| Form | Use |\n|-|-|\n| `a \\| [x](sample.md)` | either |\n"),
    ("d.md", "Write `a | [x](sample.md)` in a row.\n"),
  ]
  with_files(files, () => {
    check_crawl("a.md b.md c.md d.md", 0, "4 visited, 0 failed, 0 too deep, 0 unfinished", [
      `{"item":"a.md","status":"visited","depth":0,"chain":["a.md"],"result":{"bytes":39}}`,
      `{"item":"b.md","status":"visited","depth":0,"chain":["b.md"],"result":{"bytes":46}}`,
      `{"item":"c.md","status":"visited","depth":0,"chain":["c.md"],"result":{"bytes":56}}`,
      `{"item":"d.md","status":"visited","depth":0,"chain":["d.md"],"result":{"bytes":37}}`,
    ])
  })
}

test "unused definitions, indented links and links after an open front matter are followed"
    with scenarios {
  files: [(Str, [u8])] = [
    (
      "a.md",
      "[unused]: m1.md\n\n    [indented](m2.md)\n\n<a href=\"tag.md\">tag</a> ![picture](m3.png)\n",
    ),
    ("b.md", "---\nsample: |\n ```\n---\n[after](m4.md)\n"),
  ]
  with_files(files, () => {
    check_crawl("a.md b.md", 1, "2 visited, 4 failed, 0 too deep, 0 unfinished", [
      `{"item":"a.md","status":"visited","depth":0,"chain":["a.md"],"result":{"bytes":84}}`,
      `{"item":"b.md","status":"visited","depth":0,"chain":["b.md"],"result":{"bytes":38}}`,
      `{"item":"m1.md","status":"failed","depth":1,"chain":["a.md","m1.md"],"error":"m1.md: no such file or folder"}`,
      `{"item":"m2.md","status":"failed","depth":1,"chain":["a.md","m2.md"],"error":"m2.md: no such file or folder"}`,
      `{"item":"m3.png","status":"failed","depth":1,"chain":["a.md","m3.png"],"error":"m3.png: no such file or folder"}`,
      `{"item":"m4.md","status":"failed","depth":1,"chain":["b.md","m4.md"],"error":"m4.md: no such file or folder"}`,
    ])
  })
}

test "a Markdown title may have closing signs, or be underlined" with scenarios {
  files: [(Str, [u8])] = [
    ("a.md", "# Guide #\n"),
    ("b.md", "# Using C#\n"),
    ("c.md", "Guide\n=====\n\n# Appendix\n"),
    ("d.md", "The user's\nguide\n=\n"),
    ("e.md", "Preface\n-------\n\n> Quoted\n> ======\n\n# Real\n"),
  ]
  with_files(files, () => {
    check_crawl("a.md b.md c.md d.md e.md", 0, "5 visited, 0 failed, 0 too deep, 0 unfinished", [
      `{"item":"a.md","status":"visited","depth":0,"chain":["a.md"],"result":{"title":"Guide","bytes":10}}`,
      `{"item":"b.md","status":"visited","depth":0,"chain":["b.md"],"result":{"title":"Using C#","bytes":11}}`,
      `{"item":"c.md","status":"visited","depth":0,"chain":["c.md"],"result":{"title":"Guide","bytes":24}}`,
      `{"item":"d.md","status":"visited","depth":0,"chain":["d.md"],"result":{"title":"The user's guide","bytes":19}}`,
      `{"item":"e.md","status":"visited","depth":0,"chain":["e.md"],"result":{"title":"Real","bytes":43}}`,
    ])
  })
}

test "a Markdown title isn't taken from front matter or a comment" with scenarios {
  files: [(Str, [u8])] = [
    ("a.md", "---\n# Copyright 2026\nsee: \"[x](missing.md)\"\n---\n# Real\n"),
    ("b.md", "<!--\n\n# Old\n\n-->\n# Real\n"),
    ("c.md", "---\n# Real\n"),
    ("d.md", "---\nlayout: page\n---\nReal\n====\n"),
  ]
  with_files(files, () => {
    check_crawl("a.md b.md c.md d.md", 1, "4 visited, 1 failed, 0 too deep, 0 unfinished", [
      `{"item":"a.md","status":"visited","depth":0,"chain":["a.md"],"result":{"title":"Real","bytes":55}}`,
      `{"item":"b.md","status":"visited","depth":0,"chain":["b.md"],"result":{"title":"Real","bytes":24}}`,
      `{"item":"c.md","status":"visited","depth":0,"chain":["c.md"],"result":{"title":"Real","bytes":11}}`,
      `{"item":"d.md","status":"visited","depth":0,"chain":["d.md"],"result":{"title":"Real","bytes":31}}`,
      `{"item":"missing.md","status":"failed","depth":1,"chain":["a.md","missing.md"],"error":"missing.md: no such file or folder"}`,
    ])
  })
}

test "a heading isn't the title if it's inside HTML, is empty or has a tab after its sign"
    with scenarios {
  files: [(Str, [u8])] = [
    ("a.md", "<div>\n# Logo\n</div>\n\n# Real\n"),
    ("b.md", "<div>\n\n# Centered\n\n</div>\n"),
    ("c.md", "#\n#\tTabbed\n# *Real* one\n"),
    ("d.MARKDOWN", "# Old Mac\rtext\r"),
  ]
  with_files(files, () => {
    check_crawl("a.md b.md c.md d.MARKDOWN", 0, "4 visited, 0 failed, 0 too deep, 0 unfinished", [
      `{"item":"a.md","status":"visited","depth":0,"chain":["a.md"],"result":{"title":"Real","bytes":28}}`,
      `{"item":"b.md","status":"visited","depth":0,"chain":["b.md"],"result":{"title":"Centered","bytes":26}}`,
      `{"item":"c.md","status":"visited","depth":0,"chain":["c.md"],"result":{"title":"*Real* one","bytes":24}}`,
      `{"item":"d.MARKDOWN","status":"visited","depth":0,"chain":["d.MARKDOWN"],"result":{"title":"Old Mac","bytes":15}}`,
    ])
  })
}
