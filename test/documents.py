#!/usr/bin/env python3
"""Checks that the built-in worker is quick on many documents, and on large, awkward Markdown."""
import itertools
import json
import os
import random
import subprocess

from helpers import Ripple, run_tests


def test_a_large_pile_of_documents():
    count = 20_000
    os.mkdir("pile")
    for n in range(count):
        with open(f"pile/{n}.md", "w") as file:
            file.write(f"# Page {n}\n")
            file.writelines(f"[more](./{(n * 5 + k) % count}.md#top)\n" for k in range(5))

    output = Ripple("crawl", "--root=pile", "0.md").finish().by_item()
    assert all(output[f"{n}.md"]["result"]["title"] == f"Page {n}" for n in range(count))
    assert len(output) == count


def links_in(markdown):
    """Asks the built-in worker, which needs well under a second for a megabyte."""
    with open("large.md", "w") as file:
        file.write(markdown)
    process = Ripple("worker", stdin=subprocess.PIPE)
    try:
        run = process.finish(input=b'{"item":"large.md"}', timeout=20)
    except subprocess.TimeoutExpired:
        raise AssertionError(f"too slow on {markdown[:40]!r}") from None
    return json.loads(run.output)["next"]


def test_unmatched_backticks_do_not_stall_the_worker():
    assert links_in("\\`` " * 250_000 + "[a](a.md)") == ["a.md"]


def test_no_repeated_markdown_stalls_the_worker():
    pieces = ["[", "]", "](", "]:", "(", ")", "<", '"', "`", "``", "\\", " ", "\t"]
    pieces += ["\n", "- ", ">", "a"]
    patterns = ["".join(each) for each in itertools.product(pieces, repeat=2)]
    rng = random.Random(1)
    patterns += ["".join(rng.choices(pieces, k=rng.randrange(3, 7))) for _ in range(400)]
    for pattern in patterns:
        assert "a.md" in links_in("[a](a.md)\n\n" + pattern * (400_000 // len(pattern)) + "x")


def test_no_repeated_html_table_or_nesting_stalls_the_worker():
    pieces = ["<!--", "<?", "<!A", "<![CDATA[", "<a", " b=", "'", '"', "<a@", "![", "]", "[a]: a\n"]
    pieces += ["|", "|-", "\n", "=", "    ", "* "]
    for first, second in itertools.product(pieces, repeat=2):
        pattern = first + second
        assert "a.md" in links_in("[a](a.md)\n\n` " + pattern * (400_000 // len(pattern)) + "x")

    deep = "- " * 200_000 + "x -\n"
    for text in [deep + "\n" * 400_000, deep + "x\n" * 200_000, f"> {deep}" + ">\n" * 200_000,
                 deep + " " * 400_000 + "x", "<div>\n" + deep, "-" + " " * 800_000 + "-"]:
        assert links_in(text + "\n\n[a](a.md)") == ["a.md"]


run_tests(globals())
