#!/usr/bin/env python3
"""Checks that a run and its journal keep to their own root, among real folders and links."""
import os
import time

from helpers import Ripple, run_tests, wait_until


def test_roots_whose_names_are_not_utf8_are_told_apart():
    for root in [b"root\xfe", b"root\xff"]:
        os.mkdir(root)
    for root, code in [(b"root\xfe", 0), (b"root\xff", 2), (b"./root\xfe/", 0)]:
        Ripple("crawl", "--journal=roots.log", "--root", root, ".").finish(code)


def test_switching_the_roots_link_saves_nothing_from_the_other_folder():
    # Most of the workers are only started once the large index has been read.
    v1 = os.fsdecode(b"v1\xfe")  # Its name isn't UTF-8, and still has to reach them.
    for version, folder in [("v1", v1), ("v2", "v2")]:
        os.mkdir(folder)
        for n in range(6):
            with open(f"{folder}/{n}.md", "w") as file:
                file.write(f"# {version}\n")
    with open(f"{v1}/index.md", "w") as file:
        file.write("# v1\n" + "".join(f"[page]({n}.md)\n" for n in range(6)) + "\na\n" * 3_000_000)

    os.symlink(v1, "current")
    os.symlink("v2", "next")
    command = ["crawl", "--journal=switched.log", "index.md"]
    process = Ripple(*command, "--root=current", "--jobs=4")
    wait_until(lambda: os.path.exists("switched.log"))
    time.sleep(0.1)
    os.rename("next", "current")
    first = process.finish(timeout=60).by_item()
    assert [line["result"]["title"] for line in first.values()] == ["v1"] * 7, first
    assert Ripple(*command, f"--root={v1}").finish().by_item() == first


run_tests(globals())
