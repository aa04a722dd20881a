#!/usr/bin/env python3
"""Runs the built program on the examples in demo/."""
import os
import re
import sys
import textwrap

from helpers import Ripple, run_tests

PROJECT = os.path.dirname(os.path.dirname(os.path.abspath(__file__)))
DEMO_WORKER = f"{PROJECT}/demo/imports.py"


def test_the_readmes_first_example_prints_what_it_shows():
    with open(f"{PROJECT}/README.md") as file:
        commands, shown = re.findall(r"(?m)(?:^    .*\n)+", file.read())[:2]
    program, *arguments = commands.splitlines()[-1].split()
    assert program == "out/ripple"
    run = Ripple(*arguments, cwd=PROJECT).finish()
    assert (run.output + run.errors).decode() == textwrap.dedent(shown)


def test_the_demo_worker_follows_the_imports_of_os():
    run = Ripple("crawl", f"--worker={DEMO_WORKER}", "--depth=0", "os").finish()
    assert "stat" in run.by_item()


def test_the_demo_worker_reads_each_module_that_has_a_source_file():
    folder = os.path.dirname(os.__file__)
    modules = [name for name in sys.stdlib_module_names if os.path.isfile(f"{folder}/{name}.py")]
    output = Ripple("crawl", f"--worker={DEMO_WORKER}", "--depth=0", *modules).finish().by_item()
    for name in sorted(modules):
        with open(f"{folder}/{name}.py", "rb") as file:
            assert output[name]["result"]["lines"] == file.read().count(b"\n"), name


run_tests(globals())
