#!/usr/bin/env python3
"""Runs the built program on the examples in demo/."""
import os
import sys

from helpers import Ripple, run_tests

DEMO_WORKER = os.path.join(os.path.dirname(os.path.abspath(__file__)), "../demo/imports.py")


def test_the_demo_worker_follows_the_imports_of_os():
    run = Ripple("crawl", f"--worker={DEMO_WORKER}", "--depth=0", "os").finish()
    assert "stat" in run.by_item()


def test_the_demo_worker_reads_each_module_that_has_a_source_file():
    folder = os.path.dirname(os.__file__)
    modules = [name for name in sys.stdlib_module_names if os.path.isfile(f"{folder}/{name}.py")]
    output = Ripple("crawl", f"--worker={DEMO_WORKER}", "--depth=0", *modules).finish().by_item()
    for name in sorted(modules):
        with open(f"{folder}/{name}.py", "rb") as file:
            assert output[name]["result"]["lines"] == file.read().count(b"\n"), name


run_tests(globals())
