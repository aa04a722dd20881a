#!/usr/bin/env python3
"""Sends signals to the built program, $PROGRAM, as it takes up a journal and as it prints."""
import os
import signal
import subprocess

from helpers import run_tests, start_crawl, write_large_journal

COUNT = 300_000
SUMMARY = b"ripple: %d visited, 0 failed, 0 too deep, 0 unfinished, %d from the journal\n" % (
    COUNT, COUNT,
)

write_large_journal("large.log", b"./nowhere", COUNT)


def start():
    return start_crawl("--journal=large.log", "--worker=./nowhere", "0", stderr=subprocess.PIPE)


def read_start(process, size=1):
    """Leaves the program printing, since its output is far larger than a pipe."""
    start = b""
    while len(start) < size:
        piece = os.read(process.stdout.fileno(), size - len(start))
        assert piece, "the output ended early"
        start += piece
    return start


def check_finishes(process, sent, start=b""):
    rest, errors = process.communicate(timeout=120)
    lines = (start + rest).count(b"\n")
    assert (lines, errors, process.returncode) == (COUNT, SUMMARY, -sent), (lines, errors)


def test_ctrl_c_as_printing_begins_costs_no_line():
    process = start()
    begun = read_start(process)
    process.send_signal(signal.SIGINT)
    check_finishes(process, signal.SIGINT, begun)


run_tests(globals())
