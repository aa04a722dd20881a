#!/usr/bin/env python3
"""Sends signals to the built program, $PROGRAM, as it takes up a journal and as it prints."""
import os
import signal
import time

from helpers import STOP_SIGNALS, Ripple, run_tests, wait_until, write_large_journal

COUNT = 300_000
SUMMARY = b"ripple: %d visited, 0 failed, 0 too deep, 0 unfinished, %d from the journal\n" % (
    COUNT, COUNT,
)
LARGE_CRAWL = ["crawl", "--journal=large.log", "--worker=./nowhere", "0"]

write_large_journal("large.log", b"./nowhere", COUNT)


def wait_for_journal(process):
    def has_it_open():
        with os.scandir(f"/proc/{process.pid}/fd") as entries:
            return any(os.path.realpath(entry.path).endswith("/large.log") for entry in entries)

    wait_until(has_it_open)


def read_start(process, size=1):
    """Leaves the program printing, since its output is far larger than a pipe."""
    start = b""
    while len(start) < size:
        piece = os.read(process.stdout.fileno(), size - len(start))
        assert piece, "the output ended early"
        start += piece
    return start


def check_finishes(process, sent, start=b""):
    run = process.finish(-sent)
    lines = (start + run.output).count(b"\n")
    assert (lines, run.errors) == (COUNT, SUMMARY), (lines, run.errors)


def test_ctrl_c_as_printing_begins_costs_no_line():
    process = Ripple(*LARGE_CRAWL)
    begun = read_start(process)
    process.send_signal(signal.SIGINT)
    check_finishes(process, signal.SIGINT, begun)


def test_no_signal_costs_a_line_whenever_it_comes():
    for sent in STOP_SIGNALS:
        for seconds in [0, 0.15, 0.3, 0.6]:
            process = Ripple(*LARGE_CRAWL)
            wait_for_journal(process)
            time.sleep(seconds)
            process.send_signal(sent)
            check_finishes(process, sent)

        process = Ripple(*LARGE_CRAWL)
        begun = read_start(process, 10_000_000)
        process.send_signal(sent)
        check_finishes(process, sent, begun)


def test_a_signal_sets_no_time_limit_for_the_reader():
    process = Ripple(*LARGE_CRAWL)
    wait_for_journal(process)
    process.send_signal(signal.SIGTERM)
    begun = read_start(process)
    time.sleep(12)
    check_finishes(process, signal.SIGTERM, begun)


def test_a_second_ctrl_c_ends_it_though_nobody_is_reading():
    process = Ripple(*LARGE_CRAWL)
    wait_for_journal(process)
    process.send_signal(signal.SIGINT)
    read_start(process)
    time.sleep(0.5)
    assert process.poll() is None
    process.send_signal(signal.SIGINT)
    assert process.wait(timeout=3) == -signal.SIGINT


def test_a_closed_pipe_ends_it_quietly_with_or_without_a_signal():
    for sent in [None] + STOP_SIGNALS:
        process = Ripple(*LARGE_CRAWL)
        wait_for_journal(process)
        if sent:
            process.send_signal(sent)
        read_start(process)
        process.stdout.close()
        assert (process.wait(timeout=30), process.stderr.read()) == (-signal.SIGPIPE, b""), sent


run_tests(globals())
