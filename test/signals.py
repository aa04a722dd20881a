#!/usr/bin/env python3
"""Signals the built program while its workers are busy, as it reads a journal and as it prints."""
import os
import signal
import time

from helpers import (
    STOP_SIGNALS, Ripple, is_gone, run_tests, wait_until, worker, write_large_journal,
)

COUNT = 300_000
SUMMARY = b"ripple: %d visited, 0 failed, 0 too deep, 0 unfinished, %d from the journal\n" % (
    COUNT, COUNT,
)
LARGE_CRAWL = ["crawl", "--journal=large.log", "--worker=./nowhere", "0"]

write_large_journal("large.log", b"./nowhere", COUNT)


def wait_for_journal(process):
    def has_it_open():
        with os.scandir(f"/proc/{process.pid}/fd") as entries:
            return any(os.path.realpath(entry.path).endswith("/large.log") for entry in entries)

    wait_until(has_it_open)


def read_start(process, size=1):
    """Leaves the program printing, since its output is far larger than a pipe."""
    start = b""
    while len(start) < size:
        piece = os.read(process.stdout.fileno(), size - len(start))
        assert piece, "the output ended early"
        start += piece
    return start


def check_finishes(process, sent, start=b""):
    run = process.finish(-sent)
    lines = (start + run.output).count(b"\n")
    assert (lines, run.errors) == (COUNT, SUMMARY), (lines, run.errors)


def test_no_process_outlives_the_run():
    option = worker(
        """
        if item == "stuck":
            helper = subprocess.Popen(["sleep", "200"])
            with open("pids.new", "w") as file:
                file.write(f"{os.getpid()} {helper.pid}")
            os.rename("pids.new", "pids")
            helper.wait()
        reply(0, ["stuck"])
        """
    )
    for sent in STOP_SIGNALS + [signal.SIGKILL]:
        process = Ripple("crawl", option, "a")
        wait_until(lambda: os.path.exists("pids"))
        process.send_signal(sent)
        output = process.finish(-sent, timeout=30).by_item()
        statuses = [line["status"] for line in output.values()]
        assert statuses == ([] if sent == signal.SIGKILL else ["visited", "unfinished"])
        wait_until(lambda: all(is_gone(pid) for pid in open("pids").read().split()))
        os.remove("pids")


def test_a_worker_may_clean_up_after_a_signal():
    option = worker(
        """
        open("busy", "w").close()
        signal.sigwait([signal.SIGTERM])
        open("cleaned", "w").close()
        sys.exit()
        """,
        setup="signal.pthread_sigmask(signal.SIG_BLOCK, [signal.SIGTERM])",
    )
    process = Ripple("crawl", option, "a", stderr=None)
    wait_until(lambda: os.path.exists("busy"))
    process.send_signal(signal.SIGINT)
    process.finish(-signal.SIGINT, timeout=30)
    assert os.path.exists("cleaned")


def test_workers_that_ignore_a_signal_do_not_cost_the_output():
    # If each had its 2 seconds in turn, stopping them would take 16.
    option = worker(
        """
        open(f"stubborn/{os.getpid()}", "w").close()
        time.sleep(200)
        """,
        setup="signal.signal(signal.SIGTERM, signal.SIG_IGN)",
    )
    os.mkdir("stubborn")
    process = Ripple("crawl", option, "--jobs=8", *"abcdefgh", stderr=None)
    wait_until(lambda: len(os.listdir("stubborn")) == 8)
    process.send_signal(signal.SIGINT)
    output = process.finish(-signal.SIGINT, timeout=12).by_item()
    assert [line["status"] for line in output.values()] == ["unfinished"] * 8
    assert all(is_gone(pid) for pid in os.listdir("stubborn"))


def test_ctrl_c_as_printing_begins_costs_no_line():
    process = Ripple(*LARGE_CRAWL)
    begun = read_start(process)
    process.send_signal(signal.SIGINT)
    check_finishes(process, signal.SIGINT, begun)


def test_no_signal_costs_a_line_whenever_it_comes():
    for sent in STOP_SIGNALS:
        for seconds in [0, 0.15, 0.3, 0.6]:
            process = Ripple(*LARGE_CRAWL)
            wait_for_journal(process)
            time.sleep(seconds)
            process.send_signal(sent)
            check_finishes(process, sent)

        process = Ripple(*LARGE_CRAWL)
        begun = read_start(process, 10_000_000)
        process.send_signal(sent)
        check_finishes(process, sent, begun)


def test_a_signal_sets_no_time_limit_for_the_reader():
    process = Ripple(*LARGE_CRAWL)
    wait_for_journal(process)
    process.send_signal(signal.SIGTERM)
    begun = read_start(process)
    time.sleep(12)
    check_finishes(process, signal.SIGTERM, begun)


def test_a_second_ctrl_c_ends_it_though_nobody_is_reading():
    process = Ripple(*LARGE_CRAWL)
    wait_for_journal(process)
    process.send_signal(signal.SIGINT)
    read_start(process)
    time.sleep(0.5)
    assert process.poll() is None
    process.send_signal(signal.SIGINT)
    assert process.wait(timeout=3) == -signal.SIGINT


def check_closed_pipe(code, ignoring=None):
    for sent in [None] + STOP_SIGNALS:
        process = Ripple(*LARGE_CRAWL, ignoring=ignoring)
        wait_for_journal(process)
        if sent:
            process.send_signal(sent)
        read_start(process)
        process.stdout.close()
        assert (process.wait(timeout=30), process.stderr.read()) == (code, b""), sent


def test_a_closed_pipe_ends_it_quietly_with_or_without_a_signal():
    check_closed_pipe(-signal.SIGPIPE)


def test_a_closed_pipe_gives_the_exit_code_141_if_sigpipe_was_ignored():
    check_closed_pipe(141, ignoring=signal.SIGPIPE)


run_tests(globals())
