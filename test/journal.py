#!/usr/bin/env python3
"""Runs the built program with a journal, through real kills, locks and limits."""
import os
import signal

from helpers import (
    ANY_CODE, Ripple, is_gone, lowest_limit_on_files, run_tests, wait_until, worker,
    write_large_journal,
)


def test_each_kill_loses_at_most_one_visit_for_each_worker():
    option = worker(
        """
        time.sleep(0.001)
        log.write(item + "\\n")
        reply(item, [str((int(item) * 3 + k) % 3000) for k in range(3)])
        """,
        setup="log = open('asked', 'a', buffering=1)",
    )
    command = ["crawl", option, "--jobs=4", "0"]
    plain = Ripple(*command).finish()
    os.truncate("asked", 0)
    for kill in range(1, 9):
        process = Ripple(*command, "--journal=killed.log", stderr=None)
        wait_until(lambda: os.path.getsize("asked") > kill * 1000)
        process.kill()
        process.finish(ANY_CODE, timeout=30)

    assert Ripple(*command, "--journal=killed.log").finish().output == plain.output
    assert 3000 <= len(open("asked").read().split()) <= 3000 + 8 * 4


def test_a_new_result_outlives_a_kill():
    option = worker(
        """
        if item == "stuck" and not os.path.exists("is stuck"):
            open("is stuck", "w").close()
            sys.stdin.read()
            sys.exit()
        is_mended = os.path.exists("is mended")
        reply(is_mended, [] if item != "a" else ["stuck"] if is_mended else ["old"])
        """
    )
    command = ["crawl", "--journal=mended.log", option, "a"]
    assert set(Ripple(*command).finish().by_item()) == {"a", "old"}
    open("is mended", "w").close()
    process = Ripple(*command, "--again=a", stderr=None)
    wait_until(lambda: os.path.exists("is stuck"))
    process.kill()
    process.finish(-signal.SIGKILL, timeout=30)

    os.remove("is mended")
    later = Ripple(*command).finish().by_item()
    assert set(later) == {"a", "stuck"} and later["a"]["result"] is True


def test_a_journal_is_locked_by_its_run_and_not_by_the_workers():
    # Neither the worker nor the process that watches it has the file open, so they may linger.
    option = worker(
        """
        if item == "stuck" and not os.path.exists("lingering"):
            with open("lingering.new", "w") as file:
                file.write(f"{os.getpid()} {os.getppid()}")
            os.rename("lingering.new", "lingering")
            time.sleep(60)
        reply(0, ["stuck"])
        """
    )
    command = ["crawl", "--journal=locked.log", option, "a"]
    process = Ripple(*command)
    wait_until(lambda: os.path.exists("lingering"))
    pids = [int(pid) for pid in open("lingering").read().split()]
    try:
        refused = Ripple(*command).finish(2)
        assert refused.output == b"" and b"another run" in refused.errors

        for pid in pids:
            held = [os.path.realpath(entry.path) for entry in os.scandir(f"/proc/{pid}/fd")]
            assert os.path.realpath("locked.log") not in held
    finally:
        process.kill()
        process.wait(timeout=30)

    assert Ripple(*command).finish().errors.endswith(b" 1 from the journal\n")
    wait_until(lambda: all(is_gone(pid) for pid in pids))


def test_odd_names_and_huge_results_are_taken_up():
    option = worker(
        """
        log.write(b"x")
        reply([item, "y" * (30_000_000 if item == "a" else 0)], names)
        """,
        setup="""
        log = open("odd visits", "ab", buffering=0)
        names = ["", " ", "a\\n", "a\\r", "a\\0", "\\x1e", "\\ufeffa", "\\u2028"]
        names += ["\\xe9", "e\\u0301", "z" * 10**6]
        """,
    )
    command = ["crawl", "--journal=odd.log", option, "a"]
    first, again = (Ripple(*command).finish() for _ in range(2))
    assert first.output == again.output
    assert os.path.getsize("odd visits") == 12

    named = ["", " ", "a\n", "\x1e", "\ufeffa", "\xe9"]
    run = Ripple(*command, *(f"--again={name}" for name in named)).finish()
    assert run.output == first.output and os.path.getsize("odd visits") == 12 + len(named)


def test_a_journal_that_is_not_a_plain_file_is_refused_at_once():
    os.mkfifo("pipe.log")
    for name in ["pipe.log", ".", "/dev/null", "nowhere/run.log"]:
        run = Ripple("crawl", f"--journal={name}", "a").finish(2)
        assert run.output == b"" and b"journal" in run.errors, name


def test_a_limit_on_file_size_only_stops_the_saving():
    option = worker("reply(0, [str(n) for n in range(100)] if item == 'a' else [])")
    command = ["crawl", "--journal=limited.log", option, "a"]
    limited = Ripple(*command, max_file_size=1000).finish(3)
    assert limited.errors.count(b"nothing more is saved") == 1
    saved = open("limited.log", "rb").read().count(b"\n") - 2
    again = Ripple(*command).finish()
    assert again.output == limited.output
    assert saved > 0 and again.errors.endswith(b" %d from the journal\n" % saved)


def test_saving_needs_no_files_that_the_workers_may_have_taken():
    option = worker("time.sleep(0.01)\nreply(0, [str(n) for n in range(20)])")
    lowest = lowest_limit_on_files() + 2  # The journal is open to read and to write.
    for limit in range(lowest, lowest + 6):
        command = ["crawl", f"--journal=few{limit}.log", option, "--jobs=20", "a"]
        Ripple(*command, max_files=limit).finish(0)


def test_a_million_saved_items_are_taken_up_without_a_worker():
    count = 1_000_000
    write_large_journal("million.log", b"./nowhere", count)
    size = os.path.getsize("million.log")
    run = Ripple("crawl", "--journal=million.log", "--worker=./nowhere", "0").finish()
    assert run.output.count(b"\n") == count
    assert run.errors.endswith(b" 1000000 from the journal\n")
    assert os.path.getsize("million.log") == size


def test_ten_thousand_of_a_million_saved_items_are_visited_again():
    count = 1_000_000
    option = worker(f"reply(1, [str((int(item) * 4 + k) % {count}) for k in range(4)])")
    write_large_journal("million.log", b"./worker", count)
    named = (f"--again={n}" for n in range(0, count, 100))
    run = Ripple("crawl", "--journal=million.log", option, *named, "0").finish()
    assert run.output.count(b"\n") == count
    assert run.output.count(b'"result":1}') == 10_000
    assert run.errors.endswith(b" 990000 from the journal\n")


run_tests(globals())
