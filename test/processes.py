#!/usr/bin/env python3
"""Runs the built program, $PROGRAM, with real workers, pipes and signals, in an empty folder."""
import itertools
import json
import os
import random
import shutil
import signal
import subprocess
import sys

from helpers import (
    ANY_CODE, STOP_SIGNALS, Ripple, is_gone, lowest_limit_on_files, run_tests, wait_until, worker,
)

DEMO_WORKER = os.path.join(os.path.dirname(os.path.abspath(__file__)), "../demo/imports.py")


def test_racing_workers_agree_with_a_plain_search():
    rng = random.Random(1)
    graph = {str(n): [str(rng.randrange(2000)) for _ in range(3)] for n in range(2000)}
    starts, limit = ["0", "1", "2"], 6
    with open("graph", "w") as file:
        json.dump(graph, file)

    chains = {start: [start] for start in starts}
    for length in range(1, limit + 2):
        for item in sorted(item for item in chains if len(chains[item]) == length):
            for target in graph[item]:
                chains.setdefault(target, chains[item] + [target])

    # The first starting point is slow, so that its short routes arrive after the long ones.
    option = worker(
        """
        time.sleep(0.5 if item == "0" else random.random() / 500)
        log.write(item + "\\n")
        reply(os.getpid(), graph[item])
        """,
        setup="graph, log = json.load(open('graph')), open('visits', 'a', buffering=1)",
    )
    output = Ripple("crawl", option, "--jobs=8", f"--depth={limit}", *starts).finish().by_item()
    assert {item: line["chain"] for item, line in output.items()} == chains
    within = sorted(item for item in chains if len(chains[item]) - 1 <= limit)
    assert sorted(open("visits").read().split()) == within
    assert 1 < len({output[item]["result"] for item in within}) <= 8


def test_a_huge_backlog_does_not_jam_the_pipes():
    # Four workers at once each send megabytes, all naming the same items.
    option = worker("reply(0, [f'{n:040}' for n in range(100_000)] if len(item) == 1 else ['a'])")
    output = Ripple("crawl", option, "--jobs=4", "a", "b", "c", "d").finish().by_item()
    assert len(output) == 100_004
    assert all(line["status"] == "visited" for line in output.values())


def test_a_small_starting_point_is_not_stuck_behind_a_large_one():
    option = worker(
        """
        turn += 1
        if item == "large":
            reply(turn, [f"leaf{n}" for n in range(1000)])
        else:
            reply(turn, [item + "+"] if item.startswith("small") and len(item) < 10 else [])
        """,
        setup="turn = 0",
    )
    output = Ripple("crawl", option, "--jobs=1", "large", "small").finish().by_item()
    assert output["small+++++"]["result"] == 12


def test_a_crash_fails_only_its_own_item():
    # The process that it leaves behind would hold its pipe open.
    option = worker(
        """
        if item == "poison":
            subprocess.Popen(["sleep", "200"])
            os.kill(os.getpid(), signal.SIGKILL)
        reply(0, ["poison", "b", "c"])
        """
    )
    output = Ripple("crawl", option, "--jobs=1", "a").finish(1).by_item()
    assert output.pop("poison")["error"] == "the worker was killed by signal 9"
    assert [line["status"] for line in output.values()] == ["visited"] * 3


def test_more_workers_than_there_are_files_for():
    option = worker(
        """
        time.sleep(0.03)
        reply(0, [str(n) for n in range(200)] if item == "a" else [])
        """
    )
    run = Ripple("crawl", option, "--jobs=400", "a", max_files=64).finish()
    assert run.errors.decode().splitlines() == [
        "ripple: carrying on with fewer workers, as one can't be started: too many files are open",
        "ripple: 201 visited, 0 failed, 0 too deep, 0 unfinished",
    ], run.errors
    assert run.by_item() == Ripple("crawl", option, "--jobs=8", "a").finish().by_item()


def test_no_limit_on_files_changes_the_output_once_a_worker_can_run():
    # Each try is logged. Items 3, 6 and 9 kill their first worker, and item 5 kills both.
    option = worker(
        """
        with open(f"tries/{item}", "a") as log:
            is_first = log.tell() == 0
            log.write("x")
        if item == "5" or (is_first and int(item) % 3 == 0):
            sys.exit(3)
        reply(0, [str(n) for n in range(1, 11)])
        """
    )

    def outcome(limit, *arguments):
        shutil.rmtree("tries", ignore_errors=True)
        os.mkdir("tries")
        run = Ripple("crawl", option, *arguments, max_files=limit).finish(ANY_CODE)
        tries = {item: os.path.getsize(f"tries/{item}") for item in os.listdir("tries")}
        return run.code, run.output, tries

    expected = outcome(1024, "--jobs=8", "1")
    assert expected[0] == 1 and sum(expected[2].values()) == 14
    lowest = lowest_limit_on_files()
    for limit in range(lowest, lowest + 12):
        assert outcome(limit, "--jobs=8", "1") == expected, limit


def test_no_limit_on_files_fails_items_for_workers_that_exit_after_each_reply():
    with open("once", "w") as file:
        file.write("""#!/bin/sh\nread -r request; echo "${request%?},\\"result\\":0}"\n""")
    os.chmod("once", 0o755)
    command = ["crawl", "--worker=./once", "--jobs=100", *map(str, range(100))]
    expected = Ripple(*command).finish().by_item()
    lowest = lowest_limit_on_files()
    for limit in range(lowest, lowest + 16):
        assert Ripple(*command, max_files=limit).finish().by_item() == expected, limit


def test_a_reply_just_after_the_time_limit_does_not_cost_the_next_item():
    option = worker(
        """
        if item == "a":
            signal.pthread_sigmask(signal.SIG_BLOCK, [signal.SIGTERM])
            signal.sigwait([signal.SIGTERM])
            reply("late", ["b"])
            time.sleep(200)
        reply("prompt")
        """
    )
    output = Ripple("crawl", option, "--jobs=1", "--timeout=3s", "a").finish().by_item()
    assert [line["result"] for line in output.values()] == ["late", "prompt"]


def test_a_worker_that_closes_its_input_and_lingers_is_treated_as_hung():
    option = worker(
        """
        if item == "a":
            os.close(0)
            reply(0, ["b"])
            time.sleep(200)
        reply(1)
        """
    )
    output = Ripple("crawl", option, "--jobs=1", "--timeout=3s", "a").finish().by_item()
    assert [line["result"] for line in output.values()] == [0, 1]


def test_a_workers_standard_error_is_passed_on():
    option = worker("print('a warning', file=sys.stderr, flush=True)\nreply(0)")
    run = Ripple("crawl", option, "a").finish()
    assert run.errors == b"a warning\nripple: 1 visited, 0 failed, 0 too deep, 0 unfinished\n"


def test_no_process_outlives_the_run():
    option = worker(
        """
        if item == "stuck":
            helper = subprocess.Popen(["sleep", "200"])
            with open("pids.new", "w") as file:
                file.write(f"{os.getpid()} {helper.pid}")
            os.rename("pids.new", "pids")
            helper.wait()
        reply(0, ["stuck"])
        """
    )
    for sent in STOP_SIGNALS + [signal.SIGKILL]:
        process = Ripple("crawl", option, "a")
        wait_until(lambda: os.path.exists("pids"))
        process.send_signal(sent)
        output = process.finish(-sent, timeout=30).by_item()
        statuses = [line["status"] for line in output.values()]
        assert statuses == ([] if sent == signal.SIGKILL else ["visited", "unfinished"])
        wait_until(lambda: all(is_gone(pid) for pid in open("pids").read().split()))
        os.remove("pids")


def test_a_worker_may_clean_up_after_a_signal():
    option = worker(
        """
        open("busy", "w").close()
        signal.sigwait([signal.SIGTERM])
        open("cleaned", "w").close()
        sys.exit()
        """,
        setup="signal.pthread_sigmask(signal.SIG_BLOCK, [signal.SIGTERM])",
    )
    process = Ripple("crawl", option, "a", stderr=None)
    wait_until(lambda: os.path.exists("busy"))
    process.send_signal(signal.SIGINT)
    process.finish(-signal.SIGINT, timeout=30)
    assert os.path.exists("cleaned")


def test_workers_that_ignore_a_signal_do_not_cost_the_output():
    # If each had its 2 seconds in turn, stopping them would take 16.
    option = worker(
        """
        open(f"stubborn/{os.getpid()}", "w").close()
        time.sleep(200)
        """,
        setup="signal.signal(signal.SIGTERM, signal.SIG_IGN)",
    )
    os.mkdir("stubborn")
    process = Ripple("crawl", option, "--jobs=8", *"abcdefgh", stderr=None)
    wait_until(lambda: len(os.listdir("stubborn")) == 8)
    process.send_signal(signal.SIGINT)
    output = process.finish(-signal.SIGINT, timeout=12).by_item()
    assert [line["status"] for line in output.values()] == ["unfinished"] * 8
    assert all(is_gone(pid) for pid in os.listdir("stubborn"))


def test_lost_output_is_an_error():
    with open("/dev/full", "w") as full:
        Ripple("crawl", worker("reply(0)"), "a", stdout=full).finish(3)


def test_a_large_pile_of_documents():
    count = 20_000
    os.mkdir("pile")
    for n in range(count):
        with open(f"pile/{n}.md", "w") as file:
            file.write(f"# Page {n}\n")
            file.writelines(f"[more](./{(n * 5 + k) % count}.md#top)\n" for k in range(5))

    output = Ripple("crawl", "--root=pile", "0.md").finish().by_item()
    assert all(output[f"{n}.md"]["result"]["title"] == f"Page {n}" for n in range(count))
    assert len(output) == count


def links_in(markdown):
    """Asks the built-in worker, which needs well under a second for a megabyte."""
    with open("large.md", "w") as file:
        file.write(markdown)
    process = Ripple("worker", stdin=subprocess.PIPE)
    try:
        run = process.finish(input=b'{"item":"large.md"}', timeout=20)
    except subprocess.TimeoutExpired:
        raise AssertionError(f"too slow on {markdown[:40]!r}") from None
    return json.loads(run.output)["next"]


def test_unmatched_backticks_do_not_stall_the_worker():
    assert links_in("\\`` " * 250_000 + "[a](a.md)") == ["a.md"]


def test_no_repeated_markdown_stalls_the_worker():
    pieces = ["[", "]", "](", "]:", "(", ")", "<", '"', "`", "``", "\\", " ", "\t", "\n", "- ", ">", "a"]
    patterns = ["".join(each) for each in itertools.product(pieces, repeat=2)]
    rng = random.Random(1)
    patterns += ["".join(rng.choices(pieces, k=rng.randrange(3, 7))) for _ in range(400)]
    for pattern in patterns:
        assert "a.md" in links_in("[a](a.md)\n\n" + pattern * (400_000 // len(pattern)) + "x")


def test_no_repeated_html_table_or_nesting_stalls_the_worker():
    pieces = ["<!--", "<?", "<!A", "<![CDATA[", "<a", " b=", "'", '"', "<a@", "![", "]", "[a]: a\n"]
    pieces += ["|", "|-", "\n", "=", "    ", "* "]
    for first, second in itertools.product(pieces, repeat=2):
        pattern = first + second
        assert "a.md" in links_in("[a](a.md)\n\n` " + pattern * (400_000 // len(pattern)) + "x")

    deep = "- " * 200_000 + "x -\n"
    for text in [deep + "\n" * 400_000, deep + "x\n" * 200_000, f"> {deep}" + ">\n" * 200_000,
                 deep + " " * 400_000 + "x", "<div>\n" + deep, "-" + " " * 800_000 + "-"]:
        assert links_in(text + "\n\n[a](a.md)") == ["a.md"]


def test_the_demo_worker_follows_the_imports_of_os():
    run = Ripple("crawl", f"--worker={DEMO_WORKER}", "--depth=0", "os").finish()
    assert "stat" in run.by_item()


def test_the_demo_worker_reads_each_module_that_has_a_source_file():
    folder = os.path.dirname(os.__file__)
    modules = [name for name in sys.stdlib_module_names if os.path.isfile(f"{folder}/{name}.py")]
    output = Ripple("crawl", f"--worker={DEMO_WORKER}", "--depth=0", *modules).finish().by_item()
    for name in sorted(modules):
        with open(f"{folder}/{name}.py", "rb") as file:
            assert output[name]["result"]["lines"] == file.read().count(b"\n"), name


run_tests(globals())
