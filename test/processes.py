#!/usr/bin/env python3
"""Runs the built program with real workers and pipes, and with too few open files."""
import json
import os
import random
import shutil

from helpers import ANY_CODE, Ripple, lowest_limit_on_files, run_tests, worker


def test_racing_workers_agree_with_a_plain_search():
    rng = random.Random(1)
    graph = {str(n): [str(rng.randrange(2000)) for _ in range(3)] for n in range(2000)}
    starts, limit = ["0", "1", "2"], 6
    with open("graph", "w") as file:
        json.dump(graph, file)

    chains = {start: [start] for start in starts}
    for length in range(1, limit + 2):
        for item in sorted(item for item in chains if len(chains[item]) == length):
            for target in graph[item]:
                chains.setdefault(target, chains[item] + [target])

    # The first starting point is slow, so that its short routes arrive after the long ones.
    option = worker(
        """
        time.sleep(0.5 if item == "0" else random.random() / 500)
        log.write(item + "\\n")
        reply(os.getpid(), graph[item])
        """,
        setup="graph, log = json.load(open('graph')), open('visits', 'a', buffering=1)",
    )
    output = Ripple("crawl", option, "--jobs=8", f"--depth={limit}", *starts).finish().by_item()
    assert {item: line["chain"] for item, line in output.items()} == chains
    within = sorted(item for item in chains if len(chains[item]) - 1 <= limit)
    assert sorted(open("visits").read().split()) == within
    assert 1 < len({output[item]["result"] for item in within}) <= 8


def test_a_huge_backlog_does_not_jam_the_pipes():
    # Four workers at once each send megabytes, all naming the same items.
    option = worker("reply(0, [f'{n:040}' for n in range(100_000)] if len(item) == 1 else ['a'])")
    output = Ripple("crawl", option, "--jobs=4", "a", "b", "c", "d").finish().by_item()
    assert len(output) == 100_004
    assert all(line["status"] == "visited" for line in output.values())


def test_a_small_starting_point_is_not_stuck_behind_a_large_one():
    option = worker(
        """
        turn += 1
        if item == "large":
            reply(turn, [f"leaf{n}" for n in range(1000)])
        else:
            reply(turn, [item + "+"] if item.startswith("small") and len(item) < 10 else [])
        """,
        setup="turn = 0",
    )
    output = Ripple("crawl", option, "--jobs=1", "large", "small").finish().by_item()
    assert output["small+++++"]["result"] == 12


def test_a_crash_fails_only_its_own_item():
    # The process that it leaves behind would hold its pipe open.
    option = worker(
        """
        if item == "poison":
            subprocess.Popen(["sleep", "200"])
            os.kill(os.getpid(), signal.SIGKILL)
        reply(0, ["poison", "b", "c"])
        """
    )
    output = Ripple("crawl", option, "--jobs=1", "a").finish(1).by_item()
    assert output.pop("poison")["error"] == "the worker was killed by signal 9"
    assert [line["status"] for line in output.values()] == ["visited"] * 3


def test_more_workers_than_there_are_files_for():
    option = worker(
        """
        time.sleep(0.03)
        reply(0, [str(n) for n in range(200)] if item == "a" else [])
        """
    )
    run = Ripple("crawl", option, "--jobs=400", "a", max_files=64).finish()
    assert run.errors.decode().splitlines() == [
        "ripple: carrying on with fewer workers, as one can't be started: too many files are open",
        "ripple: 201 visited, 0 failed, 0 too deep, 0 unfinished",
    ], run.errors
    assert run.by_item() == Ripple("crawl", option, "--jobs=8", "a").finish().by_item()


def test_no_limit_on_files_changes_the_output_once_a_worker_can_run():
    # Each try is logged. Items 3, 6 and 9 kill their first worker, and item 5 kills both.
    option = worker(
        """
        with open(f"tries/{item}", "a") as log:
            is_first = log.tell() == 0
            log.write("x")
        if item == "5" or (is_first and int(item) % 3 == 0):
            sys.exit(3)
        reply(0, [str(n) for n in range(1, 11)])
        """
    )

    def outcome(limit, *arguments):
        shutil.rmtree("tries", ignore_errors=True)
        os.mkdir("tries")
        run = Ripple("crawl", option, *arguments, max_files=limit).finish(ANY_CODE)
        tries = {item: os.path.getsize(f"tries/{item}") for item in os.listdir("tries")}
        return run.code, run.output, tries

    expected = outcome(1024, "--jobs=8", "1")
    assert expected[0] == 1 and sum(expected[2].values()) == 14
    lowest = lowest_limit_on_files()
    for limit in range(lowest, lowest + 12):
        assert outcome(limit, "--jobs=8", "1") == expected, limit


def test_no_limit_on_files_fails_items_for_workers_that_exit_after_each_reply():
    with open("once", "w") as file:
        file.write("""#!/bin/sh\nread -r request; echo "${request%?},\\"result\\":0}"\n""")
    os.chmod("once", 0o755)
    command = ["crawl", "--worker=./once", "--jobs=100", *map(str, range(100))]
    expected = Ripple(*command).finish().by_item()
    lowest = lowest_limit_on_files()
    for limit in range(lowest, lowest + 16):
        assert Ripple(*command, max_files=limit).finish().by_item() == expected, limit


def test_a_reply_just_after_the_time_limit_does_not_cost_the_next_item():
    option = worker(
        """
        if item == "a":
            signal.pthread_sigmask(signal.SIG_BLOCK, [signal.SIGTERM])
            signal.sigwait([signal.SIGTERM])
            reply("late", ["b"])
            time.sleep(200)
        reply("prompt")
        """
    )
    output = Ripple("crawl", option, "--jobs=1", "--timeout=3s", "a").finish().by_item()
    assert [line["result"] for line in output.values()] == ["late", "prompt"]


def test_a_worker_that_closes_its_input_and_lingers_is_treated_as_hung():
    option = worker(
        """
        if item == "a":
            os.close(0)
            reply(0, ["b"])
            time.sleep(200)
        reply(1)
        """
    )
    output = Ripple("crawl", option, "--jobs=1", "--timeout=3s", "a").finish().by_item()
    assert [line["result"] for line in output.values()] == [0, 1]


def test_a_workers_standard_error_is_passed_on():
    option = worker("print('a warning', file=sys.stderr, flush=True)\nreply(0)")
    run = Ripple("crawl", option, "a").finish()
    assert run.errors == b"a warning\nripple: 1 visited, 0 failed, 0 too deep, 0 unfinished\n"


def test_lost_output_is_an_error():
    with open("/dev/full", "w") as full:
        Ripple("crawl", worker("reply(0)"), "a", stdout=full).finish(3)


run_tests(globals())
