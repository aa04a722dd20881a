#!/usr/bin/env python3
"""Runs the built program, $PROGRAM, with real workers, pipes and signals, in an empty folder."""
import itertools
import json
import os
import random
import resource
import shutil
import signal
import subprocess
import sys
import textwrap
import time
import zlib

CRAWL = [os.environ["PROGRAM"], "crawl"]
DEMO_WORKER = os.path.join(os.path.dirname(os.path.abspath(__file__)), "../demo/imports.py")
STOP_SIGNALS = [signal.SIGINT, signal.SIGTERM, signal.SIGHUP]


def worker(body, setup=""):
    """Writes a worker that runs `body` for each `item`, and returns the option that names it."""
    with open("worker", "w") as file:
        file.write(f"#!{sys.executable}\n")
        file.write("import json, os, random, signal, subprocess, sys, time\n")
        file.write("def reply(result, next=[]):\n")
        file.write("    print(json.dumps(dict(item=item, result=result, next=next)), flush=True)\n")
        file.write(textwrap.dedent(setup) + "\n")
        file.write("for line in sys.stdin:\n    item = json.loads(line)['item']\n")
        file.write(textwrap.indent(textwrap.dedent(body), "    "))
    os.chmod("worker", 0o755)
    return "--worker=./worker"


def parse(output):
    lines = [json.loads(line) for line in output.splitlines()]
    by_item = {line["item"]: line for line in lines}
    assert len(by_item) == len(lines), "an item is listed twice"
    return by_item


def crawl(*arguments, code=0):
    run = subprocess.run(CRAWL + list(arguments), capture_output=True, timeout=120)
    assert run.returncode == code, (run.returncode, run.stderr)
    return parse(run.stdout)


def crawl_with_few_files(limit, *arguments):
    def set_limit():
        resource.setrlimit(resource.RLIMIT_NOFILE, (limit, limit))

    command = CRAWL + list(arguments)
    return subprocess.run(
        command, capture_output=True, text=True, timeout=120, preexec_fn=set_limit
    )


def lowest_limit_on_files(option):
    """The fewest open files with which this worker can visit item 1."""
    runs = ((n, crawl_with_few_files(n, option, "--depth=0", "1")) for n in range(8, 64))
    return next(limit for limit, run in runs if run.returncode == 0)


def start_crawl(*arguments):
    # Under nohup, or in a shell's background job, it would inherit signals that are ignored.
    def reset_signals():
        for each in STOP_SIGNALS:
            signal.signal(each, signal.SIG_DFL)

    command = CRAWL + list(arguments)
    return subprocess.Popen(command, stdout=subprocess.PIPE, preexec_fn=reset_signals)


def wait_until(condition):
    deadline = time.monotonic() + 30
    while not condition():
        assert time.monotonic() < deadline, "waited too long"
        time.sleep(0.01)


def is_gone(pid):
    try:
        with open(f"/proc/{pid}/stat") as file:
            return file.read().rpartition(")")[2].split()[0] == "Z"
    except (FileNotFoundError, ProcessLookupError):
        return True


def test_racing_workers_agree_with_a_plain_search():
    rng = random.Random(1)
    graph = {str(n): [str(rng.randrange(2000)) for _ in range(3)] for n in range(2000)}
    starts, limit = ["0", "1", "2"], 6
    with open("graph", "w") as file:
        json.dump(graph, file)

    chains = {start: [start] for start in starts}
    for length in range(1, limit + 2):
        for item in sorted(item for item in chains if len(chains[item]) == length):
            for target in graph[item]:
                chains.setdefault(target, chains[item] + [target])

    # The first starting point is slow, so that its short routes arrive after the long ones.
    option = worker(
        """
        time.sleep(0.5 if item == "0" else random.random() / 500)
        log.write(item + "\\n")
        reply(os.getpid(), graph[item])
        """,
        setup="graph, log = json.load(open('graph')), open('visits', 'a', buffering=1)",
    )
    output = crawl(option, "--jobs=8", f"--depth={limit}", *starts)
    assert {item: line["chain"] for item, line in output.items()} == chains
    within = sorted(item for item in chains if len(chains[item]) - 1 <= limit)
    assert sorted(open("visits").read().split()) == within
    assert 1 < len({output[item]["result"] for item in within}) <= 8


def test_a_huge_backlog_does_not_jam_the_pipes():
    # Four workers at once each send megabytes, all naming the same items.
    option = worker("reply(0, [f'{n:040}' for n in range(100_000)] if len(item) == 1 else ['a'])")
    output = crawl(option, "--jobs=4", "a", "b", "c", "d")
    assert len(output) == 100_004
    assert all(line["status"] == "visited" for line in output.values())


def test_a_small_starting_point_is_not_stuck_behind_a_large_one():
    option = worker(
        """
        turn += 1
        if item == "large":
            reply(turn, [f"leaf{n}" for n in range(1000)])
        else:
            reply(turn, [item + "+"] if item.startswith("small") and len(item) < 10 else [])
        """,
        setup="turn = 0",
    )
    assert crawl(option, "--jobs=1", "large", "small")["small+++++"]["result"] == 12


def test_a_crash_fails_only_its_own_item():
    # The process that it leaves behind would hold its pipe open.
    option = worker(
        """
        if item == "poison":
            subprocess.Popen(["sleep", "200"])
            os.kill(os.getpid(), signal.SIGKILL)
        reply(0, ["poison", "b", "c"])
        """
    )
    output = crawl(option, "--jobs=1", "a", code=1)
    assert output.pop("poison")["error"] == "the worker was killed by signal 9"
    assert [line["status"] for line in output.values()] == ["visited"] * 3


def test_more_workers_than_there_are_files_for():
    option = worker(
        """
        time.sleep(0.03)
        reply(0, [str(n) for n in range(200)] if item == "a" else [])
        """
    )
    run = crawl_with_few_files(64, option, "--jobs=400", "a")
    assert run.stderr.splitlines() == [
        "ripple: carrying on with fewer workers, as one can't be started: too many files are open",
        "ripple: 201 visited, 0 failed, 0 too deep, 0 unfinished",
    ], run.stderr
    assert run.returncode == 0 and parse(run.stdout) == crawl(option, "--jobs=8", "a")


def test_no_limit_on_files_changes_the_output_once_a_worker_can_run():
    # Each try is logged. Items 3, 6 and 9 kill their first worker, and item 5 kills both.
    option = worker(
        """
        with open(f"tries/{item}", "a") as log:
            is_first = log.tell() == 0
            log.write("x")
        if item == "5" or (is_first and int(item) % 3 == 0):
            sys.exit(3)
        reply(0, [str(n) for n in range(1, 11)])
        """
    )

    def outcome(limit, *arguments):
        shutil.rmtree("tries", ignore_errors=True)
        os.mkdir("tries")
        run = crawl_with_few_files(limit, option, *arguments)
        tries = {item: os.path.getsize(f"tries/{item}") for item in os.listdir("tries")}
        return run.returncode, run.stdout, tries

    expected = outcome(1024, "--jobs=8", "1")
    assert expected[0] == 1 and sum(expected[2].values()) == 14
    lowest = lowest_limit_on_files(option)
    for limit in range(lowest, lowest + 12):
        assert outcome(limit, "--jobs=8", "1") == expected, limit


def test_no_limit_on_files_fails_items_for_workers_that_exit_after_each_reply():
    with open("once", "w") as file:
        file.write("""#!/bin/sh\nread -r request; echo "${request%?},\\"result\\":0}"\n""")
    os.chmod("once", 0o755)
    arguments = ["--worker=./once", "--jobs=100", *map(str, range(100))]
    expected = crawl(*arguments)
    lowest = lowest_limit_on_files("--worker=./once")
    for limit in range(lowest, lowest + 16):
        assert parse(crawl_with_few_files(limit, *arguments).stdout) == expected, limit


def test_a_reply_just_after_the_time_limit_does_not_cost_the_next_item():
    option = worker(
        """
        if item == "a":
            signal.pthread_sigmask(signal.SIG_BLOCK, [signal.SIGTERM])
            signal.sigwait([signal.SIGTERM])
            reply("late", ["b"])
            time.sleep(200)
        reply("prompt")
        """
    )
    output = crawl(option, "--jobs=1", "--timeout=3s", "a")
    assert [line["result"] for line in output.values()] == ["late", "prompt"]


def test_a_worker_that_closes_its_input_and_lingers_is_treated_as_hung():
    option = worker(
        """
        if item == "a":
            os.close(0)
            reply(0, ["b"])
            time.sleep(200)
        reply(1)
        """
    )
    output = crawl(option, "--jobs=1", "--timeout=3s", "a")
    assert [line["result"] for line in output.values()] == [0, 1]


def test_a_workers_standard_error_is_passed_on():
    option = worker("print('a warning', file=sys.stderr, flush=True)\nreply(0)")
    run = subprocess.run(CRAWL + [option, "a"], capture_output=True, timeout=120)
    assert run.stderr == b"a warning\nripple: 1 visited, 0 failed, 0 too deep, 0 unfinished\n"


def test_no_process_outlives_the_run():
    option = worker(
        """
        if item == "stuck":
            helper = subprocess.Popen(["sleep", "200"])
            with open("pids.new", "w") as file:
                file.write(f"{os.getpid()} {helper.pid}")
            os.rename("pids.new", "pids")
            helper.wait()
        reply(0, ["stuck"])
        """
    )
    for sent in STOP_SIGNALS + [signal.SIGKILL]:
        process = start_crawl(option, "a")
        wait_until(lambda: os.path.exists("pids"))
        process.send_signal(sent)
        output = parse(process.communicate(timeout=30)[0])
        assert process.returncode == -sent
        statuses = [line["status"] for line in output.values()]
        assert statuses == ([] if sent == signal.SIGKILL else ["visited", "unfinished"])
        wait_until(lambda: all(is_gone(pid) for pid in open("pids").read().split()))
        os.remove("pids")


def test_a_worker_may_clean_up_after_a_signal():
    option = worker(
        """
        open("busy", "w").close()
        signal.sigwait([signal.SIGTERM])
        open("cleaned", "w").close()
        sys.exit()
        """,
        setup="signal.pthread_sigmask(signal.SIG_BLOCK, [signal.SIGTERM])",
    )
    process = start_crawl(option, "a")
    wait_until(lambda: os.path.exists("busy"))
    process.send_signal(signal.SIGINT)
    process.communicate(timeout=30)
    assert os.path.exists("cleaned")


def test_workers_that_ignore_a_signal_do_not_cost_the_output():
    # If each had its 2 seconds in turn, the program's own time to clean up would run out.
    option = worker(
        """
        open(f"stubborn/{os.getpid()}", "w").close()
        time.sleep(200)
        """,
        setup="signal.signal(signal.SIGTERM, signal.SIG_IGN)",
    )
    os.mkdir("stubborn")
    process = start_crawl(option, "--jobs=8", *"abcdefgh")
    wait_until(lambda: len(os.listdir("stubborn")) == 8)
    process.send_signal(signal.SIGINT)
    output = parse(process.communicate(timeout=30)[0])
    assert process.returncode == -signal.SIGINT
    assert [line["status"] for line in output.values()] == ["unfinished"] * 8
    assert all(is_gone(pid) for pid in os.listdir("stubborn"))


def test_lost_output_is_an_error():
    with open("/dev/full", "w") as full:
        assert subprocess.run(CRAWL + [worker("reply(0)"), "a"], stdout=full).returncode == 3


def crawl_with_journal(name, *arguments, **options):
    command = CRAWL + [f"--journal={name}", *arguments]
    return subprocess.run(command, capture_output=True, timeout=120, **options)


def test_each_kill_loses_at_most_one_visit_for_each_worker():
    option = worker(
        """
        time.sleep(0.001)
        log.write(item + "\\n")
        reply(item, [str((int(item) * 3 + k) % 3000) for k in range(3)])
        """,
        setup="log = open('asked', 'a', buffering=1)",
    )
    arguments = [option, "--jobs=4", "0"]
    plain = subprocess.run(CRAWL + arguments, capture_output=True, timeout=120)
    os.truncate("asked", 0)
    for kill in range(1, 9):
        process = start_crawl("--journal=killed.log", *arguments)
        wait_until(lambda: os.path.getsize("asked") > kill * 1000)
        process.kill()
        process.communicate(timeout=30)

    run = crawl_with_journal("killed.log", *arguments)
    assert run.returncode == 0 and run.stdout == plain.stdout
    assert 3000 <= len(open("asked").read().split()) <= 3000 + 8 * 4


def test_a_journal_is_locked_by_its_run_and_not_by_the_workers():
    # Neither the worker nor the process that watches it has the file open, so they may linger.
    option = worker(
        """
        if item == "stuck" and not os.path.exists("lingering"):
            with open("lingering.new", "w") as file:
                file.write(f"{os.getpid()} {os.getppid()}")
            os.rename("lingering.new", "lingering")
            time.sleep(60)
        reply(0, ["stuck"])
        """
    )
    process = start_crawl("--journal=locked.log", option, "a")
    wait_until(lambda: os.path.exists("lingering"))
    pids = [int(pid) for pid in open("lingering").read().split()]
    try:
        refused = crawl_with_journal("locked.log", option, "a")
        assert (refused.returncode, refused.stdout) == (2, b"") and b"another run" in refused.stderr

        for pid in pids:
            held = [os.path.realpath(f"/proc/{pid}/fd/{fd}") for fd in os.listdir(f"/proc/{pid}/fd")]
            assert os.path.realpath("locked.log") not in held
    finally:
        process.kill()
        process.wait(timeout=30)

    assert crawl_with_journal("locked.log", option, "a").stderr.endswith(b" 1 from the journal\n")
    wait_until(lambda: all(is_gone(pid) for pid in pids))


def test_odd_names_and_huge_results_are_taken_up():
    option = worker(
        """
        log.write(b"x")
        reply([item, "y" * (30_000_000 if item == "a" else 0)], names)
        """,
        setup="""
        log = open("odd visits", "ab", buffering=0)
        names = ["", " ", "a\\n", "a\\r", "a\\0", "\\x1e", "\\ufeffa", "\\u2028", "\\xe9", "e\\u0301", "z" * 10**6]
        """,
    )
    first, again = (crawl_with_journal("odd.log", option, "a") for _ in range(2))
    assert first.returncode == again.returncode == 0 and first.stdout == again.stdout
    assert os.path.getsize("odd visits") == 12


def test_roots_whose_names_are_not_utf8_are_told_apart():
    for root in [b"root\xfe", b"root\xff"]:
        os.mkdir(root)
    roots = [b"root\xfe", b"root\xff", b"./root\xfe/"]
    codes = [crawl_with_journal("roots.log", b"--root", root, ".").returncode for root in roots]
    assert codes == [0, 2, 0]


def test_a_journal_that_is_not_a_plain_file_is_refused_at_once():
    os.mkfifo("pipe.log")
    for name in ["pipe.log", ".", "/dev/null", "nowhere/run.log"]:
        run = crawl_with_journal(name, "a")
        assert (run.returncode, run.stdout) == (2, b"") and b"journal" in run.stderr, name


def test_a_limit_on_file_size_only_stops_the_saving():
    def set_limit():
        resource.setrlimit(resource.RLIMIT_FSIZE, (1000, 1000))

    option = worker("reply(0, [str(n) for n in range(100)] if item == 'a' else [])")
    limited = crawl_with_journal("limited.log", option, "a", preexec_fn=set_limit)
    assert limited.returncode == 3 and limited.stderr.count(b"nothing more is saved") == 1
    saved = open("limited.log", "rb").read().count(b"\n") - 2
    again = crawl_with_journal("limited.log", option, "a")
    assert again.returncode == 0 and again.stdout == limited.stdout
    assert saved > 0 and again.stderr.endswith(b" %d from the journal\n" % saved)


def test_saving_needs_no_files_that_the_workers_may_have_taken():
    option = worker("time.sleep(0.01)\nreply(0, [str(n) for n in range(20)])")
    lowest = lowest_limit_on_files(option) + 2  # The journal is open to read and to write.
    for limit in range(lowest, lowest + 6):
        run = crawl_with_few_files(limit, f"--journal=few{limit}.log", option, "--jobs=20", "a")
        assert run.returncode == 0, (limit, run.stderr)


def test_a_million_saved_items_are_taken_up_without_a_worker():
    def entry(body):
        return b"\x1e%08x %s\n" % (zlib.crc32(body), body)

    count = 1_000_000
    with open("million.log", "wb") as file:
        file.write(b"\x1eripple journal 1\n" + entry(b'{"worker":"./nowhere"}'))
        for n in range(count):
            targets = tuple((n * 4 + k) % count for k in range(4))
            body = b'{"item":"%d","result":0,"next":["%d","%d","%d","%d"]}' % (n, *targets)
            file.write(entry(body))

    size = os.path.getsize("million.log")
    run = crawl_with_journal("million.log", "--worker=./nowhere", "0")
    assert run.returncode == 0 and run.stdout.count(b"\n") == count
    assert run.stderr.endswith(b" 1000000 from the journal\n")
    assert os.path.getsize("million.log") == size


def test_a_large_pile_of_documents():
    count = 20_000
    os.mkdir("pile")
    for n in range(count):
        with open(f"pile/{n}.md", "w") as file:
            file.write(f"# Page {n}\n")
            file.writelines(f"[more](./{(n * 5 + k) % count}.md#top)\n" for k in range(5))

    output = crawl("--root=pile", "0.md")
    assert all(output[f"{n}.md"]["result"]["title"] == f"Page {n}" for n in range(count))
    assert len(output) == count


def links_in(markdown):
    """Asks the built-in worker, which needs well under a second for a megabyte."""
    with open("large.md", "w") as file:
        file.write(markdown)
    command = [os.environ["PROGRAM"], "worker"]
    try:
        run = subprocess.run(command, input=b'{"item":"large.md"}', capture_output=True, timeout=20)
    except subprocess.TimeoutExpired:
        raise AssertionError(f"too slow on {markdown[:40]!r}") from None
    return json.loads(run.stdout)["next"]


def test_unmatched_backticks_do_not_stall_the_worker():
    assert links_in("\\`` " * 250_000 + "[a](a.md)") == ["a.md"]


def test_no_repeated_markdown_stalls_the_worker():
    pieces = ["[", "]", "](", "]:", "(", ")", "<", '"', "`", "``", "\\", " ", "\t", "\n", "- ", ">", "a"]
    patterns = ["".join(each) for each in itertools.product(pieces, repeat=2)]
    rng = random.Random(1)
    patterns += ["".join(rng.choices(pieces, k=rng.randrange(3, 7))) for _ in range(400)]
    for pattern in patterns:
        assert "a.md" in links_in("[a](a.md)\n\n" + pattern * (400_000 // len(pattern)) + "x")


def test_the_demo_worker_follows_the_imports_of_os():
    assert "stat" in crawl(f"--worker={DEMO_WORKER}", "--depth=0", "os")


def test_the_demo_worker_reads_each_module_that_has_a_source_file():
    folder = os.path.dirname(os.__file__)
    modules = [name for name in sys.stdlib_module_names if os.path.isfile(f"{folder}/{name}.py")]
    output = crawl(f"--worker={DEMO_WORKER}", "--depth=0", *modules)
    for name in sorted(modules):
        with open(f"{folder}/{name}.py", "rb") as file:
            assert output[name]["result"]["lines"] == file.read().count(b"\n"), name


for name, test in list(globals().items()):
    if name.startswith("test_"):
        began = time.monotonic()
        test()
        print(f"{name}: {time.monotonic() - began:.1f} s", flush=True)
