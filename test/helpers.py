"""What the scripts share. Each starts in an empty folder, with the built program in $PROGRAM."""
import json
import os
import resource
import signal
import subprocess
import sys
import textwrap
import time
import typing
import zlib

STOP_SIGNALS = [signal.SIGINT, signal.SIGTERM, signal.SIGHUP]
ANY_CODE = object()


class Ripple(subprocess.Popen):
    """Starts the program. Its output and errors go to pipes, unless `options` say otherwise."""

    def __init__(self, *arguments, ignoring=None, max_files=None, max_file_size=None, **options):
        def prepare():
            # Under nohup, or in a shell's background job, it would inherit ignored signals.
            for each in STOP_SIGNALS:
                signal.signal(each, signal.SIG_DFL)
            if ignoring:
                signal.signal(ignoring, signal.SIG_IGN)
            if max_files:
                resource.setrlimit(resource.RLIMIT_NOFILE, (max_files, max_files))
            if max_file_size:
                resource.setrlimit(resource.RLIMIT_FSIZE, (max_file_size, max_file_size))

        options = dict(stdout=subprocess.PIPE, stderr=subprocess.PIPE) | options
        super().__init__([os.environ["PROGRAM"], *arguments], preexec_fn=prepare, **options)

    def finish(self, code=0, input=None, timeout=120):
        """Waits for it to end with this code, which is negative for a signal.

        It also waits for the pipes to close, and the workers share the one for errors. So to see
        what they're doing at the moment that the program ends, start it with `stderr=None`.
        """
        try:
            output, errors = self.communicate(input, timeout)
        finally:
            self.kill()
        assert code in (ANY_CODE, self.returncode), (self.returncode, errors, self.args[:9])
        return Finished(self.returncode, output, errors)


class Finished(typing.NamedTuple):
    code: int
    output: bytes
    errors: bytes

    def by_item(self):
        lines = [json.loads(line) for line in self.output.splitlines()]
        by_item = {line["item"]: line for line in lines}
        assert len(by_item) == len(lines), "an item is listed twice"
        return by_item


def worker(body, setup=""):
    """Writes a worker that runs `body` for each `item`, and returns the option that names it."""
    with open("worker", "w") as file:
        file.write(f"#!{sys.executable}\n")
        file.write("import json, os, random, signal, subprocess, sys, time\n")
        file.write("def reply(result, next=[]):\n")
        file.write("    print(json.dumps(dict(item=item, result=result, next=next)), flush=True)\n")
        file.write(textwrap.dedent(setup) + "\n")
        file.write("for line in sys.stdin:\n    item = json.loads(line)['item']\n")
        file.write(textwrap.indent(textwrap.dedent(body), "    "))
    os.chmod("worker", 0o755)
    return "--worker=./worker"


def lowest_limit_on_files():
    """The fewest open files with which a worker can always be started.

    A thread of the runtime opens two files as the run begins. On a busy machine the first worker
    may take their place, and so run under a lower limit by luck. So this worker counts the run's
    files on both of its tries, and they have to be as many as when there are plenty.
    """
    with open("counter", "w") as file:
        file.write("#!/bin/sh\nsleep 0.3\n")
        file.write("run=$(cut -d' ' -f4 /proc/$PPID/stat)\n")  # Its parent only watches it.
        file.write("ls /proc/$run/fd | wc -l >&2\n")
    os.chmod("counter", 0o755)

    def counts(limit):
        return Ripple("crawl", "--worker=./counter", "a", max_files=limit).finish(ANY_CODE).errors

    with_plenty = counts(1024)
    return next(limit for limit in range(8, 64) if counts(limit) == with_plenty)


def write_large_journal(name, program, count):
    def entry(body):
        return b"\x1e%08x %s\n" % (zlib.crc32(body), body)

    with open(name, "wb") as file:
        file.write(b"\x1eripple journal 1\n" + entry(b'{"worker":"%s"}' % program))
        for n in range(count):
            targets = tuple((n * 4 + k) % count for k in range(4))
            body = b'{"item":"%d","result":0,"next":["%d","%d","%d","%d"]}' % (n, *targets)
            file.write(entry(body))


def wait_until(condition):
    deadline = time.monotonic() + 30
    while not condition():
        assert time.monotonic() < deadline, "waited too long"
        time.sleep(0.01)


def is_gone(pid):
    try:
        with open(f"/proc/{pid}/stat") as file:
            return file.read().rpartition(")")[2].split()[0] == "Z"
    except (FileNotFoundError, ProcessLookupError):
        return True


def run_tests(names):
    for name, test in list(names.items()):
        if name.startswith("test_"):
            began = time.monotonic()
            test()
            print(f"{name}: {time.monotonic() - began:.1f} s", flush=True)
