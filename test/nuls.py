#!/usr/bin/env python3
"""The NULs that copytruncate leaves before a log's lines take no memory, however many there are."""
import gzip
import os
import shutil
import signal
import subprocess

from harness import peak_megabytes, running


def entries(first, end):
    return b"".join(b"%d INFO entry %d\n" % (1_578_304_800 + at, at) for at in range(first, end))


def write_sparse(name, hole, text):
    with open(name, "wb") as file:
        file.seek(hole)
        file.write(text)


# Each of these changes a log that has had 100 entries, so that the next 100 are to be printed.
def truncate(hole):
    write_sparse("a.log", hole + len(entries(0, 100)), entries(100, 200))


def copy_and_truncate(hole):
    write_sparse("a.log.1", hole, entries(0, 150))
    write_sparse("a.log", hole + len(entries(0, 150)), entries(150, 200))


def compress_and_truncate(hole):
    copy_and_truncate(hole)
    with open("a.log.1", "rb") as plain, gzip.open("a.log.1.gz", "wb", 1) as packed:
        shutil.copyfileobj(plain, packed)
    os.remove("a.log.1")


def replace(hole):
    write_sparse("new", hole, entries(0, 200))
    os.rename("new", "a.log")


def trim(hole):
    write_sparse("new", hole // 2, entries(20, 200))
    os.rename("new", "a.log")


def check(change, options, hole):
    write_sparse("a.log", hole, entries(0, 100))
    with running(["--hold", "10ms", *options], seconds=120, stderr=subprocess.PIPE) as follower:
        for number in range(200):
            if number == 100:
                follower.send_signal(signal.SIGSTOP)
                os.waitpid(follower.pid, os.WUNTRACED)
                change(hole)
                follower.send_signal(signal.SIGCONT)
            line = follower.stdout.readline()
            assert line.endswith(b"| " + entries(number, number + 1)), (change, options, line[-99:])

        peak = peak_megabytes(follower.pid)
        assert peak < 40, (change, options, peak)
        follower.terminate()
        assert follower.stdout.read() == b"" and follower.stderr.read() == b"", (change, options)

    for name in os.listdir():
        if name.startswith("a.log"):
            os.remove(name)


WINDOW = ["--since", "2020-01-01", "a.log"]
check(truncate, ["a.log"], 1 << 30)
check(compress_and_truncate, WINDOW, 100 << 20)
for change in [truncate, copy_and_truncate, replace, trim]:
    for options in [["a.log"], ["--grep", "entry", "a.log*"], WINDOW]:
        check(change, options, 100 << 20)
