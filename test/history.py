#!/usr/bin/env python3
"""A long history is printed exactly and in little memory, even if it's rotated meanwhile."""
import gzip
import os
import shutil
import subprocess

from harness import peak_megabytes, running

FILES, PER_FILE = 200, 3000
START_MS = 1_578_304_800_000


def entries(first, end):
    return b"".join(
        b"%d INFO %s %d\n\tat %d\n" % (START_MS + number, b"x" * 200, number, number)
        for number in range(first, end)
    )


def write_history():
    """Each file ends in the middle of a line, and each gzip file has two members."""
    text = entries(0, FILES * PER_FILE)
    size = len(text) // FILES + 1
    for age in range(FILES):
        part = text[(FILES - 1 - age) * size:(FILES - age) * size]
        if age < 2:
            with open("a.log.1" if age else "a.log", "wb") as log:
                log.write(part)
        else:
            with open(f"a.log.{age}.gz", "wb") as log:
                log.write(gzip.compress(part[:999], 1) + gzip.compress(part[999:], 1))


def rotate(method):
    """Like logrotate with `compress`. It deletes the oldest file."""
    if os.path.exists("a.log.1"):
        compress("a.log.1")
    os.remove(f"a.log.{FILES - 1}.gz")
    for age in range(FILES - 2, 0, -1):
        os.rename(f"a.log.{age}.gz", f"a.log.{age + 1}.gz")
    method("a.log", "a.log.1")
    open("a.log", "w").close()
    compress("a.log.1")


def compress(name):
    with open(name, "rb") as plain, gzip.open(f"{name}.gz", "wb", 1) as packed:
        shutil.copyfileobj(plain, packed)
    os.remove(name)


def check(method, options):
    arguments = ["--since", "2020-01-06T10:00:01Z", *options, "a.log*"]
    with running(arguments, seconds=120, stderr=subprocess.PIPE) as tool:
        # The tool is stuck on its output, early in the history, while the log is rotated twice.
        tool.stdout.peek(1)
        end = FILES * PER_FILE
        for _ in range(2):
            with open("a.log", "ab") as log:
                log.write(entries(end, end + 10))
            end += 10
            rotate(method)

        last = FILES * PER_FILE if options else end
        for number in range(1000, last):
            line, frame = tool.stdout.readline(), tool.stdout.readline()
            assert line.endswith(b" %d\n" % number) and b"      a.log | " in line, (number, line)
            assert frame.endswith(b" a.log + \tat %d\n" % number), (number, frame)
            if number == last - PER_FILE:
                assert peak_megabytes(tool.pid) < 80, peak_megabytes(tool.pid)

        if not options:
            tool.terminate()
        assert tool.communicate() == (b"", b"")
        assert tool.returncode == (0 if options else -15)


os.mkdir("original")
os.chdir("original")
write_history()
for case, method in enumerate([os.rename, shutil.copyfile] * 2):
    shutil.copytree("../original", f"../{case}")
    os.chdir(f"../{case}")
    check(method, ["--once"] if case < 2 else [])
