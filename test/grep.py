#!/usr/bin/env python3
"""--grep keeps huge entries whole, and a long search neither hides its finds nor ignores a signal."""
import fcntl
import os
import signal
import subprocess

from harness import LABEL_COLUMN, PROGRAM, running


def lines_of(output):
    """The lines as their log has them, without the time, the label and the mark."""
    start = LABEL_COLUMN + len("a.log | ")
    return [line[start:] for line in output.decode().splitlines(keepends=True)]


def entry(second, message, last_frame):
    frames = [f"\tat {second}:{frame}\n" for frame in range(300_000)]
    return [f"{1_578_304_800 + second} {message}\n", *frames, f"\tat {last_frame}\n"]


# Each entry is several pieces long, and the text is in the first, the last or none of them.
entries = [entry(1, "hit", "miss"), entry(2, "miss", "miss"), entry(3, "miss", "hit")]
with open("a.log", "w") as log:
    for lines in entries:
        log.writelines(lines)
output = subprocess.check_output([PROGRAM, "--once", "--grep", "hit", "a.log"], timeout=60)
assert lines_of(output) == entries[0] + entries[2]
assert output.count(b" | ") == 2 and b"LATE" not in output

# The early finds are more than the pipe holds, so the follower is still writing them at the signal.
early = [f"1578304801 hit {number}\n" for number in range(2000)]
with open("b.log", "w") as log:
    log.writelines(early)
    log.writelines([f"1578304802 {'x' * 88}\n"] * 1_000_000)
    log.write("1578304803 hit at the end\n")
reader, writer = os.pipe()
fcntl.fcntl(writer, fcntl.F_SETPIPE_SZ, 4096)
with running(["--grep", "hit", "b.log"], seconds=60, stdout=writer) as follower:
    os.close(writer)
    output = os.read(reader, 1)
    follower.terminate()
    output += open(reader, "rb").read()
    assert follower.wait() == -signal.SIGTERM

    # It gives up on the backlog, whose latest find waits like any entry that has none after it.
    assert lines_of(output) == early[:-1], lines_of(output)[-3:]

output = subprocess.check_output([PROGRAM, "--once", "--grep", "hit", "b.log"], timeout=60)
assert lines_of(output) == early + ["1578304803 hit at the end\n"]
