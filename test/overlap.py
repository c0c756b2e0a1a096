#!/usr/bin/env python3
"""A rotated file and its successor both grow far past the read-ahead, and are merged exactly."""
import os
import signal

from harness import TIME_WIDTH, running

ENTRIES = 600_000


def lines(number):
    entry = f"{1_578_304_800_000 + number} INFO {'x' * 80} {number}\n"
    return [entry] + [f"\tat {number}\n"] * (number % 7 == 0)


with open("a.log", "w") as log:
    log.writelines(lines(1))

with running(["a.log"], seconds=60, text=True) as follower:
    assert follower.stdout.readline().endswith(lines(1)[0])
    follower.send_signal(signal.SIGSTOP)
    os.rename("a.log", "a.log.1")
    for first, path in [(2, "a.log"), (3, "a.log.1")]:
        with open(path, "a") as log:
            for number in range(first, ENTRIES, 2):
                log.writelines(lines(number))
    follower.send_signal(signal.SIGCONT)

    for number in range(2, ENTRIES):
        for mark, line in zip("|+", lines(number)):
            printed = follower.stdout.readline()
            assert printed[TIME_WIDTH:] == f"      a.log {mark} {line}", (number, printed)
