#!/usr/bin/env python3
"""The NULs that copytruncate leaves before a log's lines take no memory, however many there are."""
import os
import subprocess
import threading

HOLE = 1 << 30


def peak_megabytes(pid):
    with open(f"/proc/{pid}/status") as status:
        return next(int(line.split()[1]) for line in status if line.startswith("VmHWM")) / 1024


def entry(number):
    return b"%d INFO entry %d\n" % (1_578_304_800 + number, number)


with open("a.log", "wb", buffering=0) as log:
    log.seek(HOLE)
    log.write(entry(0))
    command = [os.environ["PROGRAM"], "--hold", "10ms", "a.log"]
    follower = subprocess.Popen(command, stdout=subprocess.PIPE)
    timer = threading.Timer(120, follower.kill)
    timer.start()
    try:
        assert follower.stdout.readline().endswith(entry(0))
        log.truncate(0)
        log.write(entry(1))
        assert follower.stdout.readline().endswith(entry(1))
        assert peak_megabytes(follower.pid) < 40, peak_megabytes(follower.pid)
    finally:
        timer.cancel()
        follower.kill()
        follower.wait()
