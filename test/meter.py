#!/usr/bin/env python3
"""A long unfinished line, such as a progress meter, doesn't slow the other entries."""
import os
import subprocess
import threading

ENTRIES = 20_000
CURL = b"\r 12  100G   12 12.3G    0     0  1234k      0  5:01:22  0:00:10  0:01:12 1234k"


def entry(number):
    return b"%d INFO step %d\n" % (1_578_304_800 + number, number)


with open("job.log", "wb") as log:
    log.writelines(entry(number) for number in range(ENTRIES))
    log.write(CURL * 10_000)
with open("api.log", "wb") as log:
    log.write(entry(ENTRIES))

for options in [["--since", "2020-01-01"], ["--grep", "step"]]:
    command = [os.environ["PROGRAM"], "--hold", "100ms", *options, "*.log"]
    follower = subprocess.Popen(command, stdout=subprocess.PIPE)
    timer = threading.Timer(10, follower.kill)
    timer.start()
    try:
        for number in range(ENTRIES + 1):
            assert follower.stdout.readline().endswith(entry(number)), (options, number)
    finally:
        timer.cancel()
        follower.kill()
        follower.wait()
