#!/usr/bin/env python3
"""A long unfinished line, such as a progress meter, costs about as much with --since or --grep."""
import os
import time

from harness import running

CURL = b"\r 12  100G   12 12.3G    0     0  1234k      0  5:01:22  0:00:10  0:01:12 1234k"
METERS = [CURL, b"\r\x1b[32m 12%\x1b[0m |####    |", b'{"done":[1,2,3],', b"10.0.0.1 - [", b"."]
FILTERS = [["--since", "2020-01-01"], ["--grep", "step"]]


def entry(number):
    return b"%d INFO step %d\n" % (1_578_304_800_000 + number, number)


def cpu_seconds(pid):
    with open(f"/proc/{pid}/stat") as stat:
        user, system = stat.read().rpartition(")")[2].split()[11:13]
    return (int(user) + int(system)) / os.sysconf("SC_CLK_TCK")


def cost(options, entries, growth):
    """Returns the processor time taken to print the entries, and then to watch the meter grow."""
    with running(["--hold", "100ms", *options, "*.log"], seconds=30) as follower:
        printed = {follower.stdout.readline().partition(b"| ")[2] for _ in range(entries)}
        assert printed == {entry(number) for number in range(entries)}, (options, len(printed))
        with open("job.log", "ab", buffering=0) as log:
            for piece in growth:
                log.write(piece)
                time.sleep(0.01)
        return cpu_seconds(follower.pid)


def check(meter, size, in_job, in_api, growth=()):
    for name, numbers in [("job.log", in_job), ("api.log", in_api)]:
        with open(name, "wb") as log:
            log.writelines(entry(number) for number in numbers)
    with open("job.log", "ab") as log:
        log.write(meter * (size // len(meter)))

    usual = cost([], len(in_job) + len(in_api), growth)
    for options in FILTERS:
        taken = cost(options, len(in_job) + len(in_api), growth)
        assert taken < 3 * usual + 1, (meter, size, options, usual, taken)


# The meter follows a backlog of its own.
for meter in METERS:
    check(meter, 780_000, range(20_000), [20_000])

# It follows an entry that waits for another log's backlog, and it keeps growing.
check(CURL, 20 << 20, [200_000], range(200_000))
check(CURL, 20 << 20, [0], [1], growth=[CURL] * 150)
