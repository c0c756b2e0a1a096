#!/usr/bin/env python3
"""A backlog far larger than the read-ahead is merged exactly, with one pause for a silent file."""
from harness import LABEL_COLUMN, running

FILES, ENTRIES = 12, 1_200_000


def frames(number):
    """Some entries have a trace, so that many traces lie across the end of a chunk."""
    return range(5 if number % 7 == 0 else 0)


for service in range(FILES):
    with open(f"s{service}.log", "w") as log:
        for number in range(service, ENTRIES, FILES):
            log.write(f"{1_578_304_800_000 + number} INFO {'x' * 80} {number}\n")
            log.writelines(f"\tat {number}:{frame}\n" for frame in frames(number))
open("silent.log", "w").close()

# A pause for each chunk, or even for each read-ahead, would take longer than this allows.
with running(["--hold", "10s", "*.log"], seconds=60) as follower:
    for number in range(ENTRIES):
        line = follower.stdout.readline()
        assert line.endswith(b" %d\n" % number) and b"LATE" not in line, (number, line)
        for frame in frames(number):
            line = follower.stdout.readline()
            assert line.startswith(b" " * LABEL_COLUMN), line
            assert line.endswith(b"+ \tat %d:%d\n" % (number, frame)), line
