#!/usr/bin/env python3
"""A dozen services write at once, on a real disk, while their logs are rotated under them."""
import os
import random
import shutil
import signal
import subprocess
import time
from concurrent.futures import ThreadPoolExecutor

from harness import LABEL_COLUMN, PROGRAM, TIME_WIDTH

SERVICES, GENERATIONS, ENTRIES = 12, 8, 300


def wait_until_printed(text):
    deadline = time.monotonic() + 60
    with open("stream") as stream:
        printed = ""
        while text not in printed:
            assert time.monotonic() < deadline, f"never printed: {text}"
            time.sleep(0.02)
            printed += stream.read()


def serve(service):
    """Writes and rotates one log, and returns its lines."""
    path, rng, lines = f"logs/s{service}.log", random.Random(service), []
    for generation in range(GENERATIONS):
        with open(path, "ab", buffering=0) as log:
            for number in range(ENTRIES):
                name = f"{service}/{generation}/{number}"
                entry = f"{time.time():.6f} entry {name}\n"
                entry += "".join(f"\tat {name}:{frame}\n" for frame in range(rng.choice([0, 0, 5])))
                cut = rng.randrange(len(entry))
                log.write(entry[:cut].encode())
                time.sleep(rng.choice([0, 0, 0.002]))
                log.write(entry[cut:].encode())
                lines += entry.splitlines()

                # The follower can't know of a generation that it never got a look at.
                if number == 0:
                    wait_until_printed(f"entry {name}\n")

        if service % 3 == 0:
            os.rename(path, f"{path}.1")
        elif service % 3 == 1:
            shutil.copyfile(path, f"{path}.1")
            os.truncate(path, 0)
        else:
            os.remove(path)
    return lines


for pattern in ["logs/*.log", "logs/*.log*"]:
    shutil.rmtree("logs", ignore_errors=True)
    os.mkdir("logs")
    open("logs/silent.log", "w").close()
    with open("stream", "w") as stream:
        command = [PROGRAM, "--hold", "300ms", pattern]
        follower = subprocess.Popen(command, stdout=stream, stderr=subprocess.PIPE, text=True)
    try:
        with ThreadPoolExecutor(SERVICES) as pool:
            written = list(pool.map(serve, range(SERVICES)))
    finally:
        follower.terminate()
        warnings = follower.communicate()[1]
    assert warnings == "" and follower.returncode == -signal.SIGTERM, warnings

    printed, latest = {}, 0
    for line in open("stream").read().splitlines():
        is_late = line[TIME_WIDTH:LABEL_COLUMN] == " LATE "
        label, rest = line[LABEL_COLUMN:].split(maxsplit=1)
        printed.setdefault(label, []).append(rest[2:])
        if rest[0] == "|":
            stamp = float(rest.split()[1])
            assert is_late == (stamp < latest), line
            latest = max(latest, stamp)
    expected = {f"s{service}.log": lines for service, lines in enumerate(written)}
    assert printed == expected, [
        (pattern, label, len(printed.get(label, [])), len(expected.get(label, [])))
        for label in {**printed, **expected}
        if printed.get(label) != expected.get(label)
    ]
