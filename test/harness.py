"""What the scripts share. This has no #! line, so it isn't run as one of them."""
import contextlib
import os
import subprocess
import threading

PROGRAM = os.environ["PROGRAM"]

# The columns before a label: the time, and the place for the late mark.
TIME_WIDTH = len("2020-01-06 10:00:00.000")
LABEL_COLUMN = TIME_WIDTH + len(" LATE ")


@contextlib.contextmanager
def running(arguments, seconds, stdout=subprocess.PIPE, **options):
    """Starts the program, and kills it when the block ends or the time is up."""
    process = subprocess.Popen([PROGRAM, *arguments], stdout=stdout, **options)
    timer = threading.Timer(seconds, process.kill)
    timer.start()
    try:
        yield process
    finally:
        timer.cancel()
        process.kill()
        process.wait()


def peak_megabytes(pid):
    with open(f"/proc/{pid}/status") as status:
        return next(int(line.split()[1]) for line in status if line.startswith("VmHWM")) / 1024
