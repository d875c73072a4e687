"""Runs the built program on the large trees."""
import os
import subprocess
import time


def run(top, *options, timeout):
    """Returns the finished process, and prints how long it took."""
    start = time.monotonic()
    command = [os.environ["PROGRAM"], top, *options]
    process = subprocess.run(command, capture_output=True, text=True, timeout=timeout)
    print(f"{top}: {time.monotonic() - start:.1f} s")
    return process


def survey(top, *options):
    """Returns the report, and checks that there is one."""
    process = run(top, *options, timeout=120)
    assert process.returncode in (0, 1) and not process.stderr, process.stderr
    return process.stdout
