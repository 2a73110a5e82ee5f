"""Runs the built program, $PROGRAM, for the scripts beside this file.

A timing compares two nights that need about the same work, so the machine's speed doesn't matter.
Each time_*.py script is for one kind of order, and a new timing goes with its kind.
"""
import json
import os
import resource
import subprocess
import sys
import time
from decimal import Decimal

MAX_RATIO = 5


def price(name, night, *options):
    """Returns the night's report, and checks that each bill adds up."""
    text = json.dumps(night, default=float)  # New holdings have Decimal resolutions.
    start = time.monotonic()
    command = [os.environ["PROGRAM"], *options]
    done = subprocess.run(command, input=text, stdout=subprocess.PIPE, text=True, check=True)
    print(f"{name}: {len(text) / 1e6:.1f} MB in {time.monotonic() - start:.1f} s")
    report = json.loads(done.stdout, parse_float=Decimal)
    assert len(report["bills"]) == len(night["orders"])
    for bill in report["bills"]:
        cells = bill["cells"]
        assert cells["billed"] + cells["already_owned"] + cells["unfilled"] == cells["ordered"]
        assert cells["billed"] == sum(charge["cells"] for charge in bill["charges"])
        assert bill["total"] == sum(charge["amount"] for charge in bill["charges"])
        assert bill["total"] >= 25 * bill["patches"]
    return report


def cpu_seconds(night):
    text = json.dumps(night, default=float)
    before = resource.getrusage(resource.RUSAGE_CHILDREN)
    subprocess.run([os.environ["PROGRAM"]], input=text, stdout=subprocess.DEVNULL, text=True,
                   check=True)
    after = resource.getrusage(resource.RUSAGE_CHILDREN)
    return after.ru_utime + after.ru_stime - before.ru_utime - before.ru_stime


def passes(name, hard, easy):
    for _ in range(3):  # Other work on the machine can slow one run.
        seconds, usual = cpu_seconds(hard), cpu_seconds(easy)
        print(f"{name}: {seconds:.2f} s, which is {seconds / usual:.1f} times as long")
        if seconds <= MAX_RATIO * usual:
            return True
    return False


def check(cases):
    """Each case is a name, a night that could be slow, and one to compare it with."""
    if slow := [name for name, hard, easy in cases if not passes(name, hard, easy)]:
        sys.exit(f"too slow: {', '.join(slow)}")


def named(*makers):
    """Yields a case for each function that returns two such nights."""
    for maker in makers:
        yield maker.__name__.replace("_", " "), *maker()
