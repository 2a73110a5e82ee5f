#!/usr/bin/env python3
"""Checks that a night's time doesn't depend much on ground that's far from the work at hand.

Each case times two nights that need about the same work, so the machine's speed doesn't matter.
"""
import json
import os
import resource
import subprocess
import sys

from large import EXAMPLE, box, busy_night

MAX_RATIO = 5


def cpu_seconds(night):
    text = json.dumps(night)
    before = resource.getrusage(resource.RUSAGE_CHILDREN)
    subprocess.run([os.environ["PROGRAM"]], input=text, stdout=subprocess.DEVNULL, text=True,
                   check=True)
    after = resource.getrusage(resource.RUSAGE_CHILDREN)
    return after.ru_utime + after.ru_stime - before.ru_utime - before.ru_stime


def night_of(scenes, orders):
    """Each order is a customer and a polygon."""
    return {**EXAMPLE, "scenes": scenes, "holdings": [], "orders": [
        {"id": f"o{at}", "customer": customer, "license": "internal", "polygons": [polygon]}
        for at, (customer, polygon) in enumerate(orders)
    ]}


def country():
    """A country under cloudy scenes, as one order and as 50 strips."""
    scenes = busy_night(600, 0)["scenes"]
    strips = [("c", box(0, y, 100_000, y + 2000)) for y in range(0, 100_000, 2000)]
    return night_of(scenes, [("c", box(0, 0, 100_000, 100_000))]), night_of(scenes, strips)


CASES = [
    country,
]


def passes(case):
    hard, easy = case()
    for _ in range(3):  # Other work on the machine can slow one run.
        seconds, usual = cpu_seconds(hard), cpu_seconds(easy)
        print(f"{case.__name__}: {seconds:.2f} s, which is {seconds / usual:.1f} times as long")
        if seconds <= MAX_RATIO * usual:
            return True
    return False


if slow := [case.__name__ for case in CASES if not passes(case)]:
    sys.exit(f"too slow: {', '.join(slow)}")
