#!/usr/bin/env python3
"""Runs the built program, $PROGRAM, on files of 200,000 lines."""
import datetime
import os
import resource
import subprocess

LINES = 200_000
OPTIONS = ["maps", "--speed", "1", "--limit", "5", "--latitude", "40", "--passes", "passes.csv"]


def time(second):
    return (datetime.datetime(2027, 1, 7) + datetime.timedelta(seconds=second)).isoformat() + "Z"


def check(name_of, expected):
    """Judges a target that swings past the zenith once a minute, as in the ticket's first case."""
    with open("passes.csv", "w") as file:
        for line in range(LINES):
            file.write(f"{name_of(line)},{time(60 * line)},{(274, 86)[line % 2]},60\n")

    # Processor time doesn't depend much on what else the machine is doing.
    before = resource.getrusage(resource.RUSAGE_CHILDREN).ru_utime
    run = subprocess.run([os.environ["PROGRAM"], *OPTIONS], check=True, capture_output=True)
    seconds = resource.getrusage(resource.RUSAGE_CHILDREN).ru_utime - before
    assert run.stdout.decode().splitlines() == expected and not run.stderr
    assert seconds < 5, seconds


def verdicts(name, first, arcs):
    minutes = range(first, first + arcs)
    stretches = [f"    {time(60 * minute + 25)} to {time(60 * minute + 35)}" for minute in minutes]
    heading = [f"{name} (line {first + 1})", "  alt-az 24.783 over"]
    return heading + stretches + ["  equatorial 1.349 ok", "  x-y 0.998 ok"]


def totals(count):
    kept_up = {"alt-az": 0, "equatorial": count, "x-y": count}
    return [f"{mount} keeps up with {kept} of {count}" for mount, kept in kept_up.items()]


# The longest pass, and then the most passes.
check(lambda line: "ISS", verdicts("ISS", 0, LINES - 1) + totals(1))
many = [row for first in range(0, LINES, 2) for row in verdicts(f"S{first // 2}", first, 1)]
check(lambda line: f"S{line // 2}", many + totals(LINES // 2))
