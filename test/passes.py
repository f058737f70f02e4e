#!/usr/bin/env python3
"""Runs the built program, $PROGRAM, on files of 200,000 lines."""
import datetime
import os
import resource
import subprocess

LINES = 200_000
OPTIONS = ["maps", "--speed", "1", "--limit", "5", "--latitude", "40", "--passes", "passes.csv"]


def time(second):
    return (datetime.datetime(2027, 1, 7) + datetime.timedelta(seconds=second)).isoformat() + "Z"


def check(name_of, expected, firsts):
    """Judges a target that swings past the zenith once a minute, as in the ticket's first case."""
    with open("passes.csv", "w") as file:
        for line in range(LINES):
            file.write(f"{name_of(line)},{time(60 * line)},{(274, 86)[line % 2]},60\n")

    # Processor time doesn't depend much on what else the machine is doing.
    before = resource.getrusage(resource.RUSAGE_CHILDREN).ru_utime
    run = subprocess.run([os.environ["PROGRAM"], *OPTIONS], check=True, capture_output=True)
    seconds = resource.getrusage(resource.RUSAGE_CHILDREN).ru_utime - before
    assert run.stdout.decode().splitlines() == expected
    assert run.stderr.decode().splitlines() == [warning(name_of(first), first) for first in firsts]
    assert seconds < 5, seconds


def verdicts(name, first, arcs):
    minutes = range(first, first + arcs)
    stretches = [f"    {time(60 * minute + 25)} to {time(60 * minute + 35)}" for minute in minutes]
    heading = [f"{name} (line {first + 1})", "  alt-az 24.783 over"]
    return heading + stretches + ["  equatorial 1.349 ok", "  x-y 0.998 ok"]


def warning(name, first):
    return (
        f"keyhole: warning: {name} (line {first + 1}): line {first + 2} is more than 10 degrees from"
        " the point before it; add lines between them, or a blank line if a new pass begins there"
    )


def totals(count):
    kept_up = {"alt-az": 0, "equatorial": count, "x-y": count}
    return [f"{mount} keeps up with {kept} of {count}" for mount, kept in kept_up.items()]


# The longest pass, and then the most passes.
check(lambda line: "ISS", verdicts("ISS", 0, LINES - 1) + totals(1), [0])
many = [row for first in range(0, LINES, 2) for row in verdicts(f"S{first // 2}", first, 1)]
check(lambda line: f"S{line // 2}", many + totals(LINES // 2), range(0, LINES, 2))

# A report that's lost gets no warning, and a warning that's lost doesn't change the exit code.
with open("passes.csv", "w") as file:
    file.write(f"ISS,{time(0)},274,60\nISS,{time(60)},86,60\n")
unread, broken = os.pipe()
os.close(unread)
run = subprocess.run([os.environ["PROGRAM"], *OPTIONS], stdout=broken, stderr=subprocess.PIPE)
assert run.returncode == 1 and b"warning" not in run.stderr, run
run = subprocess.run([os.environ["PROGRAM"], *OPTIONS], stdout=subprocess.PIPE, stderr=broken)
assert run.returncode == 0 and run.stdout.decode().splitlines() == verdicts("ISS", 0, 1) + totals(1)
