#!/usr/bin/env python3
"""Runs the built program, $PROGRAM, on files of 200,000 lines."""
import os

from keyhole import SITE, run, time, write_passes

LINES = 200_000
JUDGING = ["maps", *SITE, "--passes", "passes.csv"]


def write_swings(name_of, count):
    """Writes the lines of a target that swings past the zenith once a minute."""
    write_passes((name_of(line), 60 * line, (274, 86)[line % 2], 60) for line in range(count))


def check(name_of, expected, firsts):
    write_swings(name_of, LINES)
    ended = run(*JUDGING)
    assert ended.code == 0
    assert ended.printed.splitlines() == expected
    assert ended.errors.splitlines() == [warning(name_of(first), first) for first in firsts]
    assert ended.seconds < 5, ended.seconds


def verdicts(name, first, arcs):
    minutes = range(first, first + arcs)
    stretches = [f"    {time(60 * minute + 25)} to {time(60 * minute + 35)}" for minute in minutes]
    heading = [f"{name} (line {first + 1})", "  alt-az 24.783 over"]
    return heading + stretches + ["  equatorial 1.349 ok", "  x-y 0.998 ok"]


def warning(name, first):
    return (
        f"keyhole: warning: {name} (line {first + 1}): line {first + 2} is more than 10 degrees from"
        " the point before it; add lines between them, or a blank line if a new pass begins there"
    )


def totals(count):
    kept_up = {"alt-az": 0, "equatorial": count, "x-y": count}
    return [f"{mount} keeps up with {kept} of {count}" for mount, kept in kept_up.items()]


# The longest pass, and then the most passes.
check(lambda line: "ISS", verdicts("ISS", 0, LINES - 1) + totals(1), [0])
many = [row for first in range(0, LINES, 2) for row in verdicts(f"S{first // 2}", first, 1)]
check(lambda line: f"S{line // 2}", many + totals(LINES // 2), range(0, LINES, 2))

# A report that's lost gets no warning, and a warning that's lost doesn't change the exit code.
write_swings(lambda line: "ISS", 2)
unread, broken = os.pipe()
os.close(unread)
ended = run(*JUDGING, stdout=broken)
assert ended.code == 1 and "warning" not in ended.errors, ended
ended = run(*JUDGING, stderr=broken)
assert ended.code == 0 and ended.printed.splitlines() == verdicts("ISS", 0, 1) + totals(1)
