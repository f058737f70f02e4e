#!/usr/bin/env python3
"""Runs the built program, $PROGRAM, with and without --plot, and compares the maps."""
import datetime
import hashlib
import math
import os
import random
import resource
import subprocess

PINK = bytes([255, 120, 255])
RED, WHITE = bytes.fromhex("d7263d"), bytes.fromhex("ffffff")
NAMES = ["alt-az", "equatorial", "x-y"]
OPTIONS = ["maps", "--speed", "1", "--limit", "5", "--latitude", "40", "--passes", "passes.csv"]


def run(*options):
    """Returns the report and its warnings, the three maps and the processor time that they took."""
    before = resource.getrusage(resource.RUSAGE_CHILDREN).ru_utime
    command = [os.environ["PROGRAM"], *OPTIONS, *options]
    report = subprocess.check_output(command, stderr=subprocess.STDOUT)
    seconds = resource.getrusage(resource.RUSAGE_CHILDREN).ru_utime - before
    return report, [open(f"maps/{name}.ppm", "rb").read() for name in NAMES], seconds


def write_passes(points):
    with open("passes.csv", "w") as file:
        for line, (azimuth, elevation) in enumerate(points):
            time = datetime.datetime(2027, 1, 7) + datetime.timedelta(seconds=line)
            file.write(f"S{line // 100},{time.isoformat()}Z,{azimuth},{elevation}\n")


def dotted(points, radius):
    """Returns the pixels that are in a dot, by how far they are right of the zenith and below."""
    centers = set()
    for azimuth, elevation in points:
        if elevation >= 0:
            distance, bearing = radius * (90 - elevation) / 90, math.radians(azimuth)
            east, north = distance * math.sin(bearing), distance * math.cos(bearing)
            centers.add((round(-east), round(-north)))
    reach = math.ceil(radius / 300)
    steps = range(-reach, reach + 1)
    square = ((x + right, y + down) for x, y in centers for right in steps for down in steps)
    return {(x, y) for x, y in square if x * x + y * y <= radius * radius}


def check(points, radius, digest):
    write_passes(points)
    report, plain_maps, plain_seconds = run("--radius", str(radius))
    plot_report, plot_maps, plot_seconds = run("--radius", str(radius), "--plot")
    assert plot_report == report
    assert plot_seconds - plain_seconds < 4, (plain_seconds, plot_seconds)

    # The digest is of the maps that the program drew before it had --plot.
    assert hashlib.sha256(b"".join(plain_maps)).hexdigest().startswith(digest)

    # The first map's zenith is its one white pixel that's between two red ones.
    _, size, _, pixels = plain_maps[0].split(b"\n", 3)
    width, height = map(int, size.split())
    zenith = pixels.index(RED + WHITE + RED) // 3 + 1
    legend_left = zenith % width + radius + 36 * (radius // 150)

    dots = dotted(points, radius)
    for name, plain, plotted in zip(NAMES, plain_maps, plot_maps):
        *header, found = plotted.split(b"\n", 3)
        assert header == plain.split(b"\n", 3)[:3] and len(found) == len(pixels)
        expected = bytearray(plain[-len(pixels) :])
        for x, y in dots:
            start = 3 * (zenith + y * width + x)
            if expected[start : start + 3] not in (RED, WHITE):
                expected[start : start + 3] = PINK
        for y in range(height):
            beside_legend = slice(3 * y * width, 3 * (y * width + legend_left))
            assert found[beside_legend] == expected[beside_legend], (name, y)


rng = random.Random(1)
keyholes = [(0, 0), (0, 40), (0, 90), (180, 0)]
horizon = [(rng.uniform(0, 360), 0) for _ in range(196)]
scattered = [(rng.uniform(0, 360), rng.uniform(-10, 90)) for _ in range(1800)]
points = keyholes + horizon + scattered
check(points, 300, "75cda07531ba929d")

# 200,000 lines, with the largest dots. They repeat, so that most of the sky keeps its color.
check(100 * points, 2000, "f5e4e35686d92dd6")
