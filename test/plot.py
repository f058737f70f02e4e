#!/usr/bin/env python3
"""Runs the built program, $PROGRAM, with and without --plot, and compares the maps."""
import hashlib
import math
import random

from keyhole import MAP_FILES, PINK, RED, SITE, WHITE, find_zenith, read_maps, run, write_passes


def draw(radius, *options):
    """Returns how the run ended, and its three maps."""
    ended = run("maps", *SITE, "--radius", str(radius), "--passes", "passes.csv", *options)
    assert ended.code == 0, ended.errors
    return ended, read_maps("maps")


def dotted(points, radius):
    """Returns the pixels that are in a dot, by how far they are right of the zenith and below."""
    centers = set()
    for azimuth, elevation in points:
        if elevation >= 0:
            distance, bearing = radius * (90 - elevation) / 90, math.radians(azimuth)
            east, north = distance * math.sin(bearing), distance * math.cos(bearing)
            centers.add((round(-east), round(-north)))
    reach = math.ceil(radius / 300)
    steps = range(-reach, reach + 1)
    square = ((x + right, y + down) for x, y in centers for right in steps for down in steps)
    return {(x, y) for x, y in square if x * x + y * y <= radius * radius}


def check(points, radius, digest):
    write_passes((f"S{line // 100}", line, *angles) for line, angles in enumerate(points))
    plain_run, plain_maps = draw(radius)
    plot_run, plot_maps = draw(radius, "--plot")
    assert (plot_run.printed, plot_run.errors) == (plain_run.printed, plain_run.errors)
    assert plot_run.seconds - plain_run.seconds < 4, (plain_run.seconds, plot_run.seconds)

    # The digest is of the maps that the program drew before it had --plot.
    saved = b"".join(image.ppm for image in plain_maps)
    assert hashlib.sha256(saved).hexdigest().startswith(digest)

    zenith_x, zenith_y = find_zenith(plain_maps[0])
    legend_left = zenith_x + radius + 36 * (radius // 150)
    dots = [(zenith_x + right, zenith_y + down) for right, down in dotted(points, radius)]
    for name, plain, plotted in zip(MAP_FILES, plain_maps, plot_maps):
        assert (plotted.width, plotted.height) == (plain.width, plain.height)
        expected = [bytearray(plain.row(y)) for y in range(plain.height)]
        for x, y in dots:
            if plain.at(x, y) not in (RED, WHITE):
                expected[y][3 * x : 3 * x + 3] = PINK
        for y, row in enumerate(expected):
            assert plotted.row(y)[: 3 * legend_left] == row[: 3 * legend_left], (name, y)


rng = random.Random(1)
keyholes = [(0, 0), (0, 40), (0, 90), (180, 0)]
horizon = [(rng.uniform(0, 360), 0) for _ in range(196)]
scattered = [(rng.uniform(0, 360), rng.uniform(-10, 90)) for _ in range(1800)]
points = keyholes + horizon + scattered
check(points, 300, "75cda07531ba929d")

# 200,000 lines, with the largest dots. They repeat, so that most of the sky keeps its color.
check(100 * points, 2000, "f5e4e35686d92dd6")
