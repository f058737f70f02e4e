#!/usr/bin/env python3
"""Runs the built program, $PROGRAM, and reads its files as a viewer would."""
import itertools
import math

from keyhole import BACKGROUND, FAINT_INK, INK, RED, SITE, WHITE, find_zenith, read_maps, run

PLAIN = {BACKGROUND, INK, FAINT_INK}


def find_swatches(image, zenith, radius):
    """Returns the columns that the legend's swatches take up, and their colors from the top."""
    y = zenith[1]
    while True:
        beside = range(zenith[0] + radius + 1, image.width)
        columns = [x for x in beside if image.at(x, y) not in PLAIN]
        if columns:
            break
        y += 1  # That row was between two swatches.
    down = (image.at(columns[0], y) for y in range(image.height))
    colors = [color for color, _ in itertools.groupby(down) if color not in PLAIN]
    return range(columns[0], columns[-1] + 1), colors


def check_surroundings(image, zenith, radius, swatch_columns, step):
    """Checks that every `step`th row has no rate's color outside the circle and the legend."""
    for y in range(0, image.height, step):
        for x in range(image.width):
            is_sky = (x - zenith[0]) ** 2 + (y - zenith[1]) ** 2 <= radius * radius
            assert is_sky or x in swatch_columns or image.at(x, y) in PLAIN, (x, y)


def check_dome(image, zenith, radius, tilt, keyholes, swatches, speed, limit, step):
    """Checks every `step`th row against the closed formula, for an axis raised by `tilt`."""
    tilt = math.radians(tilt)
    starts = [round(speed * (limit / speed) ** (band / 12), 3) for band in range(13)]
    for up in range(-radius, radius + 1, step):
        for right in range(-radius - 1, radius + 2):
            color = image.at(zenith[0] + right, zenith[1] - up)
            where = (right, up, color)
            squared = right * right + up * up
            if squared > radius * radius:
                assert squared > (radius + 1) ** 2 or color == BACKGROUND, where
            elif (right, up) in keyholes:
                assert color == WHITE, where
            else:
                down = math.pi / 2 * math.sqrt(squared) / radius
                north = math.sin(down) * math.cos(math.atan2(-right, up))
                along = math.cos(down) * math.sin(tilt) + north * math.cos(tilt)
                rate = round(speed / math.sqrt(1 - along * along), 3)
                assert color not in (BACKGROUND, WHITE), where
                assert (color == RED) == (rate >= limit), where
                assert color == swatches[-sum(rate >= start for start in starts)], where


def check_maps(options, radius, latitude, pole_row, speed, limit, step):
    ended = run("maps", *options)
    assert ended.code == 0, ended
    alt_az, equatorial, x_y = read_maps("maps")
    zenith = find_zenith(alt_az)
    for image, tilt, keyholes in [
        (alt_az, 90, [(0, 0)]),
        (equatorial, latitude, [(0, pole_row)]),
        (x_y, 0, [(0, radius), (0, -radius)]),
    ]:
        swatch_columns, swatches = find_swatches(image, zenith, radius)
        assert swatches[:2] == [WHITE, RED] and len(swatches) == len(set(swatches)) == 14
        check_surroundings(image, zenith, radius, swatch_columns, step)
        check_dome(image, zenith, radius, tilt, keyholes, swatches, speed, limit, step)


check_maps(SITE, radius=300, latitude=40, pole_row=167, speed=1, limit=5, step=1)

# The largest dome, which also replaces the files of the last run.
largest = ["--speed", "2.5", "--limit", "6", "--latitude", "-36", "--radius", "2000"]
check_maps(largest, radius=2000, latitude=-36, pole_row=-1200, speed=2.5, limit=6, step=50)
