#!/usr/bin/env python3
"""Runs the built program, $PROGRAM, and reads its files as a viewer would."""
import math
import os
import subprocess

BACKGROUND, LIMIT, UNREACHABLE = b"\x0d\x10\x17", b"\xd7\x26\x3d", b"\xff\xff\xff"


def run(folder, *options):
    subprocess.run([os.environ["PROGRAM"], folder, *options], check=True)
    assert sorted(os.listdir(folder)) == ["alt-az.ppm", "equatorial.ppm", "x-y.ppm"]


class Image:
    def __init__(self, path):
        with open(path, "rb") as file:
            magic, size, depth, self.pixels = file.read().split(b"\n", 3)
        self.width, self.height = map(int, size.split())
        assert (magic, depth) == (b"P6", b"255")
        assert len(self.pixels) == 3 * self.width * self.height

    def at(self, x, y):
        start = 3 * (y * self.width + x)
        return self.pixels[start : start + 3]


def find_zenith(image):
    """Returns the one unreachable pixel that has the limit color on both sides."""
    pattern = LIMIT + UNREACHABLE + LIMIT
    assert image.pixels.count(pattern) == 1
    y, x = divmod(image.pixels.index(pattern) // 3 + 1, image.width)
    return x, y


def check_dome(image, zenith, radius, tilt, keyholes, speed, limit, step):
    """Checks every `step`th row against the closed formula, for an axis raised by `tilt`."""
    tilt = math.radians(tilt)
    for up in range(-radius, radius + 1, step):
        for right in range(-radius - 1, radius + 2):
            color = image.at(zenith[0] + right, zenith[1] - up)
            where = (right, up, color)
            squared = right * right + up * up
            if squared > radius * radius:
                assert squared > (radius + 1) ** 2 or color == BACKGROUND, where
            elif (right, up) in keyholes:
                assert color == UNREACHABLE, where
            else:
                down = math.pi / 2 * math.sqrt(squared) / radius
                north = math.sin(down) * math.cos(math.atan2(-right, up))
                along = math.cos(down) * math.sin(tilt) + north * math.cos(tilt)
                rate = round(speed / math.sqrt(1 - along * along), 3)
                assert color not in (BACKGROUND, UNREACHABLE), where
                assert (color == LIMIT) == (rate >= limit), where


def check_maps(folder, radius, latitude, pole_row, speed, limit, step):
    zenith = find_zenith(Image(f"{folder}/alt-az.ppm"))
    for name, tilt, keyholes in [
        ("alt-az", 90, [(0, 0)]),
        ("equatorial", latitude, [(0, pole_row)]),
        ("x-y", 0, [(0, radius), (0, -radius)]),
    ]:
        image = Image(f"{folder}/{name}.ppm")
        check_dome(image, zenith, radius, tilt, keyholes, speed, limit, step)


run("maps", "--speed", "1", "--limit", "5", "--latitude", "40")
check_maps("maps", radius=300, latitude=40, pole_row=167, speed=1, limit=5, step=1)

# The largest dome, which also replaces the files of the last run.
run("maps", "--speed", "2.5", "--limit", "6", "--latitude", "-36", "--radius", "2000")
check_maps("maps", radius=2000, latitude=-36, pole_row=-1200, speed=2.5, limit=6, step=50)
