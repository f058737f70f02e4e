"""What the scripts share: running the built program, $PROGRAM, and reading its maps."""
import collections
import datetime
import os
import resource
import subprocess

SITE = ["--speed", "1", "--limit", "5", "--latitude", "40"]
MAP_FILES = ["alt-az.ppm", "equatorial.ppm", "x-y.ppm"]

RED, WHITE, PINK = map(bytes.fromhex, ["d7263d", "ffffff", "ff78ff"])
BACKGROUND, INK, FAINT_INK = map(bytes.fromhex, ["0d1017", "d5dae3", "7d8696"])

# `seconds` is processor time, which doesn't depend much on what else the machine is doing.
Ended = collections.namedtuple("Ended", "code printed errors seconds")


def run(*arguments, cwd=None, stdout=subprocess.PIPE, stderr=subprocess.PIPE):
    before = resource.getrusage(resource.RUSAGE_CHILDREN).ru_utime
    command = [os.environ["PROGRAM"], *arguments]
    ended = subprocess.run(command, cwd=cwd, stdout=stdout, stderr=stderr, text=True)
    seconds = resource.getrusage(resource.RUSAGE_CHILDREN).ru_utime - before
    return Ended(ended.returncode, ended.stdout, ended.stderr, seconds)


def time(second):
    """Returns a time as a file of passes or a report has it, that long after a midnight."""
    return (datetime.datetime(2027, 1, 7) + datetime.timedelta(seconds=second)).isoformat() + "Z"


def write_passes(lines):
    """Writes passes.csv, given each line's name, second, azimuth and elevation."""
    with open("passes.csv", "w") as file:
        for name, second, azimuth, elevation in lines:
            file.write(f"{name},{time(second)},{azimuth},{elevation}\n")


class Image:
    def __init__(self, path):
        with open(path, "rb") as file:
            self.ppm = file.read()
        magic, size, depth, self.pixels = self.ppm.split(b"\n", 3)
        self.width, self.height = map(int, size.split())
        assert (magic, depth) == (b"P6", b"255")
        assert len(self.pixels) == 3 * self.width * self.height

    def at(self, x, y):
        start = 3 * (y * self.width + x)
        return self.pixels[start : start + 3]

    def row(self, y):
        return self.pixels[3 * y * self.width : 3 * (y + 1) * self.width]


def read_maps(folder):
    """Returns the three maps, which have to be all that's in the folder."""
    assert sorted(os.listdir(folder)) == MAP_FILES
    return [Image(f"{folder}/{name}") for name in MAP_FILES]


def find_zenith(alt_az):
    """Returns the one white pixel of the altitude-azimuth map that has red on both sides."""
    pattern = RED + WHITE + RED
    assert alt_az.pixels.count(pattern) == 1
    y, x = divmod(alt_az.pixels.index(pattern) // 3 + 1, alt_az.width)
    return x, y
