#!/usr/bin/env python3
"""Runs the built program, $PROGRAM, on files of passes that are reached through symbolic links."""
import glob
import os
import subprocess

OPTIONS = ["--speed", "1", "--limit", "5", "--latitude", "40", "--radius", "150"]
TOP = os.getcwd()


def run(start, folder, file):
    """Returns the exit code, both outputs and how many maps were saved, and removes those."""
    command = [os.environ["PROGRAM"], folder, *OPTIONS, "--passes", file]
    ended = subprocess.run(command, cwd=start, capture_output=True, text=True)
    maps = glob.glob(os.path.join(start, folder, "*.ppm"))
    for path in maps:
        os.remove(path)
    return ended.returncode, ended.stdout, ended.stderr, len(maps)


def refusal(file):
    return 2, "", f'keyhole: "{file}": give the file\'s real path\n', 0


os.makedirs("night")
os.makedirs("predictions")
for path in ["jan7.csv", "predictions/jan7.csv"]:
    with open(path, "w") as file:
        file.write("Sat,2027-01-07T18:00:00Z,120,30\nSat,2027-01-07T18:00:10Z,124,34\n")
os.symlink("../jan7.csv", "night/tonight.csv")
os.symlink("../predictions", "night/linked")

report = """\
Sat (line 1)
  alt-az 0.418 ok
  equatorial 0.518 ok
  x-y 0.554 ok
alt-az keeps up with 1 of 1
equatorial keeps up with 1 of 1
x-y keeps up with 1 of 1
"""
accepted = (0, report, "", 3)

assert run("night", "./.", "../jan7.csv") == accepted
for file in ["tonight.csv", "linked/jan7.csv"]:
    assert run("night", "maps", file) == accepted
    ended = run("night", ".", file)
    assert ended == refusal(file), ended
