#!/usr/bin/env python3
"""Runs the built program, $PROGRAM, on files of passes that are reached through symbolic links."""
import glob
import os
import shutil

import keyhole

TOP = os.getcwd()


def run(start, folder, file):
    """Returns the exit code, both outputs and how many maps were saved, and removes those."""
    ended = keyhole.run(folder, *keyhole.SITE, "--radius", "150", "--passes", file, cwd=start)
    maps = glob.glob(os.path.join(start, folder, "*.ppm"))
    for path in maps:
        os.remove(path)
    return ended.code, ended.printed, ended.errors, len(maps)


def refusal(file):
    return 2, "", f'keyhole: "{file}": give the file\'s real path\n', 0


os.makedirs("night")
os.makedirs("predictions")
for path in ["jan7.csv", "predictions/jan7.csv"]:
    with open(path, "w") as file:
        file.write("Sat,2027-01-07T18:00:00Z,120,30\nSat,2027-01-07T18:00:10Z,124,34\n")
os.symlink("../jan7.csv", "night/tonight.csv")
os.symlink("../predictions", "night/linked")

report = """\
Sat (line 1)
  alt-az 0.418 ok
  equatorial 0.518 ok
  x-y 0.554 ok
alt-az keeps up with 1 of 1
equatorial keeps up with 1 of 1
x-y keeps up with 1 of 1
"""
accepted = (0, report, "", 3)

assert run("night", "./.", "../jan7.csv") == accepted
for file in ["tonight.csv", "linked/jan7.csv"]:
    assert run("night", "maps", file) == accepted
    ended = run("night", ".", file)
    assert ended == refusal(file), ended

# Every kind of link, with each way to name the folder. A file is refused just when a link in the
# maps' folder leads it out of there.
os.makedirs("night/old")
shutil.copy("jan7.csv", "night/old/jan6.csv")
os.symlink("night", "alias")
os.symlink("jan7.csv", "latest.csv")
for name, target in {
    "absolute-out.csv": f"{TOP}/jan7.csv",
    "twice-out.csv": "tonight.csv",
    "gone.csv": "../missing.csv",
    "old/out.csv": "../../jan7.csv",
    "parent": "..",
    "in.csv": "old/jan6.csv",
    "absolute-in.csv": f"{TOP}/night/old/jan6.csv",
    "out-and-in.csv": "../night/in.csv",
    "alias-in.csv": f"{TOP}/alias/old/jan6.csv",
    "old/in.csv": "../in.csv",
    "archive": "old",
}.items():
    os.symlink(target, f"night/{name}")

paths = glob.glob("night/*.csv") + glob.glob("night/*/*.csv") + ["night/parent/night/in.csv"]
names = [os.path.relpath(path, "night") for path in paths]
for start, folder, prefix in [
    ("night", ".", ""),
    ("night", "./.", "../night/"),
    ("night", ".", f"{TOP}/night/"),
    (".", "night/", "./night//"),
    (".", "alias", "alias/"),
    (".", f"{TOP}/alias", f"{TOP}/alias/"),
    ("night/old", "..", "../"),
]:
    for name in names:
        is_inside = os.path.realpath(f"night/{name}").startswith(os.path.realpath("night") + "/")
        ended = run(start, folder, prefix + name)
        assert ended == (accepted if is_inside else refusal(prefix + name)), (folder, name, ended)

# A file that's a link itself is found even if the two paths have nothing in common.
for folder in [f"{TOP}/night", "../alias"]:
    for file in ["tonight.csv", "old/out.csv"]:
        assert run("night", folder, file) == refusal(file)

# A link elsewhere is followed, even if one in the maps' folder has the same name.
os.symlink("jan7.csv", "tonight.csv")
os.symlink("predictions", "linked")
for file in ["latest.csv", "tonight.csv", "linked/jan7.csv"]:
    assert run(".", "night", file) == run(".", f"{TOP}/night", file) == accepted

# The runtime has its say first if the way to the link can't be seen, or if the link's target is
# named like one of the folder's own files. The advice is still given.
shutil.copy("jan7.csv", "jan6.csv")
os.symlink("../../jan6.csv", "night/old/namesake.csv")
os.symlink("night/tonight.csv", "relay.csv")
for start, folder, file in [
    ("night", f"{TOP}/night", "linked/jan7.csv"),
    (".", "night", "relay.csv"),
    ("night/old", ".", "namesake.csv"),
]:
    code, printed, errors, maps = run(start, folder, file)
    runtime, advice = errors.splitlines(keepends=True)
    assert runtime.startswith("Limits: ") and (code, printed, advice, maps) == refusal(file), file

# A link that leads out, and back in by a second link, looks like one that stays out.
os.symlink("night/old/jan6.csv", "back.csv")
os.symlink("../back.csv", "night/round-trip.csv")
assert run("night", ".", "round-trip.csv") == refusal("round-trip.csv")

# The way to the maps' folder can't go through one that's missing.
code, printed, errors, maps = run(".", "missing/../night", "jan7.csv")
assert (code, printed, maps) == (1, "", 0) and not glob.glob("night/*.ppm")
assert errors.endswith('keyhole: "missing/../night": access is denied\n'), errors

os.symlink("loop.csv", "night/loop.csv")
looped = 'keyhole: "loop.csv": the path or the operation is invalid\n'
assert run("night", ".", "loop.csv") == (2, "", looped, 0)
