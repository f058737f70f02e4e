# Keyhole Rate Sky Maps

This program shows where on the sky a telescope mount falls behind a fast target, such as a
satellite. Every mount has *keyholes*: points near which one of its axes has to turn far faster than
the target moves. The program draws a map of the sky for an altitude-azimuth, an equatorial and an
X-Y mount, colored by the axis speed that a straight pass through each point needs. You can compare
the maps to choose a mount. Given real passes, it also says which ones each mount fails, and when.

## Drawing the maps
Build the program, and then give it a folder, the target's speed, your motors' limit and your
latitude:

```sh
stet release -o out/keyhole
out/keyhole maps --speed 1 --limit 5 --latitude 40
```

That saves `alt-az.ppm`, `equatorial.ppm` and `x-y.ppm` in the folder `maps`, replacing any old ones.

| Option | Meaning |
|-|-|
| `--speed RATE` | How fast the pass crosses the sky, in degrees per second, to at most three places |
| `--limit RATE` | The motors' top speed, likewise |
| `--latitude DEGREES` | The site's latitude, negative in the south |
| `--radius PIXELS` | Optional. The dome's radius, from 150 to 2000, and 300 by default |
| `--passes FILE` | Optional. Real passes to judge, in a report that's printed once the maps are saved |
| `--plot` | Optional, and needs `--passes`. Puts a pink dot on the maps for each line that's up |

## Reading a map
You're looking straight up, so north is at the top and **east is on the left**. Elevation falls
evenly from the middle to the rim, and the ruler gives it along the line from N to S. Each pixel
shows the busier axis, for the worst heading through its center. The X-Y mount's fixed axis lies
north to south.

- **Blue to yellow** is where the mount keeps up. The bands run from the pass's speed to the limit,
  each a fixed multiple of the last, and they're the same on all three maps.
- **Red** is at or above the motor limit. A pass that crosses red may need a flip planned ahead.
- **White** is unreachable. This one pixel holds a keyhole, where the rate has no bound: the zenith,
  the celestial pole, or the north and south points of the horizon for the X-Y mount.
- **Pink** is a point of a real pass, with `--plot`.

## Judging real passes
The maps assume one speed and the worst heading. The report uses each pass's own, so `--speed` and
`--radius` don't affect it. This example judges the top of a high pass of the space station:

```sh
cat > passes.csv <<END
ISS,2027-01-07T18:00:00Z,287.758,73.961
ISS,2027-01-07T18:00:05Z,295.660,78.567
ISS,2027-01-07T18:00:10Z,313.855,82.801
ISS,2027-01-07T18:00:15Z,0.000,85.000
ISS,2027-01-07T18:00:20Z,46.145,82.801
ISS,2027-01-07T18:00:25Z,64.340,78.567
ISS,2027-01-07T18:00:30Z,72.242,73.961
END
out/keyhole maps --speed 1 --limit 5 --latitude 40 --passes passes.csv
```

It saves the maps, and prints this report:

```text
ISS (line 1)
  alt-az 11.897 over
    2027-01-07T18:00:09Z to 2027-01-07T18:00:21Z
  equatorial 1.466 ok
  x-y 1.041 ok
alt-az keeps up with 0 of 1
equatorial keeps up with 1 of 1
x-y keeps up with 1 of 1
```

Each mount has the peak rate of its busier axis, in degrees per second, or `unreachable` if the
target comes nearer than 0.0005° to a keyhole. Under it is each stretch that's *over*: unreachable,
or at or above the limit. Stretches are rounded outward to whole seconds, and joined if they then
touch. Only moments at or above the horizon count, and a pass with none `never rises` and is left out
of the totals.

**A mount still has to catch up after a stretch ends.** A stretch is when the target outruns the
motors. By its end the mount is behind, perhaps by half a turn, and the report doesn't say how long
it takes to get back on target.

### Writing the file
Each line is `NAME,TIME,AZIMUTH,ELEVATION`. The time is UTC, with up to three decimals on the
seconds. Azimuth is 0 to 360 degrees, from north through east, and elevation is -90 to 90. Spaces
around fields are ignored. **A name can't begin with `#`,** since that line is a comment.

A blank line or a change of name begins a new pass. A pass needs at least two lines, each later than
the one before it and not within 0.0005° of opposite it. Between two lines, the target is taken to
move steadily along the shorter great-circle arc.

**Give the angles three decimal places or more,** because rounding is read as motion. In a simulated
month of space station passes, with a line a second, limit 5 and latitude 40, the X-Y mount keeps up
with 207 of 211 at three places, but only 160 of 213 in whole degrees.

**Keep the lines close together,** because the file can't settle what happened between them. With too
few, a pass can get a false `ok`, and two passes with no blank line between them can get a false
`over`. So if a point is more than 10° on the sky from the one before it in its pass, even below the
horizon, the report is followed by a warning on standard error, like this one:

```text
keyhole: warning: ISS (line 1): line 2 is more than 10 degrees from the point before it; add lines between them, or a blank line if a new pass begins there
```

Each pass gets one warning at most, for its first such line. It doesn't change the report, the maps
or the exit code. Closer lines can still mislead near a keyhole, where a slight bend in the real path
makes a large difference to the rate.

### Plotting the passes
With `--plot`, each line of the file whose elevation is 0 or more puts a pink dot on all three maps,
and the legend gains a last row, `PASS POINT`. The dots aren't joined, so their spacing shows how
fast the target moves. The report is the same either way.

A dot is a square around the pixel that's nearest to the line's azimuth and elevation. It reaches one
pixel each way for every 300 of the radius, rounded up, so it's 3 by 3 by default. It's cut off at
the dome's circle. It leaves every red or white pixel as it is, so a dot that's wholly on red doesn't
show.

## When a run is refused
The program exits with 2 for a bad option, or for a file of passes that can't be read, has no pass or
has a bad line. It names the first bad line, and touches no map. It exits with 1 if a map can't be
saved or the report can't be printed. The old maps stay until all three new ones are written, so the
disk needs room for both sets.

The program may only use the folder and the file that you name, which limits their paths:
- A symbolic link in the maps' folder can't lead the file of passes out of that folder, even if a
  second link leads back in. The program exits with 2 and asks for the file's real path. Give that,
  or save the maps somewhere else. Links that are outside the folder, or stay within it, are followed.
- A folder such as `missing/../maps`, whose path goes through one that doesn't exist, is refused
  with 1.

Either refusal may come after a line that begins with `Limits:`, whose advice you can ignore.

## What's proved, and what's only tested
**No rate is proved to be right,** on a map or in the report, and so neither is an `ok`. The proofs
cover what's done with a rate once it's worked out. The rates themselves are tested against textbook
angles and a closed formula. That the program finishes without a crash is also only tested.

**The maps.** It's proved that each picture is drawn for the options as they were read, and that
every pixel in the dome's circle has the color of the rate that was worked out for it, unless a dot
makes it pink. A faster rate never falls in a lower band, and no two bands share a color. Dotted or
not, a sky pixel is white exactly when it holds a keyhole, and otherwise red exactly when its rate
is at or above the limit. The legend has a swatch for every color on the dome, and no other pixel
outside the circle has one of those colors. With `--plot`, each point that was read and is up has a
dot of the right size, and without it there are none. Which point of the sky a pixel looks at, where
a dot is centered, the spacing of the bands and all the lettering, including the legend's numbers,
are only tested.

**Saving.** It's proved that all three new maps are written before an old one is removed, that all
the old ones are removed before a new one is put in place, and that saving succeeds only if all those
steps did. What ends up in each file is only tested, including after a full disk, a kill, a power cut
or two runs at once. So are reading the options, the exit codes and which paths are refused.

**Real passes.** It's proved that a mount has no stretch exactly when the peak that was found is a
rate below the limit. No peak or stretch that's found along a pass is lost, and a mount's stretches
are in time order and don't touch. Maps are saved only once the file has been accepted, the report is
printed only once they're saved, and warnings come last. Reading the lines, finding the moments that
are over, measuring the 10°, and the text of the report and the warnings are only tested. The tests
compare verdicts with a slow model, on random passes that graze the keyholes, and run files of
200,000 lines. A peak of millions of degrees per second may be off in its last digits.

Every run also checks that drawing stays inside the image, and that no rate comes out unbounded
outside a keyhole's pixel. A failure there would be a crash.

`stet prove --thorough` checks the proofs, and `stet prove --list-claims` lists exactly what they
say. `stet test --thorough --scripts` runs the tests. NOTES.md has the finer rules.
