# Keyhole Rate Sky Maps

Shows where on the sky a telescope mount falls behind a fast pass. It draws the peak axis speed that
a straight pass through each point needs from an altitude-azimuth, an equatorial and an X-Y mount.
Given real passes, it also says which ones each mount fails, and when, and can plot where they run.

    stet release -o out/keyhole
    out/keyhole maps --speed 1 --limit 5 --latitude 40

That saves `alt-az.ppm`, `equatorial.ppm` and `x-y.ppm` in the folder `maps`, replacing any old ones.
The old ones stay until all three new ones are written, so the disk needs room for both sets.

| Option | Meaning |
|-|-|
| `--speed RATE` | How fast the pass crosses the sky, in degrees per second, to at most three places |
| `--limit RATE` | The motors' top speed, likewise |
| `--latitude DEGREES` | The site's latitude, negative in the south |
| `--radius PIXELS` | Optional. The dome's radius, from 150 to 2000, and 300 by default |
| `--passes FILE` | Optional. Real passes to judge, in a report that's printed once the maps are saved |
| `--plot` | Optional, and needs `--passes`. Puts a pink dot on the maps for each line that's up |

It exits with 2 for a bad option, or a file of passes that can't be read, has no pass or has a bad
line. Then no map is touched. It exits with 1 if a map can't be saved or the report can't be printed.

**A symbolic link in the maps' folder can't lead the file of passes out of that folder,** whether the
link is the file itself or a folder on the way to it. The program may only use the folder and the file
that you name, so it exits with 2 and asks for the file's real path. Give that, or save the maps
somewhere else. Links that are outside the maps' folder, or stay within it, are followed. The
refusal can come after a line that begins with `Limits:`, whose advice you can ignore.

## Reading a map
You're looking straight up, so north is at the top and **east is on the left**. Elevation falls
evenly from the middle to the rim, and the ruler gives it along the line from N to S. Each pixel
shows the busier axis, for the worst heading through its center. The X-Y mount's fixed axis lies
north to south.

- **Blue to yellow:** the mount keeps up. The bands run from the pass's speed to the limit, each a
  fixed multiple of the last, and they're the same on all three maps.
- **Red:** at or above the motor limit. A pass that crosses red may need a flip planned ahead.
- **White:** unreachable. This one pixel holds a keyhole, where the rate has no bound: the zenith,
  the celestial pole, or the north and south points of the horizon for the X-Y mount.
- **Pink:** a point of a real pass, with `--plot`.

## Judging real passes
The maps assume one speed and the worst heading. The report uses each pass's own, so `--speed` and
`--radius` don't affect it. Each line of the file is `NAME,TIME,AZIMUTH,ELEVATION`:

    ISS,2027-01-07T18:00:00Z,274,60
    ISS,2027-01-07T18:01:00Z,86,60

The time is UTC, with up to three decimals on the seconds. Azimuth is 0 to 360 degrees, from north
through east, and elevation is -90 to 90. A blank line or a change of name begins a new pass. Spaces
around fields, and lines that begin with `#`, are ignored. A pass needs at least two lines, each
later than the one before it and not within 0.0005° of opposite it. The first bad line is named.

Between two lines, the target moves steadily along the shorter great-circle arc. With `--limit 5` and
`--latitude 40`, the lines above give:

    ISS (line 1)
      alt-az 24.783 over
        2027-01-07T18:00:25Z to 2027-01-07T18:00:35Z
      equatorial 1.349 ok
      x-y 0.998 ok
    alt-az keeps up with 0 of 1
    equatorial keeps up with 1 of 1
    x-y keeps up with 1 of 1

Each mount has the peak rate of its busier axis, or `unreachable` if the target comes nearer than
0.0005° to a keyhole. Under it is each stretch that's *over*: unreachable, or at or above the limit.
Stretches are rounded outward to whole seconds, and joined if they then touch. Only moments at or
above the horizon count, and a pass with none `never rises` and is left out of the totals.

**A mount still has to catch up after a stretch ends.** A stretch is when the target outruns the
motors. By its end the mount is behind, perhaps by half a turn, and the report doesn't say how long
it takes to get back on target.

### Lines that are far apart
The file can't settle what happened between two lines. With too few, a pass can get a false `ok`, and
two passes with no blank line between them can get a false `over`. So if a point is more than 10° on
the sky from the one before it in its pass, even below the horizon, the report is followed by a
warning on standard error. The two lines above get this one:

    keyhole: warning: ISS (line 1): line 2 is more than 10 degrees from the point before it; add lines between them, or a blank line if a new pass begins there

Each pass gets one at most, for its first such line. It doesn't change the report, the maps or the
exit code. **Closer lines can still mislead near a keyhole,** where a slight bend in the real path
makes a large difference to the rate.

## Plotting the passes
With `--plot`, each line of the file whose elevation is 0 or more puts a pink dot on all three maps,
and the legend gains a last row, `PASS POINT`. The dots aren't joined, so their spacing shows how
fast the target moves. The report is the same either way.

A dot is a square around the pixel that's nearest to the line's azimuth and elevation. It reaches one
pixel each way for every 300 of the radius, rounded up, so it's 3 by 3 by default. It's cut off at
the dome's circle. It leaves every red or white pixel as it is, so a dot that's wholly on red doesn't
show.

## What's proved, and what's tested
**No rate is proved to be right,** on a map or in the report. The proofs cover what's done with a
rate once it's worked out. They don't rule out a crash: that the program finishes is only tested.

Proved, for every picture that's drawn:
- Every pixel whose center is within the dome's circle has the color of the rate that was worked out
  for it, unless a dot makes it pink. The whole dome is in the picture, and no label covers any of it.
- No other pixel has a band's color, the limit color, the unreachable color or pink, apart from the
  legend's swatches, which are to the right of the dome.
- With `--plot`, each point that was read and is up has a pink square of the right size, cut off at
  the circle, apart from its red and white pixels. Without it there are no dots. That the square is
  in the right place is only tested.
- A faster rate never falls in a lower band, and no two bands share a color.
- A sky pixel, dotted or not, is red exactly when its rate is at or above the motor limit and it holds
  no keyhole. No rate is below the pass's own speed, so a pass that's at the limit is never shown as
  within reach.
- A sky pixel, dotted or not, is white exactly when it holds a keyhole: the zenith on the
  altitude-azimuth map, the top and bottom of the circle on the X-Y map, or a celestial pole on the
  equatorial map. A pole is placed to within 0.0001 of a pixel.
- The legend has a row for every color on its dome, and ends with the pink one exactly when `--plot`
  is given. A sky pixel that isn't pink has a row's color exactly when its rate is in that row's
  range, and each row's whole swatch is in the picture, in its color. That the range is printed
  correctly beside the swatch is only tested.
- The picture is drawn for the speed, limit, latitude and radius in the options.
- After its header, a PPM has the red, green and blue of every pixel of the picture, in order.

Proved, of the order in which the maps are saved. What ends up in each file is only tested.
- All three new maps are written before an old one is removed, and all three old ones are removed
  before a new one is put in place.
- Saving succeeds only if all three were put in place, and no write, removal or rename failed.

Proved, of real passes. This doesn't show that an `ok` is right, since reading the lines, finding the
moments that are over, and printing the report are only tested.
- A mount keeps up with a pass, and has no stretch, exactly when the peak that was found is a rate
  below the limit.
- Nothing that's found along a pass is lost: no peak is above the pass's own, and every stretch is
  inside one of the pass's.
- A mount's stretches are in time order, and no two touch. Joining them adds no second.
- An accepted file has a pass, and every pass has two points or more, at times that rise.
- Maps are saved only once the file of passes has been accepted, and the report is printed only once
  they're saved. No warning is printed until the report has been.
- The line that's found for a warning is that of the pass's first point that's measured as far from
  the one before it, and none is found only if there's no such point.

Checked on every run, where a failure would be a crash:
- No rate comes out unbounded outside a keyhole's pixel.
- Drawing stays inside the image, and uses only characters that the font has.
- The color bar begins at the pass's speed, or at the limit if that's lower.

Only tested:
- The rates themselves, against textbook angles measured along real passes and a closed formula.
  That includes their rounding, and which point of the sky a pixel looks at.
- Which pixel a pole goes in when it's right beside the edge of two.
- That each band is a fixed multiple of the last, to the nearest thousandth.
- All the lettering, which the tests read back from the pixels: the legend against the dome's
  colors, the ring and the ruler against the dome's directions, and the title and caption.
- The PPM's header, reading the options, the exit codes, and that each map goes in its mount's file.
- That the folder may end in `/.`, and which links are refused.
- That a full disk or a read-only map leaves the old maps whole, and that a folder holds the maps of
  just one run after a kill, a power cut, a disk error or two runs at once.
- That every moment that's over is inside a stretch, and that none needs more than the peak. Verdicts
  are compared with a slow model, on random passes that graze the keyholes, and exact ties have cases
  of their own. A peak of millions of degrees per second may be off in its last digits.
- That a good file of passes is accepted, with every line's time and angles read as they're written,
  and that a bad one is refused at its first fault.
- That the report judges every pass, for the `--limit` and `--latitude` that were given, and that
  its text, `never rises` and totals are right.
- That "far" is more than 10° on the sky, and that each line that's found is printed in a warning,
  with the right name and numbers.
- That the maps are byte for byte the same with `--passes` alone, and that 200,000 lines add a few
  seconds at most, plotted or not.
- That a dot is centered on the nearest pixel, and that `--plot` doesn't change the report.
