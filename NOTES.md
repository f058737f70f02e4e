# Notes

## Rules that must always hold
1. A pixel is sky exactly when its center lies within the dome's circle. Outside it, only the
   legend's swatches have a rate's color or a dot's.
2. A faster rate never falls in a lower band.
3. Every rate at or above the motor limit gets the limit color, and no slower rate does.
4. A sky pixel is drawn as unreachable exactly when it holds a keyhole. So the zenith of the
   altitude-azimuth map is never drawn as a finite rate.
5. No pass through a point needs more there than the map says, and some pass needs that much.
6. A picture's lettering tells the truth. A color stands for the rates that are printed beside it,
   the title names the map's own mount, the ring gives the azimuth of the sky beside it, and the
   ruler gives the elevation of the point of the meridian that's level with it.
7. A folder never holds the maps of two different runs, or part of a map.
8. Every moment of a real pass that's over, however brief and wherever it falls between two lines,
   is inside a printed stretch.
9. No moment needs more than the printed peak, and a mount is `ok` exactly when that peak is a rate
   below the limit.
10. Real passes show on a map only with `--plot`, which adds just the pink dots and their row of the
    legend. It leaves alone the report, every red or white pixel of the dome, and every other pixel
    of the dome that's in no dot.
11. A file of passes that's refused leaves the maps untouched. A report is printed only once the
    maps are saved.
12. A reported pass gets a warning exactly when two successive points are more than 10° apart.
13. The program has access to nothing but the folder and the file of passes that are named.

## Other rules
### The mounts
- One motor limit applies to both axes of all three mounts.
- The pass's speed is measured against the ground, so the Earth's turning isn't added to it.
- Mounts are ideal: they have no end stops, cable wrap, pier to hit or limit on acceleration.
- A rate is rounded to the nearest thousandth of a degree per second before it's given a color or
  compared with the limit.

### The maps
- A center that is exactly on the circle is within it. Those pixels are on the horizon.
- A celestial pole that's below the horizon is drawn as a keyhole if it's still within the horizon's
  pixel, so a site within 0.15° of the equator (0.3° at the smallest radius) gets two.
- A pole that's exactly on the edge of two pixels is in the one that's farther from the horizon.
- There are twelve bands below the limit. The legend leaves out any that no thousandth falls in, and
  a pass that's at or above the limit has none, so its whole sky is red but for the keyholes.
- Every picture shows the speed, limit and latitude that it was drawn for, the last to two places.
- The pixel that's nearest to a line's azimuth and elevation is measured on the picture, and not as
  an angle on the sky. At the horizon it may be just outside the circle, and the dot is still
  centered on it.

### Saving
- A run that fails or is stopped in its last moment, while it exchanges the files, may leave some or
  all of the three maps missing.
- A run that's killed can leave hidden drafts, such as `.x-y.ppm.draft`. The next run removes them.
- If a map's name is taken by a read-only file, a link, a folder or a pipe, no map is replaced.

### The file of passes
- A link that leads out of the maps' folder, and back in by a second link, is followed in one case:
  when the path out there ends in the file's own place in the folder.
- Tabs count as spaces, and a line of nothing else is blank. A `#` begins a comment only as a line's
  first character, and a byte-order mark at the top is ignored.
- A line that isn't a comment has to be UTF-8. A name is printed just as it's given, in a warning
  too.
- An angle may have a sign or an exponent, as `--latitude` may.
- Every day has 86,400 seconds, so `23:59:60` is refused, and an arc across a leap second is taken
  to be a second shorter than it is.
- When a pass of one line is followed by a bad line, the pass is named if that line has four fields
  and another name. Otherwise the bad line is, since it may have been meant as the pass's second.

### The report
- Both ends of a mount's fixed axis are keyholes, so a pole that's below the horizon makes a moment
  unreachable if it's nearer than 0.0005°.
- A pass that only touches the horizon has risen, for that one moment. If it's over then, and that's
  on a whole second, the stretch ends when it starts.
- What's within rounding error of a tie is treated as one. A rate that's halfway between two
  thousandths rounds up, a moment that's 0.0005° from a keyhole is reachable, a point that's 0.0005°
  from opposite is refused, one that's 10° from the last gets no warning, and a target that rises or
  sets on a whole second gains no extra one.
- A stretch that ends in the last second of the year 9999 is rounded up to `10000-01-01T00:00:00Z`.
- If the warnings can't be written, the exit code is still 0.
