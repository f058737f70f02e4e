# Notes

## Open questions about the spec
- **May the refusal of a linked file of passes sometimes have a second line?** The ticket wants just
  one. But Stet's runtime prints a line of its own, beginning `Limits:`, for every read that it
  denies, and the program can't look outside the maps' folder to foresee them all. That line still
  comes first in these cases, and only wider access would stop it:
  - The file's path doesn't begin as the folder's does, and the link is a folder on the way, as in
    `keyhole "$PWD" … --passes linked/jan7.csv`.
  - The file's path doesn't spell out the link's place in the folder, as when another link leads
    to it.
  - The folder has a file with the same name as the link's target.

## Rules that must always hold
1. A pixel is sky exactly when its center lies within the dome's circle. Outside it, only the
   legend's swatches have a rate's color or a dot's.
2. A faster rate never falls in a lower band.
3. Every rate at or above the motor limit gets the limit color, and no slower rate does.
4. The zenith of the altitude-azimuth map is drawn as unreachable, and never as a finite rate.
5. No pass through a point needs more there than the map says, and some pass needs that much.
6. The legend tells the truth: a color stands for the rates that are printed beside it.
7. Only a pixel that holds a keyhole is drawn as unreachable.
8. The title names the map's own mount. The ring gives the azimuth of the sky beside it, and the
   ruler gives the elevation of the point of the meridian that's level with it.
9. A folder never holds the maps of two different runs, or part of a map.
10. Every moment of a real pass that's over, however brief and wherever it falls between two lines,
    is inside a printed stretch.
11. No moment needs more than the printed peak, and a mount is `ok` exactly when that peak is a rate
    below the limit.
12. Without `--plot`, the maps are the same with or without `--passes`, and have no pink.
13. A file of passes that's refused leaves the maps untouched. A report is printed only once the
    maps are saved.
14. The report is the same with or without `--plot`.
15. A pixel of the dome that's in no dot keeps its color, and so does one that's red or white.
16. A reported pass gets a warning exactly when two successive points are more than 10° apart. A
    warning changes no report, map or exit code.
17. The program has access to nothing but the folder and the file of passes that are named.

## Other rules
- A celestial pole that's below the horizon is drawn as a keyhole if it's still within the horizon's
  pixel, so a site within 0.15° of the equator (0.3° at the smallest radius) gets two.
- The report has no pixels. There, both ends of a mount's fixed axis are keyholes, so a pole that's
  below the horizon makes a moment unreachable only if it's nearer than 0.0005°.
- A center that is exactly on the circle is within it. Those pixels are on the horizon.
- A pole that's exactly on the edge of two pixels is in the one that's farther from the horizon.
- A rate is rounded to the nearest thousandth of a degree per second before it's given a color.
- One motor limit applies to both axes of all three mounts.
- The pass's speed is measured against the ground, so the Earth's turning isn't added to it.
- Mounts are ideal: they have no end stops, cable wrap, pier to hit or limit on acceleration.
- There are twelve bands below the limit. The legend leaves out any that no thousandth falls in, and
  a pass that's at or above the limit has none, so its whole sky is red but for the keyholes.
- A run that fails or is stopped leaves the old maps, unless that happens in its last moment, while
  it exchanges the files. Then some or all of the three may be missing.
- A run that's killed can leave hidden drafts, such as `.x-y.ppm.draft`. The next run removes them.
- If a map's name is taken by a read-only file, a link, a folder or a pipe, no map is replaced.
- A link in the maps' folder that leads out, and then back in by another link, is refused as a file
  of passes too, unless the path out there ends in the file's own place in the folder.
- Every picture shows the speed, limit and latitude that it was drawn for, the last to two places.
- In a file of passes, tabs count as spaces, and a line of nothing else is blank. A `#` begins a
  comment only as a line's first character, and a byte-order mark at the top is ignored.
- A line that isn't a comment has to be UTF-8. A name is printed just as it's given, in a warning
  too.
- Warnings come after the whole report. If they can't be written, the exit code is still 0.
- Every day has 86,400 seconds, so `23:59:60` is refused, and an arc across a leap second is taken
  to be a second shorter than it is.
- When a pass of one line is followed by a bad line, the pass is named if that line has four fields
  and another name. Otherwise the bad line is, since it may have been meant as the pass's second.
- An angle may have a sign or an exponent, as `--latitude` may.
- A pass that only touches the horizon has risen, for that one moment. If it's over then, and that's
  on a whole second, the stretch ends when it starts.
- What's within rounding error of a tie is treated as one. A rate that's halfway between two
  thousandths rounds up, a moment that's 0.0005° from a keyhole is reachable, a point that's 0.0005°
  from opposite is refused, one that's 10° from the last gets no warning, and a target that rises or
  sets on a whole second gains no extra one.
- A stretch that ends in the last second of the year 9999 is rounded up to `10000-01-01T00:00:00Z`.
- The pixel that's nearest to a line's azimuth and elevation is measured on the picture, and not as
  an angle on the sky. At the horizon it may be just outside the circle, and the dot is still
  centered on it.
