# Notes

## Open questions about the spec
- **Which way does the pass go?** The spec gives its speed and one point, but no heading. Each pixel
  shows the worst heading: the most that either axis is asked for *at that point*, by any straight
  pass through it. That is also the peak of the whole pass that comes nearest to the keyhole there.
  (The peak along *every* pass through a point would be unbounded everywhere, since one of them goes
  on to hit the keyhole.)
- **Are the other mounts' keyholes unreachable too?** The spec names only the zenith of the
  altitude-azimuth map. The rate is just as unbounded at the celestial pole for an equatorial mount,
  and at both ends of an X-Y mount's fixed axis, so the pixels that hold those are unreachable too.
- **Is a celestial pole that's just below the horizon a keyhole?** It's taken to be one if it's
  still within the horizon's pixel, so a site within 0.15° of the equator (0.3° at the smallest
  radius) gets two unreachable pixels. No pass above the horizon meets the lower pole, so that pixel
  could show its center's rate instead, which is some 190 times the pass's speed or more.
- **Which way does the X-Y mount stand?** Its fixed axis is taken to lie north to south.

## Rules that must always hold
1. A pixel is sky exactly when its center lies within the dome's circle. Outside it, only the
   legend's swatches have a rate's color.
2. A faster rate never falls in a lower band.
3. Every rate at or above the motor limit gets the limit color, and no slower rate does.
4. The zenith of the altitude-azimuth map is drawn as unreachable, and never as a finite rate.
5. No pass through a point needs more there than the map says, and some pass needs that much.
6. The legend tells the truth: a color stands for the rates that are printed beside it.
7. Only a pixel that holds a keyhole is drawn as unreachable.
8. The title names the map's own mount. The ring gives the azimuth of the sky beside it, and the
   ruler gives the elevation of the point of the meridian that's level with it.
9. A folder never holds the maps of two different runs, or part of a map.

## Other rules
- A center that is exactly on the circle is within it. Those pixels are on the horizon.
- A pole that's exactly on the edge of two pixels is in the one that's farther from the horizon.
- A rate is rounded to the nearest thousandth of a degree per second before it's given a color.
- One motor limit applies to both axes of all three mounts.
- The pass's speed is measured against the ground, so the Earth's turning isn't added to it.
- Mounts are ideal: they have no end stops, cable wrap, pier to hit or limit on acceleration.
- There are twelve bands below the limit. The legend leaves out any that no thousandth falls in, and
  a pass that's at or above the limit has none, so its whole sky is red but for the keyholes.
- A run that fails or is stopped leaves the old maps, unless that happens in its last moment, while
  it exchanges the files. Then some or all of the three may be missing.
- A run that's killed can leave hidden drafts, such as `.x-y.ppm.draft`. The next run removes them.
- If a map's name is taken by a read-only file, a link, a folder or a pipe, no map is replaced.
- Every picture shows the speed, limit and latitude that it was drawn for, the last to two places.
