# Keyhole Rate Sky Maps

Shows where on the sky a telescope mount falls behind a fast pass. It draws the peak axis speed that
a straight pass through each point needs from an altitude-azimuth, an equatorial and an X-Y mount.

    stet release -o out/keyhole
    out/keyhole maps --speed 1 --limit 5 --latitude 40

That saves `alt-az.ppm`, `equatorial.ppm` and `x-y.ppm` in the folder `maps`, replacing any old ones.

| Option | Meaning |
|-|-|
| `--speed RATE` | How fast the pass crosses the sky, in degrees per second, to at most three places |
| `--limit RATE` | The motors' top speed, likewise |
| `--latitude DEGREES` | The site's latitude, negative in the south |
| `--radius PIXELS` | Optional. The dome's radius, from 150 to 2000, and 300 by default |

It exits with 2 for a bad option, and with 1 if a map can't be saved.

## Reading a map
You're looking straight up, so north is at the top and **east is on the left**. Elevation falls
evenly from the middle to the rim. Each pixel shows the busier axis, for the worst heading there.

- **Blue to yellow:** the mount keeps up. The bands run from the pass's speed to the limit, each a
  fixed multiple of the last, and they're the same on all three maps.
- **Red:** at or above the motor limit. A pass that crosses red may need a flip planned ahead.
- **White:** unreachable. This one pixel holds a keyhole, where the rate has no bound: the zenith,
  the celestial pole, or the north and south points of the horizon for the X-Y mount.

## What's proved, and what's tested
Proved, for every picture that's drawn:
- A pixel is painted as sky exactly when its center is within the dome's circle. The whole dome is
  in the picture, and no label covers any of it.
- A faster rate never falls in a lower band.
- A rate gets the limit color exactly when it's at or above the motor limit.
- The zenith of the altitude-azimuth map has the unreachable color, which no finite rate ever gets.
- The range that's worked out for each band holds exactly the rates that fall in it.

Only tested:
- The rates themselves, against textbook angles measured along real passes and a closed formula.
- Where the equatorial and X-Y keyholes are.
- The printed legend, the scales, the PPM bytes and the command line.
- That two runs into one folder at once leave the maps of just one of them.

Drawing stays inside the image by a check at run time.
