# Reviews

## 2027-01-07, of d39820c
A second review of the same code, which looked where the one below didn't. One more small bug, and
that review's is still open. No wrong rate, verdict or pixel was found.

### Bug: a file of passes is refused if it's a link that leads out of the maps' folder
With README.md's two `ISS` lines in `jan7.csv`:

    mkdir night && cd night
    ln -s ../jan7.csv tonight.csv
    keyhole . --speed 1 --limit 5 --latitude 40 --passes tonight.csv

- **Right answer:** the three maps, README.md's report and exit 0. The file is readable and good, the
  user named it, and where the maps go has no bearing on it. The same command works with `maps` or
  `..` in place of `.`.
- **What it did:** saved nothing, printed no report and exited with 2. It said `Limits: denied a read
  of "tonight.csv", since a symbolic link leads it out of its folder`, advised editing package.stet,
  which an operator doesn't have, and ended with `keyhole: "tonight.csv": access is denied`. A plain
  file that's reached through a linked folder, as in `keyhole . … --passes pred/jan7.csv`, is refused
  in the same way. Nothing is lost.

### For the owner to decide
Both follow the written rules, and use `--limit 5 --latitude 40`. The simulated week has 51 space
station passes, with a line for each second that it's up. The X-Y mount fails just one of them.

1. **Passes of one target with no blank line between them get false failures.** They're read as one
   pass, so the target is taken to travel from where it set to where it next rises. This gives
   `x-y unreachable over` at 18:45:24, when the target isn't up. With a blank line after the third
   line, both passes are `ok` on every mount:

       ISS,2027-01-07T18:00:00Z,300,0
       ISS,2027-01-07T18:05:00Z,355,20
       ISS,2027-01-07T18:10:00Z,50,0
       ISS,2027-01-07T19:35:00Z,290,0
       ISS,2027-01-07T19:40:00Z,230,30
       ISS,2027-01-07T19:45:00Z,160,0

   Without its blank lines, the simulated week has 41 X-Y stretches in place of one, and every total
   is `0 of 1`. A warning of a long gap, as the review below asks, would catch this too.
2. **Close lines with rounded angles turn `ok` into `over`.** The rounding is read as real motion. In
   the simulated week, the X-Y mount keeps up with this many of the 51:

   | Decimal places in the angles | 6 | 2 | 1 | 0 |
   |-|-|-|-|-|
   | A line every second | 50 | 50 | 48 | 37 |
   | Ten lines a second | 50 | 48 | 33 | not tried |

   So adding lines, the cure for the first point in the review below, can make the report worse.
   Should README.md say how many places the angles need?

### What was tried
- Every radius from 150 to 751, and 26 larger ones up to 2000, with random speeds, limits and
  latitudes, half with `--plot`. None crashed, every white pixel held a keyhole, and red matched a
  closed formula at up to 1,500 pixels of each map, half of them near a keyhole.
- A read-only map, a read-only folder and an unreadable file of passes, in a process that can't ignore
  file modes. Each was refused with the right exit code, and the old maps were kept.
- Replacing maps: their modes are kept, and neither a hard link to one nor a link in a draft's place
  is written through. A run waits while another program has the folder locked, and says so.
- The file of passes as a link, `/dev/stdin`, a folder, a map, UTF-16 or two files joined, and one
  that's replaced during 60 runs. Each of those reports was wholly of one version.
- Options in other orders, repeated or joined by `=`, and paths with `..`, `/./` or bytes that aren't
  UTF-8. A file of 604,800 lines, and one with a name and a number of 5 MB each, took under a second.
- README.md's release command. Its program has both bugs, and for the simulated week it gives the
  same maps and report as `stet build`'s.

## 2027-01-07, of b34d7ff
One small bug. No wrong rate, verdict or pixel was found.

### Bug: a folder whose path ends in `/.` is refused
    mkdir maps
    keyhole maps/. --speed 1 --limit 5 --latitude 40

- **Right answer:** the three maps in `maps`, and exit 0. README.md says that they're saved in the
  folder that's given, and this one exists and is writable. `.`, `maps/`, `maps/./` and `maps/..` all
  work. A script gets such a path from `"$PWD/$OUT"` when `OUT` is `.`.
- **What it did:** saved nothing and exited with 1, with a message that doesn't name the folder:
  `keyhole: "(an invalid path, such as one with a name that's empty, . or .., or contains a slash)":
  the path or the operation is invalid`. So do `./.` and `"$PWD/."`. With `--passes` there's no
  report. Old maps are kept.

### For the owner to decide
Each follows the written rules, but could hurt a user. All use `--limit 5 --latitude 40` unless
they say otherwise.

1. **Too few lines can turn a failing pass into `ok`.** The target is taken to move steadily between
   lines, but a satellite is fastest at the top of its pass. A simulated space station pass that tops
   out at 85° gives `alt-az 11.955 over` with a line every second, and `10.925 over` with one every
   minute. Given as just its start, top and end, it gives `alt-az 4.627 ok`:

       ISS,2027-01-07T18:00:00Z,271.35,9.26
       ISS,2027-01-07T18:03:20Z,0.00,85.00
       ISS,2027-01-07T18:06:40Z,88.65,9.26

   Should README.md say how close the lines have to be, or the report warn of a long gap?
2. **One dot can hide every warning on a map.** With `--speed 0.01 --limit 2`, the equatorial dome has
   three red pixels and one white. Plot a pass from azimuth 0, elevation 40 to azimuth 0, elevation
   41, and it has none of either. The report still says `unreachable over`. This bears on the open
   question in NOTES.md.
3. **A pass whose name begins with `#` vanishes.** Lines such as `#25544,2027-01-07T18:00:00Z,270,60`
   are comments, so if the file has another pass, this one is left out of the report and the totals
   without a word.
4. **A file that's cut inside its last number is accepted,** since the last line needs no newline.
   README.md's example, ending in `86,6` for `86,60`, gives the stretch 18:00:11 to 18:00:21 in place
   of 18:00:25 to 18:00:35.
5. **Ctrl-C in a run's last moment loses old maps,** as NOTES.md allows. In 200 rounds of SIGINT or
   SIGTERM at a random time, at radius 150, 10 left fewer than three maps. Another run restores them.

### What was tried
- The report, against a separate 50-digit model, on 64,000 random passes: round numbers, the horizon,
  grazes of each keyhole, both poles and the equator, and gaps from 1 ms to a day. They differed only
  at near-exact ties, which NOTES.md leaves to rounding error, and in the last digits of huge peaks.
- The maps, for 12 sets of options, up to radius 601 and from the least speed to about the greatest:
  every dome pixel against a closed formula for red and the bands' order, the keyholes, and each dot.
  Two were also read by eye. The 15 given cases pass.
- Odd files: line endings, byte-order marks, control characters, the same pass twice, years 0 and
  9999, tiny angles, bad times and numbers, a slow pipe, and the report fed back in. Bad options.
- Saving: linked and oddly named folders, a link, folder or pipe in a map's place, a limit on file
  size, a full or closed output, and 400 rounds of three runs at once, most of them killed. No folder
  had maps of two runs, or part of one. A read-only map wasn't tried, as the review ran as root.
- Five kinds of file with 200,000 lines: at most 2 s at radius 300. At radius 2000, 9 to 11 s and
  260 MB, of which `--plot` is at most 1 s.
