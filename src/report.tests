import ./pass_file
import ./sample_passes {
  at_the_zenith, crossing, fast_and_parked, from_the_pole, hidden, near_zenith, oddly_written,
  readme_example, report_on, rising, too_few_lines, touching_the_horizon, two_passes, warning,
}

test "README.md's example" {
  expect report_on(readme_example, 40.0, 5) == """
    ISS (line 1)
      alt-az 11.897 over
        2027-01-07T18:00:09Z to 2027-01-07T18:00:21Z
      equatorial 1.466 ok
      x-y 1.041 ok
    alt-az keeps up with 0 of 1
    equatorial keeps up with 1 of 1
    x-y keeps up with 1 of 1

    """
}

test "a pass near the zenith" {
  expect report_on(near_zenith, 40.0, 5) == """
    ISS (line 1)
      alt-az 24.783 over
        2027-01-07T18:00:25Z to 2027-01-07T18:00:35Z
      equatorial 1.349 ok
      x-y 0.998 ok
    alt-az keeps up with 0 of 1
    equatorial keeps up with 1 of 1
    x-y keeps up with 1 of 1

    """
}

test "passes that every mount keeps up with" {
  expect report_on(crossing, 40.0, 5) == """
    ISS (line 1)
      alt-az 1.295 ok
      equatorial 0.749 ok
      x-y 1.408 ok
    alt-az keeps up with 1 of 1
    equatorial keeps up with 1 of 1
    x-y keeps up with 1 of 1

    """
  expect report_on(rising, 40.0, 5) == """
    Rising (line 1)
      alt-az 0.335 ok
      equatorial 0.338 ok
      x-y 0.344 ok
    alt-az keeps up with 1 of 1
    equatorial keeps up with 1 of 1
    x-y keeps up with 1 of 1

    """
}

test "each pass has its own verdicts, and the totals count them" {
  expect report_on(fast_and_parked, -33.9, 5) == """
    Fast (line 1)
      alt-az 6.000 over
        2027-01-07T21:00:00Z to 2027-01-07T21:00:05Z
      equatorial 4.491 ok
      x-y 6.668 over
        2027-01-07T21:00:00Z to 2027-01-07T21:00:05Z
    Parked (line 4)
      alt-az 0.000 ok
      equatorial 0.000 ok
      x-y 0.000 ok
    alt-az keeps up with 1 of 2
    equatorial keeps up with 2 of 2
    x-y keeps up with 1 of 2

    """
}

test "a slow pass that begins at a keyhole" {
  expect report_on(from_the_pole, 40.0, 2) == """
    Polar (line 1)
      alt-az 0.017 ok
      equatorial unreachable over
        2027-01-07T18:00:00Z to 2027-01-07T18:00:01Z
      x-y 0.017 ok
    alt-az keeps up with 1 of 1
    equatorial keeps up with 0 of 1
    x-y keeps up with 1 of 1

    """
}

test "passes through a keyhole, and one that grazes it" {
  file = """
    Overhead,2027-01-07T18:00:00Z,270,60
    Overhead,2027-01-07T18:01:00Z,90,60
    Polar,2027-01-07T18:10:00Z,0,20
    Polar,2027-01-07T18:10:30Z,0,50
    Graze,2027-01-07T18:20:00Z,270.01,60
    Graze,2027-01-07T18:21:01Z,89.99,60
    """
  expect report_on(file, 40.0, 5) == """
    Overhead (line 1)
      alt-az unreachable over
        2027-01-07T18:00:29Z to 2027-01-07T18:00:31Z
      equatorial 1.305 ok
      x-y 1.000 ok
    Polar (line 3)
      alt-az 1.000 ok
      equatorial unreachable over
        2027-01-07T18:10:19Z to 2027-01-07T18:10:21Z
      x-y 1.000 ok
    Graze (line 5)
      alt-az 9761.233 over
        2027-01-07T18:20:30Z to 2027-01-07T18:20:31Z
      equatorial 1.284 ok
      x-y 0.984 ok
    alt-az keeps up with 1 of 3
    equatorial keeps up with 2 of 3
    x-y keeps up with 3 of 3

    """
}

test "at the North Pole, the zenith is a keyhole of two mounts" {
  expect report_on(at_the_zenith, 90.0, 5) == """
    Zenith (line 1)
      alt-az unreachable over
        2027-01-07T18:00:00Z to 2027-01-07T18:00:09Z
      equatorial unreachable over
        2027-01-07T18:00:00Z to 2027-01-07T18:00:09Z
      x-y 0.000 ok
    alt-az keeps up with 0 of 1
    equatorial keeps up with 0 of 1
    x-y keeps up with 1 of 1

    """
}

test "a rate is rounded before it's compared with the limit" {
  file = """
    At the limit,2027-01-07T18:00:00.250Z,180,10
    At the limit,2027-01-07T18:00:10.250Z,180,30
    Just under,2027-01-07T18:01:00Z,180,10
    Just under,2027-01-07T18:01:10Z,180,29.99
    Rounds up,2027-01-07T18:02:00Z,180,10
    Rounds up,2027-01-07T18:02:10Z,180,29.996
    Parked,2027-01-07T18:03:00Z,160,35
    Parked,2027-01-07T19:03:00Z,160,35
    """
  expect report_on(file, 40.0, 2) == """
    At the limit (line 1)
      alt-az 2.000 over
        2027-01-07T18:00:00Z to 2027-01-07T18:00:11Z
      equatorial 2.000 over
        2027-01-07T18:00:00Z to 2027-01-07T18:00:11Z
      x-y 2.000 over
        2027-01-07T18:00:00Z to 2027-01-07T18:00:11Z
    Just under (line 3)
      alt-az 1.999 ok
      equatorial 1.999 ok
      x-y 1.999 ok
    Rounds up (line 5)
      alt-az 2.000 over
        2027-01-07T18:02:00Z to 2027-01-07T18:02:10Z
      equatorial 2.000 over
        2027-01-07T18:02:00Z to 2027-01-07T18:02:10Z
      x-y 2.000 over
        2027-01-07T18:02:00Z to 2027-01-07T18:02:10Z
    Parked (line 7)
      alt-az 0.000 ok
      equatorial 0.000 ok
      x-y 0.000 ok
    alt-az keeps up with 2 of 4
    equatorial keeps up with 2 of 4
    x-y keeps up with 2 of 4

    """
}

test "only moments at or above the horizon count" {
  file = """
    Under north,2027-01-07T18:00:00Z,350,-2
    Under north,2027-01-07T18:00:20Z,10,-2
    Rising,2027-01-07T18:05:00Z,90,-10
    Rising,2027-01-07T18:05:05Z,90,20
    Across north,2027-01-07T18:10:00Z,350,2
    Across north,2027-01-07T18:10:20Z,10,2
    Horizon,2027-01-07T18:15:00Z,170,0
    Horizon,2027-01-07T18:15:25Z,190,0
    """
  expect report_on(file, 40.0, 5) == """
    Under north (line 1)
      never rises
    Rising (line 3)
      alt-az 6.000 over
        2027-01-07T18:05:01Z to 2027-01-07T18:05:05Z
      equatorial 4.830 ok
      x-y 6.000 over
        2027-01-07T18:05:01Z to 2027-01-07T18:05:05Z
    Across north (line 5)
      alt-az 1.000 ok
      equatorial 1.624 ok
      x-y 28.202 over
        2027-01-07T18:10:05Z to 2027-01-07T18:10:15Z
    Horizon (line 7)
      alt-az 0.800 ok
      equatorial 1.245 ok
      x-y unreachable over
        2027-01-07T18:15:12Z to 2027-01-07T18:15:13Z
    alt-az keeps up with 2 of 3
    equatorial keeps up with 3 of 3
    x-y keeps up with 0 of 3

    """
}

test "a pass that only touches the horizon has risen, for that one moment" {
  expect report_on(touching_the_horizon, 40.0, 5) == """
    Touch (line 1)
      alt-az 6.000 over
        2027-01-07T18:00:01Z to 2027-01-07T18:00:01Z
      equatorial 4.596 ok
      x-y 6.000 over
        2027-01-07T18:00:01Z to 2027-01-07T18:00:01Z
    alt-az keeps up with 0 of 1
    equatorial keeps up with 1 of 1
    x-y keeps up with 0 of 1

    """
}

test "stretches that touch once they're rounded are joined" {
  file = """
    Drone,2027-01-07T18:00:00Z,120,10
    Drone,2027-01-07T18:00:02.4Z,120,25
    Drone,2027-01-07T18:00:03.5Z,120,26
    Drone,2027-01-07T18:00:05.5Z,120,40
    Drone,2027-01-07T18:00:20Z,120,45
    Drone,2027-01-07T18:00:22Z,120,30
    """
  expect report_on(file, 40.0, 5) == """
    Drone (line 1)
      alt-az 7.500 over
        2027-01-07T18:00:00Z to 2027-01-07T18:00:06Z
        2027-01-07T18:00:20Z to 2027-01-07T18:00:22Z
      equatorial 5.612 over
        2027-01-07T18:00:03Z to 2027-01-07T18:00:06Z
        2027-01-07T18:00:20Z to 2027-01-07T18:00:22Z
      x-y 7.994 over
        2027-01-07T18:00:00Z to 2027-01-07T18:00:06Z
        2027-01-07T18:00:20Z to 2027-01-07T18:00:22Z
    alt-az keeps up with 0 of 1
    equatorial keeps up with 0 of 1
    x-y keeps up with 0 of 1

    """
}

test "a southern site, with comments, carriage returns and a repeated name" {
  file = """
    # name,time,azimuth,elevation\r
    Sat 7, 2027-01-07T23:59:30.5Z, 150, 30\r
    # near the south pole\r
    Sat 7, 2027-01-08T00:00:00Z, 178, 36\r
    Sat 7, 2027-01-08T00:00:30Z, 210, 33\r
    \r
    Sat 7,2027-01-07T22:20:00Z,360,45\r
    Sat 7,2027-01-07T22:20:40Z,45,50
    """
  expect report_on(file, -33.9, 3) == """
    Sat 7 (line 2)
      alt-az 1.090 ok
      equatorial 23.320 over
        2027-01-07T23:59:55Z to 2027-01-08T00:00:09Z
      x-y 1.497 ok
    Sat 7 (line 7)
      alt-az 1.192 ok
      equatorial 0.696 ok
      x-y 0.965 ok
    alt-az keeps up with 2 of 2
    equatorial keeps up with 1 of 2
    x-y keeps up with 2 of 2

    """
}

test "a byte-order mark, tabs, signs, exponents, and a name that begins with #" {
  expect report_on(oddly_written, 40.0, 5) == """
    Étoile #7 (line 1)
      alt-az 0.418 ok
      equatorial 0.518 ok
      x-y 0.554 ok
    alt-az keeps up with 1 of 1
    equatorial keeps up with 1 of 1
    x-y keeps up with 1 of 1

    """
}

test "the totals end the report even if no pass rises" {
  file = "Low,2027-01-07T18:00:00Z,0,-1\nLow,2027-01-07T18:00:01Z,90,-1"
  expect report_on(file, 40.0, 5) == """
    Low (line 1)
      never rises
    alt-az keeps up with 0 of 0
    equatorial keeps up with 0 of 0
    x-y keeps up with 0 of 0

    """
  expect report_on(hidden, 40.0, 5) == """
    Hidden (line 1)
      never rises
    alt-az keeps up with 0 of 0
    equatorial keeps up with 0 of 0
    x-y keeps up with 0 of 0

    """
}

test "too few lines can give a false ok" {
  expect report_on(too_few_lines, 40.0, 5) == """
    ISS (line 1)
      alt-az 4.627 ok
      equatorial 0.570 ok
      x-y 0.405 ok
    alt-az keeps up with 1 of 1
    equatorial keeps up with 1 of 1
    x-y keeps up with 1 of 1

    """
}

test "two passes can give a false over unless there's a blank line between them" {
  expect report_on(two_passes(""), 40.0, 5) == """
    ISS (line 1)
      alt-az 0.083 ok
      equatorial 0.096 ok
      x-y unreachable over
        2027-01-07T18:45:24Z to 2027-01-07T18:45:26Z
    alt-az keeps up with 1 of 1
    equatorial keeps up with 1 of 1
    x-y keeps up with 0 of 1

    """
  expect report_on(two_passes("\n"), 40.0, 5) == """
    ISS (line 1)
      alt-az 0.083 ok
      equatorial 0.093 ok
      x-y 0.083 ok
    ISS (line 4)
      alt-az 0.083 ok
      equatorial 0.096 ok
      x-y 0.084 ok
    alt-az keeps up with 2 of 2
    equatorial keeps up with 2 of 2
    x-y keeps up with 2 of 2

    """
}

fn warnings_on(file: Str) -> Text { warnings(pass_file.parse(file)) }

test "a pass is warned of once, at the first line that's more than 10° on" {
  file = """
    Drone,2027-01-07T18:00:00Z,120,20
    Drone,2027-01-07T18:00:10Z,120,30
    # just over
    Drone,2027-01-07T18:00:20Z,120,40.001
    Drone,2027-01-07T18:00:40Z,120,60
    """
  expect report_on(file, 40.0, 5) == """
    Drone (line 1)
      alt-az 1.000 ok
      equatorial 0.765 ok
      x-y 1.111 ok
    alt-az keeps up with 1 of 1
    equatorial keeps up with 1 of 1
    x-y keeps up with 1 of 1

    """
  expect warnings_on(file) == warning("Drone (line 1)", 4)
}

test "the 10° are measured on the sky, and below the horizon too" {
  file = """
    High,2027-01-07T18:00:00Z,100,86
    High,2027-01-07T18:00:30Z,190,86
    Hidden,2027-01-07T20:00:00Z,100,-10
    Hidden,2027-01-07T20:01:00Z,120,-5
    """
  expect report_on(file, 40.0, 5) == """
    High (line 1)
      alt-az 3.817 ok
      equatorial 0.207 ok
      x-y 0.155 ok
    Hidden (line 3)
      never rises
    alt-az keeps up with 1 of 1
    equatorial keeps up with 1 of 1
    x-y keeps up with 1 of 1

    """
  expect warnings_on(file) == warning("Hidden (line 3)", 4)
}

// Angles are in tenths of a degree, and `extra` is degrees that are added to the second elevation.
fn is_warned(from: (Int, Int), to: (Int, Int), extra: F64 = 0.0) -> Bool {
  first = "A,2027-01-07T18:00:00Z,{F64(from.0 % 3600) / 10.0},{F64(from.1) / 10.0}\n"
  second = "A,2027-01-07T18:00:01Z,{F64(to.0 % 3600) / 10.0},{F64(to.1) / 10.0 + extra}\n"
  not warnings_on(first + second).is_empty()
}

test "exactly 10° gets no warning, wherever it is, and a billionth of a degree more does" {
  for azimuth in 0..3600 {
    expect not is_warned((azimuth, 0), (azimuth + 100, 0))

    // Across the zenith, and then straight up.
    down = azimuth % 99 + 1
    expect not is_warned((azimuth, 900 - down), (azimuth + 1800, 800 + down))
    expect is_warned((azimuth, 900 - down), (azimuth + 1800, 800 + down), -1e-9)
    elevation = azimuth % 1700 - 900
    expect not is_warned((azimuth, elevation), (azimuth, elevation + 100))
    expect is_warned((azimuth, elevation), (azimuth, elevation + 100), 1e-9)
  }
}
