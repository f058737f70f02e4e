import ./dome { Elevation }
import ./mount { Kind }
import ./pass { Azimuth, Point }

// Judges points that are given as (second, azimuth, elevation), at latitude 40.
fn outcome(kind: Kind, limit: Rate, lines: [(Int, F64, F64)]) -> Text {
  points =
    lines.map(((second, az, el)) => Point(Moment.from_seconds(second), Azimuth(az), Elevation(el)))
  found = judge(Pass { name: "A", line: 1, points }, Mount(kind, 40.0), limit) else return "none"
  peak = if found.peak is :finite(rate) { "{rate}" } else { "unreachable" }
  "{peak} {found.stretches.map(over => (over.start, over.end))}"
}

// A third of a second is found in an arc of an hour, though no whole second is over.
expect outcome(:alt_az, 100, [(0, 270.002, 60.0), (3601, 89.998, 60.0)]) == "826.764 [(1800, 1801)]"

// The carried axis is busiest in the middle of this arc, a quarter turn from the keyhole.
expect outcome(:x_y, 0.93, [(0, 20.0, 60.0), (60, 200.0, 60.0)]) == "0.940 [(6, 54)]"

test "standing still needs nothing, except at a keyhole" {
  expect outcome(:alt_az, 0.001, [(0, 0.0, 89.9995), (9, 360.0, 89.9995)]) == "0.000 []"
  expect outcome(:alt_az, 5, [(0, 10.0, 90.0), (9, 200.0, 90.0)]) == "unreachable [(0, 9)]"
  expect outcome(:x_y, 5, [(0, 0.0, -0.0001), (9, 0.0, -0.0001)]) == "none"
}

test "a slow target is unreachable for just as long as it's nearer than 0.0005°" {
  expect outcome(:alt_az, 5, [(0, 270.0, 89.999), (20, 90.0, 89.999)]) == "unreachable [(5, 15)]"
  expect outcome(:equatorial, 5, [(0, 0.0, 39.999), (20, 0.0, 40.001)]) == "unreachable [(5, 15)]"
  expect outcome(:x_y, 5, [(0, 180.0, -0.001), (20, 180.0, 0.001)]) == "unreachable [(10, 15)]"
}

test "where a pass meets the horizon, the rate of the arc that's below it counts too" {
  expect outcome(:alt_az, 5, [(0, 90.0, 10.0), (10, 90.0, 0.0), (11, 90.0, -10.0)])
    == "10.000 [(10, 10)]"
  expect outcome(:alt_az, 5, [(0, 90.0, 10.0), (10, 90.0, -0.01), (11, 90.0, -10.0)]) == "1.001 []"
}

test "a rate that's halfway between two thousandths rounds up" {
  kind = each(Kind.alt_az, :x_y)
  for degrees in 1..60 {
    start = F64(degrees)
    expect outcome(kind, 2, [(0, 90.0, start), (10, 90.0, start + 19.995)]) == "2.000 [(0, 10)]"
    expect outcome(kind, 2, [(0, 90.0, start), (10, 90.0, start + 19.994999)]) == "1.999 []"
  }
}
