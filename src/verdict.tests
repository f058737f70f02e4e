import random { Rng }
import ./dome { Elevation }
import ./mount { Kind, Latitude }
import ./pass { Azimuth, Point }
import ./pass_model { Line }
import ./samples { pass_through, point_at }

// Judges points that are given as (second, azimuth, elevation), at latitude 40.
fn outcome(kind: Kind, limit: Speed, lines: [(Int, F64, F64)]) -> Text {
  track = pass_through(lines.map(((second, az, el)) => point_at(az, el, ms: 1000 * second)))
  if not track.rises() { return "none" }
  found = judge(track, Mount(kind, 40.0), limit)
  peak = if found.peak is :finite(rate) { "{rate}" } else { "unreachable" }
  "{peak} {found.stretches.map(over => (over.start, over.end))}"
}

// A third of a second is found in an arc of an hour, though no whole second is over.
expect outcome(:alt_az, 100, [(0, 270.002, 60.0), (3601, 89.998, 60.0)]) == "826.764 [(1800, 1801)]"

// The carried axis is busiest in the middle of this arc, a quarter turn from the keyhole.
expect outcome(:x_y, 0.93, [(0, 20.0, 60.0), (60, 200.0, 60.0)]) == "0.940 [(6, 54)]"

test "standing still needs nothing, except at a keyhole" {
  expect outcome(:alt_az, 0.001, [(0, 0.0, 89.9995), (9, 360.0, 89.9995)]) == "0.000 []"
  expect outcome(:alt_az, 5, [(0, 10.0, 90.0), (9, 200.0, 90.0)]) == "unreachable [(0, 9)]"
  expect outcome(:x_y, 5, [(0, 0.0, -0.0001), (9, 0.0, -0.0001)]) == "none"
}

test "a slow target is unreachable for just as long as it's nearer than 0.0005°" {
  expect outcome(:alt_az, 5, [(0, 270.0, 89.999), (20, 90.0, 89.999)]) == "unreachable [(5, 15)]"
  expect outcome(:equatorial, 5, [(0, 0.0, 39.999), (20, 0.0, 40.001)]) == "unreachable [(5, 15)]"
  expect outcome(:x_y, 5, [(0, 180.0, -0.001), (20, 180.0, 0.001)]) == "unreachable [(10, 15)]"
}

test "where a pass meets the horizon, the rate of the arc that's below it counts too" {
  expect outcome(:alt_az, 5, [(0, 90.0, 10.0), (10, 90.0, 0.0), (11, 90.0, -10.0)])
    == "10.000 [(10, 10)]"
  expect outcome(:alt_az, 5, [(0, 90.0, 10.0), (10, 90.0, -0.01), (11, 90.0, -10.0)]) == "1.001 []"
}

// However briefly it's up, it rose in the second before the line's own.
expect outcome(:alt_az, 5, [(0, 90.0, -10.0), (1, 90.0, 1e-20)]) == "10.000 [(0, 1)]"

test "a rate that's halfway between two thousandths rounds up" {
  kind = each(Kind.alt_az, :x_y)
  for degrees in 1..60 {
    start = F64(degrees)
    expect outcome(kind, 2, [(0, 90.0, start), (10, 90.0, start + 19.995)]) == "2.000 [(0, 10)]"
    expect outcome(kind, 2, [(0, 90.0, start), (10, 90.0, start + 19.994999)]) == "1.999 []"
  }
}

// Round numbers land on ties: the horizon, a keyhole, a quarter turn, or a point that's repeated.
test "an arc between round numbers gets the same verdict when it's flown backward" {
  mount = Mount(each(Kind.all), each(0.0, 40.0, -90.0))
  (seconds, limit) = each((1, Speed(100)), (180, Speed(1)), (315_000_000_000, Speed(0.001)))
  var places = List<(Azimuth, Elevation)>()
  for azimuth in [0.0, 10.0, 90.0, 180.0, 270.0, 360.0] {
    for elevation in [-90.0, -40.0, -10.0, 0.0, 1e-160, 10.0, 40.0, 90.0] {
      places.push((Azimuth(azimuth), Elevation(elevation)))
    }
  }

  for a in places {
    for b in places {
      forward = pass_through([point_at(a.0, a.1), point_at(b.0, b.1, ms: 1000 * seconds)])
      if forward.points[0].is_opposite(forward.points[1]) { continue }
      backward = pass_through([point_at(b.0, b.1), point_at(a.0, a.1, ms: 1000 * seconds)])
      (there, back) = (judge(forward, mount, limit), judge(backward, mount, limit))
      mirrored =
        back.stretches.map(over => Stretch { start: seconds - over.end, end: seconds - over.start })
      expect (a, b, there.peak, there.stretches) == (a, b, back.peak, mirrored.reversed())
    }
  }
}

fn between(edit rng: Rng, low: F64, high: F64) -> F64 { low + (high - low) * rng.float() }

// Returns the two ends of an arc that misses a point by 0.0001° to 10°.
fn graze(edit rng: Rng, azimuth: F64, elevation: F64) -> List<(F64, F64)> {
  center = pass_model.toward(azimuth, elevation)
  angle = between(edit rng, 0.0, 360.0).to_radians()
  heading = pass_model.toward(azimuth, elevation + 90.0) * angle.cos()
    + pass_model.toward(azimuth + 90.0, 0.0) * angle.sin()
  miss = (10.0).pow(between(edit rng, -4.0, 1.0)).to_radians()
  nearest = center + center.cross(heading) * miss
  [-1.0, 1.0].map(side => {
    end = nearest + heading * (side * (10.0).pow(between(edit rng, -3.0, 1.0)))
    (end.x.atan2(end.y).to_degrees().floor_mod(360.0), end.z.atan2(end.xy().length()).to_degrees())
  })
}

// These numbers are drawn from a seed so that none is round, since the model can't settle a tie.
test "a verdict agrees with the slow model" (seed: u64, kind: Kind) {
  var rng = random.new(seed)
  latitude = Latitude(between(edit rng, -90.0, 90.0))
  tilt = match kind {
    :alt_az => 90.0
    :equatorial => F64(latitude)
    :x_y => 0.0
  }

  var places = List<(F64, F64)>()
  while places.size < 2 or (places.size < 5 and rng.below(3) > 0) {
    match rng.below(4) {
      0 => places += graze(edit rng, 0.0, tilt)
      1 => places += graze(edit rng, 180.0, -tilt)
      else => places.push((between(edit rng, 0.0, 360.0), between(edit rng, -50.0, 90.0)))
    }
  }

  var ms = 0, points = List<Point>(), lines = List<Line>()
  for (azimuth, elevation) in places {
    ms += (10.0).pow(between(edit rng, 2.0, 6.0)).to_int_clamped()
    points.push(point_at(azimuth, elevation, ms))
    lines.push(Line { ms, azimuth, elevation })
  }

  limit = (10.0).pow(between(edit rng, 1.0, 5.0)).to_int_clamped()
  track = pass_through(points)
  expected = pass_model.judge(lines, kind, latitude, limit)
  expect track.rises() == (expected is not none)
  if expected is some(model) {
    actual = judge(track, Mount(kind, latitude), Speed(Rate.units(limit)))
    expect actual.stretches.map(over => (over.start, over.end)) == model.stretches
    match actual.peak {
      :finite(rate) => expect F64(rate.units).is_near(1000.0 * model.peak, 0.5 + 1e-6 * model.peak)
      :unbounded => expect model.peak == F64.infinity()
    }
  }
}
