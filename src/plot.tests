import ./color { Color }
import ./dome { Elevation, Radius }
import ./pass { Azimuth }
import ./samples { pass_through, point_at }

test "a dot is centered on the nearest pixel, with north at the top and east on the left" {
  (point, right, up) = each(
    (point_at(90.0, 45.0), -150, 0),
    (point_at(180.0, 30.0), 0, -200),
    (point_at(270.0, 0.0), 300, 0),
    (point_at(360.0, 0.0), 0, 300),
    (point_at(123.0, 90.0), 0, 0),
    (point_at(0.0, 89.86), 0, 0),
    (point_at(0.0, 89.84), 0, 1),
    // This one is outside the circle.
    (point_at(0.15, 0.0), -1, 300),
  )
  expect center_of(Dome { radius: 300 }, point) == Pixel { right: Offset(right), up: Offset(up) }
}

test "no point is more than half a pixel from its dot's center, either way" (
  radius: Radius,
  azimuth: Azimuth,
  elevation: Elevation,
) {
  center = center_of(Dome { radius }, point_at(azimuth, elevation))
  distance = F64(radius) * (1.0 - elevation / 90.0)
  expect (F64(center.right) + distance * azimuth.to_radians().sin()).abs() < 0.500001
  expect (F64(center.up) - distance * azimuth.to_radians().cos()).abs() < 0.500001
}

test "the point that a sky pixel looks at is plotted on that pixel" {
  sky = Dome { radius: 151 }
  for right in -151..=151 {
    for up in -151..=151 {
      pixel = Pixel { right: Offset(right), up: Offset(up) }
      if not sky.is_sky(pixel) { continue }

      direction = sky.direction(pixel)
      azimuth = Azimuth(180.0 + (-direction.x).atan2(-direction.y).to_degrees())
      expect center_of(sky, point_at(azimuth, Elevation(direction.z.asin().to_degrees()))) == pixel
    }
  }
}

// Paints one pass on an image that just holds the dome, and is blank but for `middle` at the
// zenith. Returns the pixels that changed, in order, by how far they are to the right of the zenith
// and above.
fn painted(
  radius: Radius,
  points: List<Point>,
  middle: Color = color.background,
) -> List<(Int, Int)> {
  var before = Canvas(2 * radius + 1, 2 * radius + 1, color.background)
  before.set(radius, radius, middle)
  var image = copy before
  paint(edit image, Dome { radius }, [pass_through(points)], Origin { x: radius, y: radius })

  var changed = List<(Int, Int)>()
  for y, row in image.rows {
    for x, shade in row {
      if shade == before.rows[y][x] { continue }
      expect shade == color.pass_point
      changed.push((x - radius, radius - y))
    }
  }

  changed.sorted()
}

fn square(left: Int, bottom: Int, side: Size) -> List<(Int, Int)> {
  List.filled_by(side * side, index => (left + index / side, bottom + index % side))
}

test "each point has a dot of its own, and they aren't joined" {
  expect painted(300, [point_at(90.0, 45.0), point_at(180.0, 30.0)])
    == square(-151, -1, 3) + square(-1, -201, 3)
}

test "a dot reaches one pixel for every 300 of the radius, rounded up" {
  (radius, reach) = each((150, 1), (300, 1), (301, 2), (600, 2), (601, 3), (2000, 7))
  expect painted(Radius(radius), [point_at(0.0, 90.0)])
    == square(-reach, -reach, Size(2 * reach + 1))
}

test "a dot on the horizon is cut off at the circle" {
  expect painted(300, [point_at(270.0, each(0.0, -0.0))])
    == [(299, -1), (299, 0), (299, 1), (300, 0)]
  expect painted(300, [point_at(0.0, 0.0)]).has((0, 300))
  expect painted(300, [point_at(0.15, 0.0)]) == [(-2, 299), (-1, 299), (0, 299), (0, 300)]
}

test "a point below the horizon has no dot, however near it is" {
  expect painted(150, [point_at(120.0, each(-90.0, -0.001, -5e-324))]).is_empty()
}

test "a dot leaves a red or white pixel, and covers any band" {
  trouble = each(color.limit, color.unreachable)
  expect painted(300, [point_at(0.0, 90.0)], trouble) == square(-1, -1, 3).filter(p => p != (0, 0))
  expect painted(300, [point_at(0.0, 89.7)], trouble) == square(-1, 0, 3).filter(p => p != (0, 0))
  for band in color.ramp {
    expect painted(300, [point_at(0.0, 90.0)], band) == square(-1, -1, 3)
  }
}

type SmallRadius = Int where 1 <= it <= 400

test "a point that's up has a dot, even on the horizon or at the zenith" (
  radius: SmallRadius,
  azimuth: Azimuth,
  elevation: Elevation,
) {
  for height in [0.0, elevation.abs(), 90.0] {
    expect not painted(radius, [point_at(azimuth, Elevation(height))]).is_empty()
  }
}
