import ./dome { Elevation, Radius }
import ./pass { Azimuth }

fn point_at(azimuth: Azimuth, elevation: Elevation) -> Point {
  Point(Moment.epoch(), azimuth, elevation)
}

test "a dot is centered on the nearest pixel, with north at the top and east on the left" {
  (point, right, up) = each(
    (point_at(90.0, 45.0), -150, 0),
    (point_at(180.0, 30.0), 0, -200),
    (point_at(270.0, 0.0), 300, 0),
    (point_at(360.0, 0.0), 0, 300),
    (point_at(123.0, 90.0), 0, 0),
    (point_at(0.0, 89.86), 0, 0),
    (point_at(0.0, 89.84), 0, 1),
    // This one is outside the circle.
    (point_at(0.15, 0.0), -1, 300),
  )
  expect center_of(Dome { radius: 300 }, point) == Pixel { right: Offset(right), up: Offset(up) }
}

test "no point is more than half a pixel from its dot's center, either way" (
  radius: Radius,
  azimuth: Azimuth,
  elevation: Elevation,
) {
  center = center_of(Dome { radius }, point_at(azimuth, elevation))
  distance = F64(radius) * (1.0 - elevation / 90.0)
  expect (F64(center.right) + distance * azimuth.to_radians().sin()).abs() < 0.500001
  expect (F64(center.up) - distance * azimuth.to_radians().cos()).abs() < 0.500001
}

test "the point that a sky pixel looks at is plotted on that pixel" {
  sky = Dome { radius: 151 }
  for right in -151..=151 {
    for up in -151..=151 {
      pixel = Pixel { right: Offset(right), up: Offset(up) }
      if not sky.is_sky(pixel) { continue }

      direction = sky.direction(pixel)
      azimuth = Azimuth(180.0 + (-direction.x).atan2(-direction.y).to_degrees())
      expect center_of(sky, point_at(azimuth, Elevation(direction.z.asin().to_degrees()))) == pixel
    }
  }
}
