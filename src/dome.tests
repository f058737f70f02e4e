const dome = Dome { radius: 90 }

test "a center on the circle is sky, and the next one out isn't" {
  small = Dome { radius: 5 }
  sign = each(-1, 1)
  expect small.is_sky(Pixel { right: Offset(3 * sign), up: 4 })
  expect small.is_sky(Pixel { right: 0, up: Offset(5 * sign) })
  expect not small.is_sky(Pixel { right: 1, up: Offset(5 * sign) })
  expect not small.is_sky(Pixel { right: Offset(4 * sign), up: 4 })
}

test "north is at the top and east is on the left" {
  expect dome.direction(zenith) == vec3(0.0, 0.0, 1.0)
  expect dome.direction(Pixel { right: 0, up: 90 }) == vec3(0.0, 1.0, 0.0)
  expect dome.direction(Pixel { right: -90, up: 0 }) == vec3(1.0, 0.0, 0.0)
}

test "an image's rows count down, and a dome's count up" {
  origin = Origin { x: 100, y: 200 }
  expect origin.locate(Pixel { right: 3, up: 4 }) == (103, 196)
  expect (origin.right_at(103), origin.up_at(196)) == (3, 4)
}

test "elevation falls evenly toward the horizon" {
  degrees = each(0..=90)
  distance = dome.pixels_from_zenith(Elevation(F64(degrees)))
  expect distance == 90 - degrees

  direction = dome.direction(Pixel { right: distance, up: 0 })
  expect (direction.z - F64(degrees).to_radians().sin()).abs() < 1e-12
}

test "every sky pixel looks along a unit vector that isn't below the horizon" {
  for right in -90..=90 {
    for up in -90..=90 {
      pixel = Pixel { right: Offset(right), up: Offset(up) }
      direction = dome.direction(pixel)
      expect (direction.length() - 1.0).abs() < 1e-12
      expect dome.is_sky(pixel) == (direction.z >= 0.0)
    }
  }
}

expect dome.pixels_from_zenith(-90.0) == 180
expect dome.pixels_from_zenith(40.4) == 50
expect dome.pixels_from_zenith(40.6) == 49

test "an elevation on either side of a pixel's edge is in the pixel on that side" (
  radius: Radius,
  choice: u16,
) {
  // The edge between this row and the next one out, anywhere from the zenith to the nadir.
  row = Int(choice) % (2 * radius)
  edge = 90.0 * (F64(radius - row) - 0.5) / F64(radius)

  // The edge was rounded, and a product will be, so each side is taken two floats away.
  above = edge.nextafter(90.0).nextafter(90.0)
  below = edge.nextafter(-90.0).nextafter(-90.0)
  expect Dome { radius }.pixels_from_zenith(Elevation(above)) == row
  expect Dome { radius }.pixels_from_zenith(Elevation(below)) == row + 1
}
