import ./dome { Radius }
import ./mount { Kind, Latitude }
import ./samples { map_of }

// The radius at which a pixel is a degree.
const by_degrees = 90

test "rates are rounded to the nearest thousandth" {
  map = map_of(:alt_az, 40.0, 1, 5, by_degrees)
  expect map.demand(Pixel { right: 0, up: 90 }) == :finite(1)
  expect map.demand(Pixel { right: -45, up: 0 }) == :finite(1.414)
  expect map.demand(Pixel { right: 1, up: 0 }) == :finite(57.299)
  expect map.demand(dome.zenith) == :unbounded
}

test "rounding error doesn't hide a rate that's exactly at the limit" {
  map = map_of(:alt_az, 40.0, 1, 2, by_degrees)
  (right, up) = each((0, 30), (30, 0), (-18, 24), (24, -18))
  pixel = Pixel { right: Offset(right), up: Offset(up) }
  expect map.bar.color(map.demand(pixel)) == color.limit
}

test "a rate too large to count gets the limit color" {
  map = map_of(:alt_az, 40.0, 9_000_000_000_000_000, Speed(Rate.units(Int.max_value())), by_degrees)
  expect map.bar.color(map.demand(Pixel { right: 1, up: 0 })) == color.limit
}

// The model: the peak is the pass's speed over the sine of the angle from the fixed axis.
fn model_rate(kind: Kind, latitude: F64, speed: F64, right: Int, up: Int) -> F64 {
  tilt_degrees = match kind {
    :alt_az => 90.0
    :equatorial => latitude
    :x_y => 0.0
  }

  tilt = tilt_degrees.to_radians()
  elevation = (90.0 - F64(right).hypot(F64(up))).to_radians()
  azimuth = F64(-right).atan2(F64(up))
  cos = elevation.sin() * tilt.sin() + elevation.cos() * tilt.cos() * azimuth.cos()
  speed / (1.0 - cos * cos).sqrt()
}

test "the whole dome matches the closed formula, apart from its keyholes" {
  kind = each(Kind.all)
  latitude: Latitude = each(-90.0, -33.9, 0.0, 1e-300, 0.6, 40.0, 51.5, 89.9)
  map = map_of(kind, latitude, 1.5, 5, by_degrees)
  var keyholes = 0
  for right in -90..=90 {
    for up in -90..=90 {
      pixel = Pixel { right: Offset(right), up: Offset(up) }
      if not map.dome.is_sky(pixel) { continue }

      expected = model_rate(kind, latitude, 1500.0, right, up)
      match map.demand(pixel) {
        :finite(rate) => expect (F64(rate.units) - expected).abs() < 0.501
        :unbounded => {
          // That's within half a degree of the axis, or so near that the formula gives no number.
          expect not (expected < 1500.0 * 114.0)
          keyholes += 1
        }
      }
    }
  }

  expect keyholes
    == if kind is :x_y or (kind is :equatorial and latitude.abs() < 0.5) { 2 } else { 1 }
}

// Shows a tiny dome as text, with the limit as #, unreachable as ! and the ramp as o.
fn sketch(kind: Kind) -> List<Text> {
  blank = Color { red: 0, green: 0, blue: 0 }
  var image = Canvas(10, 9, blank)
  map_of(kind, 45.0, 1, 2, radius: 4).paint(edit image, Origin { x: 5, y: 4 })
  image.rows.map(
    row => row
      .map(c => {
        if c == blank {
          "."
        } else if c == color.limit {
          "#"
        } else if c == color.unreachable {
          "!"
        } else {
          "o"
        }
      })
      .join("")
  )
}

test "painting covers the sky and nothing else" {
  expect sketch(:equatorial) == [
    ".....o....",
    "...oo#oo..",
    "..oo#!#oo.",
    "..ooo#ooo.",
    ".ooooooooo",
    "..ooooooo.",
    "..ooooooo.",
    "...ooooo..",
    ".....o....",
  ]
}

// `demand` panics if a rate is unbounded outside a keyhole's pixel. All the keyholes are on the
// meridian, so this walks down it and the columns beside it.
fn expect_keyholes_alone_are_unbounded(kind: Kind, latitude: Latitude, radius: Radius) {
  map = map_of(kind, latitude, 1, 5, radius)
  var keyholes = 0
  for up in -radius..=radius {
    for right in -1..=1 {
      pixel = Pixel { right: Offset(right), up: Offset(up) }
      if map.dome.is_sky(pixel) and map.demand(pixel) is :unbounded { keyholes += 1 }
    }
  }

  both_on_horizon = kind is :x_y or (kind is :equatorial and latitude.abs() * F64(radius) < 45.0)
  expect keyholes == if both_on_horizon { 2 } else { 1 }
}

test "a keyhole at or beside a pixel's very center is the only unbounded rate" {
  latitude: Latitude = each(-90.0, -45.0, -1e-300, 0.0, 5e-324, 30.0, 45.0, 89.99999999999999, 90.0)
  expect_keyholes_alone_are_unbounded(each(Kind.all), latitude, each(150, 180, 300, 1999, 2000))
}

test "a pole that's only just inside the horizon's pixel is still a keyhole" {
  (latitude, radius) =
    each((0.29999999999999993, 150), (-0.14999999999999997, 300), (44.99999999999999, 1))
  expect_keyholes_alone_are_unbounded(:equatorial, Latitude(latitude), Radius(radius))
}

test "a dome of any size has its keyholes at any latitude" (
  kind: Kind,
  latitude: Latitude,
  radius: Radius,
) {
  expect_keyholes_alone_are_unbounded(kind, latitude, radius)
}
