// The sky as a disk of pixels, seen by someone who looks straight up: north is at the top and east
// is on the left. Elevation falls evenly from the zenith, in the middle, to the horizon.
import vectors { Vec3, vec2, vec3 }
import extra/space

pub const max_radius = 2000

pub type Radius = Int where 1 <= it <= max_radius

// Any row or column of an image, counted from the middle of its dome.
pub type Offset = i32

// A pixel, by how far its center is to the right of the zenith and above it.
pub data Pixel { right: Offset, up: Offset }

pub const zenith = Pixel { right: 0, up: 0 }

// Returns the pixel whose center is nearest to the point that's `distance` pixels from the zenith,
// at an azimuth in degrees.
pub fn Pixel.toward(azimuth: F64, distance: F64) -> Pixel {
  offset = space.direction_from_degrees(azimuth) * distance
  north = offset.x.round().to_int() else panic("the point is near the dome")
  east = offset.y.round().to_int() else panic("the point is near the dome")
  Pixel { right: Offset(-east), up: Offset(north) }
}

// Where a dome is in an image: the column and row of its zenith, which its pixels are counted from.
pub data Origin { x: Int, y: Int }

// How far a column of the image is to the right of the zenith, and a row above it.
pub fn Origin.right_at(self, x: Int) -> Offset { Offset(x - @x) }
pub fn Origin.up_at(self, y: Int) -> Offset { Offset(@y - y) }

// Returns the column and row of the image that one of the dome's pixels is at.
pub fn Origin.locate(self, pixel: Pixel) -> (Int, Int) { (@x + pixel.right, @y - pixel.up) }

// The circle is centered on a pixel's center, so every dome has exactly one zenith pixel.
pub data Dome { radius: Radius }

pub fn Dome.is_sky(self, pixel: Pixel) -> Bool {
  claim result == (pixel.right * pixel.right + pixel.up * pixel.up <= @radius * @radius)
  claim if result {
    -@radius <= pixel.right <= @radius and -@radius <= pixel.up <= @radius
  }

  right = Int(pixel.right)
  up = Int(pixel.up)
  right * right <= @radius * @radius - up * up
}

// Returns the unit vector that a pixel's center looks along. In this sky frame, x is east, y is
// north and z is up.
pub fn Dome.direction(self, pixel: Pixel) -> Vec3<F64> {
  offset = vec2(-F64(pixel.right), F64(pixel.up))
  bearing = offset.normalize() else return vec3(0.0, 0.0, 1.0)
  slope = space.direction_from_degrees(90.0 - 90.0 * offset.length() / F64(@radius))
  Vec3.of(bearing * slope.x, slope.y)
}

// Returns how far an elevation is from the zenith, to the nearest pixel. One that's below the
// horizon is outside the circle.
pub fn Dome.pixels_from_zenith(self, elevation: Elevation) -> Offset {
  claim (F64(result) - F64(@radius) * (90.0 - elevation) / 90.0).abs() <= 0.5001
  claim never panics

  // This counts from the horizon, since `90.0 - elevation` would lose an elevation's last digits.
  height = (F64(@radius) * elevation / 90.0).round()
  prove height.abs() <= F64(@radius) + 0.6
  Offset(@radius - (height.to_int() else panic("the nadir is a radius below the horizon")))
}

// Degrees above the horizon.
pub type Elevation = F64 where -90.0 <= it <= 90.0
