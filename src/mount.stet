// The three mounts, and how fast a pass makes their axes turn.
//
// Each has one axis that's fixed to the ground and carries a second at right angles to it. They
// differ only in where the fixed axis points. A target that crosses either end of it, a keyhole,
// needs half a turn of that axis in no time.
import vectors { Vec2, Vec3, vec2, vec3 }
import extra/dual { Dual, Elementary }
import extra/space { Mat3 }
import ./arc { Motion }
import ./dome { Dome, Elevation, Pixel }
import ./pass { rounding_error }

pub table Kind | label: Str   | file_name: Str   | title: Str {
  alt_az       | "alt-az"     | "alt-az.ppm"     | "ALTITUDE-AZIMUTH MOUNT"
  equatorial   | "equatorial" | "equatorial.ppm" | "EQUATORIAL MOUNT"
  x_y          | "x-y"        | "x-y.ppm"        | "X-Y MOUNT"
}

// Degrees north of the equator.
pub type Latitude = F64 where -90.0 <= it <= 90.0, "has to be from -90 to 90"

pub type Mount {
  pub readonly kind: Kind,
  pub readonly latitude: Latitude,
  // The elevation of the fixed axis's northern end.
  tilt: Elevation,
  // Rotates the sky frame to the mount's, in which the fixed axis is z.
  from_sky: Mat3<F64>,
}
  claim if @kind is :equatorial { identical(@tilt, @latitude) }
  claim if @kind is :x_y { @tilt == 0.0 }

pub fn Mount.new(kind: Kind, latitude: Latitude) -> Mount {
  claim result.kind == kind and identical(result.latitude, latitude)

  tilt: Elevation = match kind {
    :alt_az => 90.0
    :equatorial => latitude
    :x_y => 0.0
  }

  east = vec3(1.0, 0.0, 0.0)
  from_sky = Mat3.from_axis_cos_sin(east, space.direction_from_degrees(90.0 - tilt))
    else panic("east is a unit vector")
  Mount { kind, latitude, tilt, from_sky }
}

// Reports whether a keyhole lies anywhere in a pixel. This goes by position and not by rate, since
// the celestial pole is seldom at a pixel's center.
pub fn Mount.has_keyhole_in(self, sky: Dome, pixel: Pixel) -> Bool {
  claim if @kind is :alt_az { result == (pixel.right == 0 and pixel.up == 0) }
  claim if @kind is :x_y {
    result == (pixel.right == 0 and (pixel.up == sky.radius or pixel.up == -sky.radius))
  }

  claim if @kind is :equatorial {
    north = sky.pixels_from_zenith(@latitude)
    south = -sky.pixels_from_zenith(-@latitude)
    result == (pixel.right == 0 and (pixel.up == north or pixel.up == south))
  }

  if pixel.right != 0 { return false }
  match @kind {
    :alt_az => pixel.up == 0
    :equatorial | :x_y =>
      pixel.up == sky.pixels_from_zenith(@tilt) or pixel.up == -sky.pixels_from_zenith(-@tilt)
  }
}

// Returns the angles of the fixed axis and the carried one that point at a target in the mount's
// frame. They're azimuth and altitude, hour angle and declination, or X and Y, apart from a sign
// and a zero point, which don't change a speed.
fn axis_angles<T: Elementary>(target: Vec3<T>) -> (T, T) {
  (space.angle_of(target.xy()), space.angle_of(vec2(target.xy().length(), target.z)))
}

// A value with its derivatives along two passes that cross at right angles.
type AlongPasses = Dual<F64, 2>

// Returns the speed of the busier axis, as a multiple of the pass's own speed, for the worst
// heading through `direction`, a unit vector in the sky frame. Returns none where that's unbounded.
pub fn Mount.peak_gain(self, direction: Vec3<F64>) -> F64? {
  target = @from_sky.apply(direction)
  first = target.unit_perpendicular() else panic("a direction isn't zero")
  second = target.cross(first)

  // A straight pass is `target * cos(t) + heading * sin(t)`, whose derivative at 0 is its heading.
  moving = vec3(
    AlongPasses { v: target.x, d: [first.x, second.x] },
    AlongPasses { v: target.y, d: [first.y, second.y] },
    AlongPasses { v: target.z, d: [first.z, second.z] },
  )
  (fixed, carried) = axis_angles(moving)
  max(try steepest_slope(fixed), try steepest_slope(carried))
}

// Any other heading is a mix of the two, so the steepest slope is the length of the gradient.
fn steepest_slope(angle: AlongPasses) -> F64? {
  slope = angle.d[0].hypot(angle.d[1])
  if vectors.is_finite(slope) { slope } else { none }
}

pub type Axis = fixed | carried

// Returns a unit vector in the sky frame that points at one keyhole, and away from the other.
pub fn Mount.fixed_axis(self) -> Vec3<F64> { @from_sky.transpose().z }

// A real pass is unreachable when it's nearer to a keyhole than this.
const keyhole_degrees = 0.0005
const keyhole_sine = keyhole_degrees.to_radians().sin() - rounding_error

// A value with its derivative along one pass.
type AlongPass = Dual<F64, 1>

// Returns the speed of one axis, as a multiple of the target's own, for the target's real heading.
// Where that's unreachable, the fixed axis has none, and the carried one is taken to rest. So as a
// target on a great circle nears a keyhole, the first never falls, and the second never rises.
pub fn Mount.gain(self, axis: Axis, motion: Motion) -> F64? {
  target = @from_sky.apply(motion.direction)
  if target.xy().length() < keyhole_sine {
    return if axis is :fixed { none } else { 0.0 }
  }

  heading = @from_sky.apply(motion.heading)
  moving = vec3(
    AlongPass { v: target.x, d: [heading.x] },
    AlongPass { v: target.y, d: [heading.y] },
    AlongPass { v: target.z, d: [heading.z] },
  )
  (fixed, carried) = axis_angles(moving)
  match axis {
    :fixed => fixed.d[0].abs()
    :carried => carried.d[0].abs()
  }
}
