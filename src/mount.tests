import math { pi, tau }
import ./dome { Offset }
import ./pass_model { toward }

fn gain_at(kind: Kind, latitude: Latitude, azimuth: F64, elevation: F64) -> F64 {
  Mount(kind, latitude).peak_gain(toward(azimuth, elevation)) else panic("that isn't a keyhole")
}

fn is_near(a: F64, b: F64) -> Bool { (a - b).abs() < 1e-9 }

// 30 degrees from a keyhole, the fixed axis turns twice as fast as the pass.
expect is_near(gain_at(:alt_az, 40.0, 123.0, 60.0), 2.0)
expect is_near(gain_at(:equatorial, 40.0, 0.0, 70.0), 2.0)
expect is_near(gain_at(:equatorial, -40.0, 180.0, 10.0), 2.0)
expect is_near(gain_at(:x_y, 40.0, 150.0, 0.0), 2.0)

// A quarter turn from it, no axis is faster than the pass.
expect is_near(gain_at(:alt_az, 40.0, 10.0, 0.0), 1.0)
expect is_near(gain_at(:equatorial, 40.0, 180.0, 50.0), 1.0)
expect is_near(gain_at(:x_y, 40.0, 0.0, 90.0), 1.0)

expect Mount(:alt_az, 40.0).peak_gain(vec3(0.0, 0.0, 1.0)) is none
expect Mount(:equatorial, -90.0).peak_gain(vec3(0.0, 0.0, 1.0)) is none
expect Mount(:x_y, 40.0).peak_gain(vec3(0.0, -1.0, 0.0)) is none

// The model: each mount's angles as the textbooks give them, with no rotations or dual numbers.
fn textbook_angles(kind: Kind, latitude: F64, target: Vec3<F64>) -> (F64, F64) {
  (east, north, up) = (target.x, target.y, target.z)
  (sin, cos) = (latitude.to_radians().sin(), latitude.to_radians().cos())
  match kind {
    :alt_az => (east.atan2(north), up.asin())
    :equatorial => ((-east).atan2(up * cos - north * sin), (up * sin + north * cos).asin())
    :x_y => (east.atan2(up), north.asin())
  }
}

// Follows a real great circle a little way to each side, and measures how far the axes turn.
fn measured_gain(kind: Kind, latitude: F64, target: Vec3<F64>, heading: Vec3<F64>) -> F64 {
  step = 1e-6
  before = textbook_angles(kind, latitude, target * step.cos() - heading * step.sin())
  after = textbook_angles(kind, latitude, target * step.cos() + heading * step.sin())
  turn = (after.0 - before.0).abs()
  max(if turn > pi { tau - turn } else { turn }, (after.1 - before.1).abs()) / (2.0 * step)
}

type WholeLatitude = Int where -90 <= it <= 90
type WholeAzimuth = Int where 0 <= it < 360
type WholeElevation = Int where 0 <= it < 90

test "no heading needs more than the peak, and one needs that much" (
  kind: Kind,
  whole_latitude: WholeLatitude,
  whole_azimuth: WholeAzimuth,
  whole_elevation: WholeElevation,
) {
  // The half degree keeps the model's steps off the keyholes, which have tests of their own.
  (azimuth, elevation) = (F64(whole_azimuth), F64(whole_elevation) + 0.5)
  latitude = Latitude(F64(whole_latitude))
  target = toward(azimuth, elevation)
  rising = toward(azimuth, elevation + 90.0)
  level = toward(azimuth + 90.0, 0.0)

  var worst = 0.0
  for degrees in 0..180 {
    angle = F64(degrees).to_radians()
    heading = rising * angle.cos() + level * angle.sin()
    worst = max(worst, measured_gain(kind, latitude, target, heading))
  }

  // The nearest heading that was tried may be half a degree off, which loses 0.004%.
  ratio = worst / gain_at(kind, latitude, azimuth, elevation)
  expect 0.99996 < ratio < 1.000001
}

test "the busier axis turns as fast as the textbook's, for any one heading" (
  kind: Kind,
  whole_latitude: WholeLatitude,
  whole_azimuth: WholeAzimuth,
  whole_elevation: WholeElevation,
  whole_heading: WholeAzimuth,
) {
  (azimuth, elevation) = (F64(whole_azimuth), F64(whole_elevation) + 0.5)
  latitude = Latitude(F64(whole_latitude))
  angle = F64(whole_heading).to_radians()
  motion = Motion {
    direction: toward(azimuth, elevation),
    heading: toward(azimuth, elevation + 90.0) * angle.cos()
      + toward(azimuth + 90.0, 0.0) * angle.sin(),
  }

  gains = Axis.all.filter_map(axis => Mount(kind, latitude).gain(axis, motion))
  ratio = max(gains[0], gains[1]) / measured_gain(kind, latitude, motion.direction, motion.heading)
  expect ratio.is_near(1.0, 1e-6)
}

fn is_reachable(kind: Kind, latitude: Latitude, azimuth: F64, elevation: F64) -> Bool {
  motion = Motion { direction: toward(azimuth, elevation), heading: toward(azimuth + 90.0, 0.0) }
  Mount(kind, latitude).gain(:fixed, motion) is not none
}

test "a real pass is unreachable when it's nearer than 0.0005° to either keyhole" {
  (gap, expected) = each((0.0, false), (0.000499999, false), (0.0005, true), (0.000500001, true))
  expect is_reachable(:alt_az, 40.0, 77.0, 90.0 - gap) == expected
  expect is_reachable(:x_y, 40.0, 360.0 - gap, 0.0) == expected
  expect is_reachable(:x_y, 40.0, 180.0, gap) == expected
  for degrees in 0..=90 {
    expect is_reachable(:equatorial, Latitude(F64(degrees)), 0.0, F64(degrees) + gap) == expected
    expect is_reachable(:equatorial, Latitude(-F64(degrees)), 180.0, F64(degrees) - gap) == expected
  }
}

expect (Mount(:equatorial, 40.0).fixed_axis() - toward(0.0, 40.0)).length() < 1e-15

// Lists the rows of a dome's keyholes, at one pixel to the degree.
fn keyhole_rows(kind: Kind, latitude: Latitude) -> List<Int> {
  sky = Dome { radius: 90 }
  mount = Mount(kind, latitude)
  var rows = List<Int>()
  for up in -90..=90 {
    if mount.has_keyhole_in(sky, Pixel { right: 0, up: Offset(up) }) { rows.push(up) }
    expect not mount.has_keyhole_in(sky, Pixel { right: 1, up: Offset(up) })
  }

  rows
}

test "a keyhole is in the pixel that the fixed axis points at" {
  expect keyhole_rows(:alt_az, 40.0) == [0]
  expect keyhole_rows(:x_y, 40.0) == [-90, 90]
  expect keyhole_rows(:equatorial, 40.3) == [50]
  expect keyhole_rows(:equatorial, -33.9) == [-56]
  expect keyhole_rows(:equatorial, each(90.0, -90.0)) == [0]
  expect keyhole_rows(:equatorial, each(0.0, 1e-300, -0.2)) == [-90, 90]
}
