// A real pass: where a target is on the sky, at a series of times.
import vectors { Vec3 }
import extra/space
import ./dome { Elevation }

// Degrees from north, through east.
pub type Azimuth = F64 where 0.0 <= it <= 360.0

// How far, in radians, floats can put an angle off. Input in round numbers often lands exactly on a
// threshold, and allowing for this keeps it from falling on either side by luck.
pub const rounding_error = 4e-15

// `line` is the point's line in its file. `direction` is the two angles as a unit vector in the sky
// frame, where x is east, y is north and z is up.
pub data Point {
  line: Int,
  time: Moment,
  azimuth: Azimuth,
  elevation: Elevation,
  direction: Vec3<F64>,
}

pub fn Point.new(line: Int, time: Moment, azimuth: Azimuth, elevation: Elevation) -> Point {
  // These are exact at quarter turns, so the zenith is one point, and the horizon has no height.
  bearing = space.direction_from_degrees(90.0 - azimuth)
  slope = space.direction_from_degrees(F64(elevation))
  Point { line, time, azimuth, elevation, direction: Vec3.of(bearing * slope.x, slope.y) }
}

// Two points that are within this of opposite have no arc between them that's plainly the shorter.
const opposite_degrees = 0.0005

pub fn Point.is_opposite(self, other: Point) -> Bool {
  space.angle_between(@direction, -other.direction)
    <= opposite_degrees.to_radians() + rounding_error
}

// Two lines that are more than this far apart don't settle what happened between them.
pub const far_degrees = 10.0

fn Point.is_far_from(self, other: Point) -> Bool {
  space.angle_between(@direction, other.direction) > far_degrees.to_radians() + rounding_error
}

pub data Pass { name: Text, points: List<Point> }

// Returns the number of the pass's first line in its file.
pub fn Pass.line(self) -> Int {
  require not @points.is_empty()

  @points[0].line
}

// The shorter arc between two points that are below the horizon is below it too.
pub fn Pass.rises(self) -> Bool { @points.any(point => point.direction.z >= 0.0) }

// Returns the line of the first point that's far from the one before it.
pub fn Pass.first_far_line(self) -> Int? {
  claim (result is none) == @is_close_up_to(@points.size)
  claim if result is some(line) {
    any at in 1..@points.size {
      @points[at].line == line and @is_close_up_to(at) and not @is_close_up_to(at + 1)
    }
  }

  for at in 1..@points.size {
    if @points[at].is_far_from(@points[at - 1]) { return @points[at].line }
  }

  none
}

spec fn Pass.is_close_up_to(self, count: Int) -> Bool {
  every at in 1..count { not @points[at].is_far_from(@points[at - 1]) }
}

// Reports whether each point leads to the next by just one arc, which takes some time.
pub spec fn Pass.is_in_sequence(self) -> Bool {
  every at in 1..@points.size {
    @points[at - 1].time < @points[at].time and not @points[at - 1].is_opposite(@points[at])
  }
}
