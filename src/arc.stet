// The target's steady motion along a great circle, from one point of a pass to the next.
import math { pi }
import vectors { Vec3, vec2 }
import extra/space
import ./pass { Point, rounding_error }
import ./stretch { Stretch }

// Where the target is and which way it's going, as unit vectors in the sky frame.
pub data Motion { direction: Vec3<F64>, heading: Vec3<F64> }

// A part of an arc, with both its ends, in milliseconds since the arc began. It may be one moment.
pub data Part { from: F64, to: F64 }

pub type Arc {
  pub readonly start: Point,
  pub readonly end: Point,
  // The heading at the start.
  heading: Vec3<F64>,
  // In radians.
  length: F64,
}

pub fn Arc.new(start: Point, end: Point) -> Arc {
  require start.time < end.time

  // Taking the difference first keeps a short arc's digits. A target that stands still can face any
  // way.
  normal = start.direction.cross(end.direction - start.direction)
  heading = normal.cross(start.direction).normalize()
    else start.direction.unit_perpendicular()
    else panic("a direction isn't zero")
  length = space.angle_of(vec2(start.direction.dot(end.direction), normal.length()))
  Arc { start, end, heading, length }
}

// In milliseconds.
fn Arc.duration(self) -> F64 { F64(@end.time.ms() - @start.time.ms()) }

// In degrees per second. It errs high, so that a rate halfway between two thousandths rounds up.
pub fn Arc.speed(self) -> F64 {
  (@length + rounding_error).to_degrees() * 1000.0 / @duration()
}

pub fn Arc.motion(self, elapsed: F64) -> Motion {
  turn = space.direction(@length * (elapsed / @duration()))
  Motion {
    direction: @start.direction * turn.x + @heading * turn.y,
    heading: @heading * turn.x - @start.direction * turn.y,
  }
}

// Returns the part that's at or above the horizon. An arc is less than half a circle, so it crosses
// the horizon once if its ends are on different sides, and otherwise not at all.
pub fn Arc.visible_part(self) -> Part? {
  (first, last) = (@start.direction.z, @end.direction.z)
  match (first >= 0.0, last >= 0.0) {
    (true, true) => Part { from: 0.0, to: @duration() }
    (true, false) => Part { from: 0.0, to: @time_to_horizon(first, -last) }
    (false, true) => {
      // A target that ends above the horizon rose earlier, even if a subtraction can't show it.
      latest = if last > 0.0 { @duration().nextafter(0.0) } else { @duration() }
      Part { from: min(@duration() - @time_to_horizon(last, -first), latest), to: @duration() }
    }
    (false, false) => none
  }
}

// Returns the milliseconds between the horizon and the arc's upper end, given the sines of that
// end's height and the other's depth.
fn Arc.time_to_horizon(self, height: F64, depth: F64) -> F64 {
  // A shorter arc is as good as straight, and its length may have come out as zero.
  length = max(@length, rounding_error)
  share = height / (height + depth)
  angle = (share * length.sin()).atan2(1.0 - share + share * length.cos())
  exact = @duration() * min(angle / length, 1.0)

  // Rounding error mustn't carry a crossing that's on a whole second into the next one.
  whole = exact.round()
  if whole > 0.0 and exact.is_near(whole, 1e-12 * @duration()) { whole } else { exact }
}

// Splits a part, in order, so that in each piece the target only nears the line of a unit vector,
// or only leaves it. A great circle is nearest to that line or farthest from it at each quarter
// turn.
pub fn Arc.split_around(self, part: Part, axis: Vec3<F64>) -> List<Part> {
  nearest = axis.dot(@heading).atan2(axis.dot(@start.direction))
  first_turn = nearest.floor_mod(pi / 2.0)
  var pieces = List<Part>(), from = part.from
  for angle in [first_turn, first_turn + pi / 2.0] {
    if angle >= @length { break }
    cut = @duration() * (angle / @length)
    if from < cut < part.to {
      pieces.push(Part { from, to: cut })
      from = cut
    }
  }

  pieces.push(Part { from, to: part.to })
  pieces
}

// Rounds a part's start down and its end up to a whole second.
pub fn Arc.whole_seconds(self, part: Part) -> Stretch {
  from = part.from.floor().to_int() else panic("a part is within its arc")
  to = part.to.ceil().to_int() else panic("a part is within its arc")
  start = @start.time.ms()
  Stretch { start: (start + from).floor_div(1000), end: (start + to).ceil_div(1000) }
}

// Returns the milliseconds from the arc's start to a whole second.
pub fn Arc.elapsed_at(self, second: Int) -> F64 { F64(second * 1000 - @start.time.ms()) }
