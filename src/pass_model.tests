// A slow model of README.md's rules for judging a real pass, which shares no geometry with the
// program. It samples each arc finely, homes in on every summit and every edge, and rounds what it
// finds.
import vectors { Vec3, vec3 }
import ./mount { Kind }

// One line of a file.
pub data Line { ms: Int, azimuth: F64, elevation: F64 }

// `peak` is in degrees per second, before rounding, and is infinite if a moment is unreachable.
pub data Outcome { peak: F64, stretches: List<(Int, Int)> }

pub fn toward(azimuth: F64, elevation: F64) -> Vec3<F64> {
  (az, el) = (azimuth.to_radians(), elevation.to_radians())
  vec3(el.cos() * az.sin(), el.cos() * az.cos(), el.sin())
}

// Its times are seconds from its own start, since a longer count would lose digits.
data Leg { kind: Kind, latitude: F64, from: Line, to: Line }

fn Leg.duration(self) -> F64 { F64(@to.ms - @from.ms) / 1000.0 }

// Returns the target's position, and its velocity in radians per second.
fn Leg.state(self, time: F64) -> (Vec3<F64>, Vec3<F64>) {
  (a, b) = (toward(@from.azimuth, @from.elevation), toward(@to.azimuth, @to.elevation))
  length = 2.0 * (a - b).length().atan2((a + b).length())
  speed = length / @duration()
  (done, left) = (speed * time, speed * (@duration() - time))
  (
    (a * left.sin() + b * done.sin()) * (1.0 / length.sin()),
    (b * done.cos() - a * left.cos()) * (speed / length.sin()),
  )
}

// In these coordinates, the textbook's two angles are atan2(x, y) and asin(z).
fn Leg.in_mount(self, v: Vec3<F64>) -> Vec3<F64> {
  (sin, cos) = (@latitude.to_radians().sin(), @latitude.to_radians().cos())
  match @kind {
    :alt_az => v
    :equatorial => vec3(-v.x, v.z * cos - v.y * sin, v.z * sin + v.y * cos)
    :x_y => vec3(v.x, v.z, v.y)
  }
}

// Returns the two axes' rates, and the distance to a keyhole, all in degrees.
fn Leg.measure(self, time: F64) -> (F64, F64, F64) {
  (position, velocity) = @state(time)
  (p, v) = (@in_mount(position), @in_mount(velocity))
  across = p.x.hypot(p.y)
  (
    ((p.y * v.x - p.x * v.y) / (across * across)).abs().to_degrees(),
    (v.z / across).abs().to_degrees(),
    across.atan2(p.z.abs()).to_degrees(),
  )
}

fn Leg.rate(self, time: F64) -> F64 {
  (fixed, carried, distance) = @measure(time)
  if distance < 0.0005 { F64.infinity() } else { max(fixed, carried) }
}

// A summit of one of these can hide a brief stretch, or a brief gap in one, between two samples.
fn Leg.heights(self, time: F64) -> [F64; 4] {
  (fixed, carried, distance) = @measure(time)
  [fixed, carried, -distance, -max(fixed, carried)]
}

// Returns the last moment that passes a test, on the way from one that does to one that doesn't.
fn edge(inside: F64, outside: F64, passes: fn(F64) -> Bool) -> F64 {
  var yes = inside, no = outside
  for _ in 0..50 {
    middle = (yes + no) / 2.0
    if passes(middle) { yes = middle } else { no = middle }
  }

  yes
}

fn summit(from: F64, to: F64, height: fn(F64) -> F64) -> F64 {
  var low = from, high = to
  for _ in 0..70 {
    third = (high - low) / 3.0
    if height(low + third) < height(high - third) { low += third } else { high -= third }
  }

  low
}

const steps = 100

// Returns moments that count, in order. They include every summit.
fn Leg.moments(self) -> List<F64> {
  if @from.elevation < 0.0 and @to.elevation < 0.0 { return [] }
  var first = 0.0, last = @duration()
  if @from.elevation < 0.0 { first = edge(last, first, time => @state(time).0.z >= 0.0) }
  if @to.elevation < 0.0 { last = edge(first, last, time => @state(time).0.z >= 0.0) }

  grid = List.filled_by(steps, step => first + (last - first) * F64(step) / F64(steps)) + [last]
  values = grid.map(time => @heights(time))
  var moments = copy grid
  for at in 0..=steps {
    (before, after) = (max(at - 1, 0), min(at + 1, steps))
    for which in 0..4 {
      if values[at][which] >= max(values[before][which], values[after][which]) {
        moments.push(summit(grid[before], grid[after], time => @heights(time)[which]))
      }
    }
  }

  moments.sorted_by(time => time)
}

// Returns none if the pass never rises. `limit` is in thousandths.
pub fn judge(lines: [Line], kind: Kind, latitude: F64, limit: Int) -> Outcome? {
  var peak: F64? = none, stretches = List<(Int, Int)>()
  for at in 1..lines.size {
    leg = Leg { kind, latitude, from: lines[at - 1], to: lines[at] }
    moments = leg.moments()
    for time in moments { peak = max(peak else 0.0, leg.rate(time)) }
    for next in 1..moments.size {
      (from, to) = over_between(moments[next - 1], moments[next], time => {
        (leg.rate(time) * 1000.0).round() >= F64(limit)
      }) else continue

      start = ((F64(leg.from.ms) + 1000.0 * from) / 1000.0).floor().to_int_clamped()
      end = ((F64(leg.from.ms) + 1000.0 * to) / 1000.0).ceil().to_int_clamped()
      if stretches.last() is some(last) and start <= last.1 {
        stretches[stretches.size - 1].1 = end
      } else {
        stretches.push((start, end))
      }
    }
  }

  Outcome { peak: try peak, stretches }
}

fn over_between(from: F64, to: F64, is_over: fn(F64) -> Bool) -> (F64, F64)? {
  match (is_over(from), is_over(to)) {
    (true, true) => (from, to)
    (true, false) => (from, edge(from, to, is_over))
    (false, true) => (edge(to, from, is_over), to)
    (false, false) => none
  }
}
