// The dots that show where real passes run: one for each point that isn't below the horizon.
import extra/space
import ./canvas { Canvas }
import ./color
import ./dome { Dome, Offset, Pixel }
import ./pass { Pass, Point }

// A dot reaches one pixel each way for every this many of the radius, rounded up.
const radius_per_reach = 300

// Reports whether a pixel is in a dot, given how far it is to the right of the zenith and above.
pub spec fn covers(sky: Dome, passes: [Pass], right: Int, up: Int) -> Bool {
  any track in passes { is_in_dots(sky, track.points, right, up) }
}

spec fn is_in_dots(sky: Dome, points: [Point], right: Int, up: Int) -> Bool {
  any point in points {
    point.elevation >= 0.0 and is_in_dot(sky, center_of(sky, point), right, up)
  }
}

spec fn is_in_dot(sky: Dome, center: Pixel, right: Int, up: Int) -> Bool {
  reach = (sky.radius + 299) / 300
  center.right - reach <= right <= center.right + reach
    and center.up - reach <= up <= center.up + reach
    and right * right + up * up <= sky.radius * sky.radius
}

// Reports whether `image` is `before` with just the chosen pixels made pink, apart from any that
// were red or white.
spec fn is_pink_where(image: Canvas, before: Canvas, is_chosen: fn(Int, Int) -> Bool) -> Bool {
  image.has_size_of(before) and image.every_pixel((x, y, now) => {
    was = before.rows[y][x]
    now == if is_chosen(x, y) and not was.shows_trouble() { color.pass_point } else { was }
  })
}

// Paints the dots around a zenith at (zenith_x, zenith_y), and leaves every other pixel as it was.
pub fn paint(edit image: Canvas, sky: Dome, passes: [Pass], zenith_x: Int, zenith_y: Int) {
  claim is_pink_where(image, old image, (x, y) => covers(sky, passes, x - zenith_x, zenith_y - y))

  for track in passes {
    spec earlier = image
    for at, point in track.points {
      invariant is_pink_where(
        image,
        earlier,
        (x, y) => is_in_dots(sky, track.points[..at], x - zenith_x, zenith_y - y),
      )

      if point.elevation >= 0.0 {
        paint_dot(edit image, sky, center_of(sky, point), zenith_x, zenith_y)
      }
    }
  }
}

fn paint_dot(edit image: Canvas, sky: Dome, center: Pixel, zenith_x: Int, zenith_y: Int) {
  claim is_pink_where(
    image,
    old image,
    (x, y) => is_in_dot(sky, center, x - zenith_x, zenith_y - y),
  )

  reach = sky.radius.ceil_div(radius_per_reach)
  spec before = image
  for up in center.up - reach..center.up + reach + 1 {
    invariant is_pink_where(
      image,
      before,
      (x, y) => zenith_y - y < up and is_in_dot(sky, center, x - zenith_x, zenith_y - y),
    )

    spec below = image
    for right in center.right - reach..center.right + reach + 1 {
      invariant is_pink_where(
        image,
        below,
        (x, y) => zenith_y - y == up
          and x - zenith_x < right
          and is_in_dot(sky, center, x - zenith_x, up),
      )

      if sky.is_sky(Pixel { right: Offset(right), up: Offset(up) }) {
        (x, y) = (zenith_x + right, zenith_y - up)
        if not image.rows[y][x].shows_trouble() { image.set(x, y, color.pass_point) }
      }
    }
  }
}

// Returns the pixel whose center is nearest to a point. At the horizon, that may be just outside
// the circle.
fn center_of(sky: Dome, point: Point) -> Pixel {
  distance = F64(sky.radius) * (90.0 - point.elevation) / 90.0
  offset = space.direction_from_degrees(F64(point.azimuth)) * distance
  north = offset.x.round().to_int() else panic("a point is near the dome")
  east = offset.y.round().to_int() else panic("a point is near the dome")
  Pixel { right: Offset(-east), up: Offset(north) }
}
