// The dots that show where real passes run: one for each point that isn't below the horizon.
import ./canvas { Canvas }
import ./color
import ./dome { Dome, Offset, Origin, Pixel }
import ./pass { Pass, Point }

// A dot reaches one pixel each way for every this many of the radius, rounded up.
const radius_per_reach = 300

// Reports whether a pixel is in a dot, given how far it is to the right of the zenith and above.
pub spec fn covers(sky: Dome, passes: [Pass], right: Int, up: Int) -> Bool {
  any track in passes { is_in_dots(sky, track.points, right, up) }
}

spec fn is_in_dots(sky: Dome, points: [Point], right: Int, up: Int) -> Bool {
  any point in points {
    point.elevation >= 0.0 and is_in_dot(sky, center_of(sky, point), right, up)
  }
}

spec fn is_in_dot(sky: Dome, center: Pixel, right: Int, up: Int) -> Bool {
  reach = (sky.radius + 299) / 300
  center.right - reach <= right <= center.right + reach
    and center.up - reach <= up <= center.up + reach
    and right * right + up * up <= sky.radius * sky.radius
}

// Reports whether `image` is `before` with just the chosen pixels made pink, apart from any that
// were red or white. They're chosen by how far they are to the right of the zenith and above it.
spec fn is_pink_where(
  image: Canvas,
  before: Canvas,
  origin: Origin,
  is_chosen: fn(Int, Int) -> Bool,
) -> Bool {
  image.has_size_of(before) and image.every_pixel((x, y, now) => {
    was = before.rows[y][x]
    is_pink = is_chosen(x - origin.x, origin.y - y) and not was.shows_trouble()
    now == if is_pink { color.pass_point } else { was }
  })
}

// Paints the dots, and leaves every other pixel as it was.
pub fn paint(edit image: Canvas, sky: Dome, passes: [Pass], origin: Origin) {
  claim is_pink_where(image, old image, origin, (right, up) => covers(sky, passes, right, up))

  for track in passes {
    spec earlier = image
    for at, point in track.points {
      invariant is_pink_where(
        image,
        earlier,
        origin,
        (right, up) => is_in_dots(sky, track.points[..at], right, up),
      )

      if point.elevation >= 0.0 { paint_dot(edit image, sky, center_of(sky, point), origin) }
    }
  }
}

fn paint_dot(edit image: Canvas, sky: Dome, center: Pixel, origin: Origin) {
  claim is_pink_where(image, old image, origin, (right, up) => is_in_dot(sky, center, right, up))

  reach = sky.radius.ceil_div(radius_per_reach)
  spec before = image
  for row in center.up - reach..center.up + reach + 1 {
    invariant is_pink_where(
      image,
      before,
      origin,
      (right, up) => up < row and is_in_dot(sky, center, right, up),
    )

    spec below = image
    for column in center.right - reach..center.right + reach + 1 {
      invariant is_pink_where(
        image,
        below,
        origin,
        (right, up) => up == row and right < column and is_in_dot(sky, center, right, row),
      )

      pixel = Pixel { right: Offset(column), up: Offset(row) }
      if sky.is_sky(pixel) {
        (x, y) = origin.locate(pixel)
        if not image.rows[y][x].shows_trouble() { image.set(x, y, color.pass_point) }
      }
    }
  }
}

// Returns the pixel whose center is nearest to a point. At the horizon, that may be just outside
// the circle.
fn center_of(sky: Dome, point: Point) -> Pixel {
  Pixel.toward(point.azimuth, F64(sky.radius) * (90.0 - point.elevation) / 90.0)
}
