// The dots that show where real passes run: one for each point that isn't below the horizon.
import extra/space
import ./dome { Dome, Offset, Pixel }
import ./pass { Point }

// Returns the pixel whose center is nearest to a point. At the horizon, that may be just outside
// the circle.
fn center_of(sky: Dome, point: Point) -> Pixel {
  distance = F64(sky.radius) * (90.0 - point.elevation) / 90.0
  offset = space.direction_from_degrees(F64(point.azimuth)) * distance
  north = offset.x.round().to_int() else panic("a point is near the dome")
  east = offset.y.round().to_int() else panic("a point is near the dome")
  Pixel { right: Offset(-east), up: Offset(north) }
}
