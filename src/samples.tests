// Values that the tests of several modules start from.
import ./color_bar { ColorBar }
import ./dome { Dome, Elevation, Radius }
import ./mount { Kind, Latitude, Mount }
import ./pass { Azimuth, Pass, Point }
import ./rates { Speed }
import ./sky_map { SkyMap }

pub fn map_of(
  kind: Kind,
  latitude: Latitude,
  speed: Speed,
  limit: Speed,
  radius: Radius,
) -> SkyMap {
  SkyMap { mount: Mount(kind, latitude), dome: Dome { radius }, speed, bar: ColorBar(speed, limit) }
}

// A point that comes from no file, so its line is made up.
pub fn point_at(azimuth: F64, elevation: F64, ms: Int = 0) -> Point {
  Point(1, Moment.from_ms(ms), Azimuth(azimuth), Elevation(elevation))
}

pub fn pass_through(take points: List<Point>) -> Pass { Pass { name: "A", points } }
