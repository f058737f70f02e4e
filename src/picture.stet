// Lays out a whole image around a sky map.
import ./canvas { Canvas }
import ./color
import ./sky_map { SkyMap }

pub data Picture { image: Canvas, zenith_x: Int, zenith_y: Int }

pub fn draw(map: SkyMap) -> Picture {
  radius = map.dome.radius
  var image = Canvas(2 * radius + 1, 2 * radius + 1, color.background)
  map.paint(edit image, radius, radius)
  Picture { image, zenith_x: radius, zenith_y: radius }
}
