// Lays out a whole image: a title, the dome with its scales, and the legend on its right.
import ./canvas { Canvas }
import ./color
import ./font
import ./legend { Legend }
import ./scales { Scales }
import ./sky_map { SkyMap }

// Lettering grows with the dome. At this radius, one of the font's dots is one pixel.
pub const min_radius = 150

// These are in dots.
const margin = 12
const header_height = 48

pub data Picture { image: Canvas, zenith_x: Int, zenith_y: Int }

pub fn draw(map: SkyMap) -> Picture {
  require map.dome.radius >= min_radius

  radius = map.dome.radius
  dot = radius / min_radius
  key = Legend(map.bar)
  caption = caption_for(map)

  reach = radius + scales.ring_width * dot
  zenith_x = (margin + scales.ruler_width) * dot + reach
  zenith_y = header_height * dot + reach
  legend_left = zenith_x + reach + margin * dot
  right = max(legend_left + key.width() * dot, (margin + font.width(caption)) * dot)
  var image = Canvas(Size(right + margin * dot), Size(zenith_y + reach + 1), color.background)

  font.write(edit image, map.mount.kind.title, margin * dot, margin * dot, 2 * dot, color.ink)
  font.write(edit image, caption, margin * dot, (margin + 20) * dot, dot, color.ink)
  Scales { dome: map.dome, zenith_x, zenith_y, dot }.draw(edit image)
  key.draw(edit image, legend_left, zenith_y - key.height() * dot / 2, dot)

  // The sky goes on last, so that nothing can hide a rate.
  map.paint(edit image, zenith_x, zenith_y)
  Picture { image, zenith_x, zenith_y }
}

fn caption_for(map: SkyMap) -> Text {
  latitude = map.mount.latitude
  site = "{latitude.abs().to_fixed(2)}°{if latitude < 0.0 { "S" } else { "N" }}"
  "PEAK AXIS SPEED FOR A PASS AT {map.speed}°/S - LOOKING UP FROM LATITUDE {site}"
}
