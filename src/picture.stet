// Lays out a whole image: a title, the dome with its scales, and the legend on its right.
import ./canvas { Canvas }
import ./color { Color }
import ./dome { Dome, Origin, Pixel }
import ./font
import ./legend { Legend, Place }
import ./pass { Pass }
import ./plot
import ./rates { Demand }
import ./scales { Scales }
import ./sky_map { SkyMap }

// Lettering grows with the dome. At this radius, one of the font's cells is one pixel.
pub const min_radius = 150

// These are in cells.
const margin = 12
const header_height = 48

pub data Picture { image: Canvas, origin: Origin, key: Legend, key_place: Place }

spec fn Picture.holds_whole(self, sky: Dome) -> Bool {
  sky.radius <= @origin.x < @image.width - sky.radius
    and sky.radius <= @origin.y < @image.rows.size - sky.radius
}

spec fn Picture.color_at(self, pixel: Pixel) -> Color {
  @image.rows[@origin.y - pixel.up][@origin.x + pixel.right]
}

spec fn Picture.is_in_circle(self, sky: Dome, x: Int, y: Int) -> Bool {
  (x - @origin.x) * (x - @origin.x) + (@origin.y - y) * (@origin.y - y) <= sky.radius * sky.radius
}

spec fn Picture.has_key_beside(self, sky: Dome) -> Bool { @key_place.left > @origin.x + sky.radius }

spec fn is_dotted(sky: Dome, plotted: [Pass]?, pixel: Pixel) -> Bool {
  plotted is some(passes) and plot.covers(sky, passes, pixel.right, pixel.up)
}

// `plotted` is the passes to put dots on the sky for, if any.
pub fn draw(map: SkyMap, plotted: [Pass]? = none) -> Picture {
  require map.dome.radius >= min_radius
  claim result.holds_whole(map.dome)
  claim every pixel: Pixel {
    if map.dome.is_sky(pixel) and map.bar.color(map.demand(pixel)) returns shade {
      is_pink = is_dotted(map.dome, plotted, pixel) and not shade.shows_trouble()
      result.color_at(pixel) == if is_pink { color.pass_point } else { shade }
    }
  }

  // Whatever is drawn on the sky, red is just where the motors are too slow, and white is just
  // where there's a keyhole.
  claim every pixel: Pixel {
    if map.dome.is_sky(pixel) and map.demand(pixel) returns demand {
      (result.color_at(pixel) == color.limit) == (demand is :finite(rate) and rate >= map.bar.limit)
        and (result.color_at(pixel) == color.unreachable)
          == map.mount.has_keyhole_in(map.dome, pixel)
    }
  }

  claim if map.mount.kind is :alt_az { result.color_at(dome.zenith) == color.unreachable }

  // Apart from the legend's swatches, a pixel has a rate's or a dot's color exactly when it's in
  // the circle.
  claim result.has_key_beside(map.dome)
  claim result.image.every_pixel((x, y, shade) => {
    result.key.has_swatch_at(result.key_place, x, y)
      or shade.is_plain() != result.is_in_circle(map.dome, x, y)
  })

  // The legend's swatches are in the picture, and its rows tell the truth about every sky pixel.
  claim result.key.is_shown_in(result.image, result.key_place)
  claim result.key.explains_dots() == (plotted is not none)
  claim every pixel: Pixel {
    if map.dome.is_sky(pixel) and map.demand(pixel) returns demand {
      (is_dotted(map.dome, plotted, pixel) and result.color_at(pixel) == color.pass_point)
        or result.key.explains(result.color_at(pixel), demand)
    }
  }

  // The sky goes on after the frame, so that nothing but a dot can hide a rate.
  var picture = draw_frame(map, has_dots: plotted is not none)
  map.paint(edit picture.image, picture.origin)
  if plotted is some(passes) {
    plot.paint(edit picture.image, map.dome, passes, picture.origin)
  }

  picture
}

// Draws everything but the sky.
fn draw_frame(map: SkyMap, has_dots: Bool) -> Picture {
  require map.dome.radius >= min_radius
  claim result.holds_whole(map.dome) and result.has_key_beside(map.dome)
  claim result.key.has_the_only_colors_in(result.image, result.key_place)
  claim result.key.is_shown_in(result.image, result.key_place)
  claim result.key.explains_dots() == has_dots
  claim every demand: Demand {
    if map.bar.reaches_down_to(demand) { result.key.explains(map.bar.color(demand), demand) }
  }

  radius = map.dome.radius
  cell = radius / min_radius
  key = Legend(map.bar, has_dots)
  caption = caption_for(map)

  reach = radius + scales.ring_width * cell
  origin = Origin {
    x: (margin + scales.ruler_width) * cell + reach,
    y: header_height * cell + reach,
  }

  legend_left = origin.x + reach + margin * cell
  right = max(legend_left + key.width() * cell, (margin + font.width(caption)) * cell)
  var image = Canvas(Size(right + margin * cell), Size(origin.y + reach + 1), color.background)

  font.write(edit image, map.mount.kind.title, margin * cell, margin * cell, 2 * cell, color.ink)
  font.write(edit image, caption, margin * cell, (margin + 20) * cell, cell, color.ink)
  Scales { dome: map.dome, origin, cell }.draw(edit image)
  key_place = Place { left: legend_left, top: origin.y - key.height() * cell / 2, cell }
  key.draw(edit image, key_place)

  Picture { image, origin, key, key_place }
}

fn caption_for(map: SkyMap) -> Text {
  latitude = map.mount.latitude
  site = "{latitude.abs().to_fixed(2)}°{if latitude < 0.0 { "S" } else { "N" }}"
  "PEAK AXIS SPEED FOR A PASS AT {map.speed}°/S - LOOKING UP FROM LATITUDE {site}"
}
