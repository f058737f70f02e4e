// The azimuth ring around the dome, and the elevation ruler on its left. They stay off the sky,
// where a grid would hide rates.
import extra/space
import ./canvas { Canvas }
import ./color
import ./dome { Dome, Elevation }
import ./font

// How far they reach beyond the horizon, in the font's cells.
pub const ring_width = 36
pub const ruler_width = 30

// `cell` is the pixels in one of the font's cells.
pub data Scales { dome: Dome, zenith_x: Int, zenith_y: Int, cell: Int }

pub fn Scales.draw(self, edit image: Canvas) {
  claim image.has_size_of(old image)
  claim if (old image).is_plain() { image.is_plain() }

  @draw_ring(edit image)
  @draw_ruler(edit image)
}

table azimuth_label(azimuth: Int) -> Text {
  0    => "N"
  90   => "E"
  180  => "S"
  270  => "W"
  else => "{azimuth}°"
}

fn Scales.draw_ring(self, edit image: Canvas) {
  claim image.has_size_of(old image)
  claim if (old image).is_plain() { image.is_plain() }

  for azimuth in 0..360 by 10 {
    is_labeled = azimuth % 30 == 0
    tick_end = if is_labeled { 8 } else { 5 }
    for beyond in 2 * @cell..tick_end * @cell {
      (x, y) = @beyond_horizon(azimuth, beyond)
      image.fill(x - @cell / 2, y - @cell / 2, @cell, @cell, color.faint_ink)
    }

    if is_labeled {
      (x, y) = @beyond_horizon(azimuth, 20 * @cell)
      cell = if azimuth % 90 == 0 { 2 * @cell } else { @cell }
      write_centered(edit image, azimuth_label(azimuth), x, y, cell)
    }
  }
}

// Returns the pixel that's a number of pixels outside the circle, at an azimuth in degrees.
fn Scales.beyond_horizon(self, azimuth: Int, beyond: Int) -> (Int, Int) {
  offset = space.direction_from_degrees(F64(azimuth)) * F64(@dome.radius + beyond)
  north = offset.x.round().to_int() else panic("the ring is near the dome")
  east = offset.y.round().to_int() else panic("the ring is near the dome")
  (@zenith_x - east, @zenith_y - north)
}

// The ruler runs beside the meridian, on which all the keyholes lie.
fn Scales.draw_ruler(self, edit image: Canvas) {
  claim image.has_size_of(old image)
  claim if (old image).is_plain() { image.is_plain() }

  x = @zenith_x - @dome.radius - ring_width * @cell
  top = @zenith_y - @dome.radius
  image.fill(x, top - @cell / 2, @cell, 2 * @dome.radius + @cell, color.faint_ink)
  font.write(edit image, "ELEVATION", x - ruler_width * @cell, top - 18 * @cell, @cell, color.ink)

  for elevation in 0..=90 by 15 {
    invariant if (old image).is_plain() { image.is_plain() }

    distance = @dome.pixels_from_zenith(Elevation(F64(elevation)))
    for y in [@zenith_y - distance, @zenith_y + distance] {
      image.fill(x - 5 * @cell, y - @cell / 2, 5 * @cell, @cell, color.faint_ink)
      write_centered(edit image, "{elevation}°".pad_start(3), x - 18 * @cell, y, @cell)
    }
  }
}

fn write_centered(edit image: Canvas, text: Str, x: Int, y: Int, cell: Int) {
  claim image.has_size_of(old image)
  claim if (old image).is_plain() { image.is_plain() }

  left = x - font.width(text) * cell / 2
  font.write(edit image, text, left, y - font.height * cell / 2, cell, color.ink)
}
