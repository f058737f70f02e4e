// The azimuth ring around the dome, and the elevation ruler on its left. They stay off the sky,
// where a grid would hide rates.
import ./canvas { Canvas }
import ./color
import ./dome { Dome, Elevation, Origin, Pixel }
import ./font

// How far they reach beyond the horizon, in the font's cells.
pub const ring_width = 36
pub const ruler_width = 30

// `cell` is the pixels in one of the font's cells.
pub data Scales { dome: Dome, origin: Origin, cell: Int }

pub fn Scales.draw(self, edit image: Canvas) {
  claim image.has_size_of(old image)
  claim if (old image).is_plain() { image.is_plain() }

  @draw_ring(edit image)
  @draw_ruler(edit image)
}

table azimuth_label(azimuth: Int) -> Text {
  0    => "N"
  90   => "E"
  180  => "S"
  270  => "W"
  else => "{azimuth}°"
}

fn Scales.draw_ring(self, edit image: Canvas) {
  claim image.has_size_of(old image)
  claim if (old image).is_plain() { image.is_plain() }

  for azimuth in 0..360 by 10 {
    is_labeled = azimuth % 30 == 0
    tick_end = if is_labeled { 8 } else { 5 }
    for beyond in 2 * @cell..tick_end * @cell {
      (x, y) = @beyond_horizon(azimuth, beyond)
      image.fill(x - @cell / 2, y - @cell / 2, @cell, @cell, color.faint_ink)
    }

    if is_labeled {
      (x, y) = @beyond_horizon(azimuth, 20 * @cell)
      cell = if azimuth % 90 == 0 { 2 * @cell } else { @cell }
      write_centered(edit image, azimuth_label(azimuth), x, y, cell)
    }
  }
}

// Returns the column and row that are some pixels outside the circle, at an azimuth in degrees.
fn Scales.beyond_horizon(self, azimuth: Int, beyond: Int) -> (Int, Int) {
  @origin.locate(Pixel.toward(F64(azimuth), F64(@dome.radius + beyond)))
}

// The ruler runs beside the meridian, on which all the keyholes lie.
fn Scales.draw_ruler(self, edit image: Canvas) {
  claim image.has_size_of(old image)
  claim if (old image).is_plain() { image.is_plain() }

  x = @origin.x - @dome.radius - ring_width * @cell
  top = @origin.y - @dome.radius
  image.fill(x, top - @cell / 2, @cell, 2 * @dome.radius + @cell, color.faint_ink)
  font.write(edit image, "ELEVATION", x - ruler_width * @cell, top - 18 * @cell, @cell, color.ink)

  for elevation in 0..=90 by 15 {
    invariant if (old image).is_plain() { image.is_plain() }

    distance = @dome.pixels_from_zenith(Elevation(F64(elevation)))
    for y in [@origin.y - distance, @origin.y + distance] {
      image.fill(x - 5 * @cell, y - @cell / 2, 5 * @cell, @cell, color.faint_ink)
      write_centered(edit image, "{elevation}°".pad_start(3), x - 18 * @cell, y, @cell)
    }
  }
}

fn write_centered(edit image: Canvas, text: Str, x: Int, y: Int, cell: Int) {
  claim image.has_size_of(old image)
  claim if (old image).is_plain() { image.is_plain() }

  left = x - font.width(text) * cell / 2
  font.write(edit image, text, left, y - font.height * cell / 2, cell, color.ink)
}
