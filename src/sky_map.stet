// What one mount needs at each pixel of the dome, and the colors that show it.
import ./canvas { Canvas }
import ./color { Color }
import ./color_bar { ColorBar }
import ./dome { Dome, Offset, Origin, Pixel }
import ./mount { Mount }
import ./rates { Demand, Rate, Speed }

pub data SkyMap { mount: Mount, dome: Dome, speed: Speed, bar: ColorBar }
  where bar.starts[0] == min(speed, bar.limit), "the bar has to be made for the pass's speed"

pub fn SkyMap.demand(self, pixel: Pixel) -> Demand {
  require @dome.is_sky(pixel)
  claim (result is :unbounded) == @mount.has_keyhole_in(@dome, pixel)
  claim if @mount.kind is :alt_az { (result is :unbounded) == (pixel == dome.zenith) }
  claim if result is :finite(rate) { rate >= @speed }

  // Nobody is told that a mount keeps up with a pass that's as fast as its motors.
  claim if @speed >= @bar.limit and result is :finite(_) { @bar.color(result) == color.limit }

  if @mount.has_keyhole_in(@dome, pixel) { return :unbounded }
  gain = @mount.peak_gain(@dome.direction(pixel))
    else panic("a rate is unbounded only in a keyhole's pixel")

  // The carried axis alone can need the pass's whole speed, so anything less is rounding error. A
  // rate that's too large for an Int is past every limit, and so is the largest Int.
  :finite(Rate.units((F64(@speed.units) * gain).round().to_int_clamped(low: @speed.units)))
}

// Paints the sky, and leaves every other pixel as it was.
pub fn SkyMap.paint(self, edit image: Canvas, origin: Origin) {
  claim image.has_size_of(old image)
  claim every y in 0..image.rows.size {
    every x in 0..image.width {
      image.rows[y][x] == @color_over((old image).rows[y][x], origin, x, y)
    }
  }

  spec before = image
  for y in 0..image.rows.size {
    // The rows still to be painted are as they were. The prover finds the rest of the invariant.
    invariant every row in y..image.rows.size { image.rows[row] == before.rows[row] }

    @paint_row(edit image, origin, y)
  }
}

fn SkyMap.paint_row(self, edit image: Canvas, origin: Origin, y: Int) {
  require 0 <= y < image.rows.size
  claim image.has_size_of(old image)
  claim every row in 0..image.rows.size { row == y or image.rows[row] == (old image).rows[row] }
  claim every x in 0..image.width {
    image.rows[y][x] == @color_over((old image).rows[y][x], origin, x, y)
  }

  up = origin.up_at(y)
  spec before = image
  for x in 0..image.width {
    invariant every left in x..image.width { image.rows[y][left] == before.rows[y][left] }

    pixel = Pixel { right: origin.right_at(x), up }
    if @dome.is_sky(pixel) { image.set(x, y, @bar.color(@demand(pixel))) }
  }
}

// What a pixel has to show: its rate's color if it's within the circle, or else what's behind it.
pub spec fn SkyMap.color_over(self, behind: Color, origin: Origin, x: Int, y: Int) -> Color {
  (right, up) = (x - origin.x, origin.y - y)
  if right * right + up * up > @dome.radius * @dome.radius { return behind }
  @bar.color(@demand(Pixel { right: Offset(right), up: Offset(up) }))
}
