import ./dome { Offset, Pixel }

const scales = Scales { dome: Dome { radius: 180 }, zenith_x: 250, zenith_y: 220, dot: 1 }

fn drawn() -> Canvas {
  var image = Canvas(470, 440, color.background)
  scales.draw(edit image)
  image
}

fn pixel_at(x: Int, y: Int) -> Pixel { Pixel { right: Offset(x - 250), up: Offset(220 - y) } }

test "the ring's azimuths are the dome's" {
  azimuth = each(0, 30, 90, 180, 240, 270)
  (x, y) = scales.beyond_horizon(azimuth, 0)
  direction = scales.dome.direction(pixel_at(x, y))
  (sin, cos) = (F64(azimuth).to_radians().sin(), F64(azimuth).to_radians().cos())
  expect (direction.x - sin).hypot(direction.y - cos) < 0.005
}

test "the ruler has a tick every 15 degrees, from one horizon to the other" {
  image = drawn()
  var ticks = List<Int>()
  for y, row in image.rows {
    if row[250 - 180 - ring_width - 1] == color.faint_ink { ticks.push(y) }
  }

  expect ticks == List.filled_by(13, index => 40 + 30 * index)
}

test "nothing is drawn where the sky would cover it" {
  for y, row in drawn().rows {
    for x, pixel in row {
      if scales.dome.is_sky(pixel_at(x, y)) { expect pixel == color.background }
    }
  }
}
