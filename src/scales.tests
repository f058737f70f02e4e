import ./dome { Offset, Radius }
import ./reader { read_labels }

const scales = Scales { dome: Dome { radius: 180 }, origin: Origin { x: 250, y: 220 }, cell: 1 }

fn drawn() -> Canvas {
  var image = Canvas(470, 440, color.background)
  scales.draw(edit image)
  image
}

fn pixel_at(x: Int, y: Int) -> Pixel { Pixel { right: Offset(x - 250), up: Offset(220 - y) } }

test "the ring's azimuths are the dome's" {
  azimuth = each(0, 30, 90, 180, 240, 270)
  (x, y) = scales.beyond_horizon(azimuth, 0)
  direction = scales.dome.direction(pixel_at(x, y))
  (sin, cos) = (F64(azimuth).to_radians().sin(), F64(azimuth).to_radians().cos())
  expect (direction.x - sin).hypot(direction.y - cos) < 0.005
}

test "the ruler has a tick every 15 degrees, from one horizon to the other" {
  image = drawn()
  var ticks = List<Int>()
  for y, row in image.rows {
    if row[250 - 180 - ring_width - 1] == color.faint_ink { ticks.push(y) }
  }

  expect ticks == List.filled_by(13, index => 40 + 30 * index)
}

test "nothing is drawn where the sky would cover it" {
  for y, row in drawn().rows {
    for x, pixel in row {
      if scales.dome.is_sky(pixel_at(x, y)) { expect pixel == color.background }
    }
  }
}

// Draws the scales of any dome, with the lettering that a picture would give it.
fn drawn_for(radius: Radius) -> (Scales, Canvas) {
  cell = radius / 150
  reach = radius + ring_width * cell
  sized = Scales {
    dome: Dome { radius },
    origin: Origin { x: ruler_width * cell + reach, y: reach },
    cell,
  }

  var image = Canvas(Size(sized.origin.x + reach), Size(2 * reach), color.background)
  sized.draw(edit image)
  (sized, image)
}

// Returns the azimuth of the sky that lies toward a pixel, going by the dome and not the ring.
fn Scales.azimuth_toward(self, x: Int, y: Int) -> Int {
  halfway = Pixel { right: Offset((x - @origin.x) / 2), up: Offset((@origin.y - y) / 2) }
  direction = @dome.direction(halfway)
  whole_degrees(direction.x.atan2(direction.y)).floor_mod(360)
}

fn whole_degrees(radians: F64) -> Int {
  radians.to_degrees().round().to_int() else panic("an angle is small")
}

test "each label on the ring names the azimuth of the sky beside it" {
  (sized, image) = drawn_for(each(150, 299, 300, 451))
  ruler_x = sized.origin.x - sized.dome.radius - ring_width * sized.cell
  ring = read_labels(image, sized.cell)
    .filter(label => label.left > ruler_x)
    .map(label => (sized.azimuth_toward(label.middle_x(), label.middle_y()), label.text))

  expect ring.sorted() == [
    (0, "N"),
    (30, "30°"),
    (60, "60°"),
    (90, "E"),
    (120, "120°"),
    (150, "150°"),
    (180, "S"),
    (210, "210°"),
    (240, "240°"),
    (270, "W"),
    (300, "300°"),
    (330, "330°"),
  ]
}

test "the ring has a tick every 10 degrees" {
  (sized, image) = drawn_for(each(150, 451))
  ruler_x = sized.origin.x - sized.dome.radius - ring_width * sized.cell
  var azimuths = Set<Int>()
  for y, row in image.rows {
    for x in ruler_x + sized.cell..row.size {
      if row[x] == color.faint_ink { azimuths.add(sized.azimuth_toward(x, y)) }
    }
  }

  expect azimuths.keys().sorted() == List.filled_by(36, index => 10 * index)
}

test "each label on the ruler names the elevation of the sky that's level with it" {
  (sized, image) = drawn_for(each(150, 299, 300, 451))
  ruler_x = sized.origin.x - sized.dome.radius - ring_width * sized.cell
  ruler = read_labels(image, sized.cell).filter(label => label.left < ruler_x)
  expect ruler.size == 14 and ruler[0].text == "ELEVATION"

  for label in ruler[1..] {
    on_meridian = Pixel { right: 0, up: Offset(sized.origin.y - label.middle_y()) }
    expect label.text == "{whole_degrees(sized.dome.direction(on_meridian).z.asin())}°"
    expect image.rows[label.middle_y()][ruler_x - 1] == color.faint_ink
  }
}
