import ./color_bar { ColorBar, Speed }
import ./dome { Offset, Radius }
import ./mount { Kind, Latitude, Mount }
import ./reader { read_labels, read_legend }

fn map_of(
  kind: Kind,
  latitude: Latitude,
  speed: Speed,
  limit: Speed,
  radius: Radius = min_radius,
) -> SkyMap {
  SkyMap { mount: Mount(kind, latitude), dome: Dome { radius }, speed, bar: ColorBar(speed, limit) }
}

expect caption_for(map_of(:x_y, -33.9, 1.5, 4))
  == "PEAK AXIS SPEED FOR A PASS AT 1.500°/S - LOOKING UP FROM LATITUDE 33.90°S"

expect caption_for(map_of(:x_y, 51.477, 1, 4)).ends_with(" 51.48°N")

// Drawing outside the canvas, or a character that the font lacks, would panic.
test "the longest and the shortest labels fit" {
  speed: Speed = each(0.001, 9_223_372_036_854_775.807)
  limit: Speed = each(0.001, 9_223_372_036_854_775.807)
  picture = draw(map_of(each(Kind.all), -90.0, speed, limit))
  expect picture.image.rows.all(row => row.last() == color.background)
}

test "a picture is headed by its own mount, speed and latitude" {
  (kind, title) = each(
    (Kind.alt_az, "ALTITUDE-AZIMUTH MOUNT"),
    (:equatorial, "EQUATORIAL MOUNT"),
    (:x_y, "X-Y MOUNT"),
  )
  labels = read_labels(draw(map_of(kind, -33.9, 1.5, 4)).image, 1)
  expect labels[..2].map(label => label.text)
    == [title, "PEAK AXIS SPEED FOR A PASS AT 1.500°/S - LOOKING UP FROM LATITUDE 33.90°S"]
}

// Looks up each pixel of the dome in the legend that's printed beside it, as an operator would.
fn expect_true_legend(map: SkyMap) {
  picture = draw(map)
  radius = map.dome.radius
  entries = read_legend(picture.image, read_labels(picture.image, radius / min_radius))
  meanings = Map.of(entries, entry => (entry.swatch, entry))
  expect meanings.size == entries.size

  // Reading a label is slow, so each color is looked up once for each rate that it shows.
  var shown = Set<(Color, Demand)>()
  for up in -radius..=radius {
    for right in -radius..=radius {
      pixel = Pixel { right: Offset(right), up: Offset(up) }
      if not map.dome.is_sky(pixel) { continue }
      shown.add(
        (picture.image.rows[picture.zenith_y - up][picture.zenith_x + right], map.demand(pixel))
      )
    }
  }

  for (shade, demand) in shown { expect meanings.get(shade)?.covers(demand) == true }
}

test "a picture's legend gives the rate of every pixel of its dome" {
  expect_true_legend(
    each(
      map_of(:alt_az, 40.0, 1, 5),
      map_of(:equatorial, -33.9, 0.25, 40),
      map_of(:x_y, 0.0, 1.5, 4, 301),
      map_of(:equatorial, 90.0, 0.004, 0.006),
      map_of(:alt_az, 40.0, 3, 3),
      map_of(:x_y, 40.0, 7, 3),
    )
  )
}

test "a picture's legend is true for any speed, limit and site" (
  kind: Kind,
  latitude: Latitude,
  speed: Speed,
  limit: Speed,
) {
  set_time_limit(120s)
  expect_true_legend(map_of(kind, latitude, speed, limit))
}

// The lettering steps up at each multiple of 150, so the layout is tightest there and just below.
test "no label is cut off, or runs into another or the sky" {
  radius: Radius = each(150, 299, 300, 449, 450)
  speed: Speed = each(0.001, 9_223_372_036_854_775.807)
  map = map_of(:alt_az, -90.0, speed, 9_223_372_036_854_775.807, radius)
  labels = read_labels(draw(map).image, radius / min_radius)

  // The title and caption, the ring, the ruler, and the legend with its twelve bands or none.
  expect labels.size == 2 + 12 + 14 + if speed == 0.001 { 15 } else { 3 }
}
