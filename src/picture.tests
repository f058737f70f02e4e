import ./color_bar { ColorBar, Speed }
import ./dome { Radius }
import ./mount { Kind, Latitude, Mount }

fn map_of(
  kind: Kind,
  latitude: Latitude,
  speed: Speed,
  limit: Speed,
  radius: Radius = min_radius,
) -> SkyMap {
  SkyMap { mount: Mount(kind, latitude), dome: Dome { radius }, speed, bar: ColorBar(speed, limit) }
}

expect caption_for(map_of(:x_y, -33.9, 1.5, 4))
  == "PEAK AXIS SPEED FOR A PASS AT 1.500°/S - LOOKING UP FROM LATITUDE 33.90°S"

expect caption_for(map_of(:x_y, 51.477, 1, 4)).ends_with(" 51.48°N")

// Drawing outside the canvas, or a character that the font lacks, would panic.
test "the longest and the shortest labels fit" {
  speed: Speed = each(0.001, 9_223_372_036_854_775.807)
  limit: Speed = each(0.001, 9_223_372_036_854_775.807)
  picture = draw(map_of(each(Kind.all), -90.0, speed, limit))
  expect picture.image.rows.all(row => row.last() == color.background)
}
