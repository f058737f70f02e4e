import ./dome { Elevation, Offset, Radius }
import ./mount { Kind, Latitude }
import ./pass { Azimuth }
import ./rates { Speed }
import ./reader { Entry, read_labels, read_legend }
import ./samples { map_of, pass_through, point_at }

expect caption_for(map_of(:x_y, -33.9, 1.5, 4, min_radius))
  == "PEAK AXIS SPEED FOR A PASS AT 1.500°/S - LOOKING UP FROM LATITUDE 33.90°S"

expect caption_for(map_of(:x_y, 51.477, 1, 4, min_radius)).ends_with(" 51.48°N")

// Drawing outside the canvas, or a character that the font lacks, would panic.
test "the longest and the shortest labels fit" {
  speed: Speed = each(0.001, 9_223_372_036_854_775.807)
  limit: Speed = each(0.001, 9_223_372_036_854_775.807)
  picture = draw(map_of(each(Kind.all), -90.0, speed, limit, min_radius))
  expect picture.image.rows.all(row => row.last() == color.background)
}

test "a picture is headed by its own mount, speed and latitude" {
  (kind, title) = each(
    (Kind.alt_az, "ALTITUDE-AZIMUTH MOUNT"),
    (:equatorial, "EQUATORIAL MOUNT"),
    (:x_y, "X-Y MOUNT"),
  )
  labels = read_labels(draw(map_of(kind, -33.9, 1.5, 4, min_radius)).image, 1)
  expect labels[..2].map(label => label.text)
    == [title, "PEAK AXIS SPEED FOR A PASS AT 1.500°/S - LOOKING UP FROM LATITUDE 33.90°S"]
}

// Looks up each pixel of the dome in the legend that's printed beside it, as an operator would.
fn expect_true_legend(map: SkyMap) {
  picture = draw(map)
  radius = map.dome.radius
  entries = read_legend(picture.image, read_labels(picture.image, radius / min_radius))
  meanings = Map.of(entries, entry => (entry.swatch, entry))
  expect meanings.size == entries.size

  // Reading a label is slow, so each color is looked up once for each rate that it shows.
  var shown = Set<(Color, Demand)>()
  for up in -radius..=radius {
    for right in -radius..=radius {
      pixel = Pixel { right: Offset(right), up: Offset(up) }
      if not map.dome.is_sky(pixel) { continue }
      shown.add(
        (picture.image.rows[picture.origin.y - up][picture.origin.x + right], map.demand(pixel))
      )
    }
  }

  for (shade, demand) in shown { expect meanings.get(shade)?.covers(demand) == true }
}

test "a picture's legend gives the rate of every pixel of its dome" {
  expect_true_legend(
    each(
      map_of(:alt_az, 40.0, 1, 5, min_radius),
      map_of(:equatorial, -33.9, 0.25, 40, min_radius),
      map_of(:x_y, 0.0, 1.5, 4, 301),
      map_of(:equatorial, 90.0, 0.004, 0.006, min_radius),
      map_of(:alt_az, 40.0, 3, 3, min_radius),
      map_of(:x_y, 40.0, 7, 3, min_radius),
    )
  )
}

test "a picture's legend is true for any speed, limit and site" (
  kind: Kind,
  latitude: Latitude,
  speed: Speed,
  limit: Speed,
) {
  set_time_limit(120s)
  expect_true_legend(map_of(kind, latitude, speed, limit, min_radius))
}

// The lettering steps up at each multiple of 150, so the layout is tightest there and just below.
test "no label is cut off, or runs into another or the sky" {
  radius: Radius = each(150, 299, 300, 449, 450)
  speed: Speed = each(0.001, 9_223_372_036_854_775.807)
  map = map_of(:alt_az, -90.0, speed, 9_223_372_036_854_775.807, radius)
  labels = read_labels(draw(map).image, radius / min_radius)

  // The title and caption, the ring, the ruler, and the legend with its twelve bands or none.
  expect labels.size == 2 + 12 + 14 + if speed == 0.001 { 15 } else { 3 }
}

fn pass_of(angles: [(Azimuth, Elevation)]) -> Pass {
  pass_through(angles.map(((azimuth, elevation)) => point_at(azimuth, elevation)))
}

test "the legend's row for dots fits, and is there even if no pass rises" {
  radius: Radius = each(150, 299, 300)
  map = map_of(:alt_az, -90.0, each(0.001, 5), 5, radius)
  plain = draw(map).image
  plain_labels = read_labels(plain, radius / min_radius)
  plotted = draw(map, [pass_of([(100.0, -10.0), (120.0, -0.001)])]).image
  labels = read_labels(plotted, radius / min_radius)

  expect labels.size == plain_labels.size + 1
  expect read_legend(plotted, labels)
    == read_legend(plain, plain_labels) + [Entry { swatch: color.pass_point, text: "PASS POINT" }]
}

test "dots change only the sky near their points, and never a red or white pixel" (
  kind: Kind,
  has_wide_red: Bool,
  first: List<(Azimuth, Elevation)>,
  second: List<(Azimuth, Elevation)>,
) {
  set_time_limit(120s)
  map = map_of(kind, 40.0, 1, if has_wide_red { 1.2 } else { 5 }, min_radius)
  plain = draw(map)
  plotted = draw(map, [pass_of(first), pass_of(second)])

  // A pixel is in a dot if it's within a pixel and a half of a point. A tie may go either way.
  var may_be_pink = Set<(Int, Int)>(), must_be_pink = Set<(Int, Int)>()
  for (azimuth, elevation) in (first + second).filter(angles => angles.1 >= 0.0) {
    distance = 150.0 * (1.0 - elevation / 90.0)
    x = F64(plain.origin.x) - distance * azimuth.to_radians().sin()
    y = F64(plain.origin.y) - distance * azimuth.to_radians().cos()
    for column in x.to_int_clamped() - 2..=x.to_int_clamped() + 2 {
      for row in y.to_int_clamped() - 2..=y.to_int_clamped() + 2 {
        gap = max((F64(column) - x).abs(), (F64(row) - y).abs())
        if gap < 1.500001 { may_be_pink.add((column, row)) }
        if gap < 1.499999 { must_be_pink.add((column, row)) }
      }
    }
  }

  for y, row in plain.image.rows {
    for x, before in row[..plain.key_place.left] {
      after = plotted.image.rows[y][x]
      squared = (x - plain.origin.x).pow(2) + (y - plain.origin.y).pow(2)
      if squared > 150 * 150 or before == color.limit or before == color.unreachable {
        expect after == before
      } else if after == color.pass_point {
        expect may_be_pink.has((x, y))
      } else {
        expect after == before and not must_be_pink.has((x, y))
      }
    }
  }
}
