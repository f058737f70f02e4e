test "each band is a fixed multiple of the last" {
  bar = ColorBar(1, 4096)
  expect bar.starts == [1, 2, 4, 8, 16, 32, 64, 128, 256, 512, 1024, 2048]
  expect bar.band(1.999) == 0
  expect bar.band(2) == 1
}

test "the limit color begins exactly at the limit" {
  bar = ColorBar(1, 5)
  expect bar.color(:finite(4.999)) == color.ramp[band_count - 1]
  expect bar.color(:finite(5)) == color.limit
  expect bar.color(:finite(Rate.units(Int.max_value()))) == color.limit
  expect bar.color(:unbounded) == color.unreachable
}

test "a pass that's at the limit or faster has no band below it" {
  speed: Speed = each(3, 3.001, 100)
  expect ColorBar(speed, 3).band(speed) == limit_band
}

test "the bands are in order, and end by the limit" (speed: Speed, limit: Speed) {
  bar = ColorBar(speed, limit)
  expect bar.starts.is_sorted()
  expect bar.starts[0] == min(speed, limit)
  expect bar.starts[band_count - 1] <= limit
}

test "no two bands look the same" {
  colors = Set.of(color.ramp + [color.limit, color.unreachable])
  expect colors.size == band_count + 2
}
