expect limit == Color { red: 0xd7, green: 0x26, blue: 0x3d }
expect pass_point == Color { red: 255, green: 120, blue: 255 }
expect ramp[0] == Color { red: 0x1b, green: 0x2c, blue: 0x63 }
expect ramp[band_count - 1] == Color { red: 0xf7, green: 0xe4, blue: 0x55 }

test "each band is lighter than the one below it" {
  lightness = ramp.map(c => 2126 * Int(c.red) + 7152 * Int(c.green) + 722 * Int(c.blue))
  band = each(1..band_count)
  expect lightness[band] > lightness[band - 1]
}
