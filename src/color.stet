// Colors as an image stores them, and the ones that stand for rates.
import shading { Rgb, srgb }

// sRGB bytes.
pub data Color { red: u8, green: u8, blue: u8 }

pub fn Color.of(color: Rgb) -> Color {
  [red, green, blue, _] = color.opaque().to_packed().le_bytes()
  Color { red, green, blue }
}

pub const band_count = 12

// The ramp gets lighter all the way, so that it still reads in order without its hues.
const ramp_stops: [Rgb; 5] = [
  srgb(0x1b2c63),
  srgb(0x1f6396),
  srgb(0x1f9e9a),
  srgb(0x7ccb6b),
  srgb(0xf7e455),
]

fn ramp_color(band: Int) -> Color {
  position = F32(band * (ramp_stops.size - 1)) / F32(band_count - 1)
  stop = min(band * (ramp_stops.size - 1) / (band_count - 1), ramp_stops.size - 2)
  Color.of(ramp_stops[stop].mix(ramp_stops[stop + 1], position - F32(stop)))
}

// From the slowest band to the fastest.
pub const ramp: List<Color> = List.filled_by(band_count, ramp_color)

pub const limit = Color.of(srgb(0xd7263d))
pub const unreachable = Color.of(shading.white)
pub const pass_point = Color.of(srgb(0xff78ff))
pub const background = Color.of(srgb(0x0d1017))
pub const ink = Color.of(srgb(0xd5dae3))
pub const faint_ink = Color.of(srgb(0x7d8696))

// Red and white, which show where a mount can't keep up.
pub fn Color.shows_trouble(self) -> Bool { self == limit or self == unreachable }

// The colors of the page and of what's written on it, which stand for no rate.
pub spec fn Color.is_plain(self) -> Bool { self == background or self == ink or self == faint_ink }
