// Sorts rates into bands, from the pass's own speed up to the motor limit.
import ./color { Color, band_count }
import ./rates { Demand, Rate, Speed }

// The bands from 0 up are the ramp's, and the last is for the limit and all that's above it.
pub type Band = Int where 0 <= it <= band_count
pub const limit_band: Band = band_count

pub type ColorBar {
  pub readonly limit: Rate,
  // Where each of the ramp's bands begins. If there are few thousandths to share out, some begin
  // together, and all but the last of those are empty.
  pub readonly starts: [Rate; band_count],
}
  claim every band in 0..band_count { @starts[band] <= @limit }
  claim every low in 0..band_count {
    every high in low..band_count { @starts[low] <= @starts[high] }
  }

// No point of the sky needs less than the pass's speed, so the bar begins there. Rates soar near a
// keyhole, so each band is a fixed multiple of the last. Equal steps would put most of the sky in
// the lowest band.
pub fn ColorBar.new(speed: Speed, limit: Speed) -> ColorBar {
  claim result.limit == limit and result.starts[0] == min(speed, limit)

  lowest = min(speed.units, limit.units)
  ratio = F64(limit.units) / F64(lowest)
  var starts = [Rate.units(lowest); band_count]
  for band in 1..band_count {
    start = F64(lowest) * ratio.pow(F64(band) / F64(band_count))

    // A float can't hold every Int, so a huge one may round to just outside the bar.
    starts[band] = Rate.units(start.round().to_int_clamped(starts[band - 1].units, limit.units))
  }

  ColorBar { limit, starts }
}

pub fn ColorBar.band(self, rate: Rate) -> Band {
  claim (result == limit_band) == (rate >= @limit)

  if rate >= @limit { return limit_band }
  for band in reverse 1..band_count {
    if rate >= @starts[band] { return band }
  }

  0
}

pub proof fn faster_is_never_a_lower_band(bar: ColorBar, slower: Rate, faster: Rate) {
  require slower <= faster
  claim bar.band(slower) <= bar.band(faster)
}

// The rates from `slowest` to `fastest`, both included.
pub data Span { slowest: Rate, fastest: Rate }

// Returns the rates that fall in one of the ramp's bands, or none if it's empty.
pub fn ColorBar.span(self, band: Band) -> Span? {
  require band < limit_band

  end = if band + 1 == limit_band { @limit } else { @starts[band + 1] }
  if end == @starts[band] { return none }
  Span { slowest: @starts[band], fastest: end - 0.001 }
}

pub proof fn a_span_holds_just_its_bands_rates(bar: ColorBar, band: Band, rate: Rate) {
  require band < limit_band, rate >= bar.starts[0]
  claim (bar.band(rate) == band)
    == (bar.span(band) is some(span) and span.slowest <= rate <= span.fastest)
}

pub fn band_color(band: Band) -> Color {
  if band == limit_band { color.limit } else { color.ramp[band] }
}

pub proof fn no_two_bands_share_a_color(first: Band, second: Band) {
  claim (band_color(first) == band_color(second)) == (first == second)
}

// The lowest band would also take a rate that's below the bar, though the legend doesn't say so.
pub spec fn ColorBar.reaches_down_to(self, demand: Demand) -> Bool {
  if demand is :finite(rate) { rate >= @starts[0] } else { true }
}

pub fn ColorBar.color(self, demand: Demand) -> Color {
  claim (result == color.unreachable) == (demand is :unbounded)
  claim (result == color.limit) == (demand is :finite(rate) and rate >= @limit)
  claim if demand is :finite(rate) { result == band_color(@band(rate)) }
  claim not result.is_plain()

  match demand {
    :finite(rate) => band_color(@band(rate))
    :unbounded => color.unreachable
  }
}
