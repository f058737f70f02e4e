import ./color_bar { Rate, Speed }

fn labels(speed: Speed, limit: Speed) -> List<Text> {
  Legend(ColorBar(speed, limit)).rows.map(row => row.label)
}

expect labels(1, 4096).first_items(3)
  == ["UNREACHABLE", "4096.000 LIMIT AND UP", "2048.000 TO 4095.999"]

expect labels(1, 4096).last() == "1.000 TO 1.999"

test "a band that no rate can fall in is left out" {
  expect labels(0.004, 0.006)
    == ["UNREACHABLE", "0.006 LIMIT AND UP", "0.005 TO 0.005", "0.004 TO 0.004"]
  expect labels(each(3, 7), 3) == ["UNREACHABLE", "3.000 LIMIT AND UP"]
}

// Reads a row as a person would.
fn Row.covers(self, rate: Rate) -> Bool {
  match @label.words().list() {
    [slowest, "TO", fastest] => number(slowest) <= rate <= number(fastest)
    [slowest, "LIMIT", "AND", "UP"] => number(slowest) <= rate
    else => false
  }
}

fn number(text: Str) -> Rate { Rate.read(text) else panic("a label's rates are numbers") }

test "each rate is printed beside its own color, and no other" (speed: Speed, limit: Speed) {
  bar = ColorBar(speed, limit)
  rows = Legend(bar).rows
  for edge in bar.starts.map(start => start) + [limit] {
    for rate in [edge - 0.001, edge] {
      if rate < speed { continue }
      expect rows.filter(row => row.covers(rate)).map(row => row.swatch)
        == [bar.color(:finite(rate))]
    }
  }
}

test "the swatches are drawn in their rows' order, within the legend's size" (
  speed: Speed,
  limit: Speed,
) {
  legend = Legend(ColorBar(speed, limit))
  var image = Canvas(legend.width(), Size(legend.height()), color.background)
  legend.draw(edit image, 0, 0, 1)

  var swatches = image.rows[row_height..].map(row => row[0]).filter(c => c != color.background)
  swatches.dedup()
  expect swatches == legend.rows.map(row => row.swatch)
  expect swatches[0] == ColorBar(speed, limit).color(:unbounded)
}
