import ./rates { Speed }
import ./reader { Entry, read_labels, read_legend }

fn labels(speed: Speed, limit: Speed) -> List<Text> {
  Legend(ColorBar(speed, limit)).rows.map(row => row.meaning.label())
}

expect labels(1, 4096).first_items(3)
  == ["UNREACHABLE", "4096.000 LIMIT AND UP", "2048.000 TO 4095.999"]

expect labels(1, 4096).last() == "1.000 TO 1.999"

test "a band that no rate can fall in is left out" {
  expect labels(0.004, 0.006)
    == ["UNREACHABLE", "0.006 LIMIT AND UP", "0.005 TO 0.005", "0.004 TO 0.004"]
  expect labels(each(3, 7), 3) == ["UNREACHABLE", "3.000 LIMIT AND UP"]
}

// Draws a legend, and reads it back from the pixels.
fn as_printed(bar: ColorBar, cell: Int, has_dots: Bool = false) -> List<Entry> {
  legend = Legend(bar, has_dots)
  var image = Canvas(Size(legend.width() * cell), Size(legend.height() * cell), color.background)
  legend.draw(edit image, Place { left: 0, top: 0, cell })
  read_legend(image, read_labels(image, cell))
}

test "the row for dots comes last, and changes no other" (speed: Speed, limit: Speed) {
  bar = ColorBar(speed, limit)
  expect as_printed(bar, 1, has_dots: true)
    == as_printed(bar, 1) + [Entry { swatch: color.pass_point, text: "PASS POINT" }]
}

type CellSize = Int where 1 <= it <= 3

test "each rate is printed beside its own color, and no other" (
  speed: Speed,
  limit: Speed,
  cell: CellSize,
) {
  bar = ColorBar(speed, limit)
  entries = as_printed(bar, cell)
  var demands: List<Demand> = [:unbounded]
  for edge in bar.starts.map(start => start) + [limit] {
    for rate in [edge - 0.001, edge] {
      if rate >= speed { demands.push(:finite(rate)) }
    }
  }

  for demand in demands {
    expect entries.filter(entry => entry.covers(demand)).map(entry => entry.swatch)
      == [bar.color(demand)]
  }
}

test "the swatches are drawn in their rows' order, within the legend's size" (
  speed: Speed,
  limit: Speed,
) {
  legend = Legend(ColorBar(speed, limit))
  var image = Canvas(legend.width(), Size(legend.height()), color.background)
  legend.draw(edit image, Place { left: 0, top: 0, cell: 1 })

  var swatches = image.rows[row_height..].map(row => row[0]).filter(c => c != color.background)
  swatches.dedup()
  expect swatches == legend.rows.map(row => row.swatch)
  expect swatches[0] == ColorBar(speed, limit).color(:unbounded)
}
