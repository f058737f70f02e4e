// The key to a map's colors. Sizes here are in the font's cells.
import ./canvas { Canvas }
import ./color { Color, band_count }
import ./color_bar { ColorBar, Span, band_color }
import ./font
import ./rates { Demand, Rate }

const heading = "DEGREES PER SECOND"
const row_height = 18
const swatch_width = 20
const label_left = swatch_width + 6

// What a row says that its color stands for.
type Meaning = unreachable | limit_and_up(Rate) | between(Span) | pass_point

fn Meaning.label(self) -> Text {
  match self {
    :unreachable => "UNREACHABLE"
    :limit_and_up(limit) => "{limit} LIMIT AND UP"
    :between(span) => "{span.slowest} TO {span.fastest}"
    :pass_point => "PASS POINT"
  }
}

spec fn Meaning.covers(self, demand: Demand) -> Bool {
  match self {
    :unreachable => demand is :unbounded
    :limit_and_up(limit) => demand is :finite(rate) and rate >= limit
    :between(span) => demand is :finite(rate) and span.slowest <= rate <= span.fastest
    :pass_point => false
  }
}

data Row { swatch: Color, meaning: Meaning }

// The fastest row comes first.
pub type Legend { rows: List<Row> }

// Reports whether someone who looks up a color finds it, and finds the truth wherever they do.
pub spec fn Legend.explains(self, shade: Color, demand: Demand) -> Bool {
  any row in @rows { row.swatch == shade }
    and every row in @rows { (row.swatch == shade) == row.meaning.covers(demand) }
}

// Reports whether the last row says that pink is a point of a pass.
pub spec fn Legend.explains_dots(self) -> Bool {
  @rows.last() is some(row) and row.swatch == color.pass_point and row.meaning is :pass_point
}

pub fn Legend.new(bar: ColorBar, has_dots: Bool = false) -> Legend {
  claim result.explains_dots() == has_dots
  claim every demand: Demand {
    if bar.reaches_down_to(demand) { result.explains(bar.color(demand), demand) }
  }

  var rows: List<Row> = [
    Row { swatch: color.unreachable, meaning: :unreachable },
    Row { swatch: color.limit, meaning: :limit_and_up(bar.limit) },
  ]
  for band in reverse 0..band_count {
    invariant every row in rows {
      every demand: Demand {
        if bar.reaches_down_to(demand) {
          (row.swatch == bar.color(demand)) == row.meaning.covers(demand)
        }
      }
    }

    invariant rows.size >= 2
      and rows[0].swatch == color.unreachable
      and rows[1].swatch == color.limit
    invariant every done in band..band_count {
      if bar.span(done) is not none {
        any row in rows { row.swatch == band_color(done) }
      }
    }

    span = bar.span(band) else continue
    rows.push(Row { swatch: band_color(band), meaning: :between(span) })
  }

  if has_dots {
    rows.push(Row { swatch: color.pass_point, meaning: :pass_point })
  }

  Legend { rows }
}

pub fn Legend.width(self) -> Size {
  var widest = font.width(heading)
  for row in @rows {
    widest = max(widest, label_left + font.width(row.meaning.label()))
  }

  widest
}

pub fn Legend.height(self) -> Int { (1 + @rows.size) * row_height }

// Where a legend is drawn. `left` and `top` are in pixels, and `cell` is the pixels in a cell.
pub data Place { left: Int, top: Int, cell: Int } where cell > 0

spec fn Place.is_in_swatch(self, index: Int, x: Int, y: Int) -> Bool {
  top = @top + (1 + index) * row_height * @cell
  @left <= x < @left + swatch_width * @cell and top <= y < top + (row_height - 1) * @cell
}

// Reports whether the first `count` swatches are wholly in the image.
spec fn Place.fits_swatches(self, image: Canvas, count: Int) -> Bool {
  bottom = @top + (1 + count) * row_height * @cell - @cell
  count == 0 or image.holds(@left, @top + row_height * @cell, @left + swatch_width * @cell, bottom)
}

pub spec fn Legend.has_swatch_at(self, place: Place, x: Int, y: Int) -> Bool {
  any index in 0..@rows.size { place.is_in_swatch(index, x, y) }
}

pub spec fn Legend.has_the_only_colors_in(self, image: Canvas, place: Place) -> Bool {
  image.every_pixel((x, y, shade) => shade.is_plain() or @has_swatch_at(place, x, y))
}

// Reports whether each of the first `count` rows has its color all over its swatch.
spec fn Legend.has_swatches_in(self, image: Canvas, place: Place, count: Int) -> Bool {
  every index, row in @rows {
    index >= count
      or image.every_pixel(
        (x, y, shade) => shade == row.swatch or not place.is_in_swatch(index, x, y)
      )
  }
}

pub spec fn Legend.is_shown_in(self, image: Canvas, place: Place) -> Bool {
  place.fits_swatches(image, @rows.size) and @has_swatches_in(image, place, @rows.size)
}

pub fn Legend.draw(self, edit image: Canvas, place: Place) {
  claim image.has_size_of(old image)
  claim @is_shown_in(image, place)
  claim if (old image).is_plain() { @has_the_only_colors_in(image, place) }

  Place { left, top, cell } = place
  font.write(edit image, heading, left, top, cell, color.ink)
  for index, row in @rows {
    row_top = top + (1 + index) * row_height * cell
    image.fill(left, row_top, swatch_width * cell, (row_height - 1) * cell, row.swatch)
    label_top = row_top + (row_height - font.height) / 2 * cell
    font.write(
      edit image,
      row.meaning.label(),
      left + label_left * cell,
      label_top,
      cell,
      color.ink,
    )
  }
}
