// An image in memory, and its PPM file. x counts from the left and y from the top.
import ./color { Color }

pub type Canvas { pub readonly width: Size, pub readonly rows: List<List<Color>> }
  claim every row in @rows { row.size == @width }

pub fn Canvas.new(width: Size, height: Size, background: Color) -> Canvas {
  claim if background.is_plain() { result.is_plain() }

  Canvas { width, rows: List.filled(height, List.filled(width, background)) }
}

pub spec fn Canvas.has_size_of(self, other: Canvas) -> Bool {
  @width == other.width and @rows.size == other.rows.size
}

pub spec fn Canvas.every_pixel(self, holds: fn(Int, Int, Color) -> Bool) -> Bool {
  every y in 0..@rows.size {
    every x in 0..@width { holds(x, y, @rows[y][x]) }
  }
}

// Reports whether nothing in the image could be taken for a rate.
pub spec fn Canvas.is_plain(self) -> Bool { @every_pixel((_, _, color) => color.is_plain()) }

pub fn Canvas.set(edit self, x: Int, y: Int, color: Color) { @rows[y][x] = color }

pub fn Canvas.fill(edit self, left: Int, top: Int, width: Int, height: Int, color: Color) {
  claim @has_size_of(old self)
  claim @is_filled(old self, left, top, left + width, top + height, color)
  claim if width > 0 and height > 0 { @holds(left, top, left + width, top + height) }

  spec before = self
  for y in top..top + height {
    // The rectangle is filled down to this row, and that much of it is in the image.
    invariant @has_size_of(before) and @is_filled(before, left, top, left + width, y, color)
    invariant if width > 0 and y > top { @holds(left, top, left + width, y) }

    spec above = self
    for x in left..left + width {
      invariant @has_size_of(above) and @is_filled(above, left, y, x, y + 1, color)

      @set(x, y, color)
    }
  }
}

// Reports whether all of a rectangle is in the image.
pub spec fn Canvas.holds(self, left: Int, top: Int, right: Int, bottom: Int) -> Bool {
  0 <= left and right <= @width and 0 <= top and bottom <= @rows.size
}

// Reports whether this is `before` with one rectangle filled in.
pub spec fn Canvas.is_filled(
  self,
  before: Canvas,
  left: Int,
  top: Int,
  right: Int,
  bottom: Int,
  color: Color,
) -> Bool {
  @has_size_of(before)
    and @every_pixel(
      (x, y, now) => now
        == if left <= x < right and top <= y < bottom { color } else { before.rows[y][x] }
    )
}

// Reports whether this is `before` with nothing added but `ink`, and none of that short of `left`.
pub spec fn Canvas.is_inked(self, before: Canvas, left: Int, ink: Color) -> Bool {
  @has_size_of(before)
    and @every_pixel((x, y, now) => now == before.rows[y][x] or (now == ink and x >= left))
}

pub fn Canvas.to_ppm(self) -> List<u8> {
  claim result == @ppm_header().bytes + @rows.flat_map(row => bytes_of(row))

  var ppm = concat([@ppm_header()])
  ppm.reserve(3 * @width * @rows.size)
  for y, row in @rows {
    invariant ppm == @ppm_header().bytes + @rows[..y].flat_map(done => bytes_of(done))

    spec above = ppm
    for x, pixel in row {
      invariant ppm == above + bytes_of(row[..x])

      ppm.extend([pixel.red, pixel.green, pixel.blue])
    }
  }

  ppm
}

fn Canvas.ppm_header(self) -> Text { "P6\n{@width} {@rows.size}\n255\n" }

spec fn bytes_of(row: [Color]) -> [u8] {
  row.flat_map(pixel => [pixel.red, pixel.green, pixel.blue])
}
