// An image in memory, and its PPM file. x counts from the left and y from the top.
import ./color { Color }

pub type Canvas { pub readonly width: Size, pub readonly rows: List<List<Color>> }
  claim every row in @rows { row.size == @width }

pub fn Canvas.new(width: Size, height: Size, background: Color) -> Canvas {
  Canvas { width, rows: List.filled(height, List.filled(width, background)) }
}

pub spec fn Canvas.has_size_of(self, other: Canvas) -> Bool {
  @width == other.width and @rows.size == other.rows.size
}

pub fn Canvas.set(edit self, x: Int, y: Int, color: Color) { @rows[y][x] = color }

pub fn Canvas.fill(edit self, left: Int, top: Int, width: Int, height: Int, color: Color) {
  claim @has_size_of(old self)

  for y in top..top + height {
    for x in left..left + width { @set(x, y, color) }
  }
}

pub fn Canvas.to_ppm(self) -> List<u8> {
  var ppm = concat(["P6\n{@width} {@rows.size}\n255\n"])
  ppm.reserve(3 * @width * @rows.size)
  for row in @rows {
    for pixel in row { ppm.extend([pixel.red, pixel.green, pixel.blue]) }
  }

  ppm
}
