// Capitals, digits and a few marks, each five cells wide and seven high. A cell is the square that
// lettering and the layout around it are measured in.
import ./canvas { Canvas }
import ./color { Color }

pub const height = 7

// From one character to the next, which leaves a gap of one cell.
const advance = 6

// The rows from the top.
table glyph(character: Char) -> Str? {
  ' '  => "..... ..... ..... ..... ..... ..... ....."
  '-'  => "..... ..... ..... .###. ..... ..... ....."
  '.'  => "..... ..... ..... ..... ..... .##.. .##.."
  '/'  => "....# ....# ...#. ..#.. .#... #.... #...."
  '°'  => ".##.. #..#. #..#. .##.. ..... ..... ....."
  '0'  => ".###. #...# #..## #.#.# ##..# #...# .###."
  '1'  => "..#.. .##.. ..#.. ..#.. ..#.. ..#.. .###."
  '2'  => ".###. #...# ....# ...#. ..#.. .#... #####"
  '3'  => "####. ....# ....# .###. ....# ....# ####."
  '4'  => "...#. ..##. .#.#. #..#. ##### ...#. ...#."
  '5'  => "##### #.... ####. ....# ....# #...# .###."
  '6'  => "..##. .#... #.... ####. #...# #...# .###."
  '7'  => "##### ....# ...#. ..#.. .#... .#... .#..."
  '8'  => ".###. #...# #...# .###. #...# #...# .###."
  '9'  => ".###. #...# #...# .#### ....# ...#. .##.."
  'A'  => ".###. #...# #...# ##### #...# #...# #...#"
  'B'  => "####. #...# #...# ####. #...# #...# ####."
  'C'  => ".###. #...# #.... #.... #.... #...# .###."
  'D'  => "####. #...# #...# #...# #...# #...# ####."
  'E'  => "##### #.... #.... ####. #.... #.... #####"
  'F'  => "##### #.... #.... ####. #.... #.... #...."
  'G'  => ".###. #...# #.... #.### #...# #...# .####"
  'H'  => "#...# #...# #...# ##### #...# #...# #...#"
  'I'  => ".###. ..#.. ..#.. ..#.. ..#.. ..#.. .###."
  'J'  => "..### ...#. ...#. ...#. ...#. #..#. .##.."
  'K'  => "#...# #..#. #.#.. ##... #.#.. #..#. #...#"
  'L'  => "#.... #.... #.... #.... #.... #.... #####"
  'M'  => "#...# ##.## #.#.# #.#.# #...# #...# #...#"
  'N'  => "#...# #...# ##..# #.#.# #..## #...# #...#"
  'O'  => ".###. #...# #...# #...# #...# #...# .###."
  'P'  => "####. #...# #...# ####. #.... #.... #...."
  'Q'  => ".###. #...# #...# #...# #.#.# #..#. .##.#"
  'R'  => "####. #...# #...# ####. #.#.. #..#. #...#"
  'S'  => ".#### #.... #.... .###. ....# ....# ####."
  'T'  => "##### ..#.. ..#.. ..#.. ..#.. ..#.. ..#.."
  'U'  => "#...# #...# #...# #...# #...# #...# .###."
  'V'  => "#...# #...# #...# #...# #...# .#.#. ..#.."
  'W'  => "#...# #...# #...# #.#.# #.#.# ##.## #...#"
  'X'  => "#...# #...# .#.#. ..#.. .#.#. #...# #...#"
  'Y'  => "#...# #...# .#.#. ..#.. ..#.. ..#.. ..#.."
  'Z'  => "##### ....# ...#. ..#.. .#... #.... #####"
  else => none
}

// In cells.
pub fn width(text: Str) -> Int { max(text.char_count() * advance - 1, 0) }

// Draws each cell as a square that's `cell` pixels wide.
pub fn write(edit image: Canvas, text: Str, left: Int, top: Int, cell: Int, ink: Color) {
  require cell > 0
  claim image.is_inked(old image, left, ink)

  for index, character in text.char_list() {
    rows = glyph(character) else panic("a label uses only the font's characters")
    for y, row in rows.words().list() {
      for x, mark in row.bytes {
        if mark == '#' {
          image.fill(left + (index * advance + x) * cell, top + y * cell, cell, cell, ink)
        }
      }
    }
  }
}
