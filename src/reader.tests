// Reads the text in an image from its pixels, as a person would, knowing nothing of the layout.
import ./canvas { Canvas }
import ./color { Color }
import ./font
import ./rates { Demand, Rate }

// A run of text. `left` and `top` are in pixels, and `cell` is the pixels in one of its cells.
pub data Label { text: Text, left: Int, top: Int, cell: Int }

pub fn Label.middle_x(self) -> Int { @left + font.width(@text) * @cell / 2 }
pub fn Label.middle_y(self) -> Int { @top + font.height * @cell / 2 }

// Returns every label, from the top. `cell` is the size of the small lettering, and the large is
// twice that. Panics at ink that isn't a whole character, as where labels overlap or one is cut.
pub fn read_labels(image: Canvas, cell: Int) -> List<Label> {
  var labels = List<Label>()
  for next in read_characters(image, cell).sorted_by(found => (found.top, found.left)) {
    if labels.last() is some(last) and gap_between(last, next) is some(gap) {
      labels[labels.size - 1].text += "{gap}{next.text}"
    } else {
      labels.push(next)
    }
  }

  labels
}

// Returns what's between a label and its next character, or none if that begins another label.
fn gap_between(label: Label, next: Label) -> Str? {
  if next.top != label.top or next.cell != label.cell { return none }
  distance = next.left - label.left - font.width(label.text) * label.cell
  if distance == label.cell { "" } else if distance == 7 * label.cell { " " } else { none }
}

// One character on its own, and the first of its pixels that has ink.
data Stencil { text: Text, cell: Int, image: Canvas, first_x: Int, first_y: Int }

fn Stencil.new(character: Char, cell: Int) -> Stencil {
  text = "{character}"
  var image = Canvas(Size(font.width(text) * cell), Size(font.height * cell), color.background)
  font.write(edit image, text, 0, 0, cell, color.ink)
  first_y = image.rows.find_where(row => row.has(color.ink)) else panic("it isn't a space")
  first_x = image.rows[first_y].find(color.ink) else panic("that row has ink")
  Stencil { text, cell, image, first_x, first_y }
}

fn Stencil.matches(self, image: Canvas, left: Int, top: Int) -> Bool {
  for y, row in @image.rows {
    for x, pixel in row {
      if image.rows.get(top + y)?.get(left + x) != pixel { return false }
    }
  }

  true
}

fn read_characters(image: Canvas, cell: Int) -> List<Label> {
  characters = "-./°0123456789ABCDEFGHIJKLMNOPQRSTUVWXYZ".char_list()
  stencils =
    [2 * cell, cell].flat_map(size => characters.map(character => Stencil(character, size)))

  var unread = copy image, found = List<Label>()
  for y, row in image.rows {
    for x, pixel in row {
      if pixel != color.ink or unread.rows[y][x] != color.ink { continue }

      stencil = stencils.first_where(it => it.matches(unread, x - it.first_x, y - it.first_y))
        else panic("the ink at {x}, {y} isn't a whole character")
      (left, top) = (x - stencil.first_x, y - stencil.first_y)
      unread.fill(left, top, stencil.image.width, stencil.image.rows.size, color.background)
      found.push(Label { text: stencil.text, left, top, cell: stencil.cell })
    }
  }

  found
}

// A line of a legend: a label, and the first color on its left.
pub data Entry { swatch: Color, text: Text }

// Returns the lines under the legend's heading, from the top.
pub fn read_legend(image: Canvas, labels: [Label]) -> List<Entry> {
  heading = labels.first_where(label => label.text == "DEGREES PER SECOND")
    else panic("the legend gives its unit")
  labels.filter(label => label.top > heading.top and label.left >= heading.left).map(label => {
    beside = image.rows[label.middle_y()][heading.left..label.left]
    swatch =
      beside.last_where(pixel => pixel != color.background) else panic("a label has a swatch")
    Entry { swatch, text: label.text }
  })
}

// Reports whether a line's words take in a demand.
pub fn Entry.covers(self, demand: Demand) -> Bool {
  :finite(rate) = demand else return @text == "UNREACHABLE"
  match @text.words().list() {
    [slowest, "TO", fastest] => number(slowest) <= rate <= number(fastest)
    [slowest, "LIMIT", "AND", "UP"] => number(slowest) <= rate
    else => false
  }
}

fn number(text: Str) -> Rate { Rate.read(text) else panic("a label's rates are numbers") }

test "labels are read back with their places and sizes" {
  labels = [
    Label { text: "X-Y MOUNT", left: 3, top: 0, cell: 4 },
    Label { text: "1.5°/S", left: 0, top: 40, cell: 2 },
    Label { text: "0 TO 9", left: 120, top: 40, cell: 2 },
  ]
  var image = Canvas(220, 54, color.background)
  for label in labels {
    font.write(edit image, label.text, label.left, label.top, label.cell, color.ink)
  }

  expect read_labels(image, 2) == labels
}
