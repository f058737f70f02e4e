const ink = Color { red: 255, green: 255, blue: 255 }

fn written(text: Str, cell: Int) -> List<Text> {
  var image = Canvas(Size(width(text) * cell), Size(height * cell), Color { ..ink, red: 0 })
  write(edit image, text, 0, 0, cell, ink)
  image.rows.map(row => row.map(pixel => if pixel == ink { "#" } else { " " }).join(""))
}

test "text reads from left to right, and fills the width that's given for it" {
  expect written("4°E", 1) == [
    "   #   ##   #####",
    "  ##  #  #  #    ",
    " # #  #  #  #    ",
    "#  #   ##   #### ",
    "#####       #    ",
    "   #        #    ",
    "   #        #####",
  ]
}

expect written("T", 2)[..3] == ["##########", "##########", "    ##    "]

test "every character is five by seven, and unlike the rest" {
  characters = " -./°0123456789ABCDEFGHIJKLMNOPQRSTUVWXYZ".char_list()
  glyphs = characters.filter_map(glyph)
  expect glyphs.all(rows => rows.words().map(row => row.size) == [5; height])
  expect Set.of(characters.map(character => written("{character}", 1))).size == characters.size
}

// Other tests read labels back with this font, so they couldn't tell if two shapes were swapped.
test "every character looks like itself" {
  expect written("0123456789-./°", 1) == [
    " ###    #    ###  ####     #  #####   ##  #####  ###   ###                  #  ##  ",
    "#   #  ##   #   #     #   ##  #      #        # #   # #   #                 # #  # ",
    "#  ##   #       #     #  # #  ####  #        #  #   # #   #                #  #  # ",
    "# # #   #      #   ###  #  #      # ####    #    ###   ####  ###          #    ##  ",
    "##  #   #     #       # #####     # #   #  #    #   #     #              #         ",
    "#   #   #    #        #    #  #   # #   #  #    #   #    #         ##   #          ",
    " ###   ###  ##### ####     #   ###   ###   #     ###   ##          ##   #          ",
  ]
  expect written("ABCDEFGHIJKLM", 1) == [
    " ###  ####   ###  ####  ##### #####  ###  #   #  ###    ### #   # #     #   #",
    "#   # #   # #   # #   # #     #     #   # #   #   #      #  #  #  #     ## ##",
    "#   # #   # #     #   # #     #     #     #   #   #      #  # #   #     # # #",
    "##### ####  #     #   # ####  ####  # ### #####   #      #  ##    #     # # #",
    "#   # #   # #     #   # #     #     #   # #   #   #      #  # #   #     #   #",
    "#   # #   # #   # #   # #     #     #   # #   #   #   #  #  #  #  #     #   #",
    "#   # ####   ###  ####  ##### #      #### #   #  ###   ##   #   # ##### #   #",
  ]
  expect written("NOPQRSTUVWXYZ", 1) == [
    "#   #  ###  ####   ###  ####   #### ##### #   # #   # #   # #   # #   # #####",
    "#   # #   # #   # #   # #   # #       #   #   # #   # #   # #   # #   #     #",
    "##  # #   # #   # #   # #   # #       #   #   # #   # #   #  # #   # #     # ",
    "# # # #   # ####  #   # ####   ###    #   #   # #   # # # #   #     #     #  ",
    "#  ## #   # #     # # # # #       #   #   #   # #   # # # #  # #    #    #   ",
    "#   # #   # #     #  #  #  #      #   #   #   #  # #  ## ## #   #   #   #    ",
    "#   #  ###  #      ## # #   # ####    #    ###    #   #   # #   #   #   #####",
  ]
}
