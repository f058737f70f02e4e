test "a PPM has its rows from the top, and red, green and blue for each pixel" {
  var image = Canvas(3, 2, Color { red: '.', green: '.', blue: '.' })
  image.set(0, 0, Color { red: 'r', green: 'g', blue: 'b' })
  image.fill(1, 1, 2, 1, Color { red: 'R', green: 'G', blue: 'B' })
  expect image.to_ppm().utf8() == "P6\n3 2\n255\nrgb.........RGBRGB"
}
