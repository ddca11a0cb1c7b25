test "a color is six hex digits, in either case, with or without a #" (color: Color) {
  digits = "{color.red.hex(2)}{color.green.hex(2)}{color.blue.hex(2)}"
  for spelling in [digits, digits.upper_ascii()] {
    expect Color.read(spelling) == color and Color.read("#{spelling}") == color
  }
}

expect Color.read("#1E90Ff")?.rgb() == [30, 144, 255]

test "nothing else is a color" {
  text = each(
    "",
    "#",
    "green",
    "yellow",
    "0f0",
    "#0f0",
    "00ff",
    "00ff0",
    "00ff000",
    "00ff00ff",
    "0xff00",
    "0x00ff00",
    "##00ff00",
    "00ff00#",
    " 00ff00",
    "00ff00\n",
    "+0ff00",
    "-0ff00",
    "00ffé",
  )

  expect Color.read(text) is none
}

test "of all the grays, just the six shades can't be keys" {
  refused = List
    .filled_by(256, gray => u8(gray))
    .filter(gray => KeyColor.of(Color { red: gray, green: gray, blue: gray }) is none)
  expect refused == [21, 67, 111, 159, 205, 247]
}

test "a color that differs from a shade in one channel can be a key" {
  gray = each(Shade.all).gray
  shade = Color { red: gray, green: gray, blue: gray }
  expect KeyColor.of(Color { ..shade, red: gray + 1 }) is not none
  expect KeyColor.of(Color { ..shade, green: gray + 1 }) is not none
  expect KeyColor.of(Color { ..shade, blue: gray + 1 }) is not none
}
