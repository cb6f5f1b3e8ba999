import ./drawing

const red = Rgb { red: 0xaa, green: 0, blue: 0 }
const dark = Rgb { red: 0, green: 0, blue: 0 }

test "a full screen is shrunk with everything in its place" {
  upper = "\x1b[41m{" ".repeat(40)}\x1b[44m{" ".repeat(40)}".repeat(10)
  lower = "\x1b[42m{" ".repeat(80)}".repeat(15)
  pixels = of(drawing.draw(upper + lower)).pixels
  expect pixels[0][0] == red and pixels[5][11] == red and pixels[5][12] == palette.rgb(4)
  expect pixels[6][0] == palette.rgb(2) and pixels[14][23] == palette.rgb(2)
  expect pixels[15][0] == dark
}

test "a small picture has two pixels for each cell" {
  pixels = of(drawing.draw(concat(["\x1b[31m", [0xdf, 0xdc, 0xdb, 0xb1]]))).pixels
  half = Rgb { red: 0x55, green: 0, blue: 0 }
  expect pixels[0][..5] == [red, dark, red, half, dark]
  expect pixels[1][..5] == [dark, red, red, half, dark]
}

test "blank rows above a picture are left out" {
  expect of(drawing.draw("\x1b[900Bhello")) == of(drawing.draw("hello"))
}

test "a tall picture shows its first screenful" {
  screenful = "hello\n".repeat(26)
  expect of(drawing.draw(screenful + "world\n".repeat(500))) == of(drawing.draw(screenful))
}

test "a blank picture is black" {
  expect of(drawing.draw("")).pixels.all(row => row.all(pixel => pixel == dark))
}

test "every width has a preview" {
  columns = each(1..=255)
  drawn = drawing.draw("\x1b[41m\x1b[2J", drawing.Mode { columns })
  expect of(drawn).pixels[0][0] != dark
}
