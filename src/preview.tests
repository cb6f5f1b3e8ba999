import ./canvas { Mode }
import ./drawing
import ./screens { last_page }

const red = Rgb { red: 0xaa, green: 0, blue: 0 }
const dark = Rgb { red: 0, green: 0, blue: 0 }

fn preview_of(source: [u8]) -> Preview { of(last_page(drawing.draw(source)), :true_color) }

test "a full screen is shrunk with everything in its place" {
  upper = "\x1b[41m{" ".repeat(40)}\x1b[44m{" ".repeat(40)}".repeat(10)
  lower = "\x1b[42m{" ".repeat(80)}".repeat(15)
  pixels = preview_of(upper + lower).pixels
  expect pixels[0][0] == red
    and pixels[5][11] == red
    and pixels[5][12] == palette.rgb(4, :true_color)
  expect pixels[6][0] == palette.rgb(2, :true_color)
    and pixels[14][23] == palette.rgb(2, :true_color)
  expect pixels[15][0] == dark
}

test "a small picture has two pixels for each cell" {
  pixels = preview_of(concat(["\x1b[31m", [0xdf, 0xdc, 0xdb, 0xb1]])).pixels
  half = Rgb { red: 0x55, green: 0, blue: 0 }
  expect pixels[0][..5] == [red, dark, red, half, dark]
  expect pixels[1][..5] == [dark, red, red, half, dark]
}

test "blank rows above a picture are left out" {
  expect preview_of("\x1b[900Bhello") == preview_of("hello")
}

test "a tall picture shows its first screenful" {
  screenful = "hello\n".repeat(26)
  expect preview_of(screenful + "world\n".repeat(500)) == preview_of(screenful)
}

test "a blank picture is black" {
  expect preview_of("").pixels.all(row => row.all(pixel => pixel == dark))
}

test "every width has a preview" {
  columns = each(1..=255)
  drawn = last_page(drawing.draw("\x1b[41m\x1b[2J", Mode { columns }))
  expect of(drawn, :true_color).pixels[0][0] != dark
}

test "only brown is previewed differently, and only with 16 colors" {
  (color, background) = (each(0..8), each(0..8))
  support = each(ColorSupport.no_color, :ansi16, :ansi256)
  drawn = last_page(drawing.draw("\x1b[3{color};4{background}mWelcome"))
  has_brown = color == 3 or background == 3
  expect (of(drawn, support) != of(drawn, :true_color)) == (has_brown and support is :ansi16)
}
