// Shrinks the first screenful of a picture to a few pixels.
must only panic explicitly

import colors { ColorSupport }
import ./grid { Grid }
import ./palette { Rgb }

// A pixel is half of a terminal's cell, which makes it square.
pub const width = 24
pub const height = 16

// The rows of an 80-column screen that fit those proportions.
const screenful_rows = 26

pub data Preview { pixels: [[Rgb; width]; height] }

// The pixels are mixed from the colors that the terminal will show, since a mixture doesn't tell
// whether brown went into it.
pub fn of(drawn: Grid, support: ColorSupport) -> Preview {
  // Start at the first row with anything on it, and zoom in on a small picture.
  top = drawn.lines.first()?.row else 0
  rows = (drawn.height() - top).clamp(0, screenful_rows)
  span = max(width, max(drawn.width(), (2 * rows * width).ceil_div(height)))

  var pixels = [[palette.black; width]; height]
  for y in 0..height {
    for x in 0..width { pixels[y][x] = average(drawn, top, x, y, span, support) }
  }

  Preview { pixels }
}

// `span` is the number of columns that the preview's width stands for.
fn average(drawn: Grid, top: Size, x: Size, y: Size, span: Size, support: ColorSupport) -> Rgb {
  require x < width and y < height and width <= span <= grid.max_width

  (first_half, left) = (y * span / width, x * span / width)
  var red = 0, green = 0, blue = 0, count = 0
  for half_row in first_half..(y + 1) * span / width {
    invariant 4 * (half_row - first_half) <= count <= 1024 * (half_row - first_half)
    invariant 0 <= red <= 255 * count and 0 <= green <= 255 * count and 0 <= blue <= 255 * count

    cells = drawn.cells(top + half_row / 2)
    spec before = count
    for column in left..(x + 1) * span / width {
      invariant count == before + 4 * (column - left)
      invariant 0 <= red <= 255 * count and 0 <= green <= 255 * count and 0 <= blue <= 255 * count

      cell = cells.get(column) else grid.blank
      ink = ink_in_half(cell.code, is_upper: half_row % 2 == 0)
      (front, back) = (palette.rgb(cell.color, support), palette.rgb(cell.background, support))
      red += front.red * ink + back.red * (4 - ink)
      green += front.green * ink + back.green * (4 - ink)
      blue += front.blue * ink + back.blue * (4 - ink)
      count += 4
    }
  }

  Rgb { red: u8(red / count), green: u8(green / count), blue: u8(blue / count) }
}

// Returns how many quarters of half a cell have the character's color. Letters and lines get more
// than their share, or they'd be too faint to see.
table ink_in_half(code: u8, is_upper: Bool) -> Int {
  0x20 | _     => 0
  0xb0 | _     => 1  // ░
  0xb2 | _     => 3  // ▓
  0xdb | _     => 4  // █
  0xdc | true  => 0  // ▄
  0xdc | false => 4
  0xdf | true  => 4  // ▀
  0xdf | false => 0
  _    | _     => 2
}
