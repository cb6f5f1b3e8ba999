// The colors that escape codes have chosen for what's drawn next.
must only panic explicitly

import ./cp437
import ./escapes { Number }
import ./grid { Cell, Color }

const bright: Color = 8

pub type Pen {
  color: Color = grid.gray,
  background: Color = grid.black,
  is_bold: Bool = false,
  is_blinking: Bool = false,
  is_reversed: Bool = false,
  is_concealed: Bool = false,

  // A video card could give up blinking, and show a bright background in its place.
  pub has_bright_backgrounds: Bool = false,
}

pub fn Pen.new() -> Pen { Pen {} }

pub fn Pen.set_attributes(edit self, numbers: [Number]) {
  var at = 0
  while at < numbers.size {
    decreases numbers.size - at

    @set_attribute(numbers[at])
    at += attribute_size(numbers[at], numbers.get(at + 1))
  }
}

// Later terminals' colors take several numbers, which mustn't be read as attributes of their own.
table attribute_size(number: Number, next: Number?) -> Size {
  38 or 48 or 58 | some(5) => 3
  38 or 48 or 58 | some(2) => 5
  _              | _       => 1
}

fn Pen.set_attribute(edit self, number: Number) {
  match number {
    0 => self = Pen { has_bright_backgrounds: @has_bright_backgrounds }
    1 | 22 => @is_bold = number == 1
    5 | 25 => @is_blinking = number == 5
    7 | 27 => @is_reversed = number == 7
    8 | 28 => @is_concealed = number == 8
    30..=37 => @color = u8(number - 30)
    39 => @color = grid.gray
    40..=47 => @background = u8(number - 40)
    49 => @background = grid.black
    90..=97 => @color = u8(number - 90) + bright
    100..=107 => @background = u8(number - 100) + bright
    else => {}
  }
}

fn brightened(color: Color, is_bright: Bool) -> Color {
  if is_bright { color | bright } else { color }
}

pub fn Pen.cell(self, code: u8) -> Cell {
  claim if @is_concealed { result.code == cp437.space }

  // Any character in one color on another is kept, however bright either is.
  claim if not @is_concealed and @color % 8 != @background % 8 and not cp437.is_blank(code) {
    result.code == code
  }

  // One in its background's color isn't, unless just one of the two has been brightened.
  claim if @color == @background and @is_bold == (@is_blinking and @has_bright_backgrounds) {
    result.code is cp437.space | cp437.full_block
  }

  (front, back) = if @is_reversed { (@background, @color) } else { (@color, @background) }
  Cell.new(
    if @is_concealed { cp437.space } else { code },
    brightened(front, @is_bold),
    brightened(back, @is_blinking and @has_bright_backgrounds),
  )
}
