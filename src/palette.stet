// The colors that a VGA card showed. The art was made for these, and not for a terminal's theme.
must only panic explicitly

import colors { ColorSupport }
import extra/tui
import ./grid { Color }

pub data Rgb { red: u8, green: u8, blue: u8 }

pub const black = Rgb { red: 0, green: 0, blue: 0 }

const brown: Color = 3

// A VGA card showed brown in place of dark yellow. A terminal with 16 colors has only the yellow,
// and its nearest color to brown is red.
pub fn rgb(color: Color, support: ColorSupport) -> Rgb {
  if color == brown and support is not :ansi16 { return Rgb { red: 0xaa, green: 0x55, blue: 0 } }
  Rgb { red: level(color, 1), green: level(color, 2), blue: level(color, 4) }
}

fn level(color: Color, bit: u8) -> u8 {
  base: u8 = if (color & bit) != 0 { 0xaa } else { 0 }
  if color >= 8 { base + 0x55 } else { base }
}

pub fn style(color: Rgb, background: Rgb) -> tui.Style {
  tui.Style {
    color: :rgb(color.red, color.green, color.blue),
    background: :rgb(background.red, background.green, background.blue),
  }
}

expect rgb(1, :true_color) == Rgb { red: 0xaa, green: 0, blue: 0 }
expect rgb(8, :true_color) == Rgb { red: 0x55, green: 0x55, blue: 0x55 }
expect rgb(11, :true_color) == Rgb { red: 0xff, green: 0xff, blue: 0x55 }
