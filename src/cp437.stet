// Code page 437, the characters of the IBM PC. Its video card had a picture for every byte, even
// for those that are control characters in ASCII.
must only panic explicitly

pub const space: u8 = 0x20
pub const full_block: u8 = 0xdb

const glyphs: [Char; 256] = [
  ' ', '☺', '☻', '♥', '♦', '♣', '♠', '•', '◘', '○', '◙', '♂', '♀', '♪', '♫', '☼', '►', '◄', '↕',
  '‼', '¶', '§', '▬', '↨', '↑', '↓', '→', '←', '∟', '↔', '▲', '▼', ' ', '!', '"', '#', '$', '%',
  '&', '\'', '(', ')', '*', '+', ',', '-', '.', '/', '0', '1', '2', '3', '4', '5', '6', '7', '8',
  '9', ':', ';', '<', '=', '>', '?', '@', 'A', 'B', 'C', 'D', 'E', 'F', 'G', 'H', 'I', 'J', 'K',
  'L', 'M', 'N', 'O', 'P', 'Q', 'R', 'S', 'T', 'U', 'V', 'W', 'X', 'Y', 'Z', '[', '\\', ']', '^',
  '_', '`', 'a', 'b', 'c', 'd', 'e', 'f', 'g', 'h', 'i', 'j', 'k', 'l', 'm', 'n', 'o', 'p', 'q',
  'r', 's', 't', 'u', 'v', 'w', 'x', 'y', 'z', '{', '|', '}', '~', '⌂', 'Ç', 'ü', 'é', 'â', 'ä',
  'à', 'å', 'ç', 'ê', 'ë', 'è', 'ï', 'î', 'ì', 'Ä', 'Å', 'É', 'æ', 'Æ', 'ô', 'ö', 'ò', 'û', 'ù',
  'ÿ', 'Ö', 'Ü', '¢', '£', '¥', '₧', 'ƒ', 'á', 'í', 'ó', 'ú', 'ñ', 'Ñ', 'ª', 'º', '¿', '⌐', '¬',
  '½', '¼', '¡', '«', '»', '░', '▒', '▓', '│', '┤', '╡', '╢', '╖', '╕', '╣', '║', '╗', '╝', '╜',
  '╛', '┐', '└', '┴', '┬', '├', '─', '┼', '╞', '╟', '╚', '╔', '╩', '╦', '╠', '═', '╬', '╧', '╨',
  '╤', '╥', '╙', '╘', '╒', '╓', '╫', '╪', '┘', '┌', '█', '▄', '▌', '▐', '▀', 'α', 'ß', 'Γ', 'π',
  'Σ', 'σ', 'µ', 'τ', 'Φ', 'Θ', 'Ω', 'δ', '∞', 'φ', 'ε', '∩', '≡', '±', '≥', '≤', '⌠', '⌡', '÷',
  '≈', '°', '∙', '·', '√', 'ⁿ', '²', '■', ' ',
]

pub fn glyph(code: u8) -> Char {
  // No byte turns into a character that a terminal would act on.
  claim not result.is_unsafe_to_print()
  claim if 0x20 <= code <= 0x7e { Int(result) == code }
  claim (result == ' ') == is_blank(code)

  glyphs[code]
}

// Returns the code that has this picture.
pub fn code_of(char: Char) -> u8? {
  claim if result is some(code) { glyph(code) == char }

  u8(try glyphs.find(char))
}

pub fn is_blank(code: u8) -> Bool { code is 0x00 | 0x20 | 0xff }

// These run from ░ to ▀.
pub fn is_line_or_block(code: u8) -> Bool { code is 0xb0..=0xdf }

test "line and block characters are translated" {
  expect [0xc9, 0xcd, 0xbb, 0xb3].map(code => glyph(u8(code))) == ['╔', '═', '╗', '│']
  expect [0xb0, 0xb1, 0xb2, 0xdb, 0xdc, 0xdf].map(code => glyph(u8(code))) == "░▒▓█▄▀".char_list()
}

test "control bytes have pictures" { expect glyph(0x03) == '♥' and glyph(0x1b) == '←' }
