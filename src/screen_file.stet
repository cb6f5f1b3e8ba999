// Finds the picture in a file. Art editors add a SAUCE record at the end, which has the credits and
// says what kind of screen the picture was made for.
must only panic explicitly

import ./canvas { Columns, Mode }
import ./cp437
import ./drawing
import ./escapes
import ./pages { Pages }

// DOS stopped showing a file at Ctrl-Z.
const end_of_text = 0x1a

const byte_order_mark = "\u{feff}"
const no_break_space = '\u{a0}'

const sauce_size = 128
const comment_line_size = 64
const comments_mark = "COMNT"

// Where a SAUCE record keeps its fields.
const data_type_at = 94
const file_type_at = 95
const columns_at = 96
const comment_lines_at = 104
const flags_at = 105

pub fn draw(file: [u8]) -> Pages {
  claim terminates
  claim if succeeds { result.count > 0 }

  (body, mode) = without_sauce(file)
  picture = body[..body.find_or_end(end_of_text)]
  if picture.utf8() is some(text) and was_saved_as_utf8(text) {
    drawing.draw(to_cp437(text.trim_prefix(byte_order_mark)), mode)
  } else {
    drawing.draw(picture, mode)
  }
}

// Old art can be valid UTF-8 by chance, as █▓ is, but it then spells characters that no PC had.
fn was_saved_as_utf8(text: Str) -> Bool {
  text.starts_with(byte_order_mark)
    or text.chars.any(char => Int(char) > 0x7f and pc_code(char) is not none)
}

fn to_cp437(text: Str) -> List<u8> { text.char_list().map(char => byte_for(char)) }

fn byte_for(char: Char) -> u8 {
  // A picture such as ←, whose code is ESC, never turns into a command.
  claim Int(char) <= 0x7f or escapes.is_drawn(result)

  if Int(char) <= 0x7f { return u8(Int(char)) }
  if pc_code(char) is some(code) and escapes.is_drawn(code) { code } else { '?' }
}

// The PC's last character is a no-break space, though it's shown as a plain one.
fn pc_code(char: Char) -> u8? {
  if char == no_break_space { 0xff } else { cp437.code_of(char) }
}

fn without_sauce(file: [u8]) -> ([u8], Mode) {
  if file.size < sauce_size { return (file, Mode {}) }
  body = file[..file.size - sauce_size]
  sauce = file[body.size..]
  if not sauce.starts_with("SAUCE00") { return (file, Mode {}) }
  (without_comments(body, sauce[comment_lines_at]), mode_from(sauce))
}

fn without_comments(body: [u8], line_count: u8) -> [u8] {
  start = body.size - comments_mark.size - Int(line_count) * comment_line_size
  has_comments = line_count > 0 and start >= 0 and body[start..].starts_with(comments_mark)
  if has_comments { body[..start] } else { body }
}

fn mode_from(sauce: [u8]) -> Mode {
  require sauce.size == sauce_size

  // The fields mean other things unless the file is plain text, ANSI or an ANSI animation.
  if sauce[data_type_at] != 1 or sauce[file_type_at] > 2 { return Mode {} }
  var mode = Mode { has_bright_backgrounds: (sauce[flags_at] & 1) == 1 }
  if sauce.le16(columns_at) is some(width) and Columns.of(width) is some(columns) {
    mode.columns = columns
  }

  mode
}
