// Reads a screen's bytes as commands. An escape code that isn't known is skipped whole, so that no
// part of it ends up in the picture.
must only panic explicitly

const bell = 0x07
const end_of_music = 0x0e
const escape = 0x1b

// As on a terminal, a larger number in a code counts as the largest.
const max_number = 65_535
pub type Number = Int where 0 <= it <= max_number
pub type Distance = Int where -max_number <= it <= max_number

// How much of a line or the screen to erase. Each includes the cursor's cell.
pub type Extent = from_cursor | to_cursor | whole

pub type Command =
  | put(u8)
  | carriage_return
  | new_line
  | tab
  | move_by(columns: Distance, rows: Distance)
  | move_to(column: Number, row: Number)
  | move_to_column(Number)
  | save_cursor
  | restore_cursor
  | erase_line(Extent)
  | erase_screen(Extent)
  | set_attributes(List<Number>)
  | set_wrapping(Bool)
  | set_bright_backgrounds(Bool)
  | skip

// `end` is where the next token starts.
pub data Token { command: Command, end: Size }

const parameter_bytes = ascii_set_where(byte => byte is '0'..='?')
const intermediate_bytes = ascii_set_where(byte => byte is ' '..='/')
const music_bytes = ascii_set_where(byte => byte is ' '..='z')
const line_ends = ascii_set("\r\n")

pub fn token_at(bytes: [u8], at: Size) -> Token {
  require at < bytes.size
  claim at < result.end <= bytes.size

  if bytes[at] == escape { return escape_code(bytes, at + 1) }
  Token { command: single_byte(bytes[at]), end: at + 1 }
}

pub fn is_drawn(byte: u8) -> Bool { byte != escape and single_byte(byte) is :put(_) }

// The other control bytes are pictures, such as ♥ and ►.
table single_byte(byte: u8) -> Command {
  0x07 => :skip
  0x08 => :move_by(-1, 0)
  '\t' => :tab
  '\n' => :new_line
  0x0c => :erase_screen(:whole)
  '\r' => :carriage_return
  else => :put(byte)
}

// `start` is just past the ESC. A code that's cut short ends before the byte that doesn't belong.
fn escape_code(bytes: [u8], start: Size) -> Token {
  require start <= bytes.size
  claim start <= result.end <= bytes.size

  first = bytes.get(start) else return Token { command: :skip, end: start }
  match first {
    '[' => control_sequence(bytes, start + 1)
    ']' | 'P' | 'X' | '^' | '_' => Token { command: :skip, end: end_of_string(bytes, start + 1) }
    '7' => Token { command: :save_cursor, end: start + 1 }
    '8' => Token { command: :restore_cursor, end: start + 1 }
    else => {
      last = bytes.skip(start, intermediate_bytes)
      is_complete = bytes.get(last) is some('0'..='~')
      Token { command: :skip, end: if is_complete { last + 1 } else { last } }
    }
  }
}

// A string, such as a window's title, runs to a BEL on its first line, or to ESC \. One that has
// neither is line noise, and mustn't swallow the picture, so it ends with its line or at the next
// code.
fn end_of_string(bytes: [u8], start: Size) -> Size {
  require start <= bytes.size
  claim start <= result <= bytes.size

  // No line's end is swallowed, except by a string that's closed with ESC \.
  claim every at in start..result {
    if bytes[at] is '\r' | '\n' {
      at < result - 2 and bytes[result - 2] == escape and bytes[result - 1] == '\\'
    }
  }

  rest = bytes[start..]
  stop = rest.find_or_end(escape)
  line_end = rest[..stop].find_in(line_ends) else stop
  if rest[..line_end].find(bell) is some(at) { return start + at + 1 }
  if rest.get(stop + 1) == '\\' { return start + stop + 2 }
  start + line_end
}

// `start` is just past the ESC [.
fn control_sequence(bytes: [u8], start: Size) -> Token {
  require start <= bytes.size
  claim start <= result.end <= bytes.size

  last = bytes.skip(end_of_parameters(bytes, start), intermediate_bytes)
  some(letter) = bytes.get(last) else return Token { command: :skip, end: last }
  if letter is not '@'..='~' { return Token { command: :skip, end: last } }

  // A tune for the PC's speaker follows its code, and ends in a byte of its own.
  if letter is 'M' | 'N' and last == start {
    tune_end = bytes.skip(last + 1, music_bytes)
    if bytes.get(tune_end) == end_of_music { return Token { command: :skip, end: tune_end + 1 } }
  }

  Token { command: command_for(bytes[start..last], letter), end: last + 1 }
}

// A parameter can be in quotes, as in the "ANSI bombs" that made a key type a DOS command.
fn end_of_parameters(bytes: [u8], start: Size) -> Size {
  require start <= bytes.size
  claim start <= result <= bytes.size

  var at = bytes.skip(start, parameter_bytes)
  while bytes.get(at) is some('"' | '\'') and (at == start or bytes[at - 1] == ';') {
    decreases bytes.size - at

    (quote, quoted) = (bytes[at], bytes[at + 1..])
    size = quoted.find_where(byte => byte == quote or byte is '\r' | '\n' | 0x1b) else break
    if quoted[size] != quote { break }
    at = bytes.skip(at + size + 2, parameter_bytes)
  }

  at
}

fn command_for(parameters: [u8], letter: u8) -> Command {
  if letter is 'h' | 'l' { return mode_command(parameters, is_on: letter == 'h') }
  numbers = parse_numbers(parameters) else return :skip
  first = numbers.first() else 0
  count = max(first, 1)
  match letter {
    'A' => :move_by(0, -count)
    'B' => :move_by(0, count)
    'C' => :move_by(count, 0)
    'D' => :move_by(-count, 0)
    'E' => :move_by(-max_number, count)
    'F' => :move_by(-max_number, -count)
    'G' => :move_to_column(count - 1)
    'H' | 'f' => :move_to(max(numbers.get(1) else 1, 1) - 1, count - 1)
    'J' => if extent_for(first) is some(extent) { :erase_screen(extent) } else { :skip }
    'K' => if extent_for(first) is some(extent) { :erase_line(extent) } else { :skip }
    'm' => :set_attributes(numbers)
    's' if parameters.is_empty() => :save_cursor
    'u' if parameters.is_empty() => :restore_cursor
    else => :skip
  }
}

fn mode_command(mode: [u8], is_on: Bool) -> Command {
  match mode {
    "?7" | "=7" => :set_wrapping(is_on)
    "?33" => :set_bright_backgrounds(is_on)
    else => :skip
  }
}

table extent_for(number: Number) -> Extent? {
  0    => :from_cursor
  1    => :to_cursor
  2    => :whole
  else => none
}

// Reads numbers with semicolons between them. One that's left out is 0.
fn parse_numbers(parameters: [u8]) -> List<Number>? {
  var numbers = List<Number>(), number: Number = 0
  for byte in parameters {
    if byte == ';' {
      numbers.push(replace(edit number, 0))
    } else {
      number = min(number * 10 + try byte.to_digit(10), max_number)
    }
  }

  numbers.push(number)
  numbers
}
