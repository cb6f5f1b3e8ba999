// Returns the characters of every row, including the blank ones.
fn rows_of(source: Str, columns: Columns = 80) -> List<Text> {
  drawn = draw(source, Mode { columns })
  List.filled_by(drawn.height(), row => grid.Line { row, cells: drawn.cells(row) }.text())
}

test "lines end in CR LF, or in LF alone" {
  expect rows_of("one\r\ntwo\n\nthree\n") == ["one", "two", "", "three"]
}

test "text lands where the cursor is" {
  expect rows_of("\x1b[2;4Hlo\x1b[1;1Hup\x1b[B\x1b[2Dhel") == ["up", "hello"]
  expect rows_of("a\x1b[s\nb\x1b[uc\x1b7\x1b[E\x1b[3Gd\x1b8e\x1b[2E\x1b[Ff") == ["ace", "f d"]
  expect rows_of("bad\rd\tx\x08y") == ["dad     y"]
}

test "the cursor stops at the edges" {
  expect rows_of("\x1b[9A\x1b[9Da\x1b[99Cb", columns: 4) == ["a  b"]
}

test "a full row wraps at once, unless wrapping is off" {
  expect rows_of("abcde", columns: 4) == ["abcd", "e"]
  expect rows_of("abcd\r\ne", columns: 4) == ["abcd", "", "e"]
  expect rows_of("\x1b[=7labcde\x1b[=7hfg", columns: 4) == ["abcf", "g"]
}

test "erasing a line or the screen" {
  start = "abc\ndef\nghi\x1b[2;2H"
  expect rows_of("{start}\x1b[K") == ["abc", "d", "ghi"]
  expect rows_of("{start}\x1b[1K") == ["abc", "  f", "ghi"]
  expect rows_of("{start}\x1b[2Kx") == ["abc", " x", "ghi"]
  expect rows_of("{start}\x1b[J") == ["abc", "d"]
  expect rows_of("{start}\x1b[1J") == ["", "  f", "ghi"]
  expect rows_of("{start}\x1b[2Jx") == ["x"] and rows_of("{start}\x0cx") == ["x"]
}

test "clearing to a color paints one screenful" {
  drawn = draw("\x1b[44m\x1b[2J")
  expect drawn.width() == 80 and drawn.height() == 25
  expect drawn.lines.all(line => line.cells.all(cell => cell.background == 4))
}

test "bright backgrounds come from the mode or from a code" {
  source = "\x1b[5;44mx"
  expect draw(source, Mode { has_bright_backgrounds: true }) == draw("\x1b[?33h{source}")
  expect draw(source) != draw("\x1b[?33h{source}")
}

test "a jump far down the page takes no room" {
  drawn = draw("top{"\x1b[65535B".repeat(40_000)}bottom\r\x1b[J")
  expect drawn.text() == "top" and drawn.lines.size == 1
  expect draw("{"\x1b[65535B".repeat(40_000)}x").height() == 1 << 31
}

test "a file may use 10,000 rows, whether it writes on them or erases them" {
  row = each("x\n", "x\n\n", "\x1b[K\n")
  expect draw(row.repeat(10_000), Mode { columns: 2 }).lines.size == 10_000 * row.count("x")
  expect draw(row.repeat(10_001), Mode { columns: 2 }) fails TooLarge {}
}

test "rows that it wraps onto count too" {
  expect draw("\x00".repeat(10_000), Mode { columns: 1 }) succeeds
  expect draw("\x00".repeat(10_001), Mode { columns: 1 }) fails TooLarge {}
}

test "rows that were cleared away don't count" {
  expect draw("{"x\n".repeat(6000)}\x1b[2J".repeat(2) + "last").text() == "last"
}

test "any bytes can be drawn, unless they use too many rows" (
  pieces: List<(Bool, List<u8>)>,
  mode: Mode,
) {
  source =
    pieces.flat_map(((is_code, bytes)) => concat([if is_code { "\x1b[" } else { "" }, bytes]))
  drawn = draw(source, mode) catch TooLarge {} {
    // Beyond the first screenful, each row takes a byte at least.
    expect source.size > 10_000 - 25
    return
  }

  expect drawn.width() <= mode.columns
}

type Small = Int where 1 <= it <= 9
type Digit = u8 where it < 8
type Letter = u8 where 'a' <= it <= 'c'

type Step =
  | write(Letter)
  | space
  | enter
  | go_to(row: Small, column: Small)
  | up(Small)
  | right(Small)
  | set_colors(Digit, Digit)
  | erase_rest_of_line
  | erase_above
  | erase_below
  | unknown

fn Step.bytes(self) -> Text {
  match self {
    :write(letter) => "{Char(letter)}"
    :space => " "
    :enter => "\r\n"
    :go_to(row, column) => "\x1b[{row};{column}H"
    :up(count) => "\x1b[{count}A"
    :right(count) => "\x1b[{count}C"
    :set_colors(color, background) => "\x1b[3{color};4{background}m"
    :erase_rest_of_line => "\x1b[K"
    :erase_above => "\x1b[1J"
    :erase_below => "\x1b[J"
    :unknown => "\x1b]0;abc\x07\x1b[6n"
  }
}

// A plain terminal, six columns wide, whose cells are numbered in reading order.
fn model(steps: [Step], rows: Size) -> List<(u8, u8, u8)> {
  var cells = List.filled(rows * 6, (u8(' '), u8(0), u8(0)))
  var at = 0, color: u8 = 7, background: u8 = 0
  for step in steps {
    empty = (u8(' '), background, background)
    match step {
      :write(letter) => {
        cells[at] = if color == background { empty } else { (letter, color, background) }
        at += 1
      }
      :space => {
        cells[at] = empty
        at += 1
      }
      :enter => at += 6 - at % 6
      :go_to(row, column) => at = (row - 1) * 6 + min(column - 1, 5)
      :up(count) => at -= 6 * min(count, at / 6)
      :right(count) => at += min(count, 5 - at % 6)
      :set_colors(front, back) => (color, background) = (front, back)
      :erase_rest_of_line => for index in at..at + 6 - at % 6 { cells[index] = empty }
      :erase_above | :erase_below => {
        (start, end) = if step is :erase_above { (0, at + 1) } else { (at, cells.size) }
        for index in start..end {
          is_painted = index / 6 < 25 or index / 6 == at / 6
          cells[index] = if is_painted { empty } else { (' ', 0, 0) }
        }
      }
      :unknown => {}
    }
  }

  cells
}

test "drawing agrees with a plain terminal" (steps: List<Step>) {
  drawn = draw(steps.map(step => step.bytes()).join(""), Mode { columns: 6 })
  rows = steps.size + 26
  expect drawn.height() <= rows
  for at, expected in model(steps, rows) {
    cell = drawn.cells(at / 6).get(at % 6) else grid.blank
    expect (cell.code, u8(cell.color), u8(cell.background)) == expected
  }
}
