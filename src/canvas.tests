import ./drawing { draw }
import ./screens { last_page }

// Returns the characters of every row of the last page, including the blank ones.
fn rows_of(source: Str, columns: Columns = 80) -> List<Text> {
  drawn = last_page(draw(source, Mode { columns }))
  List.filled_by(drawn.height(), row => grid.Line { row, cells: drawn.cells(row) }.text())
}

test "lines end in CR LF, or in LF alone" {
  expect rows_of("one\r\ntwo\n\nthree\n") == ["one", "two", "", "three"]
}

test "text lands where the cursor is" {
  expect rows_of("\x1b[2;4Hlo\x1b[1;1Hup\x1b[B\x1b[2Dhel") == ["up", "hello"]
  expect rows_of("a\x1b[s\nb\x1b[uc\x1b7\x1b[E\x1b[3Gd\x1b8e\x1b[2E\x1b[Ff") == ["ace", "f d"]
  expect rows_of("bad\rd\tx\x08y") == ["dad     y"]
}

test "a stray code takes only its own line, even if a later one has a bell" {
  start = "Welcome\x1b{each("P", "]", "X", "^", "_")}xq"
  source = "{start}\r\nHouse rules\r\nBe kind\r\nPage the sysop\x07\r\nGoodbye"
  expect rows_of(source) == ["Welcome", "House rules", "Be kind", "Page the sysop", "Goodbye"]
  expect draw(source) == draw(source.replace("\x07", ""))
}

test "a string that's closed is skipped with all of its lines" {
  expect rows_of(each("\x1b]0;title\x07Hi", "\x1bPq#0\r\n~~\x1b\\Hi")) == ["Hi"]
}

test "the cursor stops at the edges" {
  expect rows_of("\x1b[9A\x1b[9Da\x1b[99Cb", columns: 4) == ["a  b"]
}

test "a full row wraps at once, unless wrapping is off" {
  expect rows_of("abcde", columns: 4) == ["abcd", "e"]
  expect rows_of("abcd\r\ne", columns: 4) == ["abcd", "", "e"]
  expect rows_of("\x1b[=7labcde\x1b[=7hfg", columns: 4) == ["abcf", "g"]
}

test "each code erases just its part of the line or the screen" {
  start = "abc\ndef\nghi\x1b[2;2H"
  expect rows_of("{start}\x1b[K") == ["abc", "d", "ghi"]
  expect rows_of("{start}\x1b[1K") == ["abc", "  f", "ghi"]
  expect rows_of("{start}\x1b[2Kx") == ["abc", " x", "ghi"]
  expect rows_of("{start}\x1b[J") == ["abc", "d"]
  expect rows_of("{start}\x1b[1J") == ["", "  f", "ghi"]
  expect rows_of("{start}\x1b[2Jx") == ["x"] and rows_of("{start}\x0cx") == ["x"]
}

test "clearing to a color paints one screenful" {
  drawn = last_page(draw("\x1b[44m\x1b[2J"))
  expect drawn.width() == 80 and drawn.height() == 25
  expect drawn.lines.all(line => line.cells.all(cell => cell.background == 4))
}

test "bright backgrounds come from the mode or from a code" {
  source = "\x1b[5;44mx"
  expect draw(source, Mode { has_bright_backgrounds: true }) == draw("\x1b[?33h{source}")
  expect draw(source) != draw("\x1b[?33h{source}")
}

test "a jump far down the canvas takes no room" {
  drawn = last_page(draw("top{"\x1b[65535B".repeat(40_000)}bottom\r\x1b[J"))
  expect drawn.text() == "top" and drawn.lines.size == 1
  expect last_page(draw("{"\x1b[65535B".repeat(40_000)}x")).height() == 1 << 31
}
