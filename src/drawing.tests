import ./screens { last_page }

fn words_by_page(source: Str) -> List<Text> {
  draw(source).shown.map(page => copy page.text().trim())
}

test "each kind of clear ends a page" {
  clear = each("\x1b[2J", "\x0c", "\x1b[H\x1b[J", "\r\x1b[0J")
  expect words_by_page("One{clear}Two{clear}") == ["One", "Two"]
  expect words_by_page("{clear}One{clear}{clear}One") == ["One", "One"]
}

test "erasing that isn't a clear doesn't end a page" {
  erase = each("\x1b[1J", "\x1b[H\x1b[2K", "\x1b[1;2H\x1b[J", "\x1b[2H\x1b[J", "\x1b[H\x1b[3J")
  expect words_by_page(" \nOne{erase}\x1b[2HTwo") == ["Two"]
}

test "what a clear leaves isn't a page, and its color carries on" {
  expect draw("\x1b[44m\x1b[2J\x1b[2JOne\x1b[H\x1b[JTwo\x1b[2J").shown
    == ["One", "Two"].map(word => screens.picture_of("\x1b[44m\x1b[2J{word}"))
  expect words_by_page("\x1b[44m\x0c\x1b[41m\x0c \x1b[K\x1b[0m\x0cOne") == ["One"]
}

test "wrapping and bright backgrounds carry on across a clear" {
  expect draw("\x1b[=7l\x1b[?33h\x1b[5mfirst\x0cabcde", Mode { columns: 4 }).shown[1]
    == last_page(draw("\x1b[100m\x1b[2Jabce", Mode { columns: 4 }))
}

test "what was erased or hidden doesn't make a page" {
  expect words_by_page("secret\r\x1b[KHello\x0c\x1b[8mhidden") == ["Hello"]
  expect words_by_page("gone\x1b[2K\x0cHello\x0c\x1b[44m\x0cx\x08 ") == ["Hello"]
}

test "any change to a painted screen is a page, even if it has no words" {
  change = each("\x1b[0m ", "\x1b[0m\x1b[25H\x1b[J", "\x1b[0m\x1b[25;80H\x1b[1J", "\x1b[26H ")
  expect words_by_page("\x1b[44m\x0c{change}\x0cOne") == ["", "One"]
}

test "a file may use 10,000 rows, whether it writes on them or erases them" {
  row = each("x\n", "x\n\n", "\x1b[K\n")
  expect last_page(draw(row.repeat(10_000), Mode { columns: 2 })).lines.size
    == 10_000 * row.count("x")
  expect draw(row.repeat(10_001), Mode { columns: 2 }) fails TooLarge {}
}

test "rows that a file wraps onto count toward its limit" {
  expect draw("\x00".repeat(10_000), Mode { columns: 1 }) succeeds
  expect draw("\x00".repeat(10_001), Mode { columns: 1 }) fails TooLarge {}
}

test "rows that were cleared away don't count toward a file's limit" {
  expect last_page(draw("{"x\n".repeat(6000)}\x1b[2J".repeat(2) + "last")).text() == "last"
}

test "any bytes can be drawn, unless they use too many rows" (
  pieces: List<(Bool, List<u8>)>,
  mode: Mode,
) {
  source =
    pieces.flat_map(((is_code, bytes)) => concat([if is_code { "\x1b[" } else { "" }, bytes]))
  drawn = draw(source, mode) catch TooLarge {} {
    // Beyond the first screenful, each row takes a byte at least.
    expect source.size > 10_000 - 25
    return
  }

  expect drawn.shown.all(page => page.width() <= mode.columns)
}

type Small = Int where 1 <= it <= 9
type Digit = u8 where it < 8
type Letter = u8 where 'a' <= it <= 'c'

type Step =
  | write(Letter)
  | space
  | enter
  | go_to(row: Small, column: Small)
  | up(Small)
  | right(Small)
  | set_colors(Digit, Digit)
  | erase_rest_of_line
  | erase_above
  | erase_below
  | home
  | clear(is_form_feed: Bool)
  | unknown

fn Step.bytes(self) -> Text {
  match self {
    :write(letter) => "{Char(letter)}"
    :space => " "
    :enter => "\r\n"
    :go_to(row, column) => "\x1b[{row};{column}H"
    :up(count) => "\x1b[{count}A"
    :right(count) => "\x1b[{count}C"
    :set_colors(color, background) => "\x1b[3{color};4{background}m"
    :erase_rest_of_line => "\x1b[K"
    :erase_above => "\x1b[1J"
    :erase_below => "\x1b[J"
    :home => "\x1b[H"
    :clear(is_form_feed) => if is_form_feed { "\x0c" } else { "\x1b[2J" }
    :unknown => "\x1b]0;abc\x07\x1b[6n"
  }
}

// A plain terminal, six columns wide, whose cells are numbered in reading order. Returns its pages.
fn model(steps: [Step], rows: Size) -> List<List<(u8, u8, u8)>> {
  var cells = List.filled(rows * 6, (u8(' '), u8(0), u8(0)))
  var at = 0, color: u8 = 7, background: u8 = 0
  var found = List<List<(u8, u8, u8)>>(), left_by_clear = copy cells
  for step in steps {
    empty = (u8(' '), background, background)
    is_clear = step is :clear(_) or (step is :erase_below and at == 0)
    if is_clear and cells != left_by_clear { found.push(cells) }
    if step is :home | :clear(_) { at = 0 }
    match step {
      :write(letter) => {
        cells[at] = if color == background { empty } else { (letter, color, background) }
        at += 1
      }
      :space => {
        cells[at] = empty
        at += 1
      }
      :enter => at += 6 - at % 6
      :go_to(row, column) => at = (row - 1) * 6 + min(column - 1, 5)
      :up(count) => at -= 6 * min(count, at / 6)
      :right(count) => at += min(count, 5 - at % 6)
      :set_colors(front, back) => (color, background) = (front, back)
      :erase_rest_of_line => for index in at..at + 6 - at % 6 { cells[index] = empty }
      :erase_above | :erase_below | :clear(_) => {
        (start, end) = if step is :erase_above { (0, at + 1) } else { (at, cells.size) }
        for index in start..end {
          is_painted = index / 6 < 25 or index / 6 == at / 6
          cells[index] = if is_painted { empty } else { (' ', 0, 0) }
        }
      }
      :home | :unknown => {}
    }

    if is_clear { left_by_clear = cells }
  }

  if cells != left_by_clear or found.is_empty() { found.push(cells) }
  found
}

test "drawing agrees with a plain terminal" (steps: List<Step>) {
  drawn = draw(steps.map(step => step.bytes()).join(""), Mode { columns: 6 })
  rows = steps.size + 26
  all = model(steps, rows)
  row_count = all
    .flat_map(page => page.chunks(6).map(row => row.any(cell => cell != (' ', 0, 0))))
    .count(is_used => is_used)
  shown = if all.size > 20 or row_count > 10_000 { all.last_items(1) } else { all[..] }
  expect drawn.count == all.size and drawn.shown.size == shown.size
  for index, page in drawn.shown {
    expect page.height() <= rows
    for at, expected in shown[index] {
      cell = page.cells(at / 6).get(at % 6) else grid.blank
      expect (cell.code, u8(cell.color), u8(cell.background)) == expected
    }
  }
}
