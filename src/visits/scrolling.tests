// Scrolling an open picture, resizing the terminal, and the row and column in the title.
import random
import system { FakeDisk }
import ../screens { numbered_lines }
import ./helpers {
  Visit, down, end, escape, home, left, page_down, page_up, right, up, wheel_down, wheel_up,
}

with Fs, Disk, FileInfo, FileControl = FakeDisk.new()

test "a tall picture scrolls, and stops at its ends" {
  var visit = Visit([("tall.ans", numbered_lines(60))])
  expect visit.rows_after("\r{up}") == ("line 1", "line 22")
  expect visit.rows_after(down) == ("line 2", "line 23")
  expect visit.rows_after(page_down) == ("line 24", "line 45")
  expect visit.rows_after("{end}{down}{down}") == ("line 39", "line 60")
  expect visit.rows_after(up) == ("line 38", "line 59")
  expect visit.press("").contains("row 38 of 60")
  expect visit.rows_after("{home}{wheel_down}") == ("line 4", "line 25")
  expect visit.rows_after(wheel_up) == ("line 1", "line 22")
}

test "the space bar scrolls down by a screenful, as far as the last row" {
  var visit = Visit([("long.ans", numbered_lines(100))])
  _ = visit.press("\r")
  for (key, first) in [(" ", 23), (" ", 45), (page_up, 23), (" ", 45), (" ", 67), (" ", 79)] {
    expect visit.rows_after(key).0 == "line {first}"
  }
}

test "all 80 columns fit an ordinary terminal, and a narrow one scrolls sideways" {
  row = "<{"-".repeat(78)}>"
  var visit = Visit([("wide.ans", row)])
  expect visit.rows_after("\r").0 == row
  visit.session.resize((40, 24))
  expect visit.rows_after(right.repeat(9)).0 == row[40..]
}

test "Left and Right scroll by eight columns, End keeps the column, and Home doesn't" {
  var visit = Visit([("wide.ans", "{"x".repeat(79)}\n".repeat(100))])
  visit.session.resize((70, 24))
  _ = visit.press("\r")
  steps = [(right, 1, 9), (right, 1, 10), (left, 1, 2), (end, 79, 2), (home, 1, 1)]
  for (key, row, column) in steps {
    expect visit.press(key).contains("row {row} of 100, column {column} of 79")
  }
}

test "a terminal that grows shows more of the picture" {
  var visit = Visit([("tall.ans", numbered_lines(60))])
  _ = visit.press("\r{end}")
  visit.session.resize((80, 42))
  expect visit.rows_after("") == ("line 21", "line 60")
  visit.session.resize((80, 24))
  expect visit.rows_after("") == ("line 21", "line 42")
}

test "the title follows a terminal that grows, with no key pressed" {
  var visit = Visit([("long.ans", numbered_lines(100))])
  _ = visit.press("\r{end}")
  visit.session.resize((80, 50))
  screen = visit.press("")
  expect screen.contains("row 53 of 100") and screen.lines()[1] == "line 53"

  visit = Visit([("wide.ans", "x".repeat(79))])
  visit.session.resize((60, 24))
  expect visit.press("\r{right.repeat(3)}").contains("column 20 of 79")
  visit.session.resize((80, 24))
  expect visit.press("").contains("column 1 of 79")
}

test "a narrow title drops the picture's size before it drops the row and column" {
  var visit = Visit([("long.ans", "{numbered_lines(100)}\x0cx")])
  visit.session.resize((40, 24))
  expect visit.press("\r{down}").lines()[0] == "long.ans, page 1 of 2    row 2, column 1"
}

test "a title with no room for both keeps its page's label, and drops the row and column" {
  var visit = Visit([("long.ans", "{numbered_lines(100)}\x0cx")])
  visit.session.resize((30, 24))
  expect visit.press("\r").lines()[0] == "long.ans, page 1 of 2"
}

test "the keys don't push the title off a short terminal" {
  var visit = Visit([("long.ans", numbered_lines(100))])
  visit.session.resize((20, each(1..=6)))
  expect visit.press("\r").contains("row 1, column 1")
}

test "a page starts at its top left, but a turn past the end doesn't move it" {
  page = "{numbered_lines(60)}{".".repeat(70)}"
  var visit = Visit([("a.ans", "{page}\x0c{page}")])
  visit.session.resize((60, 24))
  expect visit.press("\r{down}{right}p").contains("row 2 of 60, column 9")
  expect visit.press("n").contains("row 1 of 60, column 1 ")
  expect visit.press("{down}{right}n").contains("row 2 of 60, column 9")
  expect visit.press("p").contains("row 1 of 60, column 1 ")
}

test "on a narrow terminal, the last row stays in view during a save and after it" {
  (columns, more) = each((40, ""), (70, "\x0cx"))
  var visit = Visit([("long.ans", numbered_lines(100) + more)])
  visit.session.resize((columns, 24))
  for keys in ["\r{end}", "s", "x"] {
    screen = visit.press(keys)
    expect screen.contains("row 80 of 100")
    expect screen.lines()[1] == "line 80" and screen.lines()[21] == "line 100"
    expect screen.contains("s save") == (keys != "s")
  }
}

// No two parts of this picture look alike.
fn scrambled_rows(edit rng: random.Rng) -> List<Text> {
  List.filled_by(60, _ => List.filled_by(79, _ => 'a' + u8(rng.below(26))).utf8_lossy())
}

fn number_after(word: Str, title: Str) -> Int {
  rest = title.cut_text("{word} ").1 else panic("there's no {word} in {title}")
  rest.cut(' ').0.trim_suffix(",").to_int() else panic("the {word} is cut short in {title}")
}

const scroll_keys = [up, down, left, right, page_up, page_down, home, end, wheel_up, wheel_down]

test "whatever is pressed or resized, the title gives the first row and column in view" (
  seed: u64,
) {
  set_time_limit(120s)
  var rng = random.new(seed), columns = 80
  rows = scrambled_rows(edit rng)
  var visit = Visit([("a.ans", "{rows.join("\n")}\x0c".repeat(1 + rng.below(2)))])
  _ = visit.press("\r")
  for _ in 0..20 {
    match rng.below(4) {
      0 => {
        columns = 33 + rng.below(60)
        visit.session.resize((columns, 6 + rng.below(64)))
      }
      1 => visit.session.send_keys(["s", "x", "n", "p", "ff"][rng.below(5)])
      else => visit.session.send_keys(scroll_keys[rng.below(scroll_keys.size)])
    }

    screen = visit.frame().text()
    [title, first, ..] = screen.lines() else panic("the screen has no picture")
    (row, column) = (number_after("row", title), number_after("column", title))
    expect first == rows[row - 1][column - 1..].first_bytes(columns)
  }
}

// Two visitors scroll alike, but one of them also saves, and looks at files and reworkings.
test "a message or a list that has come and gone makes no difference to the view" (seed: u64) {
  set_time_limit(120s)
  var rng = random.new(seed)
  source = "{scrambled_rows(edit rng).join("\n")}\x0c".repeat(1 + rng.below(2))
  var plain = Visit([("a.ans", source)]), busy = Visit([("a.ans", source)])
  if rng.below(2) == 0 { Fs.free_bytes = 0 }
  size = (20 + rng.below(70), 8 + rng.below(30))
  plain.session.resize(size)
  busy.session.resize(size)
  expect busy.press("\r") == plain.press("\r")
  for _ in 0..12 {
    if rng.below(3) == 0 { expect busy.press("ff") == plain.press("") }
    if rng.below(3) == 0 {
      _ = busy.press(["r", "f\r"][rng.below(2)])
      expect busy.press(escape) == plain.press("")
    }

    if rng.below(2) == 0 { expect busy.press("s").lines()[size.1 - 1].contains("aved") }

    // The wheel leaves the message there, and x takes it away.
    keys = "{scroll_keys[rng.below(scroll_keys.size)]}x"
    expect busy.press(keys) == plain.press(keys)
  }
}
