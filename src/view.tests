// A Session runs the view with no terminal.
import io
import random
import system { FakeDisk }
import ./likeness { Fingerprint }
import ./screens { boxed, film, logo, new_text, old_text, samples, under_logo }
import ./visits/helpers {
  Visit, captions, click_on_second_tile, down, end, escape, home, left, page_down, page_up, right,
  shift_tab, up, wheel_down, wheel_up,
}

with Fs, Disk, FileInfo, FileControl = FakeDisk.new()

fn numbered_lines(count: Size) -> Text { List.filled_by(count, at => "line {at + 1}").join("\n") }

test "a picture that several files draw is shown once, and f lists them" {
  var visit = Visit([("a.ans", "same"), ("b.ans", "other"), ("c.ans", "\x1b[0msame")])
  screen = visit.press("")
  expect screen.contains("2 pictures in 3 files") and screen.contains("a.ans +1")
  expect not screen.contains("c.ans") and visit.press("f").contains("c.ans")
  expect not visit.press(escape).contains("c.ans")
}

test "Enter opens the selected picture, and Esc goes back to it" {
  var visit = Visit([("a.ans", "first"), ("b.ans", "second")])
  expect visit.press("{end}\r").lines()[1] == "second"
  expect visit.press(escape).contains("2 pictures")
  expect visit.press("\r").lines()[1] == "second"
}

test "a tall picture scrolls, and stops at its ends" {
  var visit = Visit([("tall.ans", numbered_lines(60))])
  expect visit.rows_after("\r{up}") == ("line 1", "line 22")
  expect visit.rows_after(down) == ("line 2", "line 23")
  expect visit.rows_after(page_down) == ("line 24", "line 45")
  expect visit.rows_after("{end}{down}{down}") == ("line 39", "line 60")
  expect visit.rows_after(up) == ("line 38", "line 59")
  expect visit.press("").contains("row 38 of 60")
  expect visit.rows_after("{home}{wheel_down}") == ("line 4", "line 25")
  expect visit.rows_after(wheel_up) == ("line 1", "line 22")
}

test "a terminal that grows shows more of the picture" {
  var visit = Visit([("tall.ans", numbered_lines(60))])
  _ = visit.press("\r{end}")
  visit.session.resize((80, 42))
  expect visit.rows_after("") == ("line 21", "line 60")
  visit.session.resize((80, 24))
  expect visit.rows_after("") == ("line 21", "line 42")
}

test "the title follows a terminal that grows, with no key pressed" {
  var visit = Visit([("long.ans", numbered_lines(100))])
  _ = visit.press("\r{end}")
  visit.session.resize((80, 50))
  screen = visit.press("")
  expect screen.contains("row 53 of 100") and screen.lines()[1] == "line 53"

  visit = Visit([("wide.ans", "x".repeat(79))])
  visit.session.resize((60, 24))
  expect visit.press("\r{right.repeat(3)}").contains("column 20 of 79")
  visit.session.resize((80, 24))
  expect visit.press("").contains("column 1 of 79")
}

test "all 80 columns fit an ordinary terminal, and a narrow one scrolls sideways" {
  row = "<{"-".repeat(78)}>"
  var visit = Visit([("wide.ans", row)])
  expect visit.rows_after("\r").0 == row
  visit.session.resize((40, 24))
  expect visit.rows_after(right.repeat(9)).0 == row[40..]
}

test "a picture is drawn in the VGA's colors" {
  var visit = Visit([("a.ans", "\x1b[1;33;44mhi")]), pane = tui.Pane.new(80, 24, 0)
  var display = tui.Display.new(tui.Modes {})
  _ = visit.press("\r")
  _ = pane.push(display.draw(visit.frame()))
  style = Style { color: :rgb(255, 255, 85), background: :rgb(0, 0, 170) }
  expect pane.row(1)[0] == tui.Run { text: "hi", style }
}

test "an ordinary terminal has three previews to a row, and the arrows move among them" {
  var visit = Visit([("a", "1"), ("b", "2"), ("c", "3"), ("d", "4"), ("1994/e", "5")])
  expect visit.press("{down}{right}").lines().any(line => line.words().list() == ["a", "b", "c"])
  expect ui.highlighted_text(visit.frame()).trim() == "e"
  expect visit.press("\r").starts_with("1994/e")
}

test "a preview shows the picture's outline" {
  var visit = Visit([("a.ans", "\x1b[41m   \x1b[40m \x1b[41m ")])
  expect visit.press("").contains("║▀▀▀ ▀  ")
}

test "a long name leaves room for the count of copies" {
  name = "the-longest-welcome-screen.ans"
  var visit = Visit([(name, "same"), ("z", "same")])
  expect visit.press("").contains("the-longest-welcome-… +1")
}

fn three_boards() -> Visit {
  Visit([("owl.ans", "Quiet nights"), ("hawk.ans", "The Owl's rival"), ("fox.ans", "Free files")])
}

test "the filter narrows the tiles with each key, and Esc clears it" {
  var visit = three_boards()
  expect visit.captions_after("/w") == ["owl.ans", "hawk.ans"]
  expect visit.captions_after("k") == ["hawk.ans"] and visit.press("").contains("1 match in")
  expect visit.press("z").contains("Nothing matches.")
  expect visit.captions_after("\x7f") == ["hawk.ans"]
  expect visit.captions_after(escape) == ["owl.ans", "hawk.ans", "fox.ans"]
  expect visit.rows_after("\r").0 == "The Owl's rival"
}

test "Tab switches between names and words" {
  var visit = three_boards()
  expect visit.captions_after("/owl") == ["owl.ans", "hawk.ans"]
  expect visit.captions_after("\t") == ["owl.ans"]
  expect visit.captions_after("\r\t") == ["hawk.ans"]
}

test "letters that are shortcuts can be typed in the filter" {
  var visit = three_boards()
  expect visit.captions_after("/q") == ["owl.ans"] and not visit.session.has_quit()
  expect visit.captions_after("\x7ffr") == ["fox.ans"]
}

test "after typing, the keys choose among the matches, and the filter outlasts a visit to one" {
  var visit = three_boards()
  expect visit.rows_after("/owl{each("\r", down)}{right}\r").0 == "The Owl's rival"
  expect visit.captions_after(escape) == ["owl.ans", "hawk.ans"]
  expect visit.captions_after("/ quiet") == ["owl.ans"]
}

test "a click on a tile, or Shift-Tab, ends the typing" {
  var visit = three_boards()
  (keys, chosen) = each((click_on_second_tile, "The Owl's rival"), (shift_tab, "Quiet nights"))
  _ = visit.press("/owl{keys}")
  expect visit.rows_after("\r").0 == chosen
}

test "all of the keys fit an ordinary terminal" {
  var visit = three_boards()
  expect visit.press("/owl\r").trim().ends_with("q quit")
}

test "q quits from the list of files" {
  var visit = three_boards()
  _ = visit.press("fq")
  expect visit.session.has_quit()
}

test "a blank picture says so when it's opened" {
  var visit = Visit([("a.ans", "gone\x1b[2K")])
  expect visit.press("\r").lines()[0].words().list() == ["a.ans", "blank"]
}

test "each tile has its own picture's preview, after filtering too" {
  var visit = Visit([("a", "\x1b[41m "), ("b", "\x1b[41m  "), ("c", "\x1b[41m   ")])
  expect visit.press("").lines()[3].replace("║", " ").words().list() == ["▀", "▀▀", "▀▀▀"]
  expect visit.press("/c").lines()[3].replace("║", " ").words().list() == ["▀▀▀"]
}

test "an empty folder says so" {
  var visit = Visit([])
  expect visit.press("\rf").contains("This folder has no screens.")
}

const owl = "Welcome to the Night Owl\nCall 555-0134\nYour sysop is Ann"

fn owl_through_the_years() -> List<(Text, Text)> {
  [
    ("1991.ans", owl),
    ("1993.ans", owl.replace("0134", "0199")),
    ("1995.ans", "\x1b[1;35m{owl}"),
    ("copy.ans", owl),
    ("cove.ans", "Pirate Cove\nNo new users"),
  ]
}

// Keys that are pressed at random have pages to turn here too.
fn any_kind_of_board() -> Visit {
  Visit(owl_through_the_years() + [("tour.ans", "{owl}\x0cHouse rules\x0c{owl}")])
}

// Returns the keys and clicks that the screen now responds to, except for q.
fn Visit.events_but_quit(edit self) -> List<tui.Event> {
  _ = @frame()
  @session.active_events().filter(event => event != :key(:char('q'), :plain))
}

test "r lists a picture's reworkings, with the most alike first" {
  var visit = Visit(owl_through_the_years())
  expect visit.captions_after(each("r", "\rr")) == ["1995.ans", "1993.ans"]
  screen = visit.press("")
  expect screen.starts_with("Reworkings of 1991.ans") and screen.contains("2 found")
  expect screen.contains("100% alike")
}

test "reworkings are found outside the filter too" {
  var visit = Visit(owl_through_the_years())
  expect visit.captions_after("/0199\rr") == ["1991.ans +1", "1995.ans"]
  expect visit.title_after("") == "Reworkings of 1993.ans"
}

test "a reworking can be opened, and Esc retraces each step" {
  var visit = Visit(owl_through_the_years())
  expect visit.press("\rr{right}\r").contains("555-0199")
  expect visit.press("r").starts_with("Reworkings of 1993.ans")
  expect visit.press(escape).contains("555-0199")
  expect visit.press(escape).starts_with("Reworkings of 1991.ans")
  expect ui.highlighted_text(visit.frame()).trim() == "1993.ans"
  expect visit.press(escape).contains("555-0134")
  expect visit.press(escape).contains("4 pictures in 5 files")
}

test "a picture with no reworkings says so" {
  var visit = Visit(owl_through_the_years())
  expect visit.press("{end}r\rfr").contains("No other screen looks like this one.")
}

// Presses r on the selected tile.
fn Visit.lists_only(edit self, name: Str, as_reworking_of: Str) -> Bool {
  @title_after("r") == "Reworkings of {as_reworking_of}"
    and @captions_after("") == [name]
    and @press("").contains("1 found")
}

// Presses r on each of the two files, and returns whether it listed the other.
fn list_each_other(a: [u8], b: [u8]) -> (Bool, Bool) {
  var visit = Visit.of_bytes([("a.ans", copy a), ("b.ans", copy b)])
  lists_b = visit.lists_only("b.ans", as_reworking_of: "a.ans")
  for key in [escape, right] { _ = visit.press(key) }
  (lists_b, visit.lists_only("a.ans", as_reworking_of: "b.ans"))
}

test "a logo with new words under it is a reworking" {
  lines = each(3, 4, 8)
  (a, b) = (under_logo(old_text[..lines]), under_logo(new_text[..lines]))
  expect list_each_other(screens.file(a), screens.file(b)) == (true, true)
}

test "a bare logo and the same with a page of text are reworkings" {
  page = under_logo(old_text + new_text)
  expect list_each_other(screens.file(logo), screens.file(page)) == (true, true)
}

test "a logo with new words is a reworking when it's recolored and moved too" {
  b = screens.file(screens.moved(under_logo(new_text), down: 2, right: 3), screens.red)
  expect list_each_other(screens.file(under_logo(old_text)), b) == (true, true)
}

test "a logo is a reworking when it's recolored black on a colored screen" {
  black_on_color = each("\x1b[30;46m\x1b[2J", "\x1b[30;47m\x1b[2J")
  b = screens.file(each(logo, under_logo(new_text)), black_on_color)
  expect list_each_other(screens.file(under_logo(old_text)), b) == (true, true)
}

test "a recolored copy comes before one with new words" {
  var visit = Visit.of_bytes([
    ("a.ans", screens.file(under_logo(old_text))),
    ("b.ans", screens.file(under_logo(new_text))),
    ("red.ans", screens.file(under_logo(old_text), screens.red)),
  ])

  expect visit.captions_after("r") == ["red.ans", "b.ans"]
  expect visit.title_after("") == "Reworkings of a.ans"
  screen = visit.press("")
  expect screen.contains("2 found") and screen.count("% alike") == 2
  expect screen.count("100% alike") == 1 and screen.cut_text("% alike").0.ends_with("100")
}

test "a logo above a very long text isn't called 0% alike" {
  numbers = List.filled_by(1000, at => "{(at + 1000).pow(5)} {(at + 2000).pow(5)} {at.pow(6)}")
  var visit = Visit.of_bytes([("a", screens.file(logo)), ("b", screens.file(under_logo(numbers)))])
  expect visit.press("r").contains("<1% alike")
}

test "the same plain box around other words isn't a reworking" {
  (a, b) = (screens.file(boxed(old_text, 72)), screens.file(boxed(new_text, 72)))
  var visit = Visit.of_bytes([("a.ans", a), ("b.ans", b)])
  expect visit.press("{each("", right)}r").contains("0 found")
}

test "another logo in the same lettering isn't a reworking" {
  var files = samples()
  files.insert(0, ("a.ans", screens.file(under_logo(old_text))))
  var visit = Visit.of_bytes(files)
  expect visit.press("r").contains("0 found")
  _ = visit.press(escape)
  expect visit.captions_after("/owl-1991\rr") == ["owl-1994.ans", "owl-xmas.ans"]
  expect visit.title_after("") == "Reworkings of owl-1991.ans"
  expect visit.press("").contains("2 found")
}

test "any keys work at any size, and Esc leads back to the front page" (
  choices: List<u8>,
  columns: u8,
  rows: u8,
) {
  var visit = any_kind_of_board()
  visit.session.resize((columns % 100, rows % 30))
  for choice in choices.first_items(30) {
    events = visit.events_but_quit()
    visit.session.send_event(events[choice % events.size])
  }

  _ = visit.frame()
  for _ in 0..visit.state.places.size + 2 { _ = visit.press(escape) }
  visit.session.resize((80, 24))
  expect visit.captions_after("").has("cove.ans") and visit.state.places.is_empty()
}

test "whatever is pressed or clicked, q then quits or is typed into the filter" (seed: u64) {
  var rng = random.new(seed), visit = any_kind_of_board()
  for _ in 0..1 + rng.below(12) {
    events = visit.events_but_quit()
    match rng.below(6) {
      0 => visit.session.send_keys("/")
      1 => visit.session.send_keys(shift_tab)
      else => visit.session.send_event(events[rng.below(events.size)])
    }
  }

  screen = visit.press("q")
  expect visit.session.has_quit() != (screen.contains("Filter:") and screen.lines()[1].has('q'))
}

// The first four are reworkings of one another, with different percentages.
const boards: List<(Text, Text)> = [
  ("ox.ans", "Welcome to the Night Owl\nCall 555-0134\nYour sysop is Ann"),
  ("wx.ans", "Welcome to the Night Owl\nCall 555-0199\nYour sysop is Ann"),
  ("ow.ans", "Welcome to the Night Fox\nCall 555-0134\nYour sysop is Ann, who is away"),
  ("xo.ans", "Welcome to the Night Owl\nCall 555-0134\nYour sysop is Max"),
  ("cove.ans", "Pirate Cove\nNo new users"),
]

// Returns the names that should be under this filter bar. Only o, w, x and / get typed into it.
fn names_for_filter(bar: Str) -> List<Text> {
  words = bar.words().list()[1..].filter(word => word.bytes.all(byte => "owx/".has(byte)))
  boards
    .filter(((name, text)) => words.all(word => {
      is_in_name = not bar.ends_with("words only") and name.contains(word)
      is_in_name or (not bar.ends_with("names only") and text.lower_ascii().contains(word))
    }))
    .map(((name, _)) => copy name)
}

fn board_fingerprint(name: Str) -> Fingerprint {
  (_, text) = boards.first_where(board => board.0 == name) else panic("{name} isn't a board")
  Fingerprint.new(screens.picture_of(text))
}

test "whatever is typed, the tiles match the filter, and each has its own percentage" (seed: u64) {
  var rng = random.new(seed), visit = Visit(boards)
  keys = ["/", "/", "o", "w", "x", " ", "\x7f", "\x15", "\t", "\r", "\r", down, right, escape]
  for _ in 0..40 {
    key = if not visit.state.is_typing and rng.below(4) == 0 {
      "r"
    } else {
      keys[rng.below(keys.size)]
    }

    screen = visit.press(key)
    names = captions(screen)
    if screen.starts_with("Bulletin Board") {
      expect names == names_for_filter(screen.lines()[1])
    } else if visit.title_after("").strip_prefix("Reworkings of ") is some(original) {
      fingerprint = board_fingerprint(original)
      shares = names.map(name => "{likeness.between(fingerprint, board_fingerprint(name))}%")
      expect shares.size == if original == "cove.ans" { 0 } else { 3 }
      unframed = screen.replace("═", " ")
      expect unframed.words().filter(word => word.ends_with("%")).map(share => copy share) == shares
    }
  }
}

const tour = "Welcome\x1b[2JHouse rules\x1b[2JGoodbye\x1b[2J"

fn tour_and_visit() -> Visit {
  Visit([
    ("tour.ans", tour),
    ("visit.ans", "Welcome\x0cDoor games\x0cWelcome"),
    ("w.ans", "\x1b[2JWelcome"),
  ])
}

test "each page is a picture, and the filter works on one at a time" {
  var visit = Visit([("tour.ans", tour)])
  expect visit.press("").contains("3 pictures in 1 file")
  (typed, count) = each(
    ("rules", "1 match"),
    ("tour", "3 matches"),
    ("tour goodbye", "1 match"),
    ("welcome goodbye", "0 matches"),
    ("p2", "0 matches"),
    ("page", "0 matches"),
  )

  expect visit.press("/{typed}").contains(" {count} in")
}

test "a file counts once, however many of its pages draw a picture" {
  var visit = tour_and_visit()
  screen = visit.press("")
  expect screen.contains("4 pictures in 3 files") and screen.contains(" +2")
  visit = Visit([("a.ans", "same\x0csame")])
  expect visit.press("").contains("1 picture in 1 file") and not visit.press("").contains("+")
}

test "a clear at the end of each sample changes nothing" {
  var plain = Visit.of_bytes(samples())
  var cleared =
    Visit.of_bytes(samples().map(((name, bytes)) => (copy name, concat([bytes, "\x1b[2J"]))))
  expect cleared.press("") == plain.press("")
}

test "a page's tile and title give its number, unless it's the file's only one" {
  var visit = Visit([("a.ans", "Hello\x0c"), ("old/tour.ans", tour)])
  expect visit.captions_after("") == ["a.ans", "tour.ans p1", "tour.ans p2", "tour.ans p3"]
  expect visit.title_after("\r") == "a.ans"
  _ = visit.press(escape)
  expect visit.title_after("{right}{right}\r") == "old/tour.ans, page 2 of 3"
  expect visit.title_after("r") == "Reworkings of old/tour.ans, page 2 of 3"
}

test "a picture goes by its first file and page" {
  var visit = tour_and_visit()
  expect visit.captions_after("")
    == ["tour.ans p1 +2", "tour.ans p2", "tour.ans p3", "visit.ans p2"]
  visit = Visit([("a.ans", "Goodbye"), ("tour.ans", tour)])
  expect visit.captions_after("") == ["a.ans +1", "tour.ans p1", "tour.ans p2"]
}

test "a file with no page is shown as it ends, with no label" {
  var visit = Visit([("a.ans", "\x1b[44m\x1b[2J")])
  expect visit.captions_after("") == ["a.ans"] and visit.title_after("\r") == "a.ans"
  expect visit.press("").contains("row 1 of 25, column 1 of 80")
}

test "words that were erased or hidden within a page aren't found" {
  var visit = Visit([("a.ans", "secret\r\x1b[KHello\x0c\x1b[8mhidden")])
  expect visit.captions_after("") == ["a.ans"] and visit.rows_after("\r").0 == "Hello"
  _ = visit.press(escape)
  expect visit.press("/{each("secret", "hidden")}").contains("0 matches")
}

test "a long name is cut short before the page number is" {
  name = each("x", "日", "\t", "\x01", "e\u{301}").repeat(90)
  var visit = Visit([(name, tour), ("z", "Welcome")])
  expect visit.press("").contains("… p1 +1")
  visit.session.resize((each(18, 30, 46, 47, 80), 24))
  expect visit.press("\r").lines()[0].contains("…, page 1 of 3 +1")
  expect visit.press("r").lines()[0].contains("…, page 1 of 3")
}

test "a narrow title drops the picture's size before it drops the row and column" {
  var visit = Visit([("long.ans", "{numbered_lines(100)}\x0cx")])
  visit.session.resize((40, 24))
  expect visit.press("\r{down}").lines()[0] == "long.ans, page 1 of 2    row 2, column 1"
}

test "the keys don't push the title off a short terminal" {
  var visit = Visit([("long.ans", numbered_lines(100))])
  visit.session.resize((20, each(1..=6)))
  expect visit.press("\r").contains("row 1, column 1")
}

test "an animation says so, and only its last page is shown and searched" {
  var visit = Visit([("film.ans", film(20))])
  expect visit.press("").contains("20 pictures in 1 file")
  visit = Visit([("film.ans", film(21))])
  expect visit.press("").contains("1 picture in 1 file")
  expect visit.captions_after("") == ["film.ans last"]
  expect visit.title_after("\r") == "film.ans, last of 21 pages"
  expect visit.rows_after("").0 == "frame 21"
  _ = visit.press(escape)
  expect visit.press("/{each("20", "last")}").contains("0 matches")
}

test "so does its line under f, where another file's name is on the tile" {
  var visit = Visit([("a.ans", "frame 1000"), ("film.ans", film(1000))])
  expect visit.captions_after("") == ["a.ans +1"]
  expect visit.press("f").contains("film.ans, last of 1,000 pages")
}

fn sample(name: Str) -> List<u8> {
  (_, bytes) = samples().first_where(found => found.0 == name) else panic("{name} isn't a sample")
  copy bytes
}

fn both_owls() -> (Text, List<u8>) {
  ("both.ans", sample("owl-1991.ans") + sample("owl-1994.ans"))
}

test "pages of one file can be reworkings of each other" {
  var visit = Visit.of_bytes([both_owls()])
  expect visit.press("").contains("2 pictures in 1 file")
  (keys, other) = each(("", "both.ans p2"), (right, "both.ans p1"))
  expect visit.captions_after("{keys}r") == [other] and visit.press("").contains("91% alike")
}

test "pages are grouped with files of one page" {
  names = ["cove.ans", "owl-1991.ans", "owl-1994.ans", "owl-spare.ans", "owl-xmas.ans"]
  var visit = Visit.of_bytes([both_owls()] + names.map(name => (copy name, sample(name))))
  expect visit.press("").contains("4 pictures in 6 files")
  expect visit.captions_after("")
    == ["both.ans p1 +2", "both.ans p2 +1", "cove.ans", "owl-xmas.ans"]
}

test "n and p turn the pages whatever the filter, and one Esc goes back" {
  var visit = Visit([("tour.ans", tour)])
  expect visit.page_after("/rules\r\r") == ("tour.ans, page 2 of 3", "House rules")
  expect visit.page_after("n") == ("tour.ans, page 3 of 3", "Goodbye")
  expect visit.page_after("n") == ("tour.ans, page 3 of 3", "Goodbye")
  expect visit.page_after("pp") == ("tour.ans, page 1 of 3", "Welcome")
  expect visit.page_after("p") == ("tour.ans, page 1 of 3", "Welcome")
  expect visit.captions_after(escape) == ["tour.ans p2"]
  expect visit.press("").contains("Filter: rules") and visit.press("").contains("1 match in")
}

test "they stay with their file through a page that others share, and r acts on that page" {
  var visit = tour_and_visit()
  expect visit.page_after("/door\r\rn") == ("visit.ans, page 3 of 3 +2", "Welcome")
  expect visit.title_after("r") == "Reworkings of visit.ans, page 3 of 3"
  _ = visit.press(escape)
  expect visit.page_after("pp") == ("visit.ans, page 1 of 3 +2", "Welcome")
  expect visit.page_after("n") == ("visit.ans, page 2 of 3", "Door games")
  expect not visit.press("f").contains("tour.ans")
}

test "r lists the reworkings of the page that was turned to" {
  var visit = Visit.of_bytes([both_owls()])
  expect visit.captions_after("\rnr") == ["both.ans p1"]
}

test "a page starts at its top left, but a turn past the end doesn't move it" {
  page = "{numbered_lines(60)}{".".repeat(70)}"
  var visit = Visit([("a.ans", "{page}\x0c{page}")])
  visit.session.resize((60, 24))
  expect visit.press("\r{down}{right}p").contains("row 2 of 60, column 9")
  expect visit.press("n").contains("row 1 of 60, column 1 ")
  expect visit.press("{down}{right}n").contains("row 2 of 60, column 9")
  expect visit.press("p").contains("row 1 of 60, column 1 ")
}

test "n and p are offered only in an open picture whose file has other pages to show" {
  var visit = Visit([("a.ans", "Welcome"), ("film.ans", film(21)), ("tour.ans", tour)])
  expect not visit.press(each("", right)).contains("n next")
  screen = visit.press("\r")
  expect not screen.contains("n next") and not screen.contains("p prev")
  expect visit.press("n") == screen and visit.press("p") == screen
  _ = visit.press(escape)
  expect not visit.press(end).contains("n next")
  keys = copy visit.press("\r").trim().lines().last() else ""
  expect keys.contains("n next  p prev") and keys.ends_with("q quit")
}

test "f has a line for each file and page, and Enter opens the one that's chosen" {
  var visit = tour_and_visit()
  expect visit.files_after("f")
    == ["tour.ans, page 1 of 3", "visit.ans, page 1 of 3", "visit.ans, page 3 of 3", "w.ans"]
  _ = visit.press("{down}{down}{up}")
  expect ui.highlighted_text(visit.frame()).contains("visit.ans, page 1 of 3")
  expect visit.page_after("\r") == ("visit.ans, page 1 of 3 +2", "Welcome")
  expect visit.page_after("n") == ("visit.ans, page 2 of 3", "Door games")
  expect visit.page_after("n") == ("visit.ans, page 3 of 3 +2", "Welcome")
  expect visit.page_after("p") == ("visit.ans, page 2 of 3", "Door games")
  expect visit.files_after(escape) == [] and visit.press("").contains("4 pictures in 3 files")
}

test "Esc from a file that was chosen goes back to where f was pressed" {
  var visit = tour_and_visit()
  expect visit.title_after("\rf{end}\r") == "w.ans +2" and not visit.press("").contains("n next")
  expect visit.title_after(escape) == "tour.ans, page 1 of 3 +2"
}

test "the pages don't turn under the list of files" {
  var visit = tour_and_visit()
  expect visit.title_after("\rfnf") == "tour.ans, page 1 of 3 +2"
}

test "a long list of files scrolls to its end" {
  var visit = Visit.of_bytes(List.filled_by(40, at => ("{at}.ans", copy "a\x0ca".bytes)))
  expect visit.files_after("f{down.repeat(79)}").last() == "39.ans, page 2 of 2"
  expect visit.title_after("\r") == "39.ans, page 2 of 2 +39"
}

// The files share a few pages, and some are animations. Every line under every tile is opened.
test "every page is listed once, and n and p lead from it through just its own file" (seed: u64) {
  var rng = random.new(seed)
  files = List.filled_by(1 + rng.below(3), _ => {
    List.filled_by([1, 2, 3, 4, 21][rng.below(5)], _ => "word{rng.below(3)}")
  })

  // Each file has a title and a first row for each page that's shown.
  expected = List.filled_by(files.size, file => {
    (name, count) = ("{file}.ans", files[file].size)
    if count == 1 { return [(name, copy files[file][0])] }
    if count == 21 { return [("{name}, last of 21 pages", copy files[file][20])] }
    List.filled_by(count, at => ("{name}, page {at + 1} of {count}", copy files[file][at]))
  })

  var visit = Visit.of_bytes(List.filled_by(files.size, at => {
    ("{at}.ans", copy files[at].join("\x0c").bytes)
  }))

  var reached = List<(Text, Text)>()
  for tile_at in 0..visit.captions_after("").size {
    lines = visit.files_after("{home}{right.repeat(tile_at)}f")
    _ = visit.press(escape)
    for line_at, line in lines {
      own = expected[line.cut('.').0.to_int() else panic("{line} isn't a file")]
      var at = own.find_where(page => page.0 == line) else panic("{line} isn't a page")
      reached.push(own[at])
      _ = visit.press("f{down.repeat(line_at)}\r")
      for _ in 0..6 {
        (title, row) = visit.page_after("")
        expect (copy title.cut_text(" +").0, row) == own[at]
        is_next = rng.below(2) == 0
        _ = visit.press(if is_next { "n" } else { "p" })
        at = (if is_next { at + 1 } else { at - 1 }).clamp(0, own.size - 1)
      }

      expect visit.press(escape).starts_with("Bulletin Board")
    }
  }

  // The tiles are in order of their first pages, and so are the lines under each.
  all = expected.flat_map(pages => copy pages)
  expect reached == all.sorted_by(page => all.find_where(first => first.1 == page.1) else 0)
}

test "the lighthouse sample has a logo, the rules and a login" {
  var visit = Visit.of_bytes(samples())
  expect visit.title_after("/rules\r\r") == "lighthouse.ans, page 2 of 3"
  expect visit.press("p").contains("L I G H T") and visit.press("nn").contains("Login:")
}

// Returns the name and the text of each file in the folder that the gallery was started from.
fn saved_files() -> List<(Text, Text)> {
  io.list_names(".").map(name => (copy name, io.read_text("./{name}")))
}

test "s saves the open page, and says so until the next key" {
  hello = concat(["\x1b[1;31mHello\x1b[3;3H", [0xc9, 0xcd, 0xbb]])
  var visit = Visit.of_bytes([("hello.ans", hello)])
  keys = visit.bottom_line_after("\r")
  expect visit.bottom_line_after("s") == "Saved hello.txt"
  expect saved_files() == [("hello.txt", "Hello\n\n  ╔═╗\n")]
  visit.session.resize((80, 30))
  expect visit.bottom_line_after(each("", "s", wheel_down)) == "Saved hello.txt"
  expect visit.bottom_line_after(each(down, "z", "ff")) == keys
}

test "it saves the page that was turned to, or an animation's last" {
  var visit = Visit([("1994/tour.ans", "Welcome\x0cHouse rules\x0cGoodbye")])
  expect visit.bottom_line_after("\rns") == "Saved tour-p2.txt"
  expect saved_files() == [("tour-p2.txt", "House rules\n")]
  visit = Visit([("film.ans", film(21))])
  expect visit.bottom_line_after("\rs") == "Saved film-p21.txt"
  expect io.read_text("film-p21.txt") == "frame 21\n"
}

test "it leaves out what can't be seen, and a picture with no characters gives an empty file" {
  var visit = Visit([
    ("WELCOME", "secret\r\x1b[KHi\x1b[8mxx\x1b[0myou\x1b[44m\x1b[K\r\n\x1b[K"),
    ("blue.v2.ANS", "\x1b[44m\x1b[2J"),
  ])

  for keys in ["\rs", escape, right, "\rs"] { _ = visit.press(keys) }
  expect saved_files() == [("WELCOME.txt", "Hi  you\n"), ("blue.v2.txt", "")]
}

test "s saves nothing from the front page, a filter, the reworkings or the list of files" {
  var visit = Visit([("a.ans", owl), ("b.ans", "\x1b[35m{owl}")])
  expect not visit.press(each("", "/", "\rr", "\rf")).contains("s save")
  expect not visit.press("s").contains("aved") and saved_files() == []
  expect visit.state.filter.typed == if visit.state.is_typing { "s" } else { "" }
}

test "the text is named for the file in the title" {
  var visit = Visit([("a.ans", "Owl"), ("b.ans", "Owl")])
  expect visit.bottom_line_after("sf{down}\rs") == "Saved b.txt"
  expect saved_files() == [("b.txt", "Owl\n")]
}

test "the whole page is saved however it's scrolled, and the view stays" {
  var visit = Visit([("long.ans", numbered_lines(100))])
  expect visit.rows_after("\r{end}s") == ("line 79", "line 100")
  expect saved_files() == [("long.txt", "{numbered_lines(100)}\n")]
}

test "on a narrow terminal, the last row stays in view during a save and after it" {
  (columns, more) = each((40, ""), (70, "\x0cx"))
  var visit = Visit([("long.ans", numbered_lines(100) + more)])
  visit.session.resize((columns, 24))
  for keys in ["\r{end}", "s", "x"] {
    screen = visit.press(keys)
    expect screen.contains("row 80 of 100")
    expect screen.lines()[1] == "line 80" and screen.lines()[21] == "line 100"
    expect screen.contains("s save") == (keys != "s")
  }
}

test "a picture of more than 10,000 rows isn't saved" {
  var visit = Visit([("tall.ans", "\x1b[10001;1Hx")])
  expect visit.bottom_line_after("\rs") == "Not saved: the picture is more than 10,000 rows tall"
  expect saved_files() == []
  visit = Visit([("tall.ans", "\x1b[10000;1Hx")])
  expect visit.bottom_line_after("\rs") == "Saved tall.txt"
}

test "a save that fails says why, however long the name, and the gallery carries on" {
  stem = "hello".repeat(each(1, 30))
  io.make_folders("./{stem}.txt")
  var visit = Visit([("{stem}.ans", "Hello")])
  expect visit.bottom_line_after("\rs").starts_with("Not saved: it's a folder (hello")
  expect Fs.files.is_empty() and visit.press(escape).starts_with("Bulletin Board")
}

test "an open picture offers s, and all of its keys fit an ordinary terminal" {
  var visit = Visit([("tour.ans", tour)])
  expect visit.bottom_line_after("\r")
    == "n next  p prev  down scroll  s save  r reworkings  f files  escape back  q quit"
}

// No two parts of this picture look alike.
fn scrambled_rows(edit rng: random.Rng) -> List<Text> {
  List.filled_by(60, _ => List.filled_by(79, _ => 'a' + u8(rng.below(26))).utf8_lossy())
}

fn number_after(word: Str, title: Str) -> Int {
  rest = title.cut_text("{word} ").1 else panic("there's no {word} in {title}")
  rest.cut(' ').0.trim_suffix(",").to_int() else panic("the {word} is cut short in {title}")
}

const scroll_keys = [up, down, left, right, page_up, page_down, home, end, wheel_up, wheel_down]

test "whatever is pressed or resized, the title gives the first row and column in view" (
  seed: u64,
) {
  set_time_limit(120s)
  var rng = random.new(seed), columns = 80
  rows = scrambled_rows(edit rng)
  var visit = Visit([("a.ans", "{rows.join("\n")}\x0c".repeat(1 + rng.below(2)))])
  _ = visit.press("\r")
  for _ in 0..20 {
    match rng.below(4) {
      0 => {
        columns = 33 + rng.below(60)
        visit.session.resize((columns, 6 + rng.below(64)))
      }
      1 => visit.session.send_keys(["s", "x", "n", "p", "ff"][rng.below(5)])
      else => visit.session.send_keys(scroll_keys[rng.below(scroll_keys.size)])
    }

    screen = visit.frame().text()
    [title, first, ..] = screen.lines() else panic("the screen has no picture")
    (row, column) = (number_after("row", title), number_after("column", title))
    expect first == rows[row - 1][column - 1..].first_bytes(columns)
  }
}

// Two visitors scroll alike, but one of them also saves, and looks at files and reworkings.
test "a message or a list that has come and gone makes no difference to the view" (seed: u64) {
  set_time_limit(120s)
  var rng = random.new(seed)
  source = "{scrambled_rows(edit rng).join("\n")}\x0c".repeat(1 + rng.below(2))
  var plain = Visit([("a.ans", source)]), busy = Visit([("a.ans", source)])
  if rng.below(2) == 0 { Fs.free_bytes = 0 }
  size = (20 + rng.below(70), 8 + rng.below(30))
  plain.session.resize(size)
  busy.session.resize(size)
  expect busy.press("\r") == plain.press("\r")
  for _ in 0..12 {
    if rng.below(3) == 0 { expect busy.press("ff") == plain.press("") }
    if rng.below(3) == 0 {
      _ = busy.press(["r", "f\r"][rng.below(2)])
      expect busy.press(escape) == plain.press("")
    }

    if rng.below(2) == 0 { expect busy.press("s").lines()[size.1 - 1].contains("aved") }

    // The wheel leaves the message there, and x takes it away.
    keys = "{scroll_keys[rng.below(scroll_keys.size)]}x"
    expect busy.press(keys) == plain.press(keys)
  }
}
