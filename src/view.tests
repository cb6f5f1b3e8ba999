// A Session runs the view with no terminal.
import random
import system { FakeDisk }
import ./likeness { Fingerprint }
import ./screens {
  both_owls, boxed, film, logo, new_text, old_text, owl, owl_through_the_years, sample, samples,
  tour, tour_and_visit, under_logo,
}
import ./visits/helpers {
  Visit, captions, click_on_second_tile, down, end, escape, home, right, shift_tab, up,
}

with Fs, Disk, FileInfo, FileControl = FakeDisk.new()

test "a picture that several files draw is shown once, and f lists them" {
  var visit = Visit([("a.ans", "same"), ("b.ans", "other"), ("c.ans", "\x1b[0msame")])
  screen = visit.press("")
  expect screen.contains("2 pictures in 3 files") and screen.contains("a.ans +1")
  expect not screen.contains("c.ans") and visit.press("f").contains("c.ans")
  expect not visit.press(escape).contains("c.ans")
}

test "Enter opens the selected picture, and Esc goes back to it" {
  var visit = Visit([("a.ans", "first"), ("b.ans", "second")])
  expect visit.press("{end}\r").lines()[1] == "second"
  expect visit.press(escape).contains("2 pictures")
  expect visit.press("\r").lines()[1] == "second"
}

test "a picture is drawn in the VGA's colors" {
  var visit = Visit([("a.ans", "\x1b[1;33;44mhi")]), pane = tui.Pane.new(80, 24, 0)
  var display = tui.Display.new(tui.Modes {})
  _ = visit.press("\r")
  _ = pane.push(display.draw(visit.frame()))
  style = Style { color: :rgb(255, 255, 85), background: :rgb(0, 0, 170) }
  expect pane.row(1)[0] == tui.Run { text: "hi", style }
}

test "an ordinary terminal has three previews to a row, and the arrows move among them" {
  var visit = Visit([("a", "1"), ("b", "2"), ("c", "3"), ("d", "4"), ("1994/e", "5")])
  expect visit.press("{down}{right}").lines().any(line => line.words().list() == ["a", "b", "c"])
  expect ui.highlighted_text(visit.frame()).trim() == "e"
  expect visit.press("\r").starts_with("1994/e")
}

test "a preview shows the picture's outline" {
  var visit = Visit([("a.ans", "\x1b[41m   \x1b[40m \x1b[41m ")])
  expect visit.press("").contains("║▀▀▀ ▀  ")
}

test "a long name leaves room for the count of copies" {
  name = "the-longest-welcome-screen.ans"
  var visit = Visit([(name, "same"), ("z", "same")])
  expect visit.press("").contains("the-longest-welcome-… +1")
}

fn three_boards() -> Visit {
  Visit([("owl.ans", "Quiet nights"), ("hawk.ans", "The Owl's rival"), ("fox.ans", "Free files")])
}

test "the filter narrows the tiles with each key, and Esc clears it" {
  var visit = three_boards()
  expect visit.captions_after("/w") == ["owl.ans", "hawk.ans"]
  expect visit.captions_after("k") == ["hawk.ans"] and visit.press("").contains("1 match in")
  expect visit.press("z").contains("Nothing matches.")
  expect visit.captions_after("\x7f") == ["hawk.ans"]
  expect visit.captions_after(escape) == ["owl.ans", "hawk.ans", "fox.ans"]
  expect visit.rows_after("\r").0 == "The Owl's rival"
}

test "Tab switches between names and words" {
  var visit = three_boards()
  expect visit.captions_after("/owl") == ["owl.ans", "hawk.ans"]
  expect visit.captions_after("\t") == ["owl.ans"]
  expect visit.captions_after("\r\t") == ["hawk.ans"]
}

test "letters that are shortcuts can be typed in the filter" {
  var visit = three_boards()
  expect visit.captions_after("/q") == ["owl.ans"] and not visit.session.has_quit()
  expect visit.captions_after("\x7ffr") == ["fox.ans"]
}

test "after typing, the keys choose among the matches, and the filter outlasts a visit to one" {
  var visit = three_boards()
  expect visit.rows_after("/owl{each("\r", down)}{right}\r").0 == "The Owl's rival"
  expect visit.captions_after(escape) == ["owl.ans", "hawk.ans"]
  expect visit.captions_after("/ quiet") == ["owl.ans"]
}

test "a click on a tile, or Shift-Tab, ends the typing" {
  var visit = three_boards()
  (keys, chosen) = each((click_on_second_tile, "The Owl's rival"), (shift_tab, "Quiet nights"))
  _ = visit.press("/owl{keys}")
  expect visit.rows_after("\r").0 == chosen
}

test "all of the keys fit an ordinary terminal" {
  var visit = three_boards()
  expect visit.press("/owl\r").trim().ends_with("q quit")
}

test "q quits from the list of files" {
  var visit = three_boards()
  _ = visit.press("fq")
  expect visit.session.has_quit()
}

test "a blank picture says so when it's opened" {
  var visit = Visit([("a.ans", "gone\x1b[2K")])
  expect visit.press("\r").lines()[0].words().list() == ["a.ans", "blank"]
}

test "each tile has its own picture's preview, after filtering too" {
  var visit = Visit([("a", "\x1b[41m "), ("b", "\x1b[41m  "), ("c", "\x1b[41m   ")])
  expect visit.press("").lines()[3].replace("║", " ").words().list() == ["▀", "▀▀", "▀▀▀"]
  expect visit.press("/c").lines()[3].replace("║", " ").words().list() == ["▀▀▀"]
}

test "an empty folder says so" {
  var visit = Visit([])
  expect visit.press("\rf").contains("This folder has no screens.")
}

// Keys that are pressed at random have pages to turn here too.
fn any_kind_of_board() -> Visit {
  Visit(owl_through_the_years() + [("tour.ans", "{owl}\x0cHouse rules\x0c{owl}")])
}

// Returns the keys and clicks that the screen now responds to, except for q.
fn Visit.events_but_quit(edit self) -> List<tui.Event> {
  _ = @frame()
  @session.active_events().filter(event => event != :key(:char('q'), :plain))
}

test "r lists a picture's reworkings, with the most alike first" {
  var visit = Visit(owl_through_the_years())
  expect visit.captions_after(each("r", "\rr")) == ["1995.ans", "1993.ans"]
  screen = visit.press("")
  expect screen.starts_with("Reworkings of 1991.ans") and screen.contains("2 found")
  expect screen.contains("100% alike")
}

test "reworkings are found outside the filter too" {
  var visit = Visit(owl_through_the_years())
  expect visit.captions_after("/0199\rr") == ["1991.ans +1", "1995.ans"]
  expect visit.title_after("") == "Reworkings of 1993.ans"
}

test "a reworking can be opened, and Esc retraces each step" {
  var visit = Visit(owl_through_the_years())
  expect visit.press("\rr{right}\r").contains("555-0199")
  expect visit.press("r").starts_with("Reworkings of 1993.ans")
  expect visit.press(escape).contains("555-0199")
  expect visit.press(escape).starts_with("Reworkings of 1991.ans")
  expect ui.highlighted_text(visit.frame()).trim() == "1993.ans"
  expect visit.press(escape).contains("555-0134")
  expect visit.press(escape).contains("4 pictures in 5 files")
}

test "a picture with no reworkings says so" {
  var visit = Visit(owl_through_the_years())
  expect visit.press("{end}r\rfr").contains("No other screen looks like this one.")
}

// Presses r on the selected tile.
fn Visit.lists_only(edit self, name: Str, as_reworking_of: Str) -> Bool {
  @title_after("r") == "Reworkings of {as_reworking_of}"
    and @captions_after("") == [name]
    and @press("").contains("1 found")
}

// Presses r on each of the two files, and returns whether it listed the other.
fn list_each_other(a: [u8], b: [u8]) -> (Bool, Bool) {
  var visit = Visit.of_bytes([("a.ans", copy a), ("b.ans", copy b)])
  lists_b = visit.lists_only("b.ans", as_reworking_of: "a.ans")
  for key in [escape, right] { _ = visit.press(key) }
  (lists_b, visit.lists_only("a.ans", as_reworking_of: "b.ans"))
}

test "a logo with new words under it is a reworking" {
  lines = each(3, 4, 8)
  (a, b) = (under_logo(old_text[..lines]), under_logo(new_text[..lines]))
  expect list_each_other(screens.file(a), screens.file(b)) == (true, true)
}

test "a bare logo and the same with a page of text are reworkings" {
  page = under_logo(old_text + new_text)
  expect list_each_other(screens.file(logo), screens.file(page)) == (true, true)
}

test "a logo with new words is a reworking when it's recolored and moved too" {
  b = screens.file(screens.moved(under_logo(new_text), down: 2, right: 3), screens.red)
  expect list_each_other(screens.file(under_logo(old_text)), b) == (true, true)
}

test "a logo is a reworking when it's recolored black on a colored screen" {
  black_on_color = each("\x1b[30;46m\x1b[2J", "\x1b[30;47m\x1b[2J")
  b = screens.file(each(logo, under_logo(new_text)), black_on_color)
  expect list_each_other(screens.file(under_logo(old_text)), b) == (true, true)
}

test "a recolored copy comes before one with new words" {
  var visit = Visit.of_bytes([
    ("a.ans", screens.file(under_logo(old_text))),
    ("b.ans", screens.file(under_logo(new_text))),
    ("red.ans", screens.file(under_logo(old_text), screens.red)),
  ])

  expect visit.captions_after("r") == ["red.ans", "b.ans"]
  expect visit.title_after("") == "Reworkings of a.ans"
  screen = visit.press("")
  expect screen.contains("2 found") and screen.count("% alike") == 2
  expect screen.count("100% alike") == 1 and screen.cut_text("% alike").0.ends_with("100")
}

test "a logo above a very long text isn't called 0% alike" {
  numbers = List.filled_by(1000, at => "{(at + 1000).pow(5)} {(at + 2000).pow(5)} {at.pow(6)}")
  var visit = Visit.of_bytes([("a", screens.file(logo)), ("b", screens.file(under_logo(numbers)))])
  expect visit.press("r").contains("<1% alike")
}

test "the same plain box around other words isn't a reworking" {
  (a, b) = (screens.file(boxed(old_text, 72)), screens.file(boxed(new_text, 72)))
  var visit = Visit.of_bytes([("a.ans", a), ("b.ans", b)])
  expect visit.press("{each("", right)}r").contains("0 found")
}

test "another logo in the same lettering isn't a reworking" {
  var files = samples()
  files.insert(0, ("a.ans", screens.file(under_logo(old_text))))
  var visit = Visit.of_bytes(files)
  expect visit.press("r").contains("0 found")
  _ = visit.press(escape)
  expect visit.captions_after("/owl-1991\rr") == ["owl-1994.ans", "owl-xmas.ans"]
  expect visit.title_after("") == "Reworkings of owl-1991.ans"
  expect visit.press("").contains("2 found")
}

test "any keys work at any size, and Esc leads back to the front page" (
  choices: List<u8>,
  columns: u8,
  rows: u8,
) {
  var visit = any_kind_of_board()
  visit.session.resize((columns % 100, rows % 30))
  for choice in choices.first_items(30) {
    events = visit.events_but_quit()
    visit.session.send_event(events[choice % events.size])
  }

  _ = visit.frame()
  for _ in 0..visit.state.places.size + 2 { _ = visit.press(escape) }
  visit.session.resize((80, 24))
  expect visit.captions_after("").has("cove.ans") and visit.state.places.is_empty()
}

test "whatever is pressed or clicked, q then quits or is typed into the filter" (seed: u64) {
  var rng = random.new(seed), visit = any_kind_of_board()
  for _ in 0..1 + rng.below(12) {
    events = visit.events_but_quit()
    match rng.below(6) {
      0 => visit.session.send_keys("/")
      1 => visit.session.send_keys(shift_tab)
      else => visit.session.send_event(events[rng.below(events.size)])
    }
  }

  screen = visit.press("q")
  expect visit.session.has_quit() != (screen.contains("Filter:") and screen.lines()[1].has('q'))
}

// The first four are reworkings of one another, with different percentages.
const boards: List<(Text, Text)> = [
  ("ox.ans", "Welcome to the Night Owl\nCall 555-0134\nYour sysop is Ann"),
  ("wx.ans", "Welcome to the Night Owl\nCall 555-0199\nYour sysop is Ann"),
  ("ow.ans", "Welcome to the Night Fox\nCall 555-0134\nYour sysop is Ann, who is away"),
  ("xo.ans", "Welcome to the Night Owl\nCall 555-0134\nYour sysop is Max"),
  ("cove.ans", "Pirate Cove\nNo new users"),
]

// Returns the names that should be under this filter bar. Only o, w, x and / get typed into it.
fn names_for_filter(bar: Str) -> List<Text> {
  words = bar.words().list()[1..].filter(word => word.bytes.all(byte => "owx/".has(byte)))
  boards
    .filter(((name, text)) => words.all(word => {
      is_in_name = not bar.ends_with("words only") and name.contains(word)
      is_in_name or (not bar.ends_with("names only") and text.lower_ascii().contains(word))
    }))
    .map(((name, _)) => copy name)
}

fn board_fingerprint(name: Str) -> Fingerprint {
  (_, text) = boards.first_where(board => board.0 == name) else panic("{name} isn't a board")
  Fingerprint.new(screens.picture_of(text))
}

test "whatever is typed, the tiles match the filter, and each has its own percentage" (seed: u64) {
  var rng = random.new(seed), visit = Visit(boards)
  keys = ["/", "/", "o", "w", "x", " ", "\x7f", "\x15", "\t", "\r", "\r", down, right, escape]
  for _ in 0..40 {
    key = if not visit.state.is_typing and rng.below(4) == 0 {
      "r"
    } else {
      keys[rng.below(keys.size)]
    }

    screen = visit.press(key)
    names = captions(screen)
    if screen.starts_with("Bulletin Board") {
      expect names == names_for_filter(screen.lines()[1])
    } else if visit.title_after("").strip_prefix("Reworkings of ") is some(original) {
      fingerprint = board_fingerprint(original)
      shares = names.map(name => "{likeness.between(fingerprint, board_fingerprint(name))}%")
      expect shares.size == if original == "cove.ans" { 0 } else { 3 }
      unframed = screen.replace("═", " ")
      expect unframed.words().filter(word => word.ends_with("%")).map(share => copy share) == shares
    }
  }
}

test "each page is a picture, and the filter works on one at a time" {
  var visit = Visit([("tour.ans", tour)])
  expect visit.press("").contains("3 pictures in 1 file")
  (typed, count) = each(
    ("rules", "1 match"),
    ("tour", "3 matches"),
    ("tour goodbye", "1 match"),
    ("welcome goodbye", "0 matches"),
    ("p2", "0 matches"),
    ("page", "0 matches"),
  )

  expect visit.press("/{typed}").contains(" {count} in")
}

test "a file counts once, however many of its pages draw a picture" {
  var visit = Visit(tour_and_visit())
  screen = visit.press("")
  expect screen.contains("4 pictures in 3 files") and screen.contains(" +2")
  visit = Visit([("a.ans", "same\x0csame")])
  expect visit.press("").contains("1 picture in 1 file") and not visit.press("").contains("+")
}

test "a clear at the end of each sample changes nothing" {
  var plain = Visit.of_bytes(samples())
  var cleared =
    Visit.of_bytes(samples().map(((name, bytes)) => (copy name, concat([bytes, "\x1b[2J"]))))
  expect cleared.press("") == plain.press("")
}

test "a page's tile and title give its number, unless it's the file's only one" {
  var visit = Visit([("a.ans", "Hello\x0c"), ("old/tour.ans", tour)])
  expect visit.captions_after("") == ["a.ans", "tour.ans p1", "tour.ans p2", "tour.ans p3"]
  expect visit.title_after("\r") == "a.ans"
  _ = visit.press(escape)
  expect visit.title_after("{right}{right}\r") == "old/tour.ans, page 2 of 3"
  expect visit.title_after("r") == "Reworkings of old/tour.ans, page 2 of 3"
}

test "a picture goes by its first file and page" {
  var visit = Visit(tour_and_visit())
  expect visit.captions_after("")
    == ["tour.ans p1 +2", "tour.ans p2", "tour.ans p3", "visit.ans p2"]
  visit = Visit([("a.ans", "Goodbye"), ("tour.ans", tour)])
  expect visit.captions_after("") == ["a.ans +1", "tour.ans p1", "tour.ans p2"]
}

test "a file with no page is shown as it ends, with no label" {
  var visit = Visit([("a.ans", "\x1b[44m\x1b[2J")])
  expect visit.captions_after("") == ["a.ans"] and visit.title_after("\r") == "a.ans"
  expect visit.press("").contains("row 1 of 25, column 1 of 80")
}

test "words that were erased or hidden within a page aren't found" {
  var visit = Visit([("a.ans", "secret\r\x1b[KHello\x0c\x1b[8mhidden")])
  expect visit.captions_after("") == ["a.ans"] and visit.rows_after("\r").0 == "Hello"
  _ = visit.press(escape)
  expect visit.press("/{each("secret", "hidden")}").contains("0 matches")
}

test "a long name is cut short before the page number is" {
  name = each("x", "日", "\t", "\x01", "e\u{301}").repeat(90)
  var visit = Visit([(name, tour), ("z", "Welcome")])
  expect visit.press("").contains("… p1 +1")
  visit.session.resize((each(18, 30, 46, 47, 80), 24))
  expect visit.press("\r").lines()[0].contains("…, page 1 of 3 +1")
  expect visit.press("r").lines()[0].contains("…, page 1 of 3")
}

test "an animation says so, and only its last page is shown and searched" {
  var visit = Visit([("film.ans", film(20))])
  expect visit.press("").contains("20 pictures in 1 file")
  visit = Visit([("film.ans", film(21))])
  expect visit.press("").contains("1 picture in 1 file")
  expect visit.captions_after("") == ["film.ans last"]
  expect visit.title_after("\r") == "film.ans, last of 21 pages"
  expect visit.rows_after("").0 == "frame 21"
  _ = visit.press(escape)
  expect visit.press("/{each("20", "last")}").contains("0 matches")
}

test "so does its line under f, where another file's name is on the tile" {
  var visit = Visit([("a.ans", "frame 1000"), ("film.ans", film(1000))])
  expect visit.captions_after("") == ["a.ans +1"]
  expect visit.press("f").contains("film.ans, last of 1,000 pages")
}

test "pages of one file can be reworkings of each other" {
  var visit = Visit.of_bytes([both_owls()])
  expect visit.press("").contains("2 pictures in 1 file")
  (keys, other) = each(("", "both.ans p2"), (right, "both.ans p1"))
  expect visit.captions_after("{keys}r") == [other] and visit.press("").contains("91% alike")
}

test "pages are grouped with files of one page" {
  names = ["cove.ans", "owl-1991.ans", "owl-1994.ans", "owl-spare.ans", "owl-xmas.ans"]
  var visit = Visit.of_bytes([both_owls()] + names.map(name => (copy name, sample(name))))
  expect visit.press("").contains("4 pictures in 6 files")
  expect visit.captions_after("")
    == ["both.ans p1 +2", "both.ans p2 +1", "cove.ans", "owl-xmas.ans"]
}

test "n and p turn the pages whatever the filter, and one Esc goes back" {
  var visit = Visit([("tour.ans", tour)])
  expect visit.page_after("/rules\r\r") == ("tour.ans, page 2 of 3", "House rules")
  expect visit.page_after("n") == ("tour.ans, page 3 of 3", "Goodbye")
  expect visit.page_after("n") == ("tour.ans, page 3 of 3", "Goodbye")
  expect visit.page_after("pp") == ("tour.ans, page 1 of 3", "Welcome")
  expect visit.page_after("p") == ("tour.ans, page 1 of 3", "Welcome")
  expect visit.captions_after(escape) == ["tour.ans p2"]
  expect visit.press("").contains("Filter: rules") and visit.press("").contains("1 match in")
}

test "they stay with their file through a page that others share, and r acts on that page" {
  var visit = Visit(tour_and_visit())
  expect visit.page_after("/door\r\rn") == ("visit.ans, page 3 of 3 +2", "Welcome")
  expect visit.title_after("r") == "Reworkings of visit.ans, page 3 of 3"
  _ = visit.press(escape)
  expect visit.page_after("pp") == ("visit.ans, page 1 of 3 +2", "Welcome")
  expect visit.page_after("n") == ("visit.ans, page 2 of 3", "Door games")
  expect not visit.press("f").contains("tour.ans")
}

test "r lists the reworkings of the page that was turned to" {
  var visit = Visit.of_bytes([both_owls()])
  expect visit.captions_after("\rnr") == ["both.ans p1"]
}

test "n and p are offered only in an open picture whose file has other pages to show" {
  var visit = Visit([("a.ans", "Welcome"), ("film.ans", film(21)), ("tour.ans", tour)])
  expect not visit.press(each("", right)).contains("n next")
  screen = visit.press("\r")
  expect not screen.contains("n next") and not screen.contains("p prev")
  expect visit.press("n") == screen and visit.press("p") == screen
  _ = visit.press(escape)
  expect not visit.press(end).contains("n next")
  keys = copy visit.press("\r").trim().lines().last() else ""
  expect keys.contains("n next  p prev") and keys.ends_with("q quit")
}

test "f has a line for each file and page, and Enter opens the one that's chosen" {
  var visit = Visit(tour_and_visit())
  expect visit.files_after("f")
    == ["tour.ans, page 1 of 3", "visit.ans, page 1 of 3", "visit.ans, page 3 of 3", "w.ans"]
  _ = visit.press("{down}{down}{up}")
  expect ui.highlighted_text(visit.frame()).contains("visit.ans, page 1 of 3")
  expect visit.page_after("\r") == ("visit.ans, page 1 of 3 +2", "Welcome")
  expect visit.page_after("n") == ("visit.ans, page 2 of 3", "Door games")
  expect visit.page_after("n") == ("visit.ans, page 3 of 3 +2", "Welcome")
  expect visit.page_after("p") == ("visit.ans, page 2 of 3", "Door games")
  expect visit.files_after(escape) == [] and visit.press("").contains("4 pictures in 3 files")
}

test "Esc from a file that was chosen goes back to where f was pressed" {
  var visit = Visit(tour_and_visit())
  expect visit.title_after("\rf{end}\r") == "w.ans +2" and not visit.press("").contains("n next")
  expect visit.title_after(escape) == "tour.ans, page 1 of 3 +2"
}

test "the pages don't turn under the list of files" {
  var visit = Visit(tour_and_visit())
  expect visit.title_after("\rfnf") == "tour.ans, page 1 of 3 +2"
}

test "a long list of files scrolls to its end" {
  var visit = Visit.of_bytes(List.filled_by(40, at => ("{at}.ans", copy "a\x0ca".bytes)))
  expect visit.files_after("f{down.repeat(79)}").last() == "39.ans, page 2 of 2"
  expect visit.title_after("\r") == "39.ans, page 2 of 2 +39"
}

// The files share a few pages, and some are animations. Every line under every tile is opened.
test "every page is listed once, and n and p lead from it through just its own file" (seed: u64) {
  var rng = random.new(seed)
  files = List.filled_by(1 + rng.below(3), _ => {
    List.filled_by([1, 2, 3, 4, 21][rng.below(5)], _ => "word{rng.below(3)}")
  })

  // Each file has a title and a first row for each page that's shown.
  expected = List.filled_by(files.size, file => {
    (name, count) = ("{file}.ans", files[file].size)
    if count == 1 { return [(name, copy files[file][0])] }
    if count == 21 { return [("{name}, last of 21 pages", copy files[file][20])] }
    List.filled_by(count, at => ("{name}, page {at + 1} of {count}", copy files[file][at]))
  })

  var visit = Visit.of_bytes(List.filled_by(files.size, at => {
    ("{at}.ans", copy files[at].join("\x0c").bytes)
  }))

  var reached = List<(Text, Text)>()
  for tile_at in 0..visit.captions_after("").size {
    lines = visit.files_after("{home}{right.repeat(tile_at)}f")
    _ = visit.press(escape)
    for line_at, line in lines {
      own = expected[line.cut('.').0.to_int() else panic("{line} isn't a file")]
      var at = own.find_where(page => page.0 == line) else panic("{line} isn't a page")
      reached.push(own[at])
      _ = visit.press("f{down.repeat(line_at)}\r")
      for _ in 0..6 {
        (title, row) = visit.page_after("")
        expect (copy title.cut_text(" +").0, row) == own[at]
        is_next = rng.below(2) == 0
        _ = visit.press(if is_next { "n" } else { "p" })
        at = (if is_next { at + 1 } else { at - 1 }).clamp(0, own.size - 1)
      }

      expect visit.press(escape).starts_with("Bulletin Board")
    }
  }

  // The tiles are in order of their first pages, and so are the lines under each.
  all = expected.flat_map(pages => copy pages)
  expect reached == all.sorted_by(page => all.find_where(first => first.1 == page.1) else 0)
}

test "the lighthouse sample has a logo, the rules and a login" {
  var visit = Visit.of_bytes(samples())
  expect visit.title_after("/rules\r\r") == "lighthouse.ans, page 2 of 3"
  expect visit.press("p").contains("L I G H T") and visit.press("nn").contains("Login:")
}
