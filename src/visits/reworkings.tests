// Listing a picture's reworkings with r.
import system { FakeDisk }
import extra/term_ui as ui
import ../screens {
  both_owls, boxed, logo, new_text, old_text, owl_through_the_years, samples, under_logo,
}
import ./helpers { Visit, end, escape, right }

with Fs, Disk, FileInfo, FileControl = FakeDisk.new()

test "r lists a picture's reworkings, with the most alike first" {
  var visit = Visit(owl_through_the_years())
  expect visit.captions_after(each("r", "\rr")) == ["1995.ans", "1993.ans"]
  screen = visit.press("")
  expect screen.starts_with("Reworkings of 1991.ans") and screen.contains("2 found")
  expect screen.contains("100% alike")
}

test "reworkings are found outside the filter too" {
  var visit = Visit(owl_through_the_years())
  expect visit.captions_after("/0199\rr") == ["1991.ans +1", "1995.ans"]
  expect visit.title_after("") == "Reworkings of 1993.ans"
}

test "a reworking can be opened, and Esc retraces each step" {
  var visit = Visit(owl_through_the_years())
  expect visit.press("\rr{right}\r").contains("555-0199")
  expect visit.press("r").starts_with("Reworkings of 1993.ans")
  expect visit.press(escape).contains("555-0199")
  expect visit.press(escape).starts_with("Reworkings of 1991.ans")
  expect ui.highlighted_text(visit.frame()).trim() == "1993.ans"
  expect visit.press(escape).contains("555-0134")
  expect visit.press(escape).contains("4 pictures in 5 files")
}

test "a picture with no reworkings says so" {
  var visit = Visit(owl_through_the_years())
  expect visit.press("{end}r\rfr").contains("No other screen looks like this one.")
}

// Presses r on the selected tile.
fn Visit.lists_only(edit self, name: Str, as_reworking_of: Str) -> Bool {
  @title_after("r") == "Reworkings of {as_reworking_of}"
    and @captions_after("") == [name]
    and @press("").contains("1 found")
}

// Presses r on each of the two files, and returns whether it listed the other.
fn list_each_other(a: [u8], b: [u8]) -> (Bool, Bool) {
  var visit = Visit.of_bytes([("a.ans", copy a), ("b.ans", copy b)])
  lists_b = visit.lists_only("b.ans", as_reworking_of: "a.ans")
  for key in [escape, right] { _ = visit.press(key) }
  (lists_b, visit.lists_only("a.ans", as_reworking_of: "b.ans"))
}

test "a logo with new words under it is a reworking" {
  lines = each(3, 4, 8)
  (a, b) = (under_logo(old_text[..lines]), under_logo(new_text[..lines]))
  expect list_each_other(screens.file(a), screens.file(b)) == (true, true)
}

test "a bare logo and the same with a screenful of text are reworkings" {
  wordy = under_logo(old_text + new_text)
  expect list_each_other(screens.file(logo), screens.file(wordy)) == (true, true)
}

test "a logo with new words is a reworking when it's recolored and moved too" {
  b = screens.file(screens.moved(under_logo(new_text), down: 2, right: 3), screens.red)
  expect list_each_other(screens.file(under_logo(old_text)), b) == (true, true)
}

test "a logo is a reworking when it's recolored black on a colored screen" {
  black_on_color = each("\x1b[30;46m\x1b[2J", "\x1b[30;47m\x1b[2J")
  b = screens.file(each(logo, under_logo(new_text)), black_on_color)
  expect list_each_other(screens.file(under_logo(old_text)), b) == (true, true)
}

test "a recolored copy comes before one with new words" {
  var visit = Visit.of_bytes([
    ("a.ans", screens.file(under_logo(old_text))),
    ("b.ans", screens.file(under_logo(new_text))),
    ("red.ans", screens.file(under_logo(old_text), screens.red)),
  ])

  expect visit.captions_after("r") == ["red.ans", "b.ans"]
  expect visit.title_after("") == "Reworkings of a.ans"
  screen = visit.press("")
  expect screen.contains("2 found") and screen.count("% alike") == 2
  expect screen.count("100% alike") == 1 and screen.cut_text("% alike").0.ends_with("100")
}

test "a logo above a very long text isn't called 0% alike" {
  numbers = List.filled_by(1000, at => "{(at + 1000).pow(5)} {(at + 2000).pow(5)} {at.pow(6)}")
  var visit = Visit.of_bytes([("a", screens.file(logo)), ("b", screens.file(under_logo(numbers)))])
  expect visit.press("r").contains("<1% alike")
}

test "the same plain box around other words isn't a reworking" {
  (a, b) = (screens.file(boxed(old_text, 72)), screens.file(boxed(new_text, 72)))
  var visit = Visit.of_bytes([("a.ans", a), ("b.ans", b)])
  expect visit.press("{each("", right)}r").contains("0 found")
}

test "another logo in the same lettering isn't a reworking" {
  var files = samples()
  files.insert(0, ("a.ans", screens.file(under_logo(old_text))))
  var visit = Visit.of_bytes(files)
  expect visit.press("r").contains("0 found")
  _ = visit.press(escape)
  expect visit.captions_after("/owl-1991\rr") == ["owl-1994.ans", "owl-xmas.ans"]
  expect visit.title_after("") == "Reworkings of owl-1991.ans"
  expect visit.press("").contains("2 found")
}

test "pages of one file can be reworkings of each other" {
  var visit = Visit.of_bytes([both_owls()])
  expect visit.press("").contains("2 pictures in 1 file")
  (keys, other) = each(("", "both.ans p2"), (right, "both.ans p1"))
  expect visit.captions_after("{keys}r") == [other] and visit.press("").contains("91% alike")
}

test "r lists the reworkings of the page that was turned to" {
  var visit = Visit.of_bytes([both_owls()])
  expect visit.captions_after("\rnr") == ["both.ans p1"]
}
