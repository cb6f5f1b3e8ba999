// Saving the open page with s. ../saving.tests has the cases that depend on the disk.
import io
import system { FakeDisk }
import ../screens { film, numbered_lines, owl, tour }
import ./helpers { Visit, down, end, escape, right, wheel_down }

with Fs, Disk, FileInfo, FileControl = FakeDisk.new()

// Returns the name and the text of each file in the folder that the gallery was started from.
fn saved_files() -> List<(Text, Text)> {
  io.list_names(".").map(name => (copy name, io.read_text("./{name}")))
}

test "an open picture offers s, and all of its keys fit an ordinary terminal" {
  var visit = Visit([("tour.ans", tour)])
  expect visit.bottom_line_after("\r")
    == "n next  p prev  down scroll  s save  r reworkings  f files  escape back  q quit"
}

test "s saves the open page, and says so until the next key" {
  hello = concat(["\x1b[1;31mHello\x1b[3;3H", [0xc9, 0xcd, 0xbb]])
  var visit = Visit.of_bytes([("hello.ans", hello)])
  keys = visit.bottom_line_after("\r")
  expect visit.bottom_line_after("s") == "Saved hello.txt"
  expect saved_files() == [("hello.txt", "Hello\n\n  ╔═╗\n")]
  visit.session.resize((80, 30))
  expect visit.bottom_line_after(each("", "s", wheel_down)) == "Saved hello.txt"
  expect visit.bottom_line_after(each(down, "z", "ff")) == keys
}

test "s saves the page that was turned to, or an animation's last" {
  var visit = Visit([("1994/tour.ans", "Welcome\x0cHouse rules\x0cGoodbye")])
  expect visit.bottom_line_after("\rns") == "Saved tour-p2.txt"
  expect saved_files() == [("tour-p2.txt", "House rules\n")]
  visit = Visit([("film.ans", film(21))])
  expect visit.bottom_line_after("\rs") == "Saved film-p21.txt"
  expect io.read_text("film-p21.txt") == "frame 21\n"
}

test "s leaves out what can't be seen, and a picture with no characters gives an empty file" {
  var visit = Visit([
    ("WELCOME", "secret\r\x1b[KHi\x1b[8mxx\x1b[0myou\x1b[44m\x1b[K\r\n\x1b[K"),
    ("blue.v2.ANS", "\x1b[44m\x1b[2J"),
  ])

  for keys in ["\rs", escape, right, "\rs"] { _ = visit.press(keys) }
  expect saved_files() == [("WELCOME.txt", "Hi  you\n"), ("blue.v2.txt", "")]
}

test "a tab stops at the last column, so what follows it is saved on two lines" {
  var visit = Visit([("a.ans", "\x1b[1;75Ha\tbc")])
  expect visit.bottom_line_after("\rs") == "Saved a.txt"
  expect saved_files() == [("a.txt", "{" ".repeat(74)}a    b\nc\n")]
}

test "s saves nothing from the overview, a filter, the reworkings or the list of files" {
  var visit = Visit([("a.ans", owl), ("b.ans", "\x1b[35m{owl}")])
  expect not visit.press(each("", "/", "\rr", "\rf")).contains("s save")
  expect not visit.press("s").contains("aved") and saved_files() == []
  expect visit.state.filter.typed == if visit.state.is_typing { "s" } else { "" }
}

test "a saved page is named for the file in the title" {
  var visit = Visit([("a.ans", "Owl"), ("b.ans", "Owl")])
  expect visit.bottom_line_after("sf{down}\rs") == "Saved b.txt"
  expect saved_files() == [("b.txt", "Owl\n")]
}

test "the whole page is saved however it's scrolled, and the view stays" {
  var visit = Visit([("long.ans", numbered_lines(100))])
  expect visit.rows_after("\r{end}s") == ("line 79", "line 100")
  expect saved_files() == [("long.txt", "{numbered_lines(100)}\n")]
}

test "a picture of more than 10,000 rows isn't saved" {
  var visit = Visit([("tall.ans", "\x1b[10001;1Hx")])
  expect visit.bottom_line_after("\rs") == "Not saved: the picture is more than 10,000 rows tall"
  expect saved_files() == []
  visit = Visit([("tall.ans", "\x1b[10000;1Hx")])
  expect visit.bottom_line_after("\rs") == "Saved tall.txt"
}

test "a save that fails says why, however long the name, and the gallery carries on" {
  stem = "hello".repeat(each(1, 30))
  io.make_folders("./{stem}.txt")
  var visit = Visit([("{stem}.ans", "Hello")])
  expect visit.bottom_line_after("\rs").starts_with("Not saved: it's a folder (hello")
  expect Fs.files.is_empty() and visit.press(escape).starts_with("Bulletin Board")
}
