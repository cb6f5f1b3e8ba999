// The overview's tiles, and opening a picture from one.
import system { FakeDisk }
import extra/term_ui as ui
import extra/tui { Style }
import ./helpers { Visit, down, end, escape, right }

with Fs, Disk, FileInfo, FileControl = FakeDisk.new()

test "an ordinary terminal has three previews to a row, and the arrows move among them" {
  var visit = Visit([("a", "1"), ("b", "2"), ("c", "3"), ("d", "4"), ("1994/e", "5")])
  expect visit.press("{down}{right}").lines().any(line => line.words().list() == ["a", "b", "c"])
  expect ui.highlighted_text(visit.frame()).trim() == "e"
  expect visit.press("\r").starts_with("1994/e")
}

test "a preview shows the picture's outline" {
  var visit = Visit([("a.ans", "\x1b[41m   \x1b[40m \x1b[41m ")])
  expect visit.press("").contains("║▀▀▀ ▀  ")
}

test "each tile has its own picture's preview, after filtering too" {
  var visit = Visit([("a", "\x1b[41m "), ("b", "\x1b[41m  "), ("c", "\x1b[41m   ")])
  expect visit.press("").lines()[3].replace("║", " ").words().list() == ["▀", "▀▀", "▀▀▀"]
  expect visit.press("/c").lines()[3].replace("║", " ").words().list() == ["▀▀▀"]
}

test "a long name leaves room for the count of copies" {
  name = "the-longest-welcome-screen.ans"
  var visit = Visit([(name, "same"), ("z", "same")])
  expect visit.press("").contains("the-longest-welcome-… +1")
}

test "an empty folder says so" {
  var visit = Visit([])
  expect visit.press("\rf").contains("This folder has no screens.")
}

test "Enter opens the selected picture, and Esc goes back to it" {
  var visit = Visit([("a.ans", "first"), ("b.ans", "second")])
  expect visit.press("{end}\r").lines()[1] == "second"
  expect visit.press(escape).contains("2 pictures")
  expect visit.press("\r").lines()[1] == "second"
}

test "a picture is drawn in the VGA's colors" {
  var visit = Visit([("a.ans", "\x1b[1;33;44mhi")]), pane = tui.Pane.new(80, 24, 0)
  var display = tui.Display.new(tui.Modes {})
  _ = visit.press("\r")
  _ = pane.push(display.draw(visit.frame()))
  style = Style { color: :rgb(255, 255, 85), background: :rgb(0, 0, 170) }
  expect pane.row(1)[0] == tui.Run { text: "hi", style }
}

test "a blank picture says so when it's opened" {
  var visit = Visit([("a.ans", "gone\x1b[2K")])
  expect visit.press("\r").lines()[0].words().list() == ["a.ans", "blank"]
}
