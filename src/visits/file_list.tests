// Listing the files and pages that draw a picture with f.
import system { FakeDisk }
import extra/term_ui as ui
import ../screens { film, tour_and_visit }
import ./helpers { Visit, down, end, escape, up }

with Fs, Disk, FileInfo, FileControl = FakeDisk.new()

test "a picture that several files draw is shown once, and f lists them" {
  var visit = Visit([("a.ans", "same"), ("b.ans", "other"), ("c.ans", "\x1b[0msame")])
  screen = visit.press("")
  expect screen.contains("2 pictures in 3 files") and screen.contains("a.ans +1")
  expect not screen.contains("c.ans") and visit.press("f").contains("c.ans")
  expect not visit.press(escape).contains("c.ans")
}

test "f has a line for each file and page, and Enter opens the one that's chosen" {
  var visit = Visit(tour_and_visit())
  expect visit.files_after("f")
    == ["tour.ans, page 1 of 3", "visit.ans, page 1 of 3", "visit.ans, page 3 of 3", "w.ans"]
  _ = visit.press("{down}{down}{up}")
  expect ui.highlighted_text(visit.frame()).contains("visit.ans, page 1 of 3")
  expect visit.page_after("\r") == ("visit.ans, page 1 of 3 +2", "Welcome")
  expect visit.page_after("n") == ("visit.ans, page 2 of 3", "Door games")
  expect visit.page_after("n") == ("visit.ans, page 3 of 3 +2", "Welcome")
  expect visit.page_after("p") == ("visit.ans, page 2 of 3", "Door games")
  expect visit.files_after(escape) == [] and visit.press("").contains("4 pictures in 3 files")
}

test "f tells of an animation, even where another file's name is on the tile" {
  var visit = Visit([("a.ans", "frame 1000"), ("film.ans", film(1000))])
  expect visit.captions_after("") == ["a.ans +1"]
  expect visit.press("f").contains("film.ans, last of 1,000 pages")
}

test "Esc from a file that was chosen goes back to where f was pressed" {
  var visit = Visit(tour_and_visit())
  expect visit.title_after("\rf{end}\r") == "w.ans +2" and not visit.press("").contains("n next")
  expect visit.title_after(escape) == "tour.ans, page 1 of 3 +2"
}

test "the pages don't turn under the list of files" {
  var visit = Visit(tour_and_visit())
  expect visit.title_after("\rfnf") == "tour.ans, page 1 of 3 +2"
}

test "a long list of files scrolls to its end" {
  var visit = Visit.of_bytes(List.filled_by(40, at => ("{at}.ans", copy "a\x0ca".bytes)))
  expect visit.files_after("f{down.repeat(79)}").last() == "39.ans, page 2 of 2"
  expect visit.title_after("\r") == "39.ans, page 2 of 2 +39"
}

test "q quits from the list of files" {
  var visit = Visit(tour_and_visit())
  _ = visit.press("fq")
  expect visit.session.has_quit()
}
