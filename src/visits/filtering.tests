// Typing a filter, and choosing among its matches.
import system { FakeDisk }
import ./helpers { Visit, click_on_second_tile, down, escape, right, shift_tab }

with Fs, Disk, FileInfo, FileControl = FakeDisk.new()

fn three_boards() -> Visit {
  Visit([("owl.ans", "Quiet nights"), ("hawk.ans", "The Owl's rival"), ("fox.ans", "Free files")])
}

test "the filter narrows the tiles with each key, and Esc clears it" {
  var visit = three_boards()
  expect visit.captions_after("/w") == ["owl.ans", "hawk.ans"]
  expect visit.captions_after("k") == ["hawk.ans"] and visit.press("").contains("1 match in")
  expect visit.press("z").contains("Nothing matches.")
  expect visit.captions_after("\x7f") == ["hawk.ans"]
  expect visit.captions_after(escape) == ["owl.ans", "hawk.ans", "fox.ans"]
  expect visit.rows_after("\r").0 == "The Owl's rival"
}

test "Tab switches between names and words" {
  var visit = three_boards()
  expect visit.captions_after("/owl") == ["owl.ans", "hawk.ans"]
  expect visit.captions_after("\t") == ["owl.ans"]
  expect visit.captions_after("\r\t") == ["hawk.ans"]
}

test "letters that are shortcuts can be typed in the filter" {
  var visit = three_boards()
  expect visit.captions_after("/q") == ["owl.ans"] and not visit.session.has_quit()
  expect visit.captions_after("\x7ffr") == ["fox.ans"]
}

test "after typing, the keys choose among the matches, and the filter outlasts a visit to one" {
  var visit = three_boards()
  expect visit.rows_after("/owl{each("\r", down)}{right}\r").0 == "The Owl's rival"
  expect visit.captions_after(escape) == ["owl.ans", "hawk.ans"]
  expect visit.captions_after("/ quiet") == ["owl.ans"]
}

test "a click on a tile, or Shift-Tab, ends the typing" {
  var visit = three_boards()
  (keys, chosen) = each((click_on_second_tile, "The Owl's rival"), (shift_tab, "Quiet nights"))
  _ = visit.press("/owl{keys}")
  expect visit.rows_after("\r").0 == chosen
}

test "all of the keys of a filtered overview fit an ordinary terminal" {
  var visit = three_boards()
  expect visit.press("/owl\r").trim().ends_with("q quit")
}
