// Files with several pages: their tiles and titles, and turning them with n and p.
import random
import system { FakeDisk }
import ../screens { both_owls, film, sample, samples, tour, tour_and_visit }
import ./helpers { Visit, down, end, escape, home, right }

with Fs, Disk, FileInfo, FileControl = FakeDisk.new()

test "each page is a picture, and the filter works on one at a time" {
  var visit = Visit([("tour.ans", tour)])
  expect visit.press("").contains("3 pictures in 1 file")
  (typed, count) = each(
    ("rules", "1 match"),
    ("tour", "3 matches"),
    ("tour goodbye", "1 match"),
    ("welcome goodbye", "0 matches"),
    ("p2", "0 matches"),
    ("page", "0 matches"),
  )

  expect visit.press("/{typed}").contains(" {count} in")
}

test "a file counts once, however many of its pages draw a picture" {
  var visit = Visit(tour_and_visit())
  screen = visit.press("")
  expect screen.contains("4 pictures in 3 files") and screen.contains(" +2")
  visit = Visit([("a.ans", "same\x0csame")])
  expect visit.press("").contains("1 picture in 1 file") and not visit.press("").contains("+")
}

test "a clear at the end of each sample changes nothing" {
  var plain = Visit.of_bytes(samples())
  var cleared =
    Visit.of_bytes(samples().map(((name, bytes)) => (copy name, concat([bytes, "\x1b[2J"]))))
  expect cleared.press("") == plain.press("")
}

test "a page's tile and title give its number, unless it's the file's only one" {
  var visit = Visit([("a.ans", "Hello\x0c"), ("old/tour.ans", tour)])
  expect visit.captions_after("") == ["a.ans", "tour.ans p1", "tour.ans p2", "tour.ans p3"]
  expect visit.title_after("\r") == "a.ans"
  _ = visit.press(escape)
  expect visit.title_after("{right}{right}\r") == "old/tour.ans, page 2 of 3"
  expect visit.title_after("r") == "Reworkings of old/tour.ans, page 2 of 3"
}

test "a picture goes by its first file and page" {
  var visit = Visit(tour_and_visit())
  expect visit.captions_after("")
    == ["tour.ans p1 +2", "tour.ans p2", "tour.ans p3", "visit.ans p2"]
  visit = Visit([("a.ans", "Goodbye"), ("tour.ans", tour)])
  expect visit.captions_after("") == ["a.ans +1", "tour.ans p1", "tour.ans p2"]
}

test "a file with no page is shown as it ends, with no label" {
  var visit = Visit([("a.ans", "\x1b[44m\x1b[2J")])
  expect visit.captions_after("") == ["a.ans"] and visit.title_after("\r") == "a.ans"
  expect visit.press("").contains("row 1 of 25, column 1 of 80")
}

test "words that were erased or hidden within a page aren't found" {
  var visit = Visit([("a.ans", "secret\r\x1b[KHello\x0c\x1b[8mhidden")])
  expect visit.captions_after("") == ["a.ans"] and visit.rows_after("\r").0 == "Hello"
  _ = visit.press(escape)
  expect visit.press("/{each("secret", "hidden")}").contains("0 matches")
}

test "a long name is cut short before the page number is" {
  name = each("x", "日", "\t", "\x01", "e\u{301}").repeat(90)
  var visit = Visit([(name, tour), ("z", "Welcome")])
  expect visit.press("").contains("… p1 +1")
  visit.session.resize((each(18, 30, 46, 47, 80), 24))
  expect visit.press("\r").lines()[0].contains("…, page 1 of 3 +1")
  expect visit.press("r").lines()[0].contains("…, page 1 of 3")
}

test "an animation says so, and only its last page is shown and searched" {
  var visit = Visit([("film.ans", film(20))])
  expect visit.press("").contains("20 pictures in 1 file")
  visit = Visit([("film.ans", film(21))])
  expect visit.press("").contains("1 picture in 1 file")
  expect visit.captions_after("") == ["film.ans last"]
  expect visit.title_after("\r") == "film.ans, last of 21 pages"
  expect visit.rows_after("").0 == "frame 21"
  _ = visit.press(escape)
  expect visit.press("/{each("20", "last")}").contains("0 matches")
}

test "pages are grouped with files of one page" {
  names = ["cove.ans", "owl-1991.ans", "owl-1994.ans", "owl-spare.ans", "owl-xmas.ans"]
  var visit = Visit.of_bytes([both_owls()] + names.map(name => (copy name, sample(name))))
  expect visit.press("").contains("4 pictures in 6 files")
  expect visit.captions_after("")
    == ["both.ans p1 +2", "both.ans p2 +1", "cove.ans", "owl-xmas.ans"]
}

test "n and p turn the pages whatever the filter, and one Esc goes back" {
  var visit = Visit([("tour.ans", tour)])
  expect visit.page_after("/rules\r\r") == ("tour.ans, page 2 of 3", "House rules")
  expect visit.page_after("n") == ("tour.ans, page 3 of 3", "Goodbye")
  expect visit.page_after("n") == ("tour.ans, page 3 of 3", "Goodbye")
  expect visit.page_after("pp") == ("tour.ans, page 1 of 3", "Welcome")
  expect visit.page_after("p") == ("tour.ans, page 1 of 3", "Welcome")
  expect visit.captions_after(escape) == ["tour.ans p2"]
  expect visit.press("").contains("Filter: rules") and visit.press("").contains("1 match in")
}

test "n and p stay with their file through a page that others share, and r acts on that page" {
  var visit = Visit(tour_and_visit())
  expect visit.page_after("/door\r\rn") == ("visit.ans, page 3 of 3 +2", "Welcome")
  expect visit.title_after("r") == "Reworkings of visit.ans, page 3 of 3"
  _ = visit.press(escape)
  expect visit.page_after("pp") == ("visit.ans, page 1 of 3 +2", "Welcome")
  expect visit.page_after("n") == ("visit.ans, page 2 of 3", "Door games")
  expect not visit.press("f").contains("tour.ans")
}

test "n and p are offered only in an open picture whose file has other pages to show" {
  var visit = Visit([("a.ans", "Welcome"), ("film.ans", film(21)), ("tour.ans", tour)])
  expect not visit.press(each("", right)).contains("n next")
  screen = visit.press("\r")
  expect not screen.contains("n next") and not screen.contains("p prev")
  expect visit.press("n") == screen and visit.press("p") == screen
  _ = visit.press(escape)
  expect not visit.press(end).contains("n next")
  keys = copy visit.press("\r").trim().lines().last() else ""
  expect keys.contains("n next  p prev") and keys.ends_with("q quit")
}

test "the lighthouse sample has a logo, the rules and a login" {
  var visit = Visit.of_bytes(samples())
  expect visit.title_after("/rules\r\r") == "lighthouse.ans, page 2 of 3"
  expect visit.press("p").contains("L I G H T") and visit.press("nn").contains("Login:")
}

// The files share a few pages, and some are animations. Every line under every tile is opened.
test "every page is listed once, and n and p lead from it through just its own file" (seed: u64) {
  set_time_limit(120s)
  var rng = random.new(seed)
  files = List.filled_by(1 + rng.below(3), _ => {
    List.filled_by([1, 2, 3, 4, 21][rng.below(5)], _ => "word{rng.below(3)}")
  })

  // Each file has a title and a first row for each page that's shown.
  expected = List.filled_by(files.size, file => {
    (name, count) = ("{file}.ans", files[file].size)
    if count == 1 { return [(name, copy files[file][0])] }
    if count == 21 { return [("{name}, last of 21 pages", copy files[file][20])] }
    List.filled_by(count, at => ("{name}, page {at + 1} of {count}", copy files[file][at]))
  })

  var visit = Visit.of_bytes(List.filled_by(files.size, at => {
    ("{at}.ans", copy files[at].join("\x0c").bytes)
  }))

  var reached = List<(Text, Text)>()
  for tile_at in 0..visit.captions_after("").size {
    lines = visit.files_after("{home}{right.repeat(tile_at)}f")
    _ = visit.press(escape)
    for line_at, line in lines {
      own = expected[line.cut('.').0.to_int() else panic("{line} isn't a file")]
      var at = own.find_where(page => page.0 == line) else panic("{line} isn't a page")
      reached.push(own[at])
      _ = visit.press("f{down.repeat(line_at)}\r")
      for _ in 0..6 {
        (title, row) = visit.page_after("")
        expect (copy title.cut_text(" +").0, row) == own[at]
        is_next = rng.below(2) == 0
        _ = visit.press(if is_next { "n" } else { "p" })
        at = (if is_next { at + 1 } else { at - 1 }).clamp(0, own.size - 1)
      }

      expect visit.press(escape).starts_with("Bulletin Board")
    }
  }

  // The tiles are in order of their first pages, and so are the lines under each.
  all = expected.flat_map(pages => copy pages)
  expect reached == all.sorted_by(page => all.find_where(first => first.1 == page.1) else 0)
}
