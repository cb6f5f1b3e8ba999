import ./drawing
import ./screens { film }

test "20 pages are all shown, and of more only the last" {
  twenty = drawing.draw(film(20))
  expect twenty.shown.size == 20 and not twenty.is_animation()
  frames = each(21, 22, 100)
  more = drawing.draw(film(frames))
  expect more.shown.map(page => page.text()) == ["frame {frames}"]
  expect more.count == frames and more.is_animation()
}

test "pages with 10,000 rows that aren't blank are all shown, and with more only the last" {
  first = each("a\n", "a\n\n").repeat(5000)
  expect drawing.draw("{first}\x0c{"b\n".repeat(5000)}").shown.size == 2
  drawn = drawing.draw("{first}\x0c{"b\n".repeat(5001)}\x0cc")
  expect drawn.count == 3 and drawn.shown.map(page => page.text()) == ["c"]
}

test "a row that a clear painted counts toward an animation's 10,000" {
  expect not drawing.draw("{"a\n".repeat(9975)}\x1b[44m\x0cb").is_animation()
  expect drawing.draw("{"a\n".repeat(9976)}\x1b[44m\x0cb").is_animation()
}
