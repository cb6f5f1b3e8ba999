import ./drawing

fn film(frames: Size) -> Pages {
  drawing.draw(List.filled_by(frames, at => "frame {at + 1}\x0c").join(""))
}

test "20 pages are all shown, and of more only the last" {
  expect film(20).shown.size == 20 and not film(20).is_animation()
  frames = each(21, 22, 100)
  expect film(frames).shown.map(page => page.text()) == ["frame {frames}"]
  expect film(frames).count == frames and film(frames).is_animation()
}

test "so are 10,000 rows, not counting the blank ones" {
  first = each("a\n", "a\n\n").repeat(5000)
  expect drawing.draw("{first}\x0c{"b\n".repeat(5000)}").shown.size == 2
  drawn = drawing.draw("{first}\x0c{"b\n".repeat(5001)}\x0cc")
  expect drawn.count == 3 and drawn.shown.map(page => page.text()) == ["c"]
}

test "a row that a clear painted has something on it" {
  expect not drawing.draw("{"a\n".repeat(9975)}\x1b[44m\x0cb").is_animation()
  expect drawing.draw("{"a\n".repeat(9976)}\x1b[44m\x0cb").is_animation()
}
