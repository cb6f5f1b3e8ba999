// Returns the color and the background of a letter.
fn colors(numbers: [Number], has_bright_backgrounds: Bool = false) -> (Color, Color) {
  var pen = Pen { has_bright_backgrounds }
  pen.set_attributes(numbers)
  cell = pen.cell('x')
  (cell.color, cell.background)
}

test "writing is gray on black, at first and after a reset" {
  expect colors([]) == (7, 0) and colors([1, 5, 7, 8, 31, 44, 0]) == (7, 0)
  expect colors([31, 44, 39]) == (7, 4) and colors([31, 44, 49]) == (1, 0)
}

test "bold is a bright color" {
  expect colors([1, 31]) == (9, 0) and colors([31, 1]) == (9, 0) and colors([91]) == (9, 0)
  expect colors([1, 30]) == (8, 0) and colors([1, 31, 22]) == (1, 0)
}

test "reversing swaps the colors, and bold stays with the writing" {
  expect colors([31, 44, 7]) == (4, 1) and colors([1, 31, 44, 7]) == (12, 1)
  expect colors([31, 44, 7, 27]) == (1, 4)
}

test "blinking is a bright background only where that was asked for" {
  expect colors([5, 44]) == (7, 4) and colors([104]) == (7, 12)
  expect colors([0, 5, 44], has_bright_backgrounds: true) == (7, 12)
  expect colors([5, 44, 25], has_bright_backgrounds: true) == (7, 4)
}

test "concealed writing leaves only its background" {
  expect colors([44, 8]) == (4, 4) and colors([44, 8, 28]) == (7, 4)
}

test "a later terminal's color is skipped with all of its numbers" {
  expect colors([38, 5, 31, 44]) == (7, 4) and colors([48, 2, 1, 7, 8, 32]) == (2, 0)
  expect colors([32, 38]) == (2, 0) and colors([32, 38, 2, 1]) == (2, 0)
}
