const red: Color = 1
const blue: Color = 4

fn grid_of(lines: [(Row, Str)]) -> Grid {
  var rows = SortedMap.new<Row, List<Cell>>()
  for (row, text) in lines {
    _ = rows.put(row, text.bytes.map(code => Cell.new(code, gray, black)))
  }

  Grid.new(rows)
}

test "a color that can't be seen makes no difference to a cell" {
  expect Cell.new(' ', red, blue) == Cell.new(0xff, gray, blue)
  expect Cell.new('x', blue, blue) == Cell.new(' ', red, blue)
  expect Cell.new(cp437.full_block, red, blue) == Cell.new(cp437.full_block, red, black)
  expect Cell.new(cp437.full_block, black, blue) == Cell.new(cp437.full_block, black, red)
  expect Cell.new(cp437.full_block, black, black) == blank
}

test "a color that can be seen makes another cell" {
  expect Cell.new(' ', red, blue) != blank
  expect Cell.new('x', red, black) != Cell.new('x', gray, black)
  expect Cell.new(cp437.full_block, red, red) != Cell.new(cp437.full_block, blue, red)
}

test "blank rows and trailing blanks make no difference" {
  padded = grid_of([(0, "  "), (1, " hi  "), (2, "")])
  expect padded == grid_of([(1, " hi")])
  expect padded != grid_of([(0, " hi")])
}

test "rows are found by their numbers" {
  grid = grid_of([(2, "one"), (900, "three")])
  expect grid.width() == 5 and grid.height() == 901 and grid.text() == "one\nthree"
  expect [-1, 0, 2, 3, 900, 901].map(row => grid.cells(row).size) == [0, 0, 3, 0, 5, 0]
}

test "an empty grid has no size" {
  grid = grid_of([])
  expect grid.width() == 0 and grid.height() == 0 and grid.text() == ""
}
