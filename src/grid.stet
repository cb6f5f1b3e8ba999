// A finished picture, which has a character and its colors for each place. `Cell.new` says which of
// those are kept. Nothing else is, so `==` doesn't depend on how the picture was drawn.
must only panic explicitly

import sorted { SortedMap }
import ./cp437

// The PC's colors, in the order of their escape codes. From 8 on they're the bright ones.
pub type Color = u8 where it < 16

pub const black: Color = 0
pub const gray: Color = 7

// One character of code page 437, and its colors.
pub type Cell { pub readonly code: u8, pub readonly color: Color, pub readonly background: Color }
  // No picture holds writing that has its background's color.
  claim if @color == @background { @code is cp437.space | cp437.full_block }

pub const blank = Cell { code: cp437.space, color: black, background: black }

pub fn Cell.new(code: u8, color: Color, background: Color) -> Cell {
  // A █ is kept even where it blends in, unless it's black on black. It hides its background.
  claim if code == cp437.full_block {
    is_kept = color != black or background != black
    result.is_all(color) and result.code == if is_kept { code } else { cp437.space }
  }

  // Any other character is kept only if it can be seen, so no search can find hidden writing.
  claim if code != cp437.full_block {
    if color != background and not cp437.is_blank(code) {
      result.code == code and result.color == color and result.background == background
    } else {
      result.code == cp437.space and result.is_all(background)
    }
  }

  if code == cp437.full_block {
    if color == black and background == black {
      blank
    } else {
      Cell { code, color, background: color }
    }
  } else if cp437.is_blank(code) or color == background {
    Cell { code: cp437.space, color: background, background }
  } else {
    Cell { code, color, background }
  }
}

spec fn Cell.is_all(self, color: Color) -> Bool { @color == color and @background == color }

pub fn Cell.glyph(self) -> Char {
  claim not result.is_unsafe_to_print()
  claim if 0x20 <= @code <= 0x7e { Int(result) == @code }

  cp437.glyph(@code)
}

// The PC's text modes kept their width in one byte.
pub const max_width = 255

// The rows that one picture may write on or erase, which is 400 screenfuls. A few bytes can paint a
// whole row, so a file's size is no limit.
pub const max_used_rows = 10_000

// The cursor stops here. Rows that it only moves past aren't used.
pub const last_row = (1 << 31) - 1
pub type Row = Int where 0 <= it <= last_row

// A row's cells, from its first column.
pub data Line { row: Row, cells: List<Cell> }

pub fn Line.text(self) -> Text {
  claim utf8_chars(result) == @cells.map(cell => Int(cell.glyph()))

  var text = ""
  for cell in @cells { text.push_char(cell.glyph()) }
  text
}

// The lines are in order, from the top. Blank rows aren't stored, since a few bytes can move the
// cursor down by thousands of them.
pub type Grid { pub readonly lines: List<Line> }
  claim every line in @lines { line.cells.last() is some(cell) and cell != blank }

  // No picture is so large that it could use up the memory. This spells out README.md's limits, so
  // that raising the code's shows.
  claim @lines.size <= 10_000 and every line in @lines { line.cells.size <= 255 }
  claim every i in 0..@lines.size {
    every j in 0..i { @lines[j].row < @lines[i].row }
  }

// What the picture shows at a place.
pub spec fn Grid.at(self, row: Int, column: Int) -> Cell { cell_in(@lines, row, column) }

spec fn cell_in(lines: [Line], row: Int, column: Int) -> Cell {
  lines.first_where(line => line.row == row)?.cells.get(column) else blank
}

// `==` on grids, by which files are grouped, overlooks nothing but how they were drawn.
pub proof fn equal_if_they_look_the_same(a: Grid, b: Grid) {
  require every row: Row {
    every column: Size { a.at(row, column) == b.at(row, column) }
  }

  claim a == b
}

pub fn Grid.new(rows: SortedMap<Row, List<Cell>>) -> Grid {
  proved require rows.is_valid() and rows.size <= max_used_rows
  proved require every row: Row { (rows.get(row)?.size else 0) <= max_width }
  claim every row: Row {
    every column: Size {
      result.at(row, column) == (rows.get(row)?.get(column) else blank)
    }
  }

  var lines = List<Line>()
  proof rows.is_ascending_when_valid()
  proof rows.size_counts_entries()
  spec all = rows.entries()
  for at, entry in rows.iter() {
    invariant _rest.is_valid() and not _rest.is_reversed()
    invariant lines.size <= at <= all.size and identical(_rest.entries(), all[at..])
    invariant every i in 0..lines.size {
      every j in 0..i { lines[j].row < lines[i].row }
    }

    invariant every line in lines {
      every i in at..all.size { line.row < all[i].key }
    }

    invariant every i in 0..at {
      every column: Size {
        cell_in(lines, all[i].key, column) == (all[i].value.get(column) else blank)
      }
    }

    invariant every line in lines { rows.has(line.row) }

    (row, cells) = (entry.key, entry.value)
    last = cells.find_last_where(cell => cell != blank) else continue
    lines.push(Line { row, cells: copy cells[..last + 1] })
  }

  Grid { lines }
}

pub fn Grid.width(self) -> Size {
  claim result <= max_width and every line in @lines { line.cells.size <= result }
  claim result == 0 or any line in @lines { line.cells.size == result }

  @lines.map(line => line.cells.size).max() else 0
}

pub fn Grid.height(self) -> Size {
  if @lines.last() is some(line) { line.row + 1 } else { 0 }
}

// Returns a row's cells, up to the last one that isn't blank.
pub fn Grid.cells(self, row: Int) -> [Cell] {
  claim result.size <= max_width
  claim every column: Int { (result.get(column) else blank) == @at(row, column) }

  at = @lines.partition_point(line => line.row < row)
  if @lines.get(at) is some(line) and line.row == row { line.cells } else { [] }
}

// Returns the characters of the rows that aren't blank, with a line for each.
pub fn Grid.text(self) -> Text { @lines.map(line => line.text()).join("\n") }
