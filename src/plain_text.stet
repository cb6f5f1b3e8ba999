// A page as plain text, and the name that it's saved under.
must only panic explicitly

import ./grid { Grid, Line, Row }
import ./origin { Origin }

pub fn of(drawn: Grid) -> Text {
  // Each row, from the first, is a line that ends in LF.
  claim result.bytes
    == range_list(0, line_count(drawn)).flat_map(row => line(drawn, row).bytes + ['\n'])

  var text = ""
  for row in 0..line_count(drawn) {
    text.add(line(drawn, row))
    text.push('\n')
  }

  text
}

fn line_count(drawn: Grid) -> Size {
  // No character is left below the text, and its last line isn't empty.
  claim every row: Size {
    every column: Size { row < result or drawn.at(row, column).glyph() == ' ' }
  }

  claim result == 0 or any column: Size { drawn.at(result - 1, column).glyph() != ' ' }

  last = drawn.lines.last_where(found => found.cells.any(cell => cell.glyph() != ' ')) else return 0
  last.row + 1
}

fn line(drawn: Grid, row: Row) -> Text {
  // Each character that's shown is in its own column, and nothing follows the last of them.
  claim every column: Size {
    (utf8_chars(result).get(column) else Int(' ')) == Int(drawn.at(row, column).glyph())
  }

  claim utf8_chars(result).last() != Int(' ')

  cells = drawn.cells(row)
  last = cells.find_last_where(cell => cell.glyph() != ' ') else return ""
  Line { row, cells: cells[..last + 1] }.text()
}

pub fn name(source: Origin) -> Text {
  stem = source.file_name().cut_last('.').0
  "{stem}{source.saved_label()}.txt"
}
