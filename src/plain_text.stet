// A page as plain text, and the name that it's saved under.
must only panic explicitly

import ./grid { Cell, Grid, Line }
import ./origin { Origin }

// Returns a line for each row, down to the last that has a character.
pub fn of(drawn: Grid) -> Text {
  last = drawn.lines.last_where(line => line.cells.any(cell => is_written(cell))) else return ""
  var text = ""
  for row in 0..last.row + 1 {
    text.add(Line { row, cells: trimmed(drawn.cells(row)) }.text())
    text.push('\n')
  }

  text
}

fn is_written(cell: Cell) -> Bool { cell.glyph() != ' ' }

fn trimmed(cells: [Cell]) -> [Cell] {
  last = cells.find_last_where(cell => is_written(cell)) else return []
  cells[..last + 1]
}

pub fn name(source: Origin) -> Text {
  stem = source.file_name().cut_last('.').0
  if source.page_count > 1 { "{stem}-p{source.page}.txt" } else { "{stem}.txt" }
}
