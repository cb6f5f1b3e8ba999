// Puts pictures on the terminal's frame. Only a cell's glyph and its colors get this far.
import extra/tui { Frame }
import ./grid { Grid }
import ./palette

// Fills the frame with the part of the grid that starts at this column and row.
pub fn paint_grid(edit frame: Frame, drawn: Grid, left: Size, top: Size) {
  for row in 0..frame.rows {
    cells = drawn.cells(top + row)
    for column in 0..frame.columns {
      cell = cells.get(left + column) else grid.blank
      style = palette.style(palette.rgb(cell.color), palette.rgb(cell.background))
      frame.put(column, row, "{cell.glyph()}", style)
    }
  }
}
