// Puts pictures on the terminal's frame. Only a cell's glyph and its colors get this far.
import colors { ColorSupport }
import extra/tui { Frame, Style }
import ./grid { Grid }
import ./palette { Rgb }
import ./preview { Preview }

// Fills the frame with the part of the grid that starts at this column and row.
pub fn paint_grid(edit frame: Frame, drawn: Grid, left: Size, top: Size, support: ColorSupport) {
  for row in 0..frame.rows {
    cells = drawn.cells(top + row)
    for column in 0..frame.columns {
      cell = cells.get(left + column) else grid.blank
      style = palette.style(palette.rgb(cell.color, support), palette.rgb(cell.background, support))
      frame.put(column, row, "{cell.glyph()}", style)
    }
  }
}

pub fn paint_preview(edit frame: Frame, left: Size, top: Size, small: Preview) {
  for row in 0..preview.height / 2 {
    for column in 0..preview.width {
      (glyph, style) = half_blocks(small.pixels[2 * row][column], small.pixels[2 * row + 1][column])
      frame.put(left + column, top + row, glyph, style)
    }
  }
}

// Black is always the background, so that a terminal without colors still shows the outlines.
fn half_blocks(upper: Rgb, lower: Rgb) -> (Str, Style) {
  if upper != palette.black { return ("▀", palette.style(upper, lower)) }
  (if lower == palette.black { " " } else { "▄" }, palette.style(lower, upper))
}

pub fn paint_border(edit frame: Frame, style: Style) {
  (right, bottom) = (frame.columns - 1, frame.rows - 1)
  line = "═".repeat(max(right - 1, 0))
  frame.put(0, 0, "╔{line}╗", style)
  frame.put(0, bottom, "╚{line}╝", style)
  for row in 1..bottom {
    frame.put(0, row, "║", style)
    frame.put(right, row, "║", style)
  }
}
