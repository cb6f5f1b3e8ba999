// Plays commands as DOS's ANSI.SYS would, but on a canvas that has no bottom and never scrolls.
must only panic explicitly

import sorted { SortedMap }
import ./cp437
import ./escapes { Command, Extent }
import ./grid { Cell, Grid, Row }
import ./pen { Pen }

pub type Columns = Int where 1 <= it <= grid.max_width
type Column = Int where 0 <= it < grid.max_width

// The kind of screen that a file was made for.
pub data Mode { columns: Columns = 80, has_bright_backgrounds: Bool = false }

const screen_rows = 25
const tab_width = 8

data Cursor { column: Column = 0, row: Row = 0 }

pub type Canvas {
  columns: Columns,
  pen: Pen,
  rows: SortedMap<Row, List<Cell>>,
  cursor: Cursor = Cursor {},
  saved_cursor: Cursor = Cursor {},
  is_wrapping: Bool = true,

  // What the last clear filled the first screenful with.
  backdrop: Cell = grid.blank,
}
  claim @rows.is_valid()
  claim @cursor.column < @columns and @saved_cursor.column < @columns
  claim every row: Row { (@rows.get(row)?.size else 0) <= @columns }

spec fn Canvas.at(self, row: Row, column: Size) -> Cell {
  @rows.get(row)?.get(column) else grid.blank
}

// What the last clear left at a place.
spec fn Canvas.cleared_at(self, row: Row, column: Size) -> Cell {
  if row < 25 and column < @columns { @backdrop } else { grid.blank }
}

spec fn Canvas.is_as_cleared(self) -> Bool {
  every y: Row {
    every x: Size { @at(y, x) == @cleared_at(y, x) }
  }
}

pub fn Canvas.new(mode: Mode) -> Canvas {
  var blank = Canvas { columns: mode.columns, pen: Pen.new(), rows: SortedMap.new() }
  blank.pen.has_bright_backgrounds = mode.has_bright_backgrounds
  blank
}

// Counts the rows that have been written on or erased.
pub fn Canvas.used_rows(self) -> Size { @rows.size }

pub fn Canvas.picture(self) -> Grid {
  proved require @used_rows() <= grid.max_used_rows

  Grid.new(@rows)
}

pub fn Canvas.differs_from_last_clear(self) -> Bool {
  claim result == not @is_as_cleared()

  painted_rows = if @backdrop == grid.blank { 0 } else { screen_rows }
  painted = List.filled(@columns, @backdrop)
  for row in 0..painted_rows {
    if @rows.get(row) != painted {
      // A row that's too short differs in its last column.
      prove @at(row, @columns - 1) != @backdrop or any x in 0..@columns { @at(row, x) != @backdrop }
      return true
    }
  }

  proof @rows.is_ascending_when_valid()
  spec all = @rows.entries()
  for at, entry in @rows.iter() {
    invariant _rest.is_valid() and not _rest.is_reversed()
    invariant at <= all.size and identical(_rest.entries(), all[at..])
    invariant every i in 0..at {
      all[i].key < painted_rows or every cell in all[i].value { cell == grid.blank }
    }

    if entry.key >= painted_rows and entry.value.any(cell => cell != grid.blank) { return true }
  }

  false
}

// This is asked of every command, and a call would slow all drawing.
pub inline fn Canvas.is_cleared_by(self, command: Command) -> Bool {
  command is :erase_screen(:whole)
    or (command is :erase_screen(:from_cursor) and @cursor == Cursor { column: 0, row: 0 })
}

pub fn Canvas.apply(edit self, command: Command) {
  claim if (old self).is_cleared_by(command) { @is_as_cleared() }

  Cursor { column, row } = @cursor
  match command {
    :put(code) => @put(code)
    :carriage_return => @move_to(0, row)
    :new_line => @move_to(0, row + 1)
    :tab => @move_to((column / tab_width + 1) * tab_width, row)
    :move_by(across, down) => @move_to(column + across, row + down)
    :move_to(new_column, new_row) => @move_to(new_column, new_row)
    :move_to_column(new_column) => @move_to(new_column, row)
    :save_cursor => @saved_cursor = @cursor
    :restore_cursor => @cursor = @saved_cursor
    :erase_line(extent) => @erase_line(extent)
    :erase_screen(extent) => if @is_cleared_by(command) { @clear() } else { @erase_screen(extent) }
    :set_attributes(numbers) => @pen.set_attributes(numbers)
    :set_wrapping(is_on) => @is_wrapping = is_on
    :set_bright_backgrounds(is_on) => @pen.has_bright_backgrounds = is_on
    :skip => {}
  }
}

// The cursor stops at the edges.
fn Canvas.move_to(edit self, column: Int, row: Int) {
  @cursor = Cursor { column: column.clamp(0, @columns - 1), row: row.clamp(0, grid.last_row) }
}

// Unlike later terminals, ANSI.SYS wraps as soon as the last column is filled.
fn Canvas.put(edit self, code: u8) {
  // A character replaces whatever was under the cursor, and nothing else.
  claim every y: Row {
    every x: Size {
      is_hit = y == old @cursor.row and x == old @cursor.column
      @at(y, x) == if is_hit { (old @pen).cell(code) } else { (old self).at(y, x) }
    }
  }

  Cursor { column, row } = @cursor
  @fill(row, column, column + 1, @pen.cell(code))
  if @is_wrapping and column + 1 == @columns {
    @move_to(0, row + 1)
  } else {
    @move_to(column + 1, row)
  }
}

fn Canvas.fill(edit self, row: Row, start: Size, end: Size, cell: Cell) {
  proved require end <= @columns
  claim identical(self, Canvas { ..old self, rows: @rows })
  claim every y: Row {
    every x: Size {
      @at(y, x) == if y == row and start <= x < end { cell } else { (old self).at(y, x) }
    }
  }

  fill_cells(edit @rows.get_or_insert(row, []), start, end, cell)
}

fn fill_cells(edit cells: List<Cell>, start: Size, end: Size, cell: Cell) {
  claim cells.size == max(old cells.size, end)
  claim every x: Size {
    (cells.get(x) else grid.blank)
      == if start <= x < end { cell } else { (old cells).get(x) else grid.blank }
  }

  cells.grow_to(end, grid.blank)
  for column in start..end { cells[column] = cell }
}

// `offset` is how far a cell is past the cursor, in reading order.
spec fn is_within(extent: Extent, offset: Int) -> Bool {
  match extent {
    :from_cursor => offset >= 0
    :to_cursor => offset <= 0
    :whole => true
  }
}

// Erasing leaves the pen's background.
fn Canvas.erase_line(edit self, extent: Extent) {
  // No character is left in the part that's erased, and the rest is untouched.
  claim every y: Row {
    every x in 0..@columns {
      if y == @cursor.row and is_within(extent, x - @cursor.column) {
        @at(y, x).code == cp437.space and @at(y, x) == @pen.cell(cp437.space)
      } else {
        @at(y, x) == (old self).at(y, x)
      }
    }
  }

  start = if extent is :from_cursor { @cursor.column } else { 0 }
  end = if extent is :to_cursor { @cursor.column + 1 } else { @columns }
  @fill(@cursor.row, start, end, @pen.cell(cp437.space))
}

fn Canvas.clear(edit self) {
  claim @is_as_cleared()

  @erase_screen(:whole)
  @backdrop = @pen.cell(cp437.space)
}

fn Canvas.erase_screen(edit self, extent: Extent) {
  claim every y: Row {
    every x in 0..@columns {
      if is_within(extent, if y == @cursor.row { x - @cursor.column } else { y - @cursor.row }) {
        @at(y, x).code == cp437.space
      } else {
        @at(y, x) == (old self).at(y, x)
      }
    }
  }

  claim if extent is :whole {
    every y: Row {
      every x in 0..@columns {
        @at(y, x) == if y < screen_rows { @pen.cell(cp437.space) } else { grid.blank }
      }
    }
  }

  if extent is :whole { @move_to(0, 0) }
  row = @cursor.row
  if extent is :to_cursor {
    @rows.remove_range(0, row)
    prove every y: Row {
      @rows.get(y) == if y < row { none } else { (old @rows).get(y) }
    }

    @paint_rows(0, row)
  } else {
    if row < grid.last_row { _ = @rows.split_off(row + 1) }

    @paint_rows(row + 1, screen_rows)
  }

  @erase_line(extent)
}

// The canvas has no bottom, so only its first screenful takes the pen's background.
fn Canvas.paint_rows(edit self, start: Size, end: Size) {
  claim identical(self, Canvas { ..old self, rows: @rows })
  claim every y: Row {
    every x: Size {
      is_painted = start <= y < min(end, screen_rows) and x < @columns
      erased = @pen.cell(cp437.space)
      @at(y, x) == if is_painted and erased != grid.blank { erased } else { (old self).at(y, x) }
    }
  }

  erased = @pen.cell(cp437.space)
  if erased == grid.blank { return }
  for row in start..min(end, screen_rows) { @fill(row, 0, @columns, erased) }
}
