// Finds out whether two pictures have the same artwork, whatever words are around it.
//
// Artwork is known by its corners, which a logo has dozens of, a box just a few, and a ruled line
// none. A corner's shape is where its own character appears around it, so words and colors make no
// difference, and nor does a frame or a background of another character. The corners of artwork
// that was kept have the same shapes, and have all moved by the same distance.
must only panic explicitly

import xxh
import ./cp437
import ./grid { Cell, Grid }
import ./marks { Mark }

// This many corners have to move together. README.md gives this limit to visitors.
const min_corners = 24

// A shape takes in this many columns on each side. That's more than a block letter, so that other
// words in the same lettering have other shapes.
const reach = 12
const span = 2 * reach + 1

// A pattern can repeat one shape without end, and comparing all of those would take too long.
const max_repeats = 16

// A straight line of this length belongs to a box or a rule, and not to lettering.
const ruled_length = 8

// Black lettering can be drawn with █, or left as gaps in a colored background. As artwork, both
// count as this.
const black_ink = Cell.new(cp437.full_block, grid.black, background: grid.gray)

// A picture's corners, sorted by their shapes.
pub type Artwork { corners: List<Mark> }
  claim marks.are_sorted(@corners)

pub fn Artwork.new(drawn: Grid) -> Artwork {
  var corners = List<Mark>()
  width = drawn.width()
  for line in drawn.lines {
    above = padded(drawn.cells(line.row - 1), width)
    level = padded(line.cells, width)
    below = padded(drawn.cells(line.row + 1), width)
    for column in 0..line.cells.size {
      if not cp437.is_line_or_block(level[reach + column].code) { continue }
      end = column + span
      spot = Spot { rows: [above[column..end], level[column..end], below[column..end]] }
      shape = spot.corner_shape() else continue
      corners.push(Mark { shape, row: i32(line.row), column: i16(column) })
    }
  }

  corners.sort_by_int(corner => Int(corner.shape))
  Artwork { corners: with_few_repeats(corners) }
}

// Keeps the first `max_repeats` corners of each shape.
fn with_few_repeats(corners: [Mark]) -> List<Mark> {
  proved require marks.are_sorted(corners)
  claim marks.are_sorted(result)

  var kept = List<Mark>()
  for at, corner in corners {
    if corners.get(at - max_repeats)?.shape != corner.shape { kept.push(corner) }
  }

  copy kept[..]
}

// Returns the row with its gaps inked, and with `reach` blanks beyond each edge of the picture.
fn padded(cells: [Cell], width: Size) -> List<Cell> {
  var row = List.filled(reach, grid.blank)
  row.extend(cells)
  ink_gaps(edit row[reach..])
  row.grow_to(width + 2 * reach, grid.blank)
  row
}

// A gap is a run of blanks with a colored background on its right, and on its left unless that's
// the edge. A █ hides its background, so it neither starts a gap nor ends one.
fn ink_gaps(edit row: [Cell]) {
  var gap_start: Size? = 0
  for column in 0..row.size {
    cell = row[column]
    if cell == grid.blank or cell.code == cp437.full_block { continue }
    is_on_color = cell.background != grid.black
    if is_on_color and gap_start is some(start) {
      for at in start..column {
        if row[at] == grid.blank { row[at] = black_ink }
      }
    }

    gap_start = if is_on_color { column + 1 } else { none }
  }
}

// The three rows around a line or block character, which is in their middle.
data Spot { rows: [[Cell]; 3] }
  where rows[0].size == span and rows[1].size == span and rows[2].size == span

type Step = Int where -1 <= it <= 1

fn Spot.at(self, down: Step, right: Int) -> Cell {
  require -reach <= right <= reach

  @rows[1 + down][reach + right]
}

const sides: [(Step, Step); 4] = [(-1, 0), (1, 0), (0, -1), (0, 1)]
const diagonals: [(Step, Step); 4] = [(-1, -1), (-1, 1), (1, -1), (1, 1)]

// Returns none if this isn't a corner.
fn Spot.corner_shape(self) -> u32? {
  middle = @at(0, 0)

  // Inside an area of one character, the artwork is where the color changes.
  if sides.all(((down, right)) => counts_in_shape(@at(down, right), middle)) {
    @shape_by(cell => cell == middle)
  } else {
    @shape_by(cell => counts_in_shape(cell, middle))
  }
}

// A shape is made of the cells that have its middle's character, with an exception that goes just
// one way. Black ink doesn't count for a colored █, since it may only be the gap between two of
// those. A colored █ does count for black ink.
fn counts_in_shape(cell: Cell, middle: Cell) -> Bool {
  if cell.code != middle.code { return false }
  if cell == black_ink { middle == black_ink } else { true }
}

fn Spot.shape_by(self, is_same: fn(Cell) -> Bool) -> u32? {
  is_straight =
    (is_same(@at(0, -1)) and is_same(@at(0, 1))) or (is_same(@at(-1, 0)) and is_same(@at(1, 0)))
  if is_straight or @ends_ruled_line() { return none }
  is_slanted = diagonals.any(((down, right)) => is_same(@at(down, right)))
  if not (is_slanted or @joins_both_ways() or @stroke_turns(is_same)) { return none }

  var shape = [u8(0); 3 * span]
  for row, cells in @rows {
    for column, cell in cells {
      shape[row * span + column] = if is_same(cell) { 1 } else { 0 }
    }
  }

  xxh.xxh32(shape, seed: @at(0, 0).code)
}

// A flat line above or below only passes by.
fn Spot.joins_both_ways(self) -> Bool {
  [@at(0, -1), @at(0, 1)].any(cell => cp437.is_line_or_block(cell.code))
    and [@at(-1, 0), @at(1, 0)].any(cell => cp437.is_line_or_block(cell.code) and not is_flat(cell))
}

// Follows the stroke that ends here, to see whether it goes on up or down, as a ruled line doesn't.
fn Spot.stroke_turns(self, is_same: fn(Cell) -> Bool) -> Bool {
  if @at(0, 0).glyph() is '│' | '║' { return false }  // the side of a box
  step = if is_same(@at(0, 1)) { 1 } else { -1 }
  for distance in 0..=reach {
    right = step * distance
    if not is_same(@at(0, right)) { break }
    if is_same(@at(-1, right)) or is_same(@at(1, right)) { return true }
  }

  false
}

fn Spot.ends_ruled_line(self) -> Bool {
  (left, right) = (@rows[1][..reach], @rows[1][reach + 1..])
  left.last_items(ruled_length).all(is_flat) or right.first_items(ruled_length).all(is_flat)
}

fn is_flat(cell: Cell) -> Bool { cell.glyph() is '─' | '═' }

pub fn is_shared(a: Artwork, b: Artwork) -> Bool {
  claim result == keeps_enough_corners(a, b)

  proof marks.some_pair_is_kept(a.corners, b.corners, min_corners)
  marks.count_kept(a.corners, b.corners, min_corners) > 0
}

// README.md's rule: some move takes 24 corners of one picture onto corners of the other.
pub spec fn keeps_enough_corners(a: Artwork, b: Artwork) -> Bool {
  any from in a.corners {
    any to in b.corners { marks.is_kept(a.corners, b.corners, 24, from, to) }
  }
}

pub proof fn is_the_same_both_ways(a: Artwork, b: Artwork) {
  claim keeps_enough_corners(a, b) == keeps_enough_corners(b, a)

  marks.is_the_same_both_ways(a.corners, b.corners, 24)
}
