// Measures how much of one picture is found in another.
//
// A picture is cut into small overlapping patches, which are compared by their characters, so that
// new colors make no difference. Unrelated art shares many patches too, since it's all made of the
// same few blocks. But those are scattered, whereas the patches of a part that was kept have all
// moved by the same distance. So only patches that have moved together count.
must only panic explicitly

import xxh
import ./cp437
import ./grid { Cell, Grid }
import ./marks { Mark }

// A patch is this wide, and two rows tall.
const patch_width = 6

// This many patches have to move together. It's a little more than a lone character is in.
const min_patches_together = 16

pub type Percent = Int where 0 <= it <= 100

// Each different patch of a picture, where it first appears. They're sorted by their shapes.
// Words that repeat others bring no new patch, so only `text_checksum` shows them.
pub type Fingerprint { patches: List<Mark>, text_checksum: u32 }
  claim marks.are_distinct(@patches)

pub fn Fingerprint.new(drawn: Grid) -> Fingerprint {
  var patches = List<Mark>()
  for line in drawn.lines {
    add_patches(edit patches, line.row, drawn.cells(line.row - 1), line.cells)
    if drawn.cells(line.row + 1).is_empty() {
      add_patches(edit patches, line.row + 1, line.cells, [])
    }
  }

  patches.sort_by_int(patch => Int(patch.shape))
  patches.dedup_by(patch => patch.shape)
  Fingerprint { patches: copy patches[..], text_checksum: text_checksum(drawn) }
}

// It's the same wherever the words are.
fn text_checksum(drawn: Grid) -> u32 {
  var sum: u32 = 0
  for line in drawn.lines {
    for cell in line.cells {
      if cell.code != cp437.space and not cp437.is_line_or_block(cell.code) {
        sum = sum +% xxh.xxh32([cell.code])
      }
    }
  }

  sum
}

// Patches may hang over the edges, so that a picture has the same ones wherever it's placed.
fn add_patches(edit patches: List<Mark>, lower_row: Size, upper: [Cell], lower: [Cell]) {
  require lower_row <= grid.last_row + 1
  require upper.size <= grid.max_width and lower.size <= grid.max_width

  for column in 1 - patch_width..max(upper.size, lower.size) {
    var cells = [grid.blank; 2 * patch_width]
    for at in 0..patch_width {
      cells[at] = upper.get(column + at) else grid.blank
      cells[patch_width + at] = lower.get(column + at) else grid.blank
    }

    hash = hash_of(cells) else continue

    // Only a shape's first place is kept, and a painted row has hundreds of one shape.
    if patches.last()?.shape == hash { continue }
    patches.push(Mark { shape: hash, row: i32(lower_row - 1), column: i16(column) })
  }
}

// Returns none for a patch with nothing to recognize.
fn hash_of(cells: [Cell; 2 * patch_width]) -> u32? {
  first = cells[0]
  var shape = [u8(0); 2 * patch_width]
  if cells.any(cell => cell.code != first.code) {
    for at, cell in cells { shape[at] = cell.code }
    return xxh.xxh32(shape)
  }

  // Some art is all colored spaces or blocks, so its shapes are where the color changes.
  is_solid = first.code == cp437.space or first.code == cp437.full_block
  if not is_solid or cells.all(cell => cell == first) { return none }
  for at, cell in cells {
    shape[at] = if cell == first { 1 } else { 0 }
  }

  xxh.xxh32(shape, seed: 1)
}

// Returns the share of the two pictures' patches that they have in common.
pub fn between(a: Fingerprint, b: Fingerprint) -> Percent {
  claim result == plain_likeness(a, b)

  if a.patches.is_empty() or b.patches.is_empty() { return 0 }
  enough = min(min_patches_together, min(a.patches.size, b.patches.size))
  kept = marks.count_kept(a.patches, b.patches, enough)
  proof marks.no_mark_is_kept_twice(a.patches, b.patches, enough)
  share = 200 * kept / (a.patches.size + b.patches.size)
  if share == 100 and a.text_checksum != b.text_checksum { 99 } else { share }
}

pub fn is_at_least(a: Fingerprint, b: Fingerprint, share: Percent) -> Bool {
  claim result == (plain_likeness(a, b) >= share)

  // Their sizes may settle it, since they have no more in common than all of the smaller one.
  (mine, theirs) = (a.patches.size, b.patches.size)
  proof marks.no_mark_is_kept_twice(a.patches, b.patches, min(16, min(mine, theirs)))
  200 * min(mine, theirs) >= share * (mine + theirs) and between(a, b) >= share
}

// `between` with no sorting or merging. It spells out the limit, so that a change to that shows.
pub spec fn plain_likeness(a: Fingerprint, b: Fingerprint) -> Int {
  (mine, theirs) = (a.patches.size, b.patches.size)
  kept = marks.plain_count_kept(a.patches, b.patches, min(16, min(mine, theirs)))
  most = if a.text_checksum == b.text_checksum { 100 } else { 99 }
  if mine + theirs == 0 { 0 } else { min(100 * (kept + kept) / (mine + theirs), most) }
}

pub proof fn is_the_same_both_ways(a: Fingerprint, b: Fingerprint) {
  claim plain_likeness(a, b) == plain_likeness(b, a)

  marks.is_the_same_both_ways(a.patches, b.patches, min(16, min(a.patches.size, b.patches.size)))
}

// That a recolored or moved copy has such a fingerprint is only tested.
pub proof fn the_same_patches_are_fully_alike(
  a: Fingerprint,
  b: Fingerprint,
  down: Int,
  right: Int,
) {
  require a.patches.size > 0, marks.is_moved_copy(a.patches, b.patches, down, right)
  require a.text_checksum == b.text_checksum
  claim plain_likeness(a, b) == 100

  marks.a_moved_copy_keeps_all(a.patches, b.patches, down, right, min(16, a.patches.size))
}
