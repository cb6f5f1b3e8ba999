// The pages of one file. An animation keeps only its last, so any number of them takes little room.
must only panic explicitly

import ./grid { Grid }

// A file with more pages than this, or more rows in all of them, is an animation.
const max_pages = 20
const max_rows_in_all = 10_000

// `count` and `rows` take in every page, and `shown` has the ones that are kept, in order.
pub type Pages { pub readonly shown: List<Grid> = [], pub readonly count: Size = 0, rows: i128 = 0 }
  // Every page is shown, unless the file is an animation.
  claim @shown.size == if @is_animation() { 1 } else { @count }

pub fn Pages.new() -> Pages { Pages {} }

pub fn Pages.is_animation(self) -> Bool {
  // This spells out README.md's limits, so that a change to the code's shows.
  claim result == (@count > 20 or @rows > 10_000)

  @count > max_pages or @rows > max_rows_in_all
}

pub fn Pages.add(edit self, take page: Grid) {
  claim @count == old @count + 1 and @rows == old @rows + (old page).lines.size
  claim @shown == if @is_animation() { [old page] } else { old @shown + [old page] }

  @count += 1
  @rows += page.lines.size
  if @count > max_pages or @rows > max_rows_in_all { @shown.clear() }
  @shown.push(page)
}
