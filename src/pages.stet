// The pages of one file. An animation keeps only its last, so any number of them takes little room.
must only panic explicitly

import ./grid { Grid }

const max_pages = 20
const max_rows_in_all = 10_000

// `rows` counts those with anything on them, in all of the pages.
fn makes_an_animation(count: Size, rows: i128) -> Bool {
  count > max_pages or rows > max_rows_in_all
}

// `count` and `rows` take in every page, and `shown` has the ones that are kept, in order.
pub type Pages { pub readonly shown: List<Grid> = [], pub readonly count: Size = 0, rows: i128 = 0 }
  // Every page is shown, unless the file is an animation.
  claim @shown.size == if @is_animation() { 1 } else { @count }

pub fn Pages.new() -> Pages { Pages {} }

pub fn Pages.is_animation(self) -> Bool {
  // This spells out README.md's limits, so that a change to the code's shows.
  claim result == (@count > 20 or @rows > 10_000)

  makes_an_animation(@count, @rows)
}

pub fn Pages.add(edit self, take page: Grid) {
  claim @count == old @count + 1 and @rows == old @rows + (old page).lines.size
  claim @shown == if @is_animation() { [old page] } else { old @shown + [old page] }

  @count += 1
  @rows += page.lines.size
  if makes_an_animation(@count, @rows) { @shown.clear() }
  @shown.push(page)
}

// Returns the number in its file of the page at this position in `shown`.
pub fn Pages.number_at(self, at: Size) -> Size {
  require at < @shown.size

  if @is_animation() { @count } else { at + 1 }
}
