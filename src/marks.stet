// Counts the marks that two pictures have in common, in parts that moved together.
must only panic explicitly

part proofs/marks

// Something to recognize in a picture, such as a patch or a corner, and where it is.
pub data Mark { shape: u32, row: i32, column: i16 }

// Rows are so far apart in this number that two places' difference stands for just one move.
const row_step = 1 << 17

// Once a list is this many times as long as the other, it's quicker to search it than to read it.
const lopsided_ratio = 16

fn Mark.place(self) -> Int { Int(@row) * row_step + @column }

pub spec fn are_sorted(marks: [Mark]) -> Bool {
  every i in 0..marks.size {
    every j in 0..i { marks[j].shape <= marks[i].shape }
  }
}

// They're sorted, and no two have one shape.
pub spec fn are_distinct(marks: [Mark]) -> Bool {
  every i in 0..marks.size {
    every j in 0..i { marks[j].shape < marks[i].shape }
  }
}

pub spec fn has_moved(from: Mark, to: Mark, down: Int, right: Int) -> Bool {
  to.shape == from.shape and to.row - from.row == down and to.column - from.column == right
}

// How many marks of `a` are found in `b` at this distance.
pub spec fn moved_by(a: [Mark], b: [Mark], down: Int, right: Int) -> Int {
  a.sum(from => b.count(to => has_moved(from, to, down, right)))
}

// Whether these two have one shape, and `enough` marks have made the same move.
pub spec fn is_kept(a: [Mark], b: [Mark], enough: Int, from: Mark, to: Mark) -> Bool {
  from.shape == to.shape and moved_by(a, b, to.row - from.row, to.column - from.column) >= enough
}

pub spec fn plain_count_kept(a: [Mark], b: [Mark], enough: Int) -> Int {
  a.sum(from => b.count(to => is_kept(a, b, enough, from, to)))
}

// Counts the pairs of marks that have one shape, leaving out moves that fewer than `enough` made.
pub fn count_kept(a: [Mark], b: [Mark], enough: Size) -> Size {
  proved require are_sorted(a) and are_sorted(b)
  claim result == plain_count_kept(a, b, enough)

  // One picture is compared with thousands, so only the smaller of the two is read in full.
  (fewer, more) = if a.size <= b.size { (a, b) } else { (b, a) }
  found = moves(fewer, more)
  proof kept_moves_are_kept_pairs(fewer, more, enough)
  proof is_the_same_both_ways(a, b, enough)
  count_repeated(found, enough)
}

// Returns the distance from each mark of `a` to each mark of `b` that has its shape.
fn moves(a: [Mark], b: [Mark]) -> List<Int> {
  proved require are_sorted(a) and are_sorted(b)
  claim result == all_moves(a, b)

  is_lopsided = b.size / lopsided_ratio > a.size
  var found = List<Int>(), in_a = 0, in_b = 0
  while in_a < a.size and in_b < b.size {
    invariant found == all_moves(a[..in_a], b)
    invariant in_a == a.size or every i in 0..in_b { b[i].shape < a[in_a].shape }

    (from, to) = (a[in_a], b[in_b])
    if from.shape == to.shape { add_moves(edit found, from, b, in_b) }
    if from.shape <= to.shape { in_a += 1 }
    if to.shape < from.shape { in_b += 1 }
    if is_lopsided and to.shape < from.shape {
      in_b = b.partition_point(mark => mark.shape < from.shape)
    }
  }

  prove every i in in_a..a.size { moves_from(a[i], b) == [] }
  prove every i in in_a..a.size + 1 { all_moves(a[..i], b) == found }
  found
}

// `start` is where the marks of this one's shape begin.
fn add_moves(edit found: List<Int>, from: Mark, b: [Mark], start: Size) {
  proved require are_sorted(b) and start < b.size and b[start].shape == from.shape
  proved require every i in 0..start { b[i].shape < from.shape }
  claim found == old found + moves_from(from, b)

  var end = start
  while end < b.size and b[end].shape == from.shape {
    found.push(b[end].place() - from.place())
    end += 1
  }

  proof no_more_moves(from, b, end)
}

// Counts the items that the list has at least `enough` times.
fn count_repeated(take items: List<Int>, enough: Size) -> Size {
  claim result == (old items).count(item => (old items).count_of(item) >= enough)

  items.sort_by_int(item => item)
  proof runs_are_repeats(items, enough)
  proof repeats_ignore_order(items, old items, enough)
  runs = items.chunks_by(item => item)
  var count: Size = 0
  for at, run in runs {
    invariant count == runs[..at].sum(done => if done.size >= enough { done.size } else { 0 })

    proof a_part_is_no_more(runs, at + 1, done => if done.size >= enough { done.size } else { 0 })
    if run.size >= enough { count += run.size }
  }

  count
}

pub proof fn is_the_same_both_ways(a: [Mark], b: [Mark], enough: Int) {
  claim plain_count_kept(a, b, enough) == plain_count_kept(b, a, enough)

  prove every from in a {
    every to in b {
      is_kept(a, b, enough, from, to) == is_kept(b, a, enough, to, from)
    }
  } by {
    moves_turn_round(a, b, to.row - from.row, to.column - from.column)
  }

  pairs_turn_round(
    a,
    b,
    (from, to) => is_kept(a, b, enough, from, to),
    (to, from) => is_kept(b, a, enough, to, from),
  )
}

// Whether `b` is all of `a` and no more, moved by this distance.
pub spec fn is_moved_copy(a: [Mark], b: [Mark], down: Int, right: Int) -> Bool {
  a.size == b.size and every i in 0..a.size { has_moved(a[i], b[i], down, right) }
}

pub proof fn a_moved_copy_keeps_all(a: [Mark], b: [Mark], down: Int, right: Int, enough: Int) {
  require is_moved_copy(a, b, down, right), enough <= a.size
  claim plain_count_kept(a, b, enough) >= a.size

  each_has_a_pair(a, b, (from, to) => is_kept(a, b, enough, from, to))
}

pub proof fn no_mark_is_kept_twice(a: [Mark], b: [Mark], enough: Int) {
  require are_distinct(a), are_distinct(b)
  claim 0 <= plain_count_kept(a, b, enough) <= min(a.size, b.size)

  is_the_same_both_ways(a, b, enough)
  prove every to in b { a.count(from => is_kept(b, a, enough, to, from)) <= 1 } by {
    has_one_pair_at_most(to, a, from => is_kept(b, a, enough, to, from))
  }

  prove every from in a { b.count(to => is_kept(a, b, enough, from, to)) <= 1 } by {
    has_one_pair_at_most(from, b, to => is_kept(a, b, enough, from, to))
  }
}

pub proof fn some_pair_is_kept(a: [Mark], b: [Mark], enough: Int) {
  claim (plain_count_kept(a, b, enough) > 0) == any from in a {
    any to in b { is_kept(a, b, enough, from, to) }
  }
}
