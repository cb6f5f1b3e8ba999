part of marks

spec fn distance(from: Mark, to: Mark) -> Int {
  (to.row - from.row) * row_step + (to.column - from.column)
}

spec fn moves_from(from: Mark, b: [Mark]) -> [Int] {
  b.filter(to => to.shape == from.shape).map(to => distance(from, to))
}

spec fn all_moves(a: [Mark], b: [Mark]) -> [Int] { a.flat_map(from => moves_from(from, b)) }

proof fn no_more_moves(from: Mark, b: [Mark], end: Int) {
  require 0 <= end <= b.size, every i in end..b.size { b[i].shape != from.shape }
  claim moves_from(from, b[..end]) == moves_from(from, b)
}

proof fn counts_moves(a: [Mark], b: [Mark], f: fn(Int) -> Bool) {
  claim all_moves(a, b).count(f)
    == a.sum(from => b.count(to => to.shape == from.shape and f(distance(from, to))))

  if a.last() is some(last) { counts_moves(a[..a.size - 1], b, f) }
}

proof fn same_pairs(a: [Mark], b: [Mark], f: fn(Mark, Mark) -> Bool, g: fn(Mark, Mark) -> Bool) {
  require every from in a {
    every to in b { f(from, to) == g(from, to) }
  }

  claim a.sum(from => b.count(to => f(from, to))) == a.sum(from => b.count(to => g(from, to)))
}

proof fn counts_one_move(a: [Mark], b: [Mark], first: Mark, second: Mark) {
  claim all_moves(a, b).count_of(distance(first, second))
    == moved_by(a, b, second.row - first.row, second.column - first.column)

  counts_moves(a, b, move => move == distance(first, second))
  same_pairs(
    a,
    b,
    (from, to) => to.shape == from.shape and distance(from, to) == distance(first, second),
    (from, to) => has_moved(from, to, second.row - first.row, second.column - first.column),
  )
}

proof fn kept_moves_are_kept_pairs(a: [Mark], b: [Mark], enough: Int) {
  claim all_moves(a, b).count(move => all_moves(a, b).count_of(move) >= enough)
    == plain_count_kept(a, b, enough)

  counts_moves(a, b, move => all_moves(a, b).count_of(move) >= enough)
  prove every from in a {
    every to in b {
      all_moves(a, b).count_of(distance(from, to))
        == moved_by(a, b, to.row - from.row, to.column - from.column)
    }
  } by {
    counts_one_move(a, b, from, to)
  }

  same_pairs(
    a,
    b,
    (from, to) => to.shape == from.shape and all_moves(a, b).count_of(distance(from, to)) >= enough,
    (from, to) => is_kept(a, b, enough, from, to),
  )
}

proof fn repeats_ignore_order(a: [Int], b: [Int], enough: Int) {
  require is_permutation(a, b)
  claim a.count(item => a.count_of(item) >= enough) == b.count(item => b.count_of(item) >= enough)
}

proof fn runs_are_repeats(items: [Int], enough: Int) {
  require items.sorted((a, b) => a < b)
  decreases items.size
  claim items.chunks_by(item => item).sum(run => if run.size >= enough { run.size } else { 0 })
    == items.count(item => items.count_of(item) >= enough)

  if items.size > 0 {
    end = items.chunks_by(item => item)[0].size
    (run, rest) = (items[..end], items[end..])
    prove every item in run { item == items[0] }
    prove run.count_of(items[0]) == end and rest.count_of(items[0]) == 0
    prove every item in run { items.count_of(item) == end }
    prove every item in rest { items.count_of(item) == rest.count_of(item) }

    runs_are_repeats(rest, enough)
    count_join(run, rest, item => items.count_of(item) >= enough)
    count_same(rest, item => items.count_of(item) >= enough, item => rest.count_of(item) >= enough)
    prove items.chunks_by(item => item) == [run] + rest.chunks_by(item => item)
  }
}

proof fn pairs_turn_round(
  a: [Mark],
  b: [Mark],
  f: fn(Mark, Mark) -> Bool,
  g: fn(Mark, Mark) -> Bool,
) {
  require every from in a {
    every to in b { f(from, to) == g(to, from) }
  }

  claim a.sum(from => b.count(to => f(from, to))) == b.sum(to => a.count(from => g(to, from)))
}

proof fn moves_turn_round(a: [Mark], b: [Mark], down: Int, right: Int) {
  claim moved_by(a, b, down, right) == moved_by(b, a, -down, -right)
}

proof fn each_has_a_pair(a: [Mark], b: [Mark], f: fn(Mark, Mark) -> Bool) {
  require a.size == b.size, every i in 0..a.size { f(a[i], b[i]) }
  claim a.sum(from => b.count(to => f(from, to))) >= a.size
}

proof fn has_one_pair_at_most(from: Mark, b: [Mark], f: fn(Mark) -> Bool) {
  require are_distinct(b),
    every to in b {
      if f(to) { to.shape == from.shape }
    }

  claim b.count(f) <= 1
}

proof fn a_part_is_no_more<T: Exact>(items: [T], end: Int, f: fn(T) -> Int) {
  require 0 <= end <= items.size, every item in items { f(item) >= 0 }
  claim items[..end].sum(f) <= items.sum(f)
}
