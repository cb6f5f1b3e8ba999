import random
import ./drawing
import ./screens { Stroke }

fn drawn_from(source: [u8]) -> Grid { screens.last_page(drawing.draw(source)) }

fn likeness(a: [u8], b: [u8]) -> Percent {
  between(Fingerprint.new(drawn_from(a)), Fingerprint.new(drawn_from(b)))
}

// Returns 20 rows of overlapping boxes, in which each box is filled with one of `paints`.
fn art(seed: u64, paints: [Str]) -> List<Text> {
  var rng = random.new(seed), cells = List.filled(20, List.filled(60, 0))
  for _ in 0..60 {
    (left, top, paint) = (rng.below(52), rng.below(17), rng.below(paints.size))
    (width, height) = (1 + rng.below(8), 1 + rng.below(3))
    for row in top..top + height {
      for column in left..left + width { cells[row][column] = paint }
    }
  }

  cells.map(row => row.map(paint => copy paints[paint]).join(""))
}

const shades = [" ", "#", "=", ":"]

test "new colors make no difference to likeness" {
  seed = u64(each(0..5))
  recolored = art(seed, [" ", "\x1b[1;31m#", "\x1b[32m=", "\x1b[35m:"])
  expect likeness(art(seed, shades).join("\n"), recolored.join("\n")) == 100
}

test "moving a picture makes no difference to likeness" {
  rows = art(u64(each(0..5)), shades)
  expect likeness(rows.join("\n"), "\n\n\n" + rows.map(row => "       {row}").join("\n")) == 100
}

test "art that's all colored spaces is known by its shapes" {
  warm = ["\x1b[40m ", "\x1b[41m ", "\x1b[43m "]
  cool = ["\x1b[40m ", "\x1b[44m ", "\x1b[46m "]
  expect likeness(art(1, warm).join("\n"), art(1, cool).join("\n")) == 100
  expect likeness(art(1, warm).join("\n"), art(2, warm).join("\n")) < 10
}

test "a picture is still recognized with rows added or written over" {
  rows = art(u64(each(0..5)), shades)
  (upper, lower) = (rows[..10].join("\n"), rows[10..].join("\n"))
  original = "{upper}\n{lower}"
  expect 70 < likeness(original, "{upper}\n\n   Merry Christmas to all\n\n{lower}") < 100
  expect 70 < likeness(original, "{original}\x1b[9;20HNow at 28,800 baud!") < 100
}

test "a few lines of text are recognized with a new number" {
  before = "Welcome to the Night Owl\nCall 555-0134\nYour sysop is Ann"
  expect likeness(before, before.replace("0134", "0199")) > 70
  expect likeness(before, "Welcome to Pirate Cove\nNo new users\nGo away") < 20
}

test "added words count even if they only repeat what's there" {
  expect likeness("Call now!", "Call now!\n\nCall now!") < 100
  expect likeness("ha ha ha ha", "ha ha ha ha ha") < 100
}

// With so few words, most additions bring no new patch.
type Word = ha | ho

test "a screen with more words is never 100% alike" (words: List<Word>, added: Word) {
  gap = each(" ", "\n", "\n\n")
  before = words.first_items(20).map(word => "{word.name}{gap}").join("")
  expect likeness(before, before + added.name) < 100
}

test "unrelated art in the same style isn't alike" {
  seed = u64(each(0..20))
  expect likeness(art(seed, shades).join("\n"), art(seed + 100, shades).join("\n")) < 10
  expect likeness(art(seed, [" ", "#"]).join("\n"), art(seed + 100, [" ", "#"]).join("\n")) < 20
}

test "a blank picture is like nothing" { expect likeness("", "") == 0 and likeness("", "x") == 0 }

test "the smallest picture, and the lowest, can be compared" {
  expect likeness("x", "{"\x1b[65535B".repeat(40_000)}\x1b[31mx") == 100 and likeness("x", "y") == 0
}

test "likeness is the same both ways" (common: List<u8>, a: List<u8>, b: List<u8>) {
  (first, second) = (concat([a, common]), concat([common, b]))
  expect likeness(first, second) == likeness(second, first)
}

// Returns where each different patch first appears, by looking at every place with no hashes.
fn plain_patches(drawn: Grid) -> Map<List<Int>, (Int, Int)> {
  var places = Map<List<Int>, (Int, Int)>()
  for row in -1..drawn.height() {
    for column in -5..drawn.width() {
      cells =
        List.filled_by(12, at => drawn.cells(row + at / 6).get(column + at % 6) else grid.blank)
      is_solid = cells.all(cell => cell.glyph() == ' ') or cells.all(cell => cell.glyph() == '█')
      shape = cells.map(cell => if is_solid {
        -Int(cell.color == cells[0].color)
      } else {
        Int(cell.code)
      })

      if shape.any(part => part != shape[0]) { _ = places.get_or_insert(shape, (row, column)) }
    }
  }

  places
}

fn plain_share(a: Grid, b: Grid) -> Int {
  (mine, theirs) = (plain_patches(a), plain_patches(b))
  var moves = Map<(Int, Int), Int>()
  for shape, (row, column) in mine {
    if theirs.get(shape) is some(place) { moves.increment((place.0 - row, place.1 - column)) }
  }

  enough = min(16, min(mine.size, theirs.size))
  200 * moves.values().filter(count => count >= enough).sum() / (mine.size + theirs.size)
}

// Returns the letters, in no order that depends on where they are.
fn letters(drawn: Grid) -> List<Char> {
  drawn.text().char_list().filter(char => char is 'a'..='z').sorted()
}

test "likeness agrees with a plain count of patches" (seed: u64) {
  var rng = random.new(seed)
  glyphs = each("abc", "█ ", "░▒▓█▄▀ ", "welcome█▄")
  original = screens.random_strokes(edit rng, glyphs, has_backgrounds: true)

  // The lower part moves, and more may be drawn over it.
  (cut, down, right) = (rng.below(16), rng.below(3), rng.below(3))
  var reworked = original.map(stroke => if stroke.row < cut {
    stroke
  } else {
    Stroke { ..stroke, row: stroke.row + down, column: stroke.column + right }
  })

  if rng.below(2) == 0 {
    reworked.append(screens.random_strokes(edit rng, glyphs, has_backgrounds: true))
  }

  (a, b) = (drawn_from(screens.painted(original)), drawn_from(screens.painted(reworked)))
  most = if letters(a) == letters(b) { 100 } else { 99 }
  expect between(Fingerprint.new(a), Fingerprint.new(b)) == min(plain_share(a, b), most)
}
