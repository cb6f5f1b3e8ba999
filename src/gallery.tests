import random
import tasks
import ./screens { Stroke }

test "any files can be hung, found by name and compared" (sources: List<List<u8>>) {
  // The brackets keep one name from being part of another.
  files = screens.drawn_files(List.filled_by(sources.size, at => ("<{at}>", copy sources[at])))
  shown = Gallery.new(files, :true_color)
  for file in files {
    ids = shown.matching(Query.new(file.name, :names))
    grids = Set.of(file.pages.shown)
    expect ids.size == grids.size and Set.of(ids.map(id => shown.pictures[id].grid)) == grids
    for id in ids {
      expect shown.reworkings(id)
        .all(found => shown.pictures[found.picture].grid != shown.pictures[id].grid)
    }
  }
}

fn gallery_of(sources: [List<u8>]) -> Gallery {
  Gallery.new(screens.numbered_files(sources), :true_color)
}

// Returns the positions of each picture's reworkings, in the gallery's order.
fn Gallery.all_reworkings(self) -> List<List<Int>> {
  @matching(Query.new("", :names))
    .map(id => @reworkings(id).map(found => Int(found.picture)).sorted())
}

type Style = blocks | shades | lines | colors_only

// Returns a logo of 5 rows and 40 columns. Its blocks are blue and yellow if it's `colors_only`.
fn random_logo(edit rng: random.Rng, style: Style) -> List<Text> {
  pieces: List<Text> = match style {
    :blocks => ["  ", "██"]
    :shades => ["  ", "░░", "▒▓", "██", "▄▄", "▀▀"]
    :lines => ["  ", "╔═", "═╗", "╚═", "═╝", "║ ", "╠╣"]
    :colors_only => ["\x1b[34m██", "\x1b[33m██"]
  }

  // Once in a while, a draw has fewer corners than README.md's limit, even with no words around it.
  for _ in 0..5 {
    logo =
      List.filled_by(5, _ => List.filled_by(20, _ => copy pieces[rng.below(pieces.size)]).join(""))
    bare = Artwork.new(screens.picture_of(screens.file(logo)))
    if artwork.is_shared(bare, bare) { return logo }
  }

  panic("five logos in a row had too little artwork")
}

fn random_words(edit rng: random.Rng, width: Size) -> Text {
  var words = ""
  for _ in 0..width {
    words.push(if rng.below(6) == 0 { ' ' } else { 'a' + u8(rng.below(26)) })
  }

  words
}

// Puts words above, below and beside the logo and in its gaps, or just some of those. They may be
// boxed or ruled off, and the whole screen is moved, and may be recolored.
fn random_screen(edit rng: random.Rng, logo: [Text]) -> List<u8> {
  var rows = List.filled_by(rng.below(20), _ => random_words(edit rng, 60))
  rule = ["", "─", "═", "▄"][rng.below(4)].repeat(60)
  (margin, has_words_in_gaps) = (rng.below(12), rng.below(2) == 0)
  rows.push(rule)
  for row in logo {
    middle = if has_words_in_gaps { row.replace("  ", random_words(edit rng, 2)) } else { copy row }
    rows.push(random_words(edit rng, margin) + middle + random_words(edit rng, margin))
  }

  rows.push(rule)
  text = List.filled_by(rng.below(40), _ => random_words(edit rng, 60))
  rows.append(if rng.below(2) == 0 { text } else { screens.boxed(text, 62 + rng.below(8)) })
  rows = screens.moved(rows, down: rng.below(5), right: rng.below(10))
  if rng.below(2) == 0 { return screens.file(rows) }
  screens.file(rows.map(row => row.replace("[34m", "[32m").replace("[33m", "[35m")), screens.red)
}

test "screens are reworkings exactly when they have the same logo, whatever the words" (seed: u64) {
  var rng = random.new(seed)
  style = each(Style.all)
  (ours, theirs) = (random_logo(edit rng, style), random_logo(edit rng, style))
  shown = gallery_of([ours, theirs, ours, theirs].map(logo => random_screen(edit rng, logo)))
  expect shown.all_reworkings() == [[2], [3], [0], [1]]
}

// The background fills each row, since black on the bare screen can't be seen.
fn in_colors(screen: [u8], color: Int, background: Int) -> List<u8> {
  concat([
    "\x1b[3{color};4{background}m\x1b[K",
    screen.replace(screens.red, "").replace("\n", "\n\x1b[K"),
  ])
}

test "the logo decides, whatever color it's in and whatever color it's on" (seed: u64) {
  var rng = random.new(seed)
  style = each(Style.blocks, :shades, :lines)
  (ours, theirs) = (random_logo(edit rng, style), random_logo(edit rng, style))
  shown = gallery_of([ours, theirs, ours, theirs].map(logo => {
    color = rng.below(8)
    in_colors(random_screen(edit rng, logo), color, background: (color + 1 + rng.below(7)) % 8)
  }))

  expect shown.all_reworkings() == [[2], [3], [0], [1]]
}

test "the same boxes and ruled lines don't make other words a reworking" {
  border = each("╔═╗║╚═╝", "┌─┐│└─┘", "█▀███▄█", "███████", "░░░░░░░")
  rule = each("─".repeat(70), "█".repeat(70), "▄▀".repeat(35), "░▒▓{"█".repeat(64)}▓▒░")
  shown = gallery_of([screens.old_text, screens.new_text].map(text => {
    boxes = screens.boxed(text[..4], 70, border) + screens.boxed(text[4..], 70, border)
    screens.file(screens.boxed([copy rule, ""] + boxes + ["", copy rule], 72))
  }))

  expect shown.all_reworkings() == [[], []]
}

// Each screen is made from some of the same few parts, so that many pairs are near the limits.
test "reworkings are mutual, and no picture is its own" (seed: u64) {
  var rng = random.new(seed)
  parts = [screens.old_text[..2], screens.new_text[..2], screens.logo]
  shown = gallery_of(List.filled_by(6, _ => {
    var rows = List<Text>()
    for _ in 0..1 + rng.below(4) {
      width = rng.below(72)
      for row in parts[rng.below(parts.size)] {
        rows.push(row.char_list().first_items(width).map(char => "{char}").join(""))
      }
    }

    screens.file(rows)
  }))

  listed = shown.all_reworkings()
  for at, others in listed {
    expect others.all(other => other != at and listed[other].has(at))
  }
}

// Returns the figure that each of two files is listed with for the other.
fn listed_likeness(a: List<u8>, b: List<u8>) -> List<Percent> {
  shown = gallery_of([a, b])
  shown.matching(Query.new("", :names))
    .flat_map(id => shown.reworkings(id).map(found => found.likeness))
}

const glyph_sets = ["ab", "█", " ", "█ ", "░▒▓█▄▀ ", "╔═╗║╚╝", "Welcome█▄ "]

test "a copy that's moved, with one color swapped for another, is 100% alike" (seed: u64) {
  var rng = random.new(seed), colors: List<Int> = [1, 2, 3, 4, 5, 6, 7]
  original = screens.random_strokes(edit rng, each(glyph_sets), has_backgrounds: true)
  rng.shuffle(edit colors)
  colors.insert(0, 0)
  recolored = original.map(stroke => Stroke {
    ..stroke,
    color: colors[stroke.color],
    background: colors[stroke.background],
  })

  moved = screens.painted(recolored, down: 1 + rng.below(900), right: rng.below(30))
  expect listed_likeness(screens.painted(original), moved) == [100, 100]
}

test "a copy with a new color for every character is 100% alike, if it has no solid areas" (
  seed: u64,
) {
  var rng = random.new(seed)
  original = screens.random_strokes(edit rng, each("ab", "░▒▓▄▀", "╔═╗║╚╝"), has_backgrounds: true)
  recolored = original.map(stroke => {
    color = rng.below(8)
    Stroke { ..stroke, color, background: (color + 1 + rng.below(7)) % 8 }
  })

  expect listed_likeness(screens.painted(original), screens.painted(recolored, down: 1))
    == [100, 100]
}

// The background's edges are new shapes, so the figure is below 100%.
test "a copy on a colored screen is a reworking" (seed: u64) {
  var rng = random.new(seed)
  original = screens.random_strokes(edit rng, each("ab", "█", "░▒▓█▄▀"), has_backgrounds: false)
  on_blue = original.map(stroke => Stroke { ..stroke, color: 7, background: 4 })
  repainted =
    concat(["\x1b[44m\x1b[2J", screens.painted(on_blue, down: rng.below(5), right: rng.below(30))])
  expect listed_likeness(screens.painted(original), repainted).size == 2
}

// Returns rows of 80 characters, drawn from `glyphs`.
fn noise(edit rng: random.Rng, glyphs: Str, rows: Size) -> List<u8> {
  codes = screens.file([copy glyphs])
  List.filled_by(rows * 80, _ => codes[rng.below(codes.size)])
}

// Letters have many patches, blocks have many corners, and shades have both. Reading the large
// picture again for each small one would take several seconds.
test "finding reworkings is quick, however much larger one picture is than the rest" {
  set_time_limit(120s)
  var rng = random.new(1)
  glyphs = each("abcdefgh", "█ ", "░▒▓█▄▀ ")
  var sources =
    List.filled_by(4000, at => noise(edit rng, glyphs, if at == 0 { 12_000 } else { 2 }))
  sources[0].extend(screens.widest)  // so that it's within the limit on rows
  shown = gallery_of(sources)
  limits = tasks.Limits { cpu: :total(1s) }
  for id in shown.matching(Query.new("", :names))[..2] {
    expect tasks.isolated(limits: limits, () => shown.reworkings(id)) == []
  }
}
