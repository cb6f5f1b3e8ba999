import random
import ./cp437
import ./escapes
import ./screen_file
import ./screens

fn finds(typed: Str, source: [u8], scope: Scope = :both) -> Bool {
  names: List<Text> = ["1994/LOGON.ANS", "spare.ans"]
  Query.new(typed, scope).matches(Searchable.new(names, screens.picture_of(source)))
}

test "every word has to be there, in any order or case" {
  source = "The NIGHT\r\n\x1b[1;33mO\x1b[31mwl"
  expect finds("owl night", source) and finds(" Nig ", source) and finds("", source)
  expect not finds("night hawk", source)
}

test "accents are ignored" {
  source = concat(["Caf", [0x82]])
  expect finds("cafe", source) and finds("CAFÉ", source)
}

test "any of a picture's files can be found by name" {
  expect finds("logon", "") and finds("spare.a", "") and finds("1994 owl", "owl")
  expect not finds("ansspare", "")
}

test "the scope keeps a search to names or to words" {
  expect finds("logon", "owl", :names) and not finds("owl", "owl", :names)
  expect finds("owl", "owl", :words) and not finds("logon", "owl", :words)
}

test "what can't be seen isn't found" {
  source = each(
    "secret\rpublic",
    "secret\x1b[1J",
    "secret\x1b[3D\x1b[K",
    "\x1b[30msecret",
    "\x1b[34;44msecret",
    "\x1b[8msecret",
    "\x1b]0;secret\x07",
    "\x1asecret",
    "sec\x1b[Cret",
    "sec\nret",
    "sec\x1b[3Dret",
  )

  expect not finds("secret", source)
}

test "the lines after a stray code are found, and the rest of its own line isn't" {
  source = "Welcome\x1bPxq\r\nHouse rules\r\nBe kind\r\nPage the sysop\x07\r\nGoodbye"
  expect finds("sysop", source) and not finds("xq", source)
}

test "a black block is found, unless it's on black" {
  expect finds("█", screens.file(["█  █", "████", "█  █"], "\x1b[30;47m\x1b[2J"))
  expect not finds("█", screens.file(["█"], "\x1b[30m"))
}

test "a word is found whatever order its letters were drawn in" (ranks: [u8; 7], row: u8) {
  word = "welcome"
  order = List.filled_by(7, at => at).sorted_by(at => ranks[at])
  strokes = order.map(at => "\x1b[{Int(row) + 1};{at + 1}H{Char(word[at])}")
  expect finds(word, "scribble\x1b[H{strokes.join("")}")
}

test "every character that's drawn can be searched for, and parts the letters beside it" {
  for code in List.filled_by(256, at => u8(at)) {
    if not escapes.is_drawn(code) or code == 0x1a { continue }
    source = concat(["<x", [code], "y>"])
    expect finds("<x{cp437.glyph(code)}y>", source, :words) and not finds("<xy>", source, :words)
  }
}

const model_rows = 3
const model_columns = 8

table Ink | code: Str    | is_seen: Bool {
  plain   | "0"          | true
  colored | "0;33;44"    | true
  dark    | "0;1;30"     | true
  inverse | "0;7"        | true
  black   | "0;30"       | false
  blue    | "0;34;44"    | false
  bright  | "0;1;31;101" | false
  swapped | "0;7;32;42"  | false
  secret  | "0;8"        | false
}

type Action =
  | write
  | write_unknown_code
  | erase_to_end_of_line
  | erase_to_start_of_line
  | erase_above
  | erase_below
  | erase_all

// A file, and beside it what a visitor would see of it, in reading order and in lower case.
// `earlier` is what was seen just before each clear.
type Model {
  source: Text = "",
  seen: List<u8> = List.filled(model_rows * model_columns, u8(' ')),
  earlier: List<List<u8>> = [],
}

fn Model.act(edit self, action: Action, edit rng: random.Rng) {
  (at, ink) = (rng.below(@seen.size), Ink.all[rng.below(Ink.all.size)])
  line_start = at - at % model_columns
  line_end = line_start + model_columns
  @source.add("\x1b[{at / model_columns + 1};{at % model_columns + 1}H\x1b[{ink.code}m")
  if action is :erase_all or (action is :erase_below and at == 0) { @earlier.push(@seen) }
  match action {
    :write => for place in at..min(at + 1 + rng.below(5), line_end) {
      letter = "abAB "[rng.below(5)]
      @source.add("{Char(letter)}")
      @seen[place] = if ink.is_seen { letter.lower_ascii() } else { ' ' }
    }
    :write_unknown_code => @source.add("\x1b]0;abba\x07\x1b[2b\x1bPbab\x1b\\")
    :erase_to_end_of_line => @erase("K", at, line_end)
    :erase_to_start_of_line => @erase("1K", line_start, at + 1)
    :erase_above => @erase("1J", 0, at + 1)
    :erase_below => @erase("J", at, @seen.size)
    :erase_all => @erase("2J", 0, @seen.size)
  }
}

fn Model.erase(edit self, code: Str, start: Size, end: Size) {
  @source.add("\x1b[{code}")
  for place in start..end { @seen[place] = ' ' }
}

// Returns every word of a and b that has up to four letters.
fn short_words() -> List<Text> {
  List.filled_by(30, at => (at + 2).to_radix(2, 1)[1..].replace("0", "a").replace("1", "b"))
}

test "a search finds just the words that are left in view on each page" (seed: u64) {
  var rng = random.new(seed), model = Model {}
  for _ in 0..30 {
    model.act(
      if rng.below(4) > 0 { :write } else { Action.all[rng.below(Action.all.size)] },
      edit rng,
    )

    // This model has no colors, so it can't tell which of the pages without words count.
    all_seen = (model.earlier + [copy model.seen]).filter(seen => not seen.trim().is_empty())
    with_words = screen_file.draw(model.source).shown.filter(drawn => not drawn.text().is_blank())
    expect with_words.size == all_seen.size
    for at, seen in all_seen {
      text = Searchable.new([], with_words[at])
      rows = seen.chunks(model_columns).map(row => row.utf8_lossy())
      expect Query.new(rows.join(" "), :words).matches(text)
      for word in short_words() {
        expect Query.new(word, :words).matches(text) == rows.any(row => row.contains(word))
      }
    }
  }
}

test "a screenful of words is found whatever order its letters were drawn in" (seed: u64) {
  var rng = random.new(seed), strokes = List<Text>()
  for row, line in screens.old_text {
    for column, letter in line.bytes {
      strokes.push("\x1b[{row + 1};{column + 1}H\x1b[3{1 + rng.below(7)}m{Char(letter)}")
    }
  }

  rng.shuffle(edit strokes)
  scribble = screens.old_text.map(line => "#".repeat(line.size)).join("\n")
  source = scribble + strokes.join("")
  expect finds(screens.old_text.join(" "), source, :words) and not finds("#", source)
}
