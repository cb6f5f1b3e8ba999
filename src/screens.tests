// Parts of welcome screens, as rows, and other helpers that the tests share.
import random
import ./cp437
import ./grid { Grid }
import ./groups { DrawnFile }
import ./pages { Pages }
import ./screen_file

pub fn last_page(drawn: Pages) -> Grid { drawn.shown[drawn.shown.size - 1] }

// Returns the picture of a file that has only one.
pub fn picture_of(source: [u8]) -> Grid {
  drawn = screen_file.draw(source)
  if drawn.count != 1 { panic("the file has {drawn.count} pages") }
  drawn.shown[0]
}

// Draws the files of a folder, each from its name and its bytes.
pub fn drawn_files(files: [(Text, List<u8>)]) -> List<DrawnFile> {
  files.map(((name, source)) => DrawnFile { name, pages: screen_file.draw(source) })
}

// Draws files that are named by their positions.
pub fn numbered_files(sources: [List<u8>]) -> List<DrawnFile> {
  drawn_files(List.filled_by(sources.size, at => ("{at}", copy sources[at])))
}

const sample_folder = embed "../samples/"

pub fn samples() -> List<(Text, List<u8>)> {
  sample_folder.map(((name, bytes)) => (copy name, copy bytes))
}

pub fn sample(name: Str) -> List<u8> {
  (_, bytes) = samples().first_where(found => found.0 == name) else panic("{name} isn't a sample")
  copy bytes
}

pub fn both_owls() -> (Text, List<u8>) {
  ("both.ans", sample("owl-1991.ans") + sample("owl-1994.ans"))
}

pub fn numbered_lines(count: Size) -> Text {
  List.filled_by(count, at => "line {at + 1}").join("\n")
}

// Returns a file whose pages say "frame 1", "frame 2" and so on.
pub fn film(frames: Size) -> Text { List.filled_by(frames, at => "frame {at + 1}\x0c").join("") }

pub const tour = "Welcome\x1b[2JHouse rules\x1b[2JGoodbye\x1b[2J"

pub fn tour_and_visit() -> List<(Text, Text)> {
  [
    ("tour.ans", tour),
    ("visit.ans", "Welcome\x0cDoor games\x0cWelcome"),
    ("w.ans", "\x1b[2JWelcome"),
  ]
}

pub const owl = "Welcome to the Night Owl\nCall 555-0134\nYour sysop is Ann"

pub fn owl_through_the_years() -> List<(Text, Text)> {
  [
    ("1991.ans", owl),
    ("1993.ans", owl.replace("0134", "0199")),
    ("1995.ans", "\x1b[1;35m{owl}"),
    ("copy.ans", owl),
    ("cove.ans", "Pirate Cove\nNo new users"),
  ]
}

pub const logo: List<Text> = [
  "██    ██  ██    ██████  ██    ██  ██████      ████    ██      ██  ██",
  "████  ██  ██  ██        ██    ██    ██      ██    ██  ██      ██  ██",
  "██  ████  ██  ██  ████  ████████    ██      ██    ██  ██  ██  ██  ██",
  "██    ██  ██  ██    ██  ██    ██    ██      ██    ██  ████  ████  ██",
  "██    ██  ██    ██████  ██    ██    ██        ████    ██      ██  ██████",
]

pub const old_text: List<Text> = [
  "Welcome to the Night Owl, open since March 1991.",
  "Your sysop is Ann. Leave her a note with the C command.",
  "We run at 2400 baud on one line, so keep your calls short.",
  "New users get thirty minutes a day until they are checked.",
  "Upload one file for every ten that you take.",
  "The board is down on Sunday mornings for its backup.",
  "No handles in the trading area, and no flames anywhere.",
  "Press Enter to go on to the main menu.",
]

pub const new_text: List<Text> = [
  "Happy holidays from all of us, and thanks for a great 1994!",
  "Node two is finally here: dial 555-0142 for 14400.",
  "Trade Wars restarts on New Year's Day with a bigger galaxy.",
  "A second CD-ROM full of shareware went online last week.",
  "FidoNet echoes now arrive twice nightly.",
  "Pizza meet at Luigi's, January 7th, bring your own disks.",
  "Donations toward a larger hard drive are gladly taken.",
  "Hit any key when ready...",
]

pub const red = "\x1b[31m"

// A SAUCE record for an ANSI file of 255 columns.
pub const widest: List<u8> = concat(["SAUCE00".pad_end(94), [1, 1, 255], List.filled(31, u8(0))])

// Returns the file that a board would have kept, in code page 437.
pub fn file(rows: [Text], color: Str = "") -> List<u8> {
  text = "{color}{rows.join("\r\n")}"
  text.char_list().map(char => if Int(char) < 0x80 {
    u8(Int(char))
  } else {
    cp437.code_of(char) else panic("a PC has no {char}")
  })
}

pub fn under_logo(text: [Text]) -> List<Text> { logo + [""] + text }

pub fn moved(rows: [Text], down: Size, right: Size) -> List<Text> {
  List.filled(down, "") + rows.map(row => " ".repeat(right) + row)
}

// Centers the rows in a box that's `width` columns wide in all. `border` has the characters of its
// top row, of its sides and of its bottom row.
pub fn boxed(rows: [Text], width: Size, border: Str = "╔═╗║╚═╝") -> List<Text> {
  parts = border.char_list().map(char => "{char}")
  var box: List<Text> = [parts[0] + parts[1].repeat(width - 2) + parts[2]]
  for row in rows {
    room = width - 2 - row.char_count()
    box.push("{parts[3]}{" ".repeat(room / 2)}{row}{" ".repeat(room - room / 2)}{parts[3]}")
  }

  box + [parts[4] + parts[5].repeat(width - 2) + parts[6]]
}

// One cell of a screen. Its color is never its background's.
pub data Stroke { row: Int, column: Int, glyph: Char, color: Int, background: Int }

// Returns anything from one character to a screenful, in overlapping boxes of `glyphs`. The color
// is never black, and nor is the background of a space.
pub fn random_strokes(edit rng: random.Rng, glyphs: Str, has_backgrounds: Bool) -> List<Stroke> {
  var strokes = List<Stroke>()
  (chars, largest) = (glyphs.char_list(), [1, 3, 9][rng.below(3)])
  for _ in 0..1 + rng.below([1, 5, 80][rng.below(3)]) {
    (top, left, glyph) = (rng.below(12), rng.below(40), chars[rng.below(chars.size)])
    (height, width) = (1 + rng.below(min(largest, 4)), 1 + rng.below(largest))
    background = if glyph == ' ' or (has_backgrounds and rng.below(2) == 0) {
      1 + rng.below(7)
    } else {
      0
    }

    color = 1 + (background + rng.below(6)) % 7
    for row in top..top + height {
      for column in left..left + width {
        strokes.push(Stroke { row, column, glyph, color, background })
      }
    }
  }

  strokes
}

pub fn painted(strokes: [Stroke], down: Int = 0, right: Int = 0) -> List<u8> {
  codes = strokes.map(stroke => {
    place = "\x1b[{stroke.row + down + 1};{stroke.column + right + 1}H"
    "{place}\x1b[3{stroke.color};4{stroke.background}m{stroke.glyph}"
  })

  file([codes.join("")])
}
