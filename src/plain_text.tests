import random
import ./cp437
import ./escapes
import ./screens

fn text_of(source: [u8]) -> Text { of(screens.picture_of(source)) }

test "each character is in its own row and column, in UTF-8 and with no colors" {
  text = text_of(concat(["\x1b[1;31mHello\x1b[3;3H", [0xc9, 0xcd, 0xbb]]))
  expect text == "Hello\n\n  ╔═╗\n" and text.size == 19
  expect text_of("\u{feff}\n\n ░") == "\n\n ░\n"
}

test "what can't be seen isn't in the text, and a colored space is a space" {
  expect text_of("secret\r\x1b[KHi\x1b[8mxx\x1b[0myou\x1b[44m\x1b[K\r\n\x1b[K") == "Hi  you\n"
  expect text_of("a\x1b[34;44mb\x1b[30m█\x1b[0mc\n\x1b[41m\x1b[K\nd") == "a █c\n\nd\n"
}

test "black lettering keeps its blocks, on a color or in reverse video" {
  text = text_of(screens.file([" █▀▀█ "], each("\x1b[30;47m", "\x1b[7m")))
  expect text == " █▀▀█\n" and text.size == 14
  expect text_of(screens.file(["█  █", "████", "█  █"], "\x1b[30;47m\x1b[2J"))
    == "█  █\n████\n█  █\n"
}

test "a concealed block is nothing, but one that only blends into a color is kept" {
  expect text_of(screens.file(["█▀▀█"], each("\x1b[8;47m", "\x1b[8;30;47m"))) == ""
  expect text_of(screens.file(["█▀▀█"], "\x1b[34;44m\x1b[2J")) == "█  █\n"
}

test "the PC's no-break space is saved as a plain one" {
  expect text_of(['a', 0xff, 'b', 0xff, '\n', 0xff]) == "a b\n"
}

test "a picture with no characters has no text" {
  expect text_of(each("", "\x1b[44m\x1b[2J", "\x1b[8mhidden", " \n \n")) == ""
}

test "a row that fills the screen, or wraps, keeps its columns" {
  expect text_of("x".repeat(81)) == "{"x".repeat(80)}\nx\n"
  expect text_of(concat(["x".repeat(255), screens.widest])) == "{"x".repeat(255)}\n"
}

test "the text is what's left in view, in whatever order it was drawn" (seed: u64) {
  var rng = random.new(seed), seen = List.filled(20, List.filled(80, ' '))
  var strokes = screens.random_strokes(edit rng, "ab é░█═ ", has_backgrounds: true)
  for edit stroke in strokes {
    is_hidden = stroke.glyph != '█' and rng.below(5) == 0
    if is_hidden { stroke.color = stroke.background }
    seen[stroke.row][stroke.column] = if is_hidden { ' ' } else { stroke.glyph }
  }

  var lines = seen.map(row => "{row.map(char => "{char}").join("").trim_end()}\n")
  while lines.last() == "\n" { _ = lines.pop() }
  expect text_of(screens.painted(strokes)) == lines.join("")
}

// The bright colors' codes are 60 higher.
fn color_code(first_code: Int, color: Int) -> Int { first_code + color % 8 + 60 * (color / 8) }

test "every character is saved in any color on any other, and hidden writing isn't" {
  (color, background) = (each(0..16), each(0..16))
  codes = List.filled_by(256, at => u8(at)).filter(code => escapes.is_drawn(code) and code != 0x1a)
  for effect in ["0", "7", "8", "7;8"] {
    expected = codes.map(code => {
      is_kept = color != background or (code == cp437.full_block and color != 0)
      if is_kept and not effect.has('8') { "{cp437.glyph(code)}" } else { " " }
    })

    colors = "\x1b[{effect};{color_code(30, color)};{color_code(40, background)}m"
    expect text_of(concat([colors, codes, "\x1b[0m.", screens.widest])) == "{expected.join("")}.\n"
  }
}

test "a saved name has no subfolders, and .txt from its last dot on" {
  (path, expected) = each(
    ("hello.ans", "hello.txt"),
    ("WELCOME", "WELCOME.txt"),
    ("blue.v2.ANS", "blue.v2.txt"),
    ("old/v1.0/WELCOME", "WELCOME.txt"),
    ("odd.", "odd.txt"),
  )

  source = Origin { file: 0, name: path, page: 1, page_count: 1, is_animation: false }
  expect name(source) == expected
}

test "a saved name has the page's number if the file has several, or is an animation" {
  tour = Origin { file: 0, name: "1994/tour.ans", page: 1, page_count: 2, is_animation: false }
  expect name(tour) == "tour-p1.txt"
  film = Origin { file: 0, name: "FILM", page: 1000, page_count: 1000, is_animation: true }
  expect name(film) == "FILM-p1000.txt"
}
