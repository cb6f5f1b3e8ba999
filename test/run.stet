// Types into the built program, PROGRAM, on a terminal of its own, and checks what it draws. Its
// folder is as large as a real board's, and has some hostile files too.
import file_details
import io
import random
import ./visitor { Visitor }

const screen_count = 5000
const blocks: [u8; 7] = [0x20, 0xb0, 0xb1, 0xb2, 0xdb, 0xdc, 0xdf]

// Returns a screenful of colored blocks, with a line of text below it.
fn welcome_screen(number: Int) -> List<u8> {
  var rng = random.new(u64(number)), bytes = List<u8>()
  for _ in 0..22 * 20 {
    bytes.extend("\x1b[3{1 + rng.below(7)}m")
    for _ in 0..4 { bytes.push(blocks[rng.below(blocks.size)]) }
  }

  bytes.extend("\x1b[0mWelcome to node{number}x")
  bytes
}

// Returns full rows of random letters.
fn long_text(seed: u64, rows: Size = 200) -> List<u8> {
  var rng = random.new(seed)
  List.filled_by(rows * 80, _ => 'a' + u8(rng.below(26)))
}

// Adds a SAUCE record that says the screen has 255 columns.
fn widest(bytes: [u8]) -> List<u8> {
  concat([bytes, "SAUCE00".pad_end(94), [1, 1, 255], List.filled(31, u8(0))])
}

fn save(name: Str, bytes: [u8]) { io.save("art/{name}.ans", bytes, durable: false) }

fn fill_folder(elsewhere: Path) {
  // The limits have to allow for a folder that's a link out of the one where pages are saved.
  file_details.make_symlink(elsewhere, "art")
  for number in 0..screen_count { save("screen{number}", welcome_screen(number)) }
  save("spare", welcome_screen(1234))
  save("winter", concat([welcome_screen(1234), "\x1b[9;30H Merry Christmas "]))
  save("wordy", concat([welcome_screen(77), "\n", long_text(1)]))
  save("allfiles", widest(long_text(4, rows: 12_498)))

  save("clears", "\x1b[44m{"\x1b[2J".repeat(100_000)}")
  save("erases", "\x0c{"x\n".repeat(10_000)}{"\x1b[A\x1b[J".repeat(5000)}".repeat(19))
  save("jumps", "{"\x1b[65535B".repeat(3)}.\r".repeat(9999) + "\nbedrock")
  checks = List.filled_by(9800 * 80, at => if (at + at / 80) % 2 == 0 { u8(0xdc) } else { 0xdf })
  save("checks1", concat([checks, long_text(2)]))
  save("checks2", concat([checks, long_text(3)]))
  save("unfinished", "\x1b]\x1b[\"\x1b[M".repeat(100_000))

  // These are the largest file, the slowest and the tallest picture that are drawn.
  save("largest", widest("word ".repeat(200_000).first_bytes(1_000_000 - 128)))
  save("feeds", "\x1b[44m".pad_end(1_000_000, '\x0c'))
  save("tallest", widest("\x1b[44m{"\x1b[K\n\n".repeat(10_000)}"))

  // These have nearly as many pages as a file can, and the most that are all shown.
  save("film", "\x1b[44m{"x\x0c".repeat(400_000)}")
  save("reel", widest("\x1b[44m{"y\x0c".repeat(499_933)}"))
  save(
    "book",
    List
      .filled_by(20, at => concat([long_text(u64(at + 10), rows: 499), "leaf{at + 1}x\x0c"]))
      .join(""),
  )

  // These have nearly the longest text that can be saved, and the longest name.
  save("poster", widest(concat(["\x1b[161G", List.filled(93, u8(0xb0)), "\n"]).repeat(9998)))
  save("z".repeat(251), "zebra")

  // These are left out.
  io.open_to_write("art/disk.img", durable: false).resize(100_000_000)
  for size in [1_000_001, 4_000_000] { save("feeds{size}", "\x1b[44m".pad_end(size, '\x0c')) }
  for number in 1..=12 {
    save("stripes{number}", widest("{number}\x1b[44m{"\x1b[K\n".repeat(99_000)}"))
  }
}

fn check_saved_pages() {
  expected: List<(Text, Text)> = [
    ("poster.txt", "{" ".repeat(160)}{"░".repeat(93)}\n".repeat(9998)),
    ("{"z".repeat(251)}.txt", "zebra\n"),
  ]

  names = io.list_names(".").filter(name => name.ends_with(".txt"))
  if names.map(name => (copy name, io.read_text("./{name}"))) != expected {
    panic("the saved pages are wrong: {names}")
  }
}

fn visit() {
  var guest = Visitor("art", from: ".")
  guest.press("", "5,035 pictures in 5,018 files, 15 left out", limit: 60s)
  steps = [
    ("/bedrock\r\r\x1b[F", "row 1965853376 of 1965853397"),
    ("s", "Not saved: the picture is more than 10,000 rows tall"),
    ("\x1b", "1 match in"),
    ("/\x15feeds\r", "clears.ans +1"),  // Both are a blue screen.
    ("/\x15node1234x\r", "2 matches in"),
    ("r", "Reworkings of screen1234.ans"),
    ("", "1 found"),
    ("\r", "Merry Christmas"),
    ("\x1b", "1 found"),
    ("\x1b", "2 matches in"),
    ("/\x15node77x\rr", "Reworkings of screen77.ans"),
    ("", "1 found"),
    ("", "wordy.ans"),
    ("\x1b", "2 matches in"),
    ("/\x15checks1\rr", "Reworkings of checks1.ans"),
    ("", "1 found"),
    ("\x1b", "1 match in"),
    ("/\x15allfiles\rr", "Reworkings of allfiles.ans"),
    ("", "0 found"),
    ("\x1b", "1 match in"),
    ("/\x15film.ans\r\r", "film.ans, last of 400,000 pages"),
    ("\x1b", "film.ans last"),
    ("/\x15poster.ans\r\rs", "Saved poster.txt"),
    ("\x1b", "1 match in"),
    ("/\x15zzzz.ans\r\rs", "Saved zzzz"),
    ("\x1b", "1 match in"),
    ("/\x15leaf2x\r\r", "book.ans, page 2 of 20"),
    ("nnnnnnnnnnnnnnnnnnnn\x1b[F", "leaf20x"),
    ("pr", "Reworkings of book.ans, page 19 of 20"),
  ]

  for (keys, expected) in steps { guest.press(keys, expected) }
  guest.quit()
}

fn main() {
  io.with_temp_folder(elsewhere => {
    fill_folder(elsewhere)
    visit()
    check_saved_pages()
  })
}
