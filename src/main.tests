// These tests run the real main on a fake terminal. Time is simulated, so waiting takes no time.
import file_details
import random
import sockets { FakeSignals }
import system { FakeDisk, FakeEnv, FakeLog, FakeStdin, FakeStdout }
import tasks
import unix { FakeStderr, FakeTerminal }
import extra/tui
import ./grid
import ./screen_file
import ./screens
import ./visits/helpers { captions }

fn disk_with_a_screen() -> FakeDisk {
  var disk = FakeDisk.new()
  disk.write_file("art/welcome.ans", "Welcome aboard")
  disk
}

with Env = FakeEnv { vars: Map(), arguments: ["art"] },
  Fs, Disk, FileInfo, FileControl = disk_with_a_screen(),
  Log = FakeLog.new(),
  Signals = FakeSignals.new(),
  Stderr = FakeStderr.new(),
  Stdin = FakeStdin { input: [], stays_open: true },
  Stdout, Console = FakeStdout.new(),
  Terminal = FakeTerminal.new()

// Returns the terminal as it was just before the gallery closed.
fn last_pane() -> tui.Pane {
  var pane = tui.Pane.new(80, 24, 0)
  _ = pane.push(Stdout.out.cut_bytes("\x1b[?1049l").0)
  pane
}

fn last_screen() -> Text { last_pane().frame(0).text() }

test "q quits, and the terminal is put back" {
  run_as_written()  // If the q were lost, the program would rightly keep running.
  Stdin.after(1s, "q")
  expect main() == 0 and Terminal.mode is :normal
  expect last_screen().contains("welcome.ans")
}

test "Ctrl-C isn't a success" {
  run_as_written()
  Stdin.after(1s, "\x03")
  expect main() == 130
}

test "the terminal is put back after SIGTERM" {
  run_as_written()
  Signals.after(1s, :term)
  _ = main()
  expect Terminal.mode is :normal and Signals.exit_signal == :term
}

test "the gallery says so if there's no terminal" {
  Terminal.attached = false
  expect main() == 1 and Log.lines.any(line => line.contains("can't use the terminal"))
}

test "the gallery says so if there's no such folder" {
  Env.arguments = ["nowhere"]
  expect main() == 1 and Log.lines == [`gallery: "nowhere": no such file or folder`]
}

test "the gallery doesn't start without a folder" {
  Env.arguments = []
  expect main() == 2
}

// Runs the gallery, opens the first picture and saves it. Returns the bottom line after that.
fn save_first_picture() -> Text {
  Stdout.out.clear()
  Stdin.after(1s, "\rs")
  Signals.after(2s, :term)  // A key would take the message away.
  _ = main()
  copy last_screen().lines()[23]
}

test "a page is saved where the gallery was started, and a later visit replaces it" {
  run_as_written()
  Fs.write_file("art/hello.ans", concat(["\x1b[1;31mHello\x1b[3;3H", [0xc9, 0xcd, 0xbb]]))
  Stdin.after(1s, "\rsq")
  expect main() == 0 and io.read("hello.txt").size == 19
  Fs.write_file("art/hello.ans", "Bye")
  expect save_first_picture() == "Saved hello.txt" and io.read_text("hello.txt") == "Bye\n"
  expect io.list_names(".") == ["art", "hello.txt"]
}

test "a file that a save replaces keeps its permissions" {
  run_as_written()
  Fs.write_file("art/hello.ans", "Hello")
  Fs.write_file("hello.txt", "old")
  file_details.chmod("hello.txt", 0o640)
  expect save_first_picture() == "Saved hello.txt" and io.read_text("hello.txt") == "Hello\n"
  expect file_details.metadata("hello.txt", follow: false).map(file => file.mode & 0o777) == 0o640
}

test "a screen isn't saved over itself" {
  run_as_written()
  Env.arguments = ["."]
  Fs.write_file("a.txt", "\x1b[31mOwl")
  expect save_first_picture()
    == "Not saved: it would replace a file in the gallery's folder (a.txt)"
  expect io.read_text("a.txt") == "\x1b[31mOwl"
}

test "subfolders are searched, and hidden files aren't" {
  run_as_written()
  for name in ["1994/logon", ".listing", ".git/config", "1994/.backup"] {
    Fs.write_file("art/{name}", name)
  }

  contents = folder.load("art")
  expect contents.files.map(file => file.name) == ["1994/logon", "welcome.ans"]
  expect contents.problems.is_empty()
}

test "tiles are in order of name whatever the case, and a capital comes first in a tie" {
  run_as_written()
  io.remove("art/welcome.ans")
  for name in ["C.ans", "b.ans", "B.ans", "a.ans"] { Fs.write_file("art/{name}", name) }
  Stdin.after(1s, "q")
  expect main() == 0 and captions(last_screen()) == ["a.ans", "B.ans", "b.ans", "C.ans"]
}

test "a subfolder that can't be read is reported, and the rest is shown" {
  run_as_written()
  Fs.write_file("art/sysop/secret.ans", "secret")
  Fs.denied.push("art/sysop")
  Stdin.after(1s, "q")
  expect main() == 0 and last_screen().contains("welcome.ans")
  expect last_screen().contains("1 left out")
  expect Stderr.bytes == "gallery: left out \"art/sysop\": access is denied\n"
}

test "a link isn't followed" {
  run_as_written()
  Fs.write_file("private.txt", "secret")
  file_details.make_symlink("../private.txt", "art/link.ans")
  contents = folder.load("art")
  expect contents.files.size == 1 and contents.problems.size == 1
  expect contents.problems[0].path.contains("link.ans")
}

test "whatever the disk does, each file is either drawn or reported" {
  Fs.write_file("art/goodbye.ans", "So long")
  contents = simulate(() => folder.load("art") catch _ { none }) else return
  for (name, text) in [("welcome.ans", "Welcome aboard"), ("goodbye.ans", "So long")] {
    is_drawn =
      contents.files.any(file => file.name == name and file.pages == screen_file.draw(text))
    expect is_drawn != contents.problems.any(problem => problem.path.contains(name))
  }
}

test "a file that's too large to be a screen is reported, and the rest is shown" {
  run_as_written()
  Fs.write_file("art/largest.ans", "\x1a".repeat(1_000_000))
  Fs.write_file("art/disk.img", "\x1a".repeat(1_000_001))
  Stdin.after(1s, "q")
  expect main() == 0 and last_screen().contains("2 pictures in 2 files, 1 left out")
  expect Stderr.bytes.starts_with("gallery: left out \"art/disk.img\": ")
}

test "a small file that would draw an enormous picture is reported, and the rest is shown" {
  run_as_written()
  Fs.write_file("art/stripes.ans", "\x1b[44m{"\x1b[K\n\n".repeat(10_001)}")
  contents = folder.load("art")
  expect contents.files.map(file => file.name) == ["welcome.ans"]
  expect contents.problems.size == 1 and contents.problems[0].path.contains("stripes.ans")
}

test "a file of 10,000 rows is shown to its end, and one with a row more is reported" {
  run_as_written()
  rows = List.filled_by(10_001, at => "row {at + 1}")
  io.remove("art/welcome.ans")
  Fs.write_file("art/a.ans", rows[..10_000].join("\r\n"))
  Fs.write_file("art/b.ans", rows.join("\r\n"))
  (keys, expected) = each(("", "1 picture in 1 file, 1 left out"), ("\r\x1b[F", "\nrow 10000\n"))
  Stdin.after(1s, keys)
  Stdin.after(2s, "q")
  expect main() == 0 and last_screen().contains(expected)
  expect Stderr.bytes.starts_with("gallery: left out \"art/b.ans\": ")
}

test "pages of 10,000 rows in all are shown, more are an animation, and one of more is left out" {
  run_as_written()
  (first, second, keys, expected) = each(
    (5000, 5000, "", "2 pictures in 1 file"),
    (5000, 5001, "", "1 picture in 1 file"),
    (5000, 5001, "\r", "welcome.ans, last of 2 pages"),
    (10_001, 5000, "", "0 pictures in 0 files, 1 left out"),
  )

  Fs.write_file("art/welcome.ans", "{"a\r\n".repeat(first)}\x0c{"b\r\n".repeat(second)}")
  Stdin.after(1s, keys)
  Stdin.after(2s, "q")
  expect main() == 0 and last_screen().contains(expected)
  expect Stderr.bytes.contains("left out \"art/welcome.ans\"") == (first > 10_000)
}

test "a dozen files that each erase 99,000 wide rows are left out, in little memory" {
  run_as_written()
  io.remove("art/welcome.ans")
  for (name, bytes) in screens.samples() { Fs.write_file("art/{name}", bytes) }
  erases = "\x1b[44m{"\x1b[K\n".repeat(99_000)}"
  for number in 1..=12 {
    Fs.write_file("art/{number}.ans", concat(["{number}", erases, screens.widest]))
  }

  shown = tasks.isolated(limits: tasks.Limits { memory: 100_000_000 }, () => open_gallery("art"))
  expect shown.pictures.size == 7 and shown.left_out == 12
  expect shown.pictures.sum(picture => picture.origins.size) == 8 and shown.file_count == 6
}

test "over 1,000,000 bytes of screen clears are left out at once" {
  run_as_written()
  Fs.write_file("art/clears.ans", "\x1b[44m".pad_end(each(4_000_000, 1_000_001), '\x0c'))
  shown = tasks.isolated(limits: tasks.Limits { cpu: :total(100ms) }, () => open_gallery("art"))
  expect shown.pictures.size == 1 and shown.left_out == 1
  expect Stderr.bytes.starts_with("gallery: left out \"art/clears.ans\": ")
}

test "400,000 pages open in little time and memory" {
  run_as_written()
  set_time_limit(120s)
  Fs.write_file("art/welcome.ans", "\x1b[44m{"x\x0c".repeat(400_000)}")
  limits = tasks.Limits { cpu: :total(10s), memory: 20_000_000 }
  shown = tasks.isolated(limits: limits, () => open_gallery("art"))
  [picture] = shown.pictures else panic("it isn't one picture")
  expect picture.grid == screens.picture_of("\x1b[44m\x1b[2Jx")
  expect picture.first_origin().label() == ", last of 400,000 pages"
}

type Entry = screen(u8) | hidden | link | denied
type Place = List<Bool> where it.size <= 3

// Each file is up to three subfolders deep, and there are only four pictures among them.
test "every file of a drawn folder is under its picture, or is reported" (
  entries: List<(Place, Entry)>,
) {
  run_as_written()
  var expected = Map.of_pairs<Text, Text>([("welcome.ans", "Welcome aboard")])
  var left_out = List<Text>()
  for at, (place, entry) in entries.first_items(12) {
    subfolder = place.map(is_old => if is_old { "old/" } else { "OLD/" }).join("")
    name = "{subfolder}{if entry is :hidden { "." } else { "" }}file{at}x"
    text = if entry is :screen(number) { "screen {number % 3}" } else { "other" }
    Fs.write_file("art/{subfolder}.listing", "")
    if entry is :link {
      file_details.make_symlink("nowhere", system.any_path("art/{name}"))
    } else {
      Fs.write_file("art/{name}", text)
    }

    if entry is :denied { Fs.denied.push("art/{name}") }
    if entry is :screen(_) { expected[name] = text }
    if entry is :link | :denied { left_out.push(name) }
  }

  shown = open_gallery("art")
  listed = shown.pictures.flat_map(
    picture => picture.origins.map(origin => (copy origin.name, picture.grid.text()))
  )
  expect listed.size == expected.size and Map.of_pairs(listed) == expected
  expect shown.left_out == left_out.size
  expect left_out.all(name => Stderr.bytes.contains("art/{name}"))
}

test "nothing in a file or its name gives orders to the terminal" {
  run_as_written()
  attack =
    "\x1b]52;c;QQ==\x07\x1b]0;title\x1b\\\x1b[6n\x1b[0;59;\"del\";13p\x1bP$q\x1b\\\x1bc\x05\u{9b}6n"
  every_byte = List.filled_by(256, code => u8(code)).filter(code => code != 0x1a)
  Fs.write_file("art/{attack}", concat([every_byte, attack, "\nThe end"]))
  file_details.make_symlink("nowhere", "art/{attack}.link")
  Stdin.after(1s, "f")
  Stdin.after(2s, "f\r")
  Stdin.after(3s, "\x1b")
  Stdin.after(4s, "\x1b[C\r")  // One of the bytes is a form feed, so there's a second page.
  Stdin.after(5s, "q")
  expect main() == 0 and last_screen().contains("The end")
  expect_no_orders(error_lines: 1)
  expect Stderr.bytes.contains(".link")
}

// The gallery has no reason to send any of these, though some would pass for drawing.
const orders = [
  "\x1b]52;c;QQ==\x07",  // fills the clipboard
  "\x1b]0;title\x1b\\",
  "\x1b]8;;http://owl.example\x1b\\",  // starts a link
  "\x1bP$q\x1b\\",
  "\x1b[6n",
  "\x1b[?5h",  // reverses the whole screen
  "\x1b[8;41m",
  "\x1b[9;99H",
  "\x1b[0;59;\"del\";13p",
  "\x1b(0",
  "\x1bc",
  "\u{9b}6n",
  "\u{202e}",  // writes from right to left
  "\x05",
  "\x07",
  "\x08",
  "\x0e",
]

type OrderId = Int where 0 <= it < orders.size
type Piece = order(OrderId) | start_of_order(OrderId) | byte(u8) | char(Char) | new_line
type Pieces = List<Piece> where it.size <= 8

fn bytes_of(pieces: Pieces) -> List<u8> {
  pieces.flat_map(piece => match piece {
    :order(id) => copy orders[id].bytes
    :start_of_order(id) => copy orders[id].bytes.first_items(2)
    :byte(byte) => [byte]
    :char(char) => copy "{char}".bytes
    :new_line => copy "\r\n".bytes
  })
}

// A name can have any character but a slash or a zero.
fn name_of(pieces: Pieces) -> Text {
  bytes_of(pieces).filter(byte => byte is not '/' | 0).utf8_lossy()
}

// Checks that there are no orders in what was sent, and that standard error has just these lines.
fn expect_no_orders(error_lines: Size) {
  // The terminal library resets the keyboard as it closes, and all the rest has to be drawing.
  output = Stdout.out.utf8() else panic("the output isn't UTF-8")
  (before, after) = output.cut_text("\x1b[>4m")
  expect tui.is_drawing_only(before) and tui.is_drawing_only(after else "")
  for order in orders { expect not output.contains(order) }

  report = Stderr.bytes.utf8() else panic("the report isn't UTF-8")
  expect report.count("\n") == error_lines
  expect report.chars.all(char => char == '\n' or not char.is_unsafe_to_print())
}

test "no drawn file or name gives orders to the terminal, on any page" (
  contents: Pieces,
  name: Pieces,
  subfolder: Pieces,
) {
  run_as_written()
  path = "art/a{name_of(subfolder)}/a{name_of(name)}"
  source = concat(["Hello from the Night Owl\r\n", bytes_of(contents)])
  Fs.write_file(path, source)
  Fs.write_file("{path}.copy", source)
  Fs.write_file("{path}.red", concat(["\x1b[31m", source]))
  file_details.make_symlink("nowhere", system.any_path("{path}.link"))

  // This lists the files, then the reworkings, and then opens the picture and saves it.
  for second, keys in ["f", "f", "r", "\x1b", "\r", "s", "q"] {
    Stdin.after(1s * (second + 1), keys)
  }

  expect main() == 0
  expect_no_orders(error_lines: 1)

  // The terminal shows the grid, and nothing else has moved or erased any of it.
  drawn = screen_file.draw(source).shown[0]
  screen = last_screen()
  for row, line in screen.lines()[1..23] {
    expect line.trim_end() == grid.Line { row, cells: drawn.cells(row) }.text().trim_end()
  }

  // The one file that was saved has those same rows.
  names = io.list_names(".").filter(found => found != "art")
  expect names.size == 1
  saved = io.read_text("./{names[0]}")
  for row, line in screen.lines()[1..23] {
    expect line.trim_end() == (saved.lines().get(row) else "")
  }
}

test "the name of a folder that can't be read gives no orders to the terminal" (name: Pieces) {
  run_as_written()
  Fs.write_file("art/a{name_of(name)}/secret.ans", "secret")
  Fs.denied.push("art/a{name_of(name)}")
  Stdin.after(1s, "q")
  expect main() == 0
  expect_no_orders(error_lines: 1)
}

data ShownCell { glyph: Char, color: tui.Color, background: tui.Color }

// Runs the gallery, types the keys and quits. Returns the rows that the terminal was left with.
fn cells_after(keys: Str) -> List<List<ShownCell>> {
  run_as_written()
  Stdin.after(1s, keys)
  Stdin.after(2s, "q")
  expect main() == 0
  pane = last_pane()
  List.filled_by(24, row => pane.row(row).flat_map(run => run.text.char_list().map(glyph => {
    ShownCell { glyph, color: run.style.color, background: run.style.background }
  })))
}

test "on a 16-color terminal, brown writing on red is dark yellow" {
  Env.vars["TERM"] = each("xterm", "linux")
  Fs.write_file("art/welcome.ans", "\x1b[33;41mWelcome")
  expect cells_after("\r")[1][..7]
    == "Welcome".char_list().map(glyph => ShownCell { glyph, color: :yellow, background: :red })
}

test "on a 16-color terminal, a brown screen's preview is dark yellow, and a red one's is red" {
  Env.vars["TERM"] = each("xterm", "linux")
  blocks = "{"█".repeat(79)}\r\n".repeat(24)
  Fs.write_file("art/brown.ans", "\x1b[33m{blocks}")
  Fs.write_file("art/red.ans", "\x1b[31m{blocks}")
  for row in cells_after("")[3..10] {
    expect row[1..25].all(cell => cell.color == :yellow and cell.background == :yellow)
    expect row[27..51].all(cell => cell.color == :red and cell.background == :red)
  }
}

type ColorTerminal = xterm | linux | with_256_colors | with_true_color

fn ColorTerminal.attach(self) {
  Env.vars["TERM"] = match self {
    :xterm | :with_true_color => "xterm"
    :linux => "linux"
    :with_256_colors => "xterm-256color"
  }

  if self is :with_true_color { Env.vars["COLORTERM"] = "truecolor" }
}

// How each of the PC's colors should look, with 16 colors, with 256 and with true color.
const looks: [(tui.Color, u8, tui.Color); 16] = [
  (:black, 16, :rgb(0, 0, 0)),
  (:red, 124, :rgb(170, 0, 0)),
  (:green, 34, :rgb(0, 170, 0)),
  (:yellow, 130, :rgb(170, 85, 0)),
  (:blue, 19, :rgb(0, 0, 170)),
  (:magenta, 127, :rgb(170, 0, 170)),
  (:cyan, 37, :rgb(0, 170, 170)),
  (:white, 248, :rgb(170, 170, 170)),
  (:numbered(8), 240, :rgb(85, 85, 85)),
  (:numbered(9), 203, :rgb(255, 85, 85)),
  (:numbered(10), 83, :rgb(85, 255, 85)),
  (:numbered(11), 227, :rgb(255, 255, 85)),
  (:numbered(12), 63, :rgb(85, 85, 255)),
  (:numbered(13), 207, :rgb(255, 85, 255)),
  (:numbered(14), 87, :rgb(85, 255, 255)),
  (:numbered(15), 231, :rgb(255, 255, 255)),
]

fn ColorTerminal.look_of(self, color: Int) -> tui.Color {
  match self {
    :xterm | :linux => looks[color].0
    :with_256_colors => :numbered(looks[color].1)
    :with_true_color => looks[color].2
  }
}

// As on a PC, bold brightens the character, and blinking brightens the background.
fn color_codes(color: Int, background: Int) -> Text {
  (bold, blink) = (if color >= 8 { "1;" } else { "" }, if background >= 8 { "5;" } else { "" })
  "\x1b[?33h\x1b[0;{bold}{blink}3{color % 8};4{background % 8}m"
}

test "blocks and backgrounds have 16 different colors, on any terminal that has color" {
  each(ColorTerminal.all).attach()
  blocks = List.filled_by(16, color => "{color_codes(color, 0)}█").join("")
  spaces = List.filled_by(16, color => "{color_codes(7, color)} ").join("")
  Fs.write_file("art/welcome.ans", "{blocks}\r\n{spaces}")
  rows = cells_after("\r")
  seen =
    rows[each(1, 2)][..16].map(cell => if cell.glyph == '█' { cell.color } else { cell.background })
  expect seen.all(color => seen.count(other => other == color) == 1)
}

test "writing in any color on any other has both of them, on any terminal that has color" {
  kind = each(ColorTerminal.all)
  kind.attach()
  lines = List.filled_by(16, background => {
    List.filled_by(16, color => "{color_codes(color, background)}x").join("")
  })

  Fs.write_file("art/welcome.ans", lines.join("\r\n"))
  for background, row in cells_after("\r")[1..17] {
    for color, cell in row[..16] {
      expect cell.background == kind.look_of(background)
      expect color == background or (cell.glyph == 'x' and cell.color == kind.look_of(color))
    }
  }
}

// A preview mixes a screen's color with the black around it, so few of its pixels are that color.
test "with 16 colors, a preview keeps its screen's color, however thin the strokes" (seed: u64) {
  ColorTerminal.linux.attach()
  var rng = random.new(seed)
  color = each(1..=6)
  codes = color_codes(color, 0)
  pieces: List<Text> = ["x", "░", "▒", "▓", "█", "▄", "▀", "{color_codes(0, color)} {codes}", " "]
  strokes = List.filled_by(1 + rng.below(4), _ => copy pieces[rng.below(pieces.size)])
  width = rng.below(76)

  // Each row starts with blocks, since a few specks alone can fade to black.
  lines = List.filled_by(1 + rng.below(26), _ => {
    "████" + List.filled_by(width, _ => copy strokes[rng.below(strokes.size)]).join("")
  })

  Fs.write_file("art/welcome.ans", "{codes}{lines.join("\r\n")}")
  seen = cells_after("")[3..11]
    .flat_map(row => row[1..25].flat_map(cell => [cell.color, cell.background]))
  expect seen.has(looks[color].0) and seen.all(look => look == looks[color].0 or look == :black)
}
