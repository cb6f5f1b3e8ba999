// A visit to the gallery with no terminal: the keys to press, and ways to read what they show. The
// other files in this folder each test one thing that a visitor does.
import extra/term_ui as ui
import extra/tui
import ../app { App }
import ../gallery { Gallery }
import ../saving { Saver }
import ../screens
import ../view

pub const up = "\x1b[A"
pub const down = "\x1b[B"
pub const right = "\x1b[C"
pub const left = "\x1b[D"
pub const page_up = "\x1b[5~"
pub const page_down = "\x1b[6~"
pub const home = "\x1b[H"
pub const end = "\x1b[F"
pub const escape = "\x1b"
pub const shift_tab = "\x1b[Z"
pub const wheel_up = "\x1b[<64;5;3M"
pub const wheel_down = "\x1b[<65;5;3M"
pub const click_on_second_tile = "\x1b[<0;30;6M\x1b[<0;30;6m"

// A test that makes one has to provide a fake disk, for its saves.
pub data Visit { shown: Gallery, state: App, session: ui.Session }

pub fn Visit.new(files: [(Text, Text)]) -> Visit {
  Visit.of_bytes(files.map(((name, source)) => (copy name, copy source.bytes)))
}

pub fn Visit.of_bytes(files: [(Text, List<u8>)]) -> Visit {
  shown = Gallery.new(screens.drawn_files(files), :true_color)
  state = App.new(shown, Saver("/tmp"))
  Visit { state, shown, session: ui.Session.new((80, 24), view.theme) }
}

pub fn Visit.frame(edit self) -> tui.Frame {
  @session.render((edit provider) => with ui.View = edit provider {
    view.show(@shown, edit @state)
  })
}

// Returns the text on the screen after these keys are typed.
pub fn Visit.press(edit self, keys: Str) -> Text {
  @session.send_keys(keys)
  @frame().text()
}

// Returns the title after these keys, without the detail on its right.
pub fn Visit.title_after(edit self, keys: Str) -> Text {
  copy @press(keys).lines()[0].cut_text("  ").0
}

pub fn Visit.bottom_line_after(edit self, keys: Str) -> Text {
  copy @press(keys).trim().lines().last() else panic("the screen is empty")
}

// Returns the captions of the tiles that are in view, for files that end in .ans.
pub fn captions(screen: Str) -> List<Text> {
  unframed = screen.replace("╚", " ").replace("═", " ").replace("╝", " ")
  unframed.lines()[1..]
    .filter(row => row.contains(".ans"))
    .flat_map(row => row.split_text("  ").map(part => copy part.trim()))
    .filter(caption => not caption.is_empty())
}

pub fn Visit.captions_after(edit self, keys: Str) -> List<Text> { captions(@press(keys)) }

// Returns the first and last rows of the open picture that are in view after these keys.
pub fn Visit.rows_after(edit self, keys: Str) -> (Text, Text) {
  screen = @press(keys)
  lines = screen.lines()
  (copy lines[1], copy lines[lines.size - 2])
}

// Returns the title and the first row of the open picture after these keys.
pub fn Visit.page_after(edit self, keys: Str) -> (Text, Text) {
  (@title_after(keys), @rows_after("").0)
}

// Returns the lines of the list of files after these keys.
pub fn Visit.files_after(edit self, keys: Str) -> List<Text> {
  @press(keys)
    .lines()
    .filter_map(row => row.split_text("│").get(1).map(line => copy line.cut_text("┃").0.trim()))
    .filter(line => line.contains(".ans"))
}
