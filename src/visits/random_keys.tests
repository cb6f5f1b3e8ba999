// What has to hold whatever is pressed or clicked.
import random
import system { FakeDisk }
import extra/tui
import ../likeness { Fingerprint }
import ../screens { owl, owl_through_the_years }
import ./helpers { Visit, captions, down, escape, right, shift_tab }

with Fs, Disk, FileInfo, FileControl = FakeDisk.new()

// Keys that are pressed at random have pages to turn here too.
fn any_kind_of_board() -> Visit {
  Visit(owl_through_the_years() + [("tour.ans", "{owl}\x0cHouse rules\x0c{owl}")])
}

// Returns the keys and clicks that the screen now responds to, except for q.
fn Visit.events_but_quit(edit self) -> List<tui.Event> {
  _ = @frame()
  @session.active_events().filter(event => event != :key(:char('q'), :plain))
}

test "any keys work at any size, and Esc leads back to the overview" (
  choices: List<u8>,
  columns: u8,
  rows: u8,
) {
  var visit = any_kind_of_board()
  visit.session.resize((columns % 100, rows % 30))
  for choice in choices.first_items(30) {
    events = visit.events_but_quit()
    visit.session.send_event(events[choice % events.size])
  }

  _ = visit.frame()
  for _ in 0..visit.state.places.size + 2 { _ = visit.press(escape) }
  visit.session.resize((80, 24))
  expect visit.captions_after("").has("cove.ans") and visit.state.places.is_empty()
}

test "whatever is pressed or clicked, q then quits or is typed into the filter" (seed: u64) {
  var rng = random.new(seed), visit = any_kind_of_board()
  for _ in 0..1 + rng.below(12) {
    events = visit.events_but_quit()
    match rng.below(6) {
      0 => visit.session.send_keys("/")
      1 => visit.session.send_keys(shift_tab)
      else => visit.session.send_event(events[rng.below(events.size)])
    }
  }

  screen = visit.press("q")
  expect visit.session.has_quit() != (screen.contains("Filter:") and screen.lines()[1].has('q'))
}

// The first four are reworkings of one another, with different percentages.
const boards: List<(Text, Text)> = [
  ("ox.ans", "Welcome to the Night Owl\nCall 555-0134\nYour sysop is Ann"),
  ("wx.ans", "Welcome to the Night Owl\nCall 555-0199\nYour sysop is Ann"),
  ("ow.ans", "Welcome to the Night Fox\nCall 555-0134\nYour sysop is Ann, who is away"),
  ("xo.ans", "Welcome to the Night Owl\nCall 555-0134\nYour sysop is Max"),
  ("cove.ans", "Pirate Cove\nNo new users"),
]

// Returns the names that should be under this filter bar. Only o, w, x and / get typed into it.
fn names_for_filter(bar: Str) -> List<Text> {
  words = bar.words().list()[1..].filter(word => word.bytes.all(byte => "owx/".has(byte)))
  boards
    .filter(((name, text)) => words.all(word => {
      is_in_name = not bar.ends_with("words only") and name.contains(word)
      is_in_name or (not bar.ends_with("names only") and text.lower_ascii().contains(word))
    }))
    .map(((name, _)) => copy name)
}

fn board_fingerprint(name: Str) -> Fingerprint {
  (_, text) = boards.first_where(board => board.0 == name) else panic("{name} isn't a board")
  Fingerprint.new(screens.picture_of(text))
}

test "whatever is typed, the tiles match the filter, and each has its own percentage" (seed: u64) {
  var rng = random.new(seed), visit = Visit(boards)
  keys = ["/", "/", "o", "w", "x", " ", "\x7f", "\x15", "\t", "\r", "\r", down, right, escape]
  for _ in 0..40 {
    key = if not visit.state.is_typing and rng.below(4) == 0 {
      "r"
    } else {
      keys[rng.below(keys.size)]
    }

    screen = visit.press(key)
    names = captions(screen)
    if screen.starts_with("Bulletin Board") {
      expect names == names_for_filter(screen.lines()[1])
    } else if visit.title_after("").strip_prefix("Reworkings of ") is some(original) {
      fingerprint = board_fingerprint(original)
      shares = names.map(name => "{likeness.between(fingerprint, board_fingerprint(name))}%")
      expect shares.size == if original == "cove.ans" { 0 } else { 3 }
      unframed = screen.replace("═", " ")
      expect unframed.words().filter(word => word.ends_with("%")).map(share => copy share) == shares
    }
  }
}
