// Types into the built program, PROGRAM, on a terminal of its own.
import exec
import settings
import tasks
import extra/tui

// The program's output is played on `screen`, which is a terminal emulator.
pub type Visitor { child: exec.Child, screen: tui.Pane }

// Starts the gallery in the folder `from`, and gives it the folder `screens`.
pub fn Visitor.new(screens: Str, from: Path) -> Visitor {
  program = settings.program("PROGRAM") else panic("PROGRAM isn't set")
  options = exec.Start {
    input: :terminal,
    output: :terminal,
    error: :terminal,
    folder: from,
    rows: 24,
    columns: 80,
    input_permit: exec.any_input(),
  }

  started = exec.start("{program} {exec.any_argument(screens)}", options)
  :started(child) = take started else panic("it didn't start")
  Visitor { child, screen: tui.Pane.new(80, 24, 0) }
}

pub fn Visitor.screen_text(self) -> Text { @screen.frame(0).text() }

// Types the keys, and waits until the screen shows `expected`.
pub fn Visitor.press(edit self, keys: Str, expected: Str, limit: Duration = 10s) {
  terminal = Exec.stream(@child, :input) else panic("it has no terminal")
  terminal.add(keys.bytes)
  while not @screen_text().contains(expected) {
    output = tasks.limit_waits(limit, () => terminal.next()) catch _ { none }
    _ = @screen.push(output else panic("it didn't show {expected}, but {@screen_text()}"))
  }
}

// Afterward the screen is the shell's again, with whatever went to standard error.
pub fn Visitor.quit(edit self) {
  terminal = Exec.stream(@child, :input) else panic("it has no terminal")
  terminal.add("q".bytes)

  // Read to the end, since it can't end while the terminal's buffer is full.
  while tasks.limit_waits(10s, () => terminal.next()) is some(output) { _ = @screen.push(output) }
  if not exec.wait_for_end(@child) is :exited(0) { panic("it didn't end cleanly") }
}
