// These tests run the real main on a fake terminal. Time is simulated, so waiting takes no time.
import file_details
import sockets { FakeSignals }
import system { FakeDisk, FakeEnv, FakeLog, FakeStdin, FakeStdout }
import unix { FakeStderr, FakeTerminal }
import extra/tui

fn disk_with_a_screen() -> FakeDisk {
  var disk = FakeDisk.new()
  disk.write_file("art/welcome.ans", "Welcome aboard")
  disk
}

with Env = FakeEnv { vars: Map(), arguments: ["art"] },
  Fs, Disk, FileInfo, FileControl = disk_with_a_screen(),
  Log = FakeLog.new(),
  Signals = FakeSignals.new(),
  Stderr = FakeStderr.new(),
  Stdin = FakeStdin { input: [], stays_open: true },
  Stdout, Console = FakeStdout.new(),
  Terminal = FakeTerminal.new()

// Returns what the terminal showed just before the gallery closed.
fn last_screen() -> Text {
  var pane = tui.Pane.new(80, 24, 0)
  _ = pane.push(Stdout.out.cut_bytes("\x1b[?1049l").0)
  pane.frame(0).text()
}

test "q quits, and the terminal is put back" {
  run_as_written()  // If the q were lost, the program would rightly keep running.
  Stdin.after(1s, "q")
  expect main() == 0 and Terminal.mode is :normal
  expect last_screen().contains("welcome.ans")
}

test "Ctrl-C isn't a success" {
  run_as_written()
  Stdin.after(1s, "\x03")
  expect main() == 130
}

test "the terminal is put back after SIGTERM" {
  run_as_written()
  Signals.after(1s, :term)
  _ = main()
  expect Terminal.mode is :normal and Signals.exit_signal == :term
}

test "it says so if there's no terminal" {
  Terminal.attached = false
  expect main() == 1 and Log.lines.any(line => line.contains("can't use the terminal"))
}

test "it says so if there's no such folder" {
  Env.arguments = ["nowhere"]
  expect main() == 1 and Log.lines == [`gallery: "nowhere": no such file or folder`]
}

test "subfolders are searched, and hidden files aren't" {
  run_as_written()
  for name in ["1994/logon", ".listing", ".git/config", "1994/.backup"] {
    Fs.write_file("art/{name}", name)
  }

  contents = folder.load("art")
  expect contents.files.map(file => file.name) == ["1994/logon", "welcome.ans"]
  expect contents.problems.is_empty()
}

test "a subfolder that can't be read is reported, and the rest is shown" {
  run_as_written()
  Fs.write_file("art/sysop/secret.ans", "secret")
  Fs.denied.push("art/sysop")
  Stdin.after(1s, "q")
  expect main() == 0 and last_screen().contains("welcome.ans")
  expect last_screen().contains("1 left out")
  expect Stderr.bytes == "gallery: left out \"art/sysop\": access is denied\n"
}

test "a link isn't followed" {
  run_as_written()
  Fs.write_file("private.txt", "secret")
  file_details.make_symlink("../private.txt", "art/link.ans")
  contents = folder.load("art")
  expect contents.files.size == 1 and contents.problems.size == 1
  expect contents.problems[0].contains("link.ans")
}

test "whatever the disk does, each file is either drawn or reported" {
  Fs.write_file("art/goodbye.ans", "So long")
  contents = simulate(() => folder.load("art") catch _ { none }) else return
  for (name, text) in [("welcome.ans", "Welcome aboard"), ("goodbye.ans", "So long")] {
    is_drawn = contents.files.any(file => file.name == name and file.grid.text() == text)
    expect is_drawn != contents.problems.any(problem => problem.contains(name))
  }
}

test "nothing in a file or its name gives orders to the terminal" {
  run_as_written()
  attack =
    "\x1b]52;c;QQ==\x07\x1b]0;title\x1b\\\x1b[6n\x1b[0;59;\"del\";13p\x1bP$q\x1b\\\x1bc\x05\u{9b}6n"
  every_byte = List.filled_by(256, code => u8(code)).filter(code => code != 0x1a)
  Fs.write_file("art/{attack}", concat([every_byte, attack, "\nThe end"]))
  file_details.make_symlink("nowhere", "art/{attack}.link")
  Stdin.after(1s, "f")
  Stdin.after(2s, "f\r")
  Stdin.after(3s, "q")
  expect main() == 0 and last_screen().contains("The end")

  // The terminal library resets the keyboard as it closes, and all the rest has to be drawing.
  output = Stdout.out.utf8() else panic("the output isn't UTF-8")
  (before, after) = output.cut_text("\x1b[>4m")
  expect tui.is_drawing_only(before) and tui.is_drawing_only(after else "")
  expect Stderr.bytes.utf8() is some(report) and report.contains(".link")
  expect Stderr.bytes.utf8_lossy().trim().chars.all(char => not char.is_unsafe_to_print())
}
