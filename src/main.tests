// These tests run the real main on a fake terminal. Time is simulated, so waiting takes no time.
import sockets { FakeSignals }
import system { FakeDisk, FakeEnv, FakeLog, FakeStdin, FakeStdout }
import unix { FakeStderr, FakeTerminal }

fn disk_with_a_screen() -> FakeDisk {
  var disk = FakeDisk.new()
  disk.write_file("art/welcome.ans", "Welcome aboard")
  disk
}

with Env = FakeEnv { vars: Map(), arguments: ["art"] },
  Fs, Disk, FileInfo, FileControl = disk_with_a_screen(),
  Log = FakeLog.new(),
  Signals = FakeSignals.new(),
  Stderr = FakeStderr.new(),
  Stdin = FakeStdin { input: [], stays_open: true },
  Stdout, Console = FakeStdout.new(),
  Terminal = FakeTerminal.new()

test "q quits, and the terminal is put back" {
  run_as_written()  // If the q were lost, the program would rightly keep running.
  Stdin.after(1s, "q")
  expect main() == 0 and Terminal.mode is :normal
  expect Stdout.out.contains("welcome.ans")
}

test "Ctrl-C isn't a success" {
  run_as_written()
  Stdin.after(1s, "\x03")
  expect main() == 130
}

test "the terminal is put back after SIGTERM" {
  run_as_written()
  Signals.after(1s, :term)
  _ = main()
  expect Terminal.mode is :normal and Signals.exit_signal == :term
}

test "it says so if there's no terminal" {
  Terminal.attached = false
  expect main() == 1 and Log.lines.any(line => line.contains("can't use the terminal"))
}

test "it says so if there's no such folder" {
  Env.arguments = ["nowhere"]
  expect main() == 1 and Log.lines == [`gallery: "nowhere": no such file or folder`]
}

test "subfolders are searched, and hidden files aren't" {
  run_as_written()
  for name in ["1994/logon", ".listing", ".git/config", "1994/.backup"] {
    Fs.write_file("art/{name}", name)
  }

  expect folder.load("art")
    == folder.Contents { names: ["1994/logon", "welcome.ans"], problems: [] }
}

test "a subfolder that can't be read is reported, and the rest is shown" {
  run_as_written()
  Fs.write_file("art/sysop/secret.ans", "secret")
  Fs.denied.push("art/sysop")
  Stdin.after(1s, "q")
  expect main() == 0 and Stdout.out.contains("welcome.ans")
  expect Stderr.bytes == "gallery: left out \"art/sysop\": access is denied\n"
}
