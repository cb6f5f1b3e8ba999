import system { FakeDisk }
import tasks
import ./screens

with Fs, Disk, FileInfo, FileControl = FakeDisk.new()

// Saves the only page of a file that has this name and these bytes.
fn Saver.save_file(edit self, name: Str, source: Str) -> Outcome {
  only = Origin { file: 0, name, page: 1, page_count: 1, is_animation: false }
  @save(screens.picture_of(source), only).outcome
}

// Returns the names in the starting folder, even hidden ones.
fn names_here() -> Text { io.list_names(".").join(" ") }

test "a save replaces a file of its name, and leaves no other" {
  Fs.write_file("hello.txt", "A longer text from an earlier visit\n")
  var saver = Saver("/tmp")
  expect saver.save_file("1994/hello.ans", "Bye") == :saved
  expect io.read_text("hello.txt") == "Bye\n" and names_here() == "hello.txt"
}

test "what was saved outlasts a power cut" {
  var saver = Saver("/tmp")
  expect saver.save_file("a.ans", "Owl") == :saved
  Disk.restart(each(0..10))
  expect io.read_text("a.txt") == "Owl\n"
}

test "10,000 rows are saved" {
  var saver = Saver("/tmp")
  expect saver.save_file("tall.ans", "\x1b[10000;1Hx") == :saved
  expect io.read_text("tall.txt") == "{"\n".repeat(9999)}x\n"
}

test "more than 10,000 rows aren't saved, even if the last has only a colored space" {
  var saver = Saver("/tmp")
  source = each("\x1b[10001;1Hx", "x\x1b[10001;1H\x1b[44m ", "{"\x1b[65535B".repeat(40_000)}x")
  expect saver.save_file("tall.ans", source) == :too_tall and names_here() == ""
}

test "a file in the gallery's folder isn't replaced, however that folder was named" {
  Fs.write_file("rules.txt", "\x1b[31mNo flames")
  file_details.make_symlink("/here", "/shortcut")
  var saver = Saver(system.any_path(each(".", "..", "/here", "../here/", "/shortcut")))
  expect saver.save_file(each("rules.txt", "rules.ans"), "\x1b[31mNo flames") == :gallery_file
  expect io.read_text("rules.txt") == "\x1b[31mNo flames" and names_here() == "rules.txt"
}

test "this visit's own save in the gallery's folder is replaced, until someone changes it" {
  var saver = Saver(".")
  expect saver.save_file("a.ans", "first") == :saved
  expect saver.save_file("old/a.ans", "second") == :saved and io.read_text("a.txt") == "second\n"
  io.append_lines("a.txt", "by Ann\n")
  expect saver.save_file("a.ans", "first") == :gallery_file
  expect io.read_text("a.txt") == "second\nby Ann\n"
}

test "a visit that can't tell where it began replaces only its own saves" {
  Fs.write_file("a.txt", "old")
  Fs.failing_calls = [0]
  var saver = Saver("/tmp")
  expect saver.save_file("a.ans", "Owl") == :failed(:other) and io.read_text("a.txt") == "old"
  expect saver.save_file("b.ans", "Owl") == :saved and saver.save_file("b.ans", "Fox") == :saved
}

test "a link doesn't lead a save to a screen" {
  Fs.write_file("art/a.ans", "Owl")
  file_details.make_symlink("art/a.ans", "soft.txt")
  file_details.make_hard_link("art/a.ans", "hard.txt")
  var saver = Saver("art")
  expect saver.save_file("soft.ans", "Fox") == :failed(:link)
  expect saver.save_file("hard.ans", "Fox") == :saved and io.read_text("hard.txt") == "Fox\n"
  expect io.read_text("art/a.ans") == "Owl" and io.read_text("soft.txt") == "Owl"
}

test "a write-protected file is left alone" {
  io.Folder.open_to_edit(".").save("a.txt", "old", mode: 0o444)
  var saver = Saver("/tmp")
  expect saver.save_file("a.ans", "Owl") == :failed(:denied) and io.read_text("a.txt") == "old"
}

test "a full disk leaves the old file, and no part of the new one" {
  Fs.write_file("a.txt", "old")
  Fs.free_bytes = each(0, 5)
  var saver = Saver("/tmp")
  expect saver.save_file("a.ans", "Welcome aboard") == :failed(:full)
  expect io.read_text("a.txt") == "old" and names_here() == "a.txt"
}

test "whichever call fails, the report is true, and the gallery's own file is kept" {
  (had_file, is_among_screens) = (each(true, false), each(true, false))
  if had_file { Fs.write_file("a.txt", "old") }
  before = copy Fs.files
  sound_calls = each(0..=60)
  Fs.failing_calls = [sound_calls]
  var saver = if is_among_screens { Saver(".") } else { Saver("/tmp") }
  if saver.save_file("a.ans", "Welcome aboard") is :saved | :unsynced {
    expect not (had_file and is_among_screens)
    expect Fs.files.size == 1 and Fs.files.get("a.txt") == "Welcome aboard\n".bytes
  } else {
    expect Fs.files == before
  }

  // A save has no more calls than were tried.
  if sound_calls == 60 { expect not Fs.failing_calls.is_empty() }
}

test "a disk that fails once the file is in place isn't taken for a sound one" {
  Fs.syncs_before_failure = 2
  var saver = Saver("/tmp")
  expect saver.save_file("a.ans", "Owl") == :unsynced and io.read_text("a.txt") == "Owl\n"
}

test "two galleries that save one name at once leave one whole text" {
  texts: List<Text> = ["Welcome aboard", "Bye"]
  outcomes = simulate(() => tasks.map(texts, text => {
    var saver = Saver("/tmp")
    saver.save_file("a.ans", text)
  }))

  told = [0, 1].filter(at => outcomes[at] is :saved | :unsynced).map(at => "{texts[at]}\n")
  expect Fs.files.has("a.txt") != told.is_empty()
  if Fs.files.get("a.txt") is some(bytes) { expect told.has(bytes.utf8_lossy()) }
}
