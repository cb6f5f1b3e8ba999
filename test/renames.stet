// Saves pages with the built program while folders and links are renamed around it. A fake disk
// doesn't follow a working folder that moves, or enforce package.stet's limits.
import file_details
import io
import random
import ./visitor { Visitor }

const original = "\x1b[1;31mRules"

// Puts an original in the folder that the gallery starts from, and opens a picture of that name.
fn open_original(screens: Path, from: Path) -> Visitor {
  io.make_folders(from)
  io.save("{from}/rules.txt", original)
  var guest = Visitor(io.real_path(screens), from)
  guest.press("", "rules.txt")
  guest.press("\r", "s save")
  guest
}

fn check_refused(take guest: Visitor, file: Path) {
  guest.press("s", "Not saved:")
  guest.quit()
  if io.read_text(file) != original { panic("the original has changed") }
}

fn check_renamed_and_moved() {
  renamed = open_original("screens", from: "screens")
  io.rename("screens", "archive")
  check_refused(renamed, "archive/rules.txt")

  moved = open_original("screens", from: "screens/1994")
  io.rename("screens/1994", "1994")
  check_refused(moved, "1994/rules.txt")

  io.save("screens/rules.txt", "Other rules")
  moved_in = open_original("screens", from: "1995")
  io.rename("1995", "screens/1995")
  check_refused(moved_in, "screens/1995/rules.txt")
}

// Makes some of these changes around top/screens, which is the folder of screens.
fn rearrange(site: Path, edit rng: random.Rng) {
  if rng.below(2) == 0 {
    targets: List<Path> = ["other", "nowhere", "link"]
    io.remove("{site}/link")
    file_details.make_symlink(targets[rng.below(targets.size)], "{site}/link")
  }

  if rng.below(2) == 0 { io.rename("{site}/top/screens/1994", "{site}/1994") }
  if rng.below(2) == 0 { io.rename("{site}/desk", "{site}/other/desk") }
  if rng.below(2) == 0 {
    io.rename("{site}/top/screens", "{site}/top/archive")
    if rng.below(2) == 0 { io.make_folders("{site}/top/screens") }
  }

  if rng.below(2) == 0 {
    io.rename("{site}/top", "{site}/attic")
    if rng.below(2) == 0 { io.save("{site}/top", "") }
  }
}

// Page 1 has the name of a file that's already there, and page 2 has a name of its own.
fn check_drawn_visit(seed: u64) {
  var rng = random.new(seed)
  site: Path = "site"
  io.make_folders("{site}/top/screens/1994")
  io.make_folders("{site}/desk")
  io.make_folders("{site}/other")
  file_details.make_symlink("top/screens", "{site}/link")
  io.save("{site}/top/screens/0.ans", "One\x0cTwo")

  starts: List<(Path, Text, Bool)> = [
    ("{site}/top/screens", "../screens", true),
    ("{site}/top/screens/1994", "..", true),
    ("{site}/top", "screens", false),
    ("{site}/desk", "../top/screens", false),
  ]

  (from, relative, is_within) = starts[rng.below(starts.size)]
  io.save("{from}/0-p1.txt", original)
  start = io.Folder.open_to_read(from)
  names = [copy relative, "{io.real_path(site)}/top/screens", "{io.real_path(site)}/link"]
  var guest = Visitor(names[rng.below(names.size)], from)
  guest.press("", "0.ans")
  guest.press("/two\r\r", "page 2 of 2")
  if rng.below(2) == 0 { guest.press("s", "Saved 0-p2.txt") }

  rearrange(site, edit rng)
  guest.press("ps", if is_within { "Not saved: it would replace" } else { "Saved 0-p1.txt" })
  guest.press("ns", "Saved 0-p2.txt")
  guest.quit()
  first = if is_within { original } else { "One\n" }
  if start.read_text("0-p1.txt") != first or start.read_text("0-p2.txt") != "Two\n" {
    panic("visit {seed} left the wrong files")
  }

  io.remove_tree(site)
}

fn main() {
  for seed in 0..100 { check_drawn_visit(u64(seed)) }
  check_renamed_and_moved()
}
