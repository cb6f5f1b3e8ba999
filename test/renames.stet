// Saves pages with the built program while folders and links are renamed around it. A fake disk
// doesn't follow a working folder that moves, or enforce package.stet's limits.
import io
import ./visitor { Visitor }

const original = "\x1b[1;31mRules"

// Opens the first picture, which is a rules.txt in the folder that the gallery starts from.
fn open_original(screens: Path, from: Path) -> Visitor {
  io.make_folders(from)
  io.save("{from}/rules.txt", original)
  var guest = Visitor(io.real_path(screens), from)
  guest.press("", "rules.txt")
  guest.press("\r", "s save")
  guest
}

fn check_refused(take guest: Visitor, file: Path) {
  guest.press("s", "Not saved:")
  guest.quit()
  if io.read_text(file) != original { panic("the original has changed") }
}

fn main() {
  renamed = open_original("screens", from: "screens")
  io.rename("screens", "archive")
  check_refused(renamed, "archive/rules.txt")

  moved = open_original("screens", from: "screens/1994")
  io.rename("screens/1994", "1994")
  check_refused(moved, "1994/rules.txt")
}
