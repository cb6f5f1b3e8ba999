// Runs the built program among named pipes that nothing writes to, which would hang it if it opened
// one.
import file_details
import io
import ./visitor { Visitor }

fn main() {
  io.make_folders("screens")
  io.make_folders("desk")
  io.save("screens/hello.ans", "Hello")
  file_details.make_pipe("screens/pipe.ans", 0o644)
  file_details.make_pipe("desk/hello.txt", 0o644)
  pipe = io.stat("desk/hello.txt")

  var guest = Visitor("../screens", from: "desk")
  guest.press("", "1 picture in 1 file, 1 left out")
  guest.press("\rs", "Not saved:")
  guest.quit()
  if not guest.screen_text().contains(`left out "../screens/pipe.ans"`) {
    panic("the pipe wasn't reported: {guest.screen_text()}")
  }

  if io.list_names("desk") != ["hello.txt"] or io.stat("desk/hello.txt") != pipe {
    panic("the starting folder has changed")
  }
}
