// An open page, and which part of it is in view. This module knows nothing about the terminal.
import ./gallery { Gallery, Page, Turn }
import ./grid { Grid }

// The room that there is to show a picture in.
pub data Window { columns: Size, rows: Size }

// The picture's column and row at a window's top left, counted from 0.
pub data Offset { left: Size = 0, top: Size = 0 }

// `scrolled` is where the visitor left the view. What's shown is `in_view`, which differs while the
// window is too large to start there. So a window that grows for a while, as it does under the list
// of files, goes back to the same place afterward.
pub type Viewer { pub readonly page: Page, scrolled: Offset = Offset {} }

pub fn Viewer.new(page: Page) -> Viewer { Viewer { page } }

pub fn Viewer.turn(edit self, shown: Gallery, turn: Turn) {
  // Nothing takes the visitor to another file, and a new page starts at its top left.
  claim @page.origin.file == old @page.origin.file
  claim if shown.turned(old @page.origin, turn) is some(to) {
    @page == to and @scrolled.left == 0 and @scrolled.top == 0
  } else {
    self == old self
  }

  if shown.turned(@page.origin, turn) is some(page) { self = Viewer(page) }
}

pub fn Viewer.in_view(self, drawn: Grid, window: Window) -> Offset {
  fitted(@scrolled.left, @scrolled.top, drawn, window)
}

pub fn Viewer.scroll(edit self, drawn: Grid, window: Window, right: Int, down: Int) {
  from = @in_view(drawn, window)
  @scrolled = fitted(from.left + right, from.top + down, drawn, window)
}

// Keeps the view where this window has it, even if the window shrinks again.
pub fn Viewer.settle(edit self, drawn: Grid, window: Window) { @scrolled = @in_view(drawn, window) }

// Returns the offset nearest to this one at which the window stays on the picture.
fn fitted(left: Int, top: Int, drawn: Grid, window: Window) -> Offset {
  Offset {
    left: scrolled_to(left, drawn.width(), window.columns),
    top: scrolled_to(top, drawn.height(), window.rows),
  }
}

fn scrolled_to(wanted: Int, content: Size, window: Size) -> Size {
  // Scrolling never goes past the end, and any row or column can be brought into view.
  claim result == 0 or result + window <= content
  claim if 0 <= wanted < content and window > 0 { result <= wanted < result + window }

  wanted.clamp(0, max(content - window, 0))
}
