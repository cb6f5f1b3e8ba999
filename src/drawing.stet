// Plays a screen on a canvas, and cuts it into pages. Each clear ends one page and starts the next.
must only panic explicitly

import ./canvas { Canvas, Mode }
import ./escapes
import ./grid
import ./pages { Pages }

// The file used more rows at once than a grid can have.
pub data TooLarge {}

pub fn draw(bytes: [u8], mode: Mode = Mode {}) -> Pages {
  claim terminates
  claim if succeeds { result.count > 0 }

  var canvas = Canvas(mode), found = Pages.new(), at = 0, is_just_cleared = false
  while at < bytes.size {
    token = escapes.token_at(bytes, at)
    is_clear = canvas.is_cleared_by(token.command)

    // Looking for a page between two clears would slow a long run of them by a third.
    if is_clear and not is_just_cleared and canvas.differs_from_last_clear() {
      found.add(canvas.picture())
    }

    canvas.apply(token.command)
    if canvas.used_rows() > grid.max_used_rows { fail TooLarge {} }
    (at, is_just_cleared) = (token.end, is_clear)
  }

  // A file with no page is shown as it ends.
  if canvas.differs_from_last_clear() or found.count == 0 { found.add(canvas.picture()) }
  found
}
