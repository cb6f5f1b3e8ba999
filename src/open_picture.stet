// The open picture: its title, its keys and its part of the terminal.
part of view

const columns_per_step = 8
const rows_per_wheel_step = 3

fn show_picture(shown: Gallery, edit viewer: Viewer, terminal: Window) {
  turn_pages(shown, edit viewer)
  picture = shown.pictures[viewer.page.picture]
  ui.with_size((columns, rows) => {
    window = Window { columns, rows: max(rows - title_height, 0) }
    offset = viewer.in_view(picture.grid, window)
    picture_title(picture, viewer.page.origin, offset, columns)
    ui.column(height: :fill, () => {
      if was_resized(terminal) { viewer.settle(picture.grid, window) }
      scroll(edit viewer, picture.grid, window)
      ui.canvas((edit frame) => {
        painting.paint_grid(edit frame, picture.grid, offset.left, offset.top, shown.color_support)
      })
    })
  })
}

fn turn_pages(shown: Gallery, edit viewer: Viewer) {
  if not viewer.page.origin.has_other_pages() { return }
  if ui.is_pressed(:char('n'), help: "next") { viewer.turn(shown, :next) }
  if ui.is_pressed(:char('p'), help: "prev") { viewer.turn(shown, :previous) }
}

fn picture_title(picture: Picture, source: Origin, offset: Offset, columns: Size) {
  label = source.label() + copies_mark(picture)
  title_bar(source.name, position(offset, picture.grid, room_for_detail(columns, label)), label)
}

// Leaves out the picture's size if there isn't room for it.
fn position(offset: Offset, drawn: Grid, room: Int) -> Text {
  if drawn.height() == 0 { return "blank" }
  (row, column) = ("row {offset.top + 1}", "column {offset.left + 1}")
  whole = "{row} of {drawn.height()}, {column} of {drawn.width()}"
  if whole.size <= room { whole } else { "{row}, {column}" }
}

// The picture's own window wouldn't tell, since it also changes with the number of keys to list.
fn was_resized(terminal: Window) -> Bool {
  ui.has_changed("terminal's size", "{terminal.columns} by {terminal.rows}")
}

// The library's scrolling widgets have a bar, which would hide the last column of a picture that's
// as wide as the terminal.
fn scroll(edit viewer: Viewer, drawn: Grid, window: Window) {
  var right = 0, down = 0
  if ui.is_pressed(:up) { down -= 1 }
  if ui.is_pressed(:down, help: "scroll") { down += 1 }
  if ui.is_pressed(:left) { right -= columns_per_step }
  if ui.is_pressed(:right) { right += columns_per_step }
  if ui.is_pressed(:page_up) { down -= window.rows }
  if ui.is_pressed(:page_down) or ui.is_pressed(:char(' ')) { down += window.rows }
  if ui.is_pressed(:home) { (right, down) = (-drawn.width(), -drawn.height()) }
  if ui.is_pressed(:end) { down = drawn.height() }
  ui.on_event(event => {
    match event {
      :mouse(tui.MouseEvent { act: :scroll_up, .. }) => down -= rows_per_wheel_step
      :mouse(tui.MouseEvent { act: :scroll_down, .. }) => down += rows_per_wheel_step
      else => return false
    }

    true
  })

  if (right, down) != (0, 0) { viewer.scroll(drawn, window, right, down) }
}
