// What the screen shows, and what each key does.
import extra/term_ui as ui
import extra/tui { Style }
import ./app { App, Viewer }
import ./gallery { Gallery, Picture }
import ./grid { Grid }
import ./painting

const heading = Style { color: :cyan, bold: true }
const muted = Style { dim: true }

const columns_per_step = 8
const rows_per_wheel_step = 3

// This runs again after every key, so change the state only inside a handler, such as
// `if ui.is_pressed(…)`.
pub fn show(shown: Gallery, edit state: App) {
  if state.viewer is none { front_page(shown, edit state) } else { picture_page(shown, edit state) }
  if ui.is_pressed(:char('q'), help: "quit") { ui.quit() }
  ui.key_help()
  if state.listing_files_of is some(id) { files_dialog(shown.pictures[id], edit state) }
}

fn title_bar(title: Str, detail: Str) {
  ui.row(gap: 2, () => {
    ui.label(title, style: heading, width: :fill)
    ui.label(detail, style: muted)
  })
}

fn front_page(shown: Gallery, edit state: App) {
  title_bar("Bulletin Board Art Gallery", summary(shown))
  edit shelf = state.shelf
  shelf.selected = ui.list("pictures", shelf.pictures.size, shelf.selected, at => {
    ui.label(caption(shown.pictures[shelf.pictures[at]]))
  })

  id = shelf.choice() else return
  if ui.is_pressed(:enter, help: "open") { state.open(id) }
  if ui.is_pressed(:char('f'), help: "files") { state.listing_files_of = id }
}

fn summary(shown: Gallery) -> Text {
  pictures = shown.pictures.size.with_noun("picture", "pictures")
  files = shown.pictures.sum(picture => picture.names.size).with_noun("file", "files")
  left_out = if shown.left_out > 0 { ", {shown.left_out} left out" } else { "" }
  "{pictures} in {files}{left_out}"
}

fn caption(picture: Picture) -> Text {
  copies = picture.names.size - 1
  if copies > 0 { "{picture.title()} +{copies}" } else { picture.title() }
}

fn picture_page(shown: Gallery, edit state: App) {
  edit viewer = state.viewer else return
  id = viewer.picture
  picture = shown.pictures[id]
  title_bar(caption(picture), position(viewer, picture.grid))
  ui.with_size((columns, rows) => {
    scroll(edit viewer, picture.grid, columns, rows)
    ui.canvas(
      (edit frame) => painting.paint_grid(edit frame, picture.grid, viewer.left, viewer.top)
    )
  })

  if ui.is_pressed(:char('f'), help: "files") { state.listing_files_of = id }
  if ui.is_pressed(:escape, help: "back") { state.go_back() }
}

fn position(viewer: Viewer, drawn: Grid) -> Text {
  if drawn.height() == 0 { return "blank" }
  "row {viewer.top + 1} of {drawn.height()}, column {viewer.left + 1} of {drawn.width()}"
}

// The library's scrolling widgets have a bar, which would hide the last column of a picture that's
// as wide as the terminal.
fn scroll(edit viewer: Viewer, drawn: Grid, columns: Size, rows: Size) {
  var left: Int = viewer.left, top: Int = viewer.top
  if ui.is_pressed(:up) { top -= 1 }
  if ui.is_pressed(:down, help: "scroll") { top += 1 }
  if ui.is_pressed(:left) { left -= columns_per_step }
  if ui.is_pressed(:right) { left += columns_per_step }
  if ui.is_pressed(:page_up) { top -= rows }
  if ui.is_pressed(:page_down) or ui.is_pressed(:char(' ')) { top += rows }
  if ui.is_pressed(:home) { (left, top) = (0, 0) }
  if ui.is_pressed(:end) { top = drawn.height() }
  ui.on_event(event => {
    match event {
      :mouse(tui.MouseEvent { act: :scroll_up, .. }) => top -= rows_per_wheel_step
      :mouse(tui.MouseEvent { act: :scroll_down, .. }) => top += rows_per_wheel_step
      else => return false
    }

    true
  })

  // This runs with no key too, since the terminal may have grown.
  viewer.left = app.scrolled_to(left, drawn.width(), columns)
  viewer.top = app.scrolled_to(top, drawn.height(), rows)
}

fn files_dialog(picture: Picture, edit state: App) {
  ui.dialog("files", "Files that draw this picture", width: :percent(80), () => {
    ui.scroll_list(
      "names",
      picture.names.size,
      height: :at_most(12),
      at => ui.text(picture.names[at]),
    )
    if ui.is_pressed(:escape, help: "close") or ui.is_pressed(:char('f')) {
      state.listing_files_of = none
    }

    if ui.is_pressed(:char('q'), help: "quit") { ui.quit() }
    ui.key_help()
  })
}
