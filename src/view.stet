// What the screen shows, and what each key does. The gallery starts at the overview, which has a
// tile for each picture.
part open_picture

import extra/term_ui as ui
import extra/tui { Style }
import ./app { App, FileList, Reworkings }
import ./gallery { Gallery, Page, Picture }
import ./grid { Grid }
import ./likeness { Percent }
import ./origin { Origin }
import ./painting
import ./preview
import ./saving { Report }
import ./viewer { Offset, Viewer, Window }

// Tiles and lists mark the selection themselves, since the usual reverse video would swap a
// preview's colors.
pub const theme = ui.Theme { selection: Style {}, inactive_selection: Style {} }

const heading = Style { color: :cyan, bold: true }
const muted = Style { dim: true }

const tile_width = preview.width + 2
const tile_height = preview.height / 2 + 2
const title_height = 1
const title_gap = 2
const scroll_bar_width = 1

// This runs again after every key, so change the state only inside a handler, such as
// `if ui.is_pressed(…)`.
pub fn show(shown: Gallery, edit state: App) {
  ui.intercept_keys(_ => {
    state.forget_save()
    false
  })

  ui.with_size((columns, rows) => {
    if edit state.places.last() is some(place) {
      match edit place {
        :picture(viewer) => show_picture(shown, edit viewer, Window { columns, rows })
        :reworkings(reworkings) => show_reworkings(shown, edit reworkings)
      }
    } else {
      show_overview(shown, edit state)
    }

    if not state.is_typing { shortcuts(shown, edit state) }
    ui.column(height: :at_most(max(rows - title_height, 0)), () => footer(state.last_save))
  })

  if state.file_list is some(list) { files_dialog(shown, list, edit state) }
}

fn shortcuts(shown: Gallery, edit state: App) {
  if state.current_page(shown) is some(page) {
    is_open = state.places.last() is some(:picture(_))
    if not is_open and ui.is_pressed(:enter, help: "open") { state.open(page) }
    if is_open and ui.is_pressed(:char('s'), help: "save") { state.save(shown, page) }
    if ui.is_pressed(:char('r'), help: "reworkings") { state.list_reworkings(shown, page) }
    if ui.is_pressed(:char('f'), help: "files") {
      state.file_list = FileList { picture: page.picture }
    }
  }

  if not state.places.is_empty() and ui.is_pressed(:escape, help: "back") { state.go_back() }
  if ui.is_pressed(:char('q'), help: "quit") { ui.quit() }
}

// On a narrow terminal the keys take several lines. A message covers them, and doesn't replace
// them, so that the picture keeps its size.
fn footer(last_save: Report?) {
  ui.with_size(height: :fit, (columns, rows) => {
    ui.key_help()
    report = last_save else return
    ui.overlay(:bottom_left, width: :fixed(columns), height: :fixed(max(rows, 1)), () => {
      ui.spacer()
      ui.label(save_message(report))
    })
  })
}

// A reason comes before the name, so that a long name can't push it off the line.
fn save_message(report: Report) -> Text {
  name = report.name
  match report.outcome {
    :saved => "Saved {name}"
    :unsynced => "Saved {name}, but the disk may not keep it"
    :too_tall => "Not saved: the picture is more than {saving.max_height.with_commas()} rows tall"
    :gallery_file => "Not saved: it would replace a file in the gallery's folder ({name})"
    :failed(reason) => "Not saved: {reason} ({name})"
  }
}

// `label` follows the title, and is the last thing to be cut short.
fn title_bar(title: Str, detail: Str, label: Str = "") {
  ui.with_size(height: :fixed(title_height), (columns, _) => ui.row(gap: title_gap, () => {
    has_detail = label.is_empty() or detail.size <= room_for_detail(columns, label)
    room = if has_detail { columns - detail.size - title_gap } else { columns }
    ui.label(labelled(title, label, room), style: heading, width: :fill)
    if has_detail { ui.label(detail, style: muted) }
  }))
}

// A label keeps a column in front of it, for the "…" of a title that's cut short.
fn room_for_detail(columns: Size, label: Str) -> Int {
  columns - title_gap - if label.is_empty() { 0 } else { label.size + 1 }
}

// Cuts the name short, if that's needed to fit its label into these columns too.
fn labelled(name: Str, label: Str, columns: Int) -> Text {
  tui.truncate(name, max(columns - label.size, 0)) + label
}

fn show_overview(shown: Gallery, edit state: App) {
  title_bar("Bulletin Board Art Gallery", summary(shown))
  filter_bar(shown, edit state)
  matching_tiles(shown, edit state)
}

fn matching_tiles(shown: Gallery, edit state: App) {
  // No tile is drawn for a picture that the filter leaves out.
  claim before tile(picture, _, _) {
    any id in old state.matches {
      Int(id) < shown.pictures.size and picture == shown.pictures[id]
    }
  }

  if shown.pictures.is_empty() { return notice("This folder has no screens.") }
  if state.matches.is_empty() { return notice("Nothing matches.") }
  state.selected = tiles(state.matches.size, state.selected, (at, is_selected) => {
    tile(shown.pictures[state.matches[at]], "", is_selected)
  })
}

fn show_reworkings(shown: Gallery, edit reworkings: Reworkings) {
  // Each percentage is written above its own picture.
  claim before tile(picture, note, _) {
    any found in old reworkings.found {
      Int(found.picture) < shown.pictures.size
        and picture == shown.pictures[found.picture]
        and note == likeness_note(found.likeness)
    }
  }

  count = reworkings.found.size
  origin = reworkings.original.origin
  title_bar("Reworkings of {origin.name}", "{count} found", origin.label())
  if count == 0 { return notice("No other screen looks like this one.") }

  // The component keeps this list's scrolling apart from the list that it was opened from.
  ui.component("reworkings of {Int(reworkings.original.picture)}", () => {
    reworkings.selected = tiles(count, reworkings.selected, (at, is_selected) => {
      found = reworkings.found[at]
      tile(shown.pictures[found.picture], likeness_note(found.likeness), is_selected)
    })
  })
}

// A logo can be a tiny part of a long screen, but it's never nothing.
fn likeness_note(share: Percent) -> Text {
  if share == 0 { "<1% alike" } else { "{share}% alike" }
}

fn notice(message: Str) {
  ui.column(height: :fill, padding: (2, 2), () => ui.text(message, align: :center))
}

fn filter_bar(shown: Gallery, edit state: App) {
  var filter = state.filter
  ui.row(gap: 1, () => {
    ui.label("Filter:", style: muted)
    if state.is_typing {
      ui.autofocus("filter")
      if ui.text_input("filter", edit filter.typed) { state.is_typing = false }
      if has_lost_focus("filter") { state.is_typing = false }
    } else {
      ui.label(filter.typed, width: :fill)
    }

    matches = state.matches.size.with_noun("match", "matches")
    count = if filter.typed.is_blank() { "" } else { "{matches} in " }
    ui.label(count + filter.scope.title, style: muted)
  })

  if state.is_typing and ui.is_pressed(:down, help: "choose") { state.is_typing = false }
  if not state.is_typing and ui.is_pressed(:char('/'), help: "filter") { state.is_typing = true }
  if ui.is_pressed(:tab, help: "scope") { filter.scope = filter.scope.next() }
  if (state.is_typing or not filter.typed.is_empty()) and ui.is_pressed(:escape, help: "clear") {
    filter.typed.clear()
    state.is_typing = false
  }

  if filter != state.filter { state.set_filter(shown, filter) }
}

// A click or Shift-Tab can move the focus. A control has none yet in the pass that first draws it.
fn has_lost_focus(name: Str) -> Bool {
  has_focus = ui.has_focus(name)
  ui.has_changed("focus of {name}", "{has_focus}") and not has_focus
}

// Lays out `count` tiles, and returns the position of the one that's now selected.
fn tiles(count: Size, selected: Size, draw_tile: fn(Size, Bool)) -> Size {
  var chosen = selected
  ui.with_size((columns, _) => {
    across = ((columns - scroll_bar_width) / tile_width).clamp(1, 1 << 16)
    chosen = ui.grid("tiles", count, chosen, across, gap: 0, at => draw_tile(at, at == chosen))
  })

  chosen
}

fn tile(picture: Picture, note: Str, is_selected: Bool) {
  ui.canvas(width: :fixed(tile_width), height: :fixed(tile_height), (edit frame) => {
    if is_selected { painting.paint_border(edit frame, heading) }
    painting.paint_preview(edit frame, 1, 1, picture.preview)
    frame.put(tile_width - 1 - note.size, 0, note, muted)
    origin = picture.first_origin()
    label = origin.short_label() + copies_mark(picture)
    style = if is_selected { Style { ..heading, reverse: true } } else { Style {} }
    frame.put(1, tile_height - 1, labelled(origin.file_name(), label, preview.width), style)
  })
}

fn summary(shown: Gallery) -> Text {
  pictures = shown.pictures.size.with_noun("picture", "pictures")
  files = shown.file_count.with_noun("file", "files")
  left_out = if shown.left_out > 0 { ", {shown.left_out} left out" } else { "" }
  "{pictures} in {files}{left_out}"
}

fn copies_mark(picture: Picture) -> Text {
  copies = picture.file_count() - 1
  if copies > 0 { " +{copies}" } else { "" }
}

fn files_dialog(shown: Gallery, list: FileList, edit state: App) {
  origins = shown.pictures[list.picture].origins
  ui.dialog("files", "Files that draw this picture", width: :percent(80), () => {
    selected = ui.list("names", origins.size, list.selected, height: :at_most(12), at => {
      ui.text(origins[at].name + origins[at].label(), style: Style { reverse: at == list.selected })
    })

    state.file_list = FileList { ..list, selected }
    if ui.is_pressed(:enter, help: "open") {
      state.open(Page { picture: list.picture, origin: origins[selected] })
      state.file_list = none
    }

    if ui.is_pressed(:escape, help: "close") or ui.is_pressed(:char('f')) { state.file_list = none }
    if ui.is_pressed(:char('q'), help: "quit") { ui.quit() }
    ui.key_help()
  })
}
