// What the screen shows, and what each key does.
import extra/term_ui as ui

// This runs again after every key, so change the state only inside a handler, such as
// `if ui.is_pressed(…)`.
pub fn show(names: [Text], edit selected: Size) {
  selected = ui.list("files", names.size, selected, at => ui.label(names[at]))
  if ui.is_pressed(:char('q'), help: "quit") { ui.quit() }
  ui.key_help()
}
