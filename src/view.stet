// What the screen shows, and what each key does.
import extra/term_ui as ui
import ./gallery { Gallery, Picture }

// This runs again after every key, so change the state only inside a handler, such as
// `if ui.is_pressed(…)`.
pub fn show(shown: Gallery, edit selected: Size) {
  ui.label(summary(shown))
  selected =
    ui.list("pictures", shown.pictures.size, selected, at => ui.label(caption(shown.pictures[at])))
  if ui.is_pressed(:char('q'), help: "quit") { ui.quit() }
  ui.key_help()
}

fn summary(shown: Gallery) -> Text {
  pictures = shown.pictures.size.with_noun("picture", "pictures")
  files = shown.pictures.sum(picture => picture.names.size).with_noun("file", "files")
  left_out = if shown.left_out > 0 { ", {shown.left_out} left out" } else { "" }
  "{pictures} in {files}{left_out}"
}

fn caption(picture: Picture) -> Text {
  copies = picture.names.size - 1
  if copies > 0 { "{picture.title()} +{copies}" } else { picture.title() }
}
