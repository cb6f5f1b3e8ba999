// Where a picture comes from, which is one page of one file.
must only panic explicitly

// `file` is the file's position in the folder. Pages are numbered from 1, and `page_count` takes in
// those of an animation that aren't shown.
pub data Origin { file: Size, name: Text, page: Size, page_count: Size, is_animation: Bool }

// Returns the file's name without its subfolders.
pub fn Origin.file_name(self) -> Str { @name.cut_last('/').1 else @name }

pub fn Origin.has_other_pages(self) -> Bool { @page_count > 1 and not @is_animation }

// Returns what follows the file's name on a tile.
pub fn Origin.short_label(self) -> Text {
  if @is_animation { return " last" }
  if @page_count > 1 { " p{@page}" } else { "" }
}

// Returns what follows it in a title, and in the list of files.
pub fn Origin.label(self) -> Text {
  if @is_animation { return ", last of {@page_count.with_commas()} pages" }
  if @page_count > 1 { ", page {@page} of {@page_count}" } else { "" }
}
