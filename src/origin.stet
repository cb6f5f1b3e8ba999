// Where a picture comes from, which is one page of one file.
must only panic explicitly

// `file` is the file's position in the folder. Pages are numbered from 1, and `page_count` takes in
// those of an animation that aren't shown.
pub data Origin { file: Size, name: Text, page: Size, page_count: Size, is_animation: Bool }

// Returns the file's name without its subfolders.
pub fn Origin.file_name(self) -> Str { @name.cut_last('/').1 else @name }

type Kind = only_page | one_of_several | last_of_animation

fn Origin.kind(self) -> Kind {
  if @is_animation { return :last_of_animation }
  if @page_count > 1 { :one_of_several } else { :only_page }
}

pub fn Origin.has_other_pages(self) -> Bool { @kind() is :one_of_several }

// Returns what follows the file's name on a tile.
pub fn Origin.short_label(self) -> Text {
  match @kind() {
    :only_page => ""
    :one_of_several => " p{@page}"
    :last_of_animation => " last"
  }
}

// Returns what follows it in a title, and in the list of files.
pub fn Origin.label(self) -> Text {
  match @kind() {
    :only_page => ""
    :one_of_several => ", page {@page} of {@page_count}"
    :last_of_animation => ", last of {@page_count.with_commas()} pages"
  }
}

// Returns what comes before ".txt" in the name that the page is saved under.
pub fn Origin.saved_label(self) -> Text {
  match @kind() {
    :only_page => ""
    :one_of_several | :last_of_animation => "-p{@page}"
  }
}
