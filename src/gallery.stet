// The pictures on show.
import ./grid { Grid }
import ./groups { DrawnFile, Group }
import ./preview { Preview }

pub type Picture {
  pub readonly grid: Grid,
  pub readonly names: List<Text>,
  pub readonly preview: Preview,
} where names.size > 0

fn Picture.new(group: Group) -> Picture {
  Picture { grid: group.grid, names: group.names, preview: preview.of(group.grid) }
}

// A picture goes by the name of its first file.
pub fn Picture.title(self) -> Str { @names[0] }

pub type PictureId = index of Gallery.pictures

// `left_out` counts the files and subfolders that couldn't be read.
pub type Gallery { pub readonly pictures: List<Picture>, pub readonly left_out: Size }

pub fn Gallery.new(files: [DrawnFile], left_out: Size = 0) -> Gallery {
  Gallery { pictures: groups.group(files).map(group => Picture.new(group)), left_out }
}

pub fn Gallery.ids(self) -> List<PictureId> {
  List.filled_by(@pictures.size, at => PictureId.at(@pictures, at))
}
