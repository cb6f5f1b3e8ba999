// The pictures on show.
import ./grid { Grid }
import ./groups { DrawnFile, Group }
import ./preview { Preview }
import ./search { Query, Searchable }

pub type Picture {
  pub readonly grid: Grid,
  pub readonly names: List<Text>,
  pub readonly preview: Preview,
  pub readonly text: Searchable,
} where names.size > 0

fn Picture.new(group: Group) -> Picture {
  Picture {
    grid: group.grid,
    names: group.names,
    preview: preview.of(group.grid),
    text: Searchable.new(group.names, group.grid),
  }
}

// A picture goes by the name of its first file.
pub fn Picture.title(self) -> Str { @names[0] }

pub type PictureId = index of Gallery.pictures

// `left_out` counts the files and subfolders that couldn't be read.
pub type Gallery { pub readonly pictures: List<Picture>, pub readonly left_out: Size }

pub fn Gallery.new(files: [DrawnFile], left_out: Size = 0) -> Gallery {
  Gallery { pictures: groups.group(files).map(group => Picture.new(group)), left_out }
}

pub fn Gallery.matching(self, query: Query) -> List<PictureId> {
  // The filter shows every picture that matches, once and in order, and no other.
  claim every at in 0..@pictures.size {
    result.has(PictureId.at(@pictures, at)) == query.matches(@pictures[at].text)
  }

  claim every id in result { Int(id) < @pictures.size }
  claim every at in 1..result.size { result[at - 1] < result[at] }

  var found = List<PictureId>()
  for id: PictureId, picture in @pictures {
    if query.matches(picture.text) { found.push(id) }
  }

  found
}
