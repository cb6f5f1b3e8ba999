// The pictures on show.
must only panic explicitly

import colors { ColorSupport }
import cores
import ./artwork { Artwork }
import ./grid { Grid }
import ./groups { DrawnFile, Group }
import ./likeness { Fingerprint, Percent }
import ./origin { Origin }
import ./preview { Preview }
import ./search { Query, Searchable }

pub type Picture {
  pub readonly grid: Grid,
  pub readonly origins: List<Origin>,
  pub readonly preview: Preview,
  pub readonly text: Searchable,
  pub readonly fingerprint: Fingerprint,
  pub readonly artwork: Artwork,
} where origins.size > 0
  // A picture is searched and compared by its own grid and its files' names.
  claim @text == Searchable.new(@origins.map(origin => origin.name), @grid)
  claim @fingerprint == Fingerprint.new(@grid) and @artwork == Artwork.new(@grid)

fn Picture.new(group: Group, support: ColorSupport) -> Picture {
  claim terminates
  claim result.grid == group.grid and result.origins == group.origins
  claim result.preview == preview.of(group.grid, support)

  Picture {
    grid: group.grid,
    origins: group.origins,
    preview: preview.of(group.grid, support),
    text: Searchable.new(group.origins.map(origin => origin.name), group.grid),
    fingerprint: Fingerprint.new(group.grid),
    artwork: Artwork.new(group.grid),
  }
}

// A picture goes by its first file and page.
pub fn Picture.first_origin(self) -> read Origin { @origins[0] }

// A file counts once, however many of its pages draw the picture.
pub fn Picture.file_count(self) -> Size { Set.of(@origins.map(origin => origin.file)).size }

pub type PictureId = index of Gallery.pictures

// `left_out` counts the files and subfolders that were too large or couldn't be read.
pub type Gallery {
  pub readonly pictures: List<Picture>,
  pub readonly color_support: ColorSupport,
  pub readonly file_count: Size,
  pub readonly left_out: Size,
}
  // A picture is previewed by its own grid, in the terminal's colors.
  claim every picture in @pictures { picture.preview == preview.of(picture.grid, @color_support) }

  // No picture is shown twice.
  claim every i in 0..@pictures.size {
    every j in 0..i { @pictures[i].grid != @pictures[j].grid }
  }

// No page goes missing, and none is listed under a picture that it doesn't draw.
spec fn Gallery.has_just_the_pages_of(self, files: [DrawnFile]) -> Bool {
  is_complete = every origin: Origin {
    groups.page_at(files, origin) is none
      or any picture in @pictures { picture.origins.has(origin) }
  }

  is_complete and every picture in @pictures {
    every origin in picture.origins { groups.page_at(files, origin) == picture.grid }
  }
}

pub fn Gallery.new(files: [DrawnFile], color_support: ColorSupport, left_out: Size = 0) -> Gallery {
  claim result.has_just_the_pages_of(files)

  // The lists of files and the overview's counts leave nothing out, and have nothing twice.
  claim result.pictures.sum(picture => picture.origins.size)
    == files.sum(file => file.pages.shown.size)
  claim result.file_count == files.size
  claim result.left_out == left_out and result.color_support == color_support

  pictures = cores.map(groups.group(files), group => Picture.new(group, color_support))
  Gallery { pictures, color_support, file_count: files.size, left_out }
}

// One page of one file, and the picture that it draws.
pub data Page { picture: PictureId, origin: Origin }

pub table Turn | step: Int {
  next         | 1
  previous     | -1
}

// Returns the same file's next or previous page, if it has one that's shown.
pub fn Gallery.turned(self, from: Origin, turn: Turn) -> Page? {
  claim if result is some(to) {
    to.origin == Origin { ..from, page: to.origin.page }
      and to.origin.page == from.page + turn.step
      and @pictures.get(Int(to.picture)) is some(picture)
      and picture.origins.has(to.origin)
  } else {
    every picture in @pictures {
      every origin in picture.origins {
        origin != Origin { ..from, page: origin.page } or origin.page != from.page + turn.step
      }
    }
  }

  wanted = Origin { ..from, page: try Size.of(from.page + turn.step) }
  for id: PictureId, picture in @pictures {
    if picture.origins.has(wanted) { return Page { picture: id, origin: wanted } }
  }

  none
}

// From any page that's shown, a turn leads to that file's next or previous one, and to its picture.
// It leads nowhere only at the file's ends, or in an animation.
pub proof fn turning_follows_the_file(
  shown: Gallery,
  files: [DrawnFile],
  from: Origin,
  turn: Turn,
) {
  require shown.has_just_the_pages_of(files) and groups.page_at(files, from) is not none

  spec pages = files[from.file].pages
  spec number = if turn is :next { from.page + 1 } else { from.page - 1 }
  claim if shown.turned(from, turn) returns found {
    (found is none) == (pages.is_animation() or not 1 <= number <= pages.count)
  }

  claim if shown.turned(from, turn) is some(to) {
    to.origin.file == from.file
      and to.origin.page == number
      and groups.page_at(files, to.origin) == shown.pictures.get(Int(to.picture))?.grid
      and groups.page_at(files, to.origin) == pages.shown[number - 1]
  }

  prove if not pages.is_animation() and 1 <= number <= pages.count {
    groups.page_at(files, Origin { ..from, page: number }) is not none
  }
}

pub fn Gallery.matching(self, query: Query) -> List<PictureId> {
  claim terminates

  // The filter shows every picture that matches, once and in order, and no other.
  claim every at in 0..@pictures.size {
    result.has(PictureId.at(@pictures, at)) == query.matches(@pictures[at].text)
  }

  claim every id in result { Int(id) < @pictures.size }
  claim every at in 1..result.size { result[at - 1] < result[at] }

  var found = List<PictureId>()
  for id: PictureId, picture in @pictures {
    if query.matches(picture.text) { found.push(id) }
  }

  found
}

const min_likeness = 33

pub data Reworking { picture: PictureId, likeness: Percent }

// README.md's rule. It uses neither the code that measures nor that code's limits.
spec fn is_reworking(a: Picture, b: Picture) -> Bool {
  likeness.plain_likeness(a.fingerprint, b.fingerprint) >= 33
    or artwork.keeps_enough_corners(a.artwork, b.artwork)
}

// Returns the pictures that appear to be reworkings of this one, with the most alike first.
pub fn Gallery.reworkings(self, original: PictureId) -> List<Reworking> {
  require Int(original) < @pictures.size
  claim terminates
  claim every found in result {
    Int(found.picture) < @pictures.size
      and found.picture != original
      and is_reworking(@pictures[original], @pictures[found.picture])
  }

  claim every found in result {
    found.likeness == likeness.plain_likeness(
      @pictures[original].fingerprint,
      @pictures[found.picture].fingerprint,
    )
  }

  claim every at in 1..result.size { result[at - 1].likeness >= result[at].likeness }

  // None is listed twice.
  claim every i in 0..result.size {
    every j in 0..i { result[i].picture != result[j].picture }
  }

  // None that's alike enough, or that keeps the artwork, is left out.
  claim every at in 0..@pictures.size {
    at == Int(original)
      or not is_reworking(@pictures[original], @pictures[at])
      or any found in result { Int(found.picture) == at }
  }

  chosen = @pictures[original]
  var reworkings = List<Reworking>()
  for id: PictureId, picture in @pictures {
    invariant every at in 0..Int(id) {
      at == Int(original)
        or not is_reworking(chosen, @pictures[at])
        or any found in reworkings { Int(found.picture) == at }
    }

    if id == original { continue }
    is_alike = likeness.is_at_least(chosen.fingerprint, picture.fingerprint, min_likeness)
    if is_alike or artwork.is_shared(chosen.artwork, picture.artwork) {
      share = likeness.between(chosen.fingerprint, picture.fingerprint)
      reworkings.push(Reworking { picture: id, likeness: share })
    }
  }

  reworkings.sorted_by(found => -found.likeness)
}

// If one picture is listed as a reworking of another, the other is listed for it too, with the same
// likeness.
pub proof fn reworkings_are_mutual(shown: Gallery, a: PictureId, b: PictureId) {
  require Int(a) < shown.pictures.size and Int(b) < shown.pictures.size
  claim if shown.reworkings(a) returns of_a and shown.reworkings(b) returns of_b {
    every found in of_a {
      if found.picture == b {
        any back in of_b { back.picture == a and back.likeness == found.likeness }
      }
    }
  }

  // Neither measure depends on which picture comes first.
  (first, second) = (shown.pictures[a], shown.pictures[b])
  likeness.is_the_same_both_ways(first.fingerprint, second.fingerprint)
  artwork.is_the_same_both_ways(first.artwork, second.artwork)
}
