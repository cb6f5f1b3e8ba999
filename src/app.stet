// Where the visitor is in the gallery. This module knows nothing about the terminal.
import ./gallery { Gallery, PictureId }
import ./likeness { Percent }
import ./search { Query, Scope }

// Pictures to choose from, and the position of the one that's selected.
pub data Shelf { pictures: List<PictureId>, selected: Size = 0 }

pub fn Shelf.choice(self) -> PictureId? { @pictures.get(@selected) }

// An open picture, and how far it has been scrolled.
pub data Viewer { picture: PictureId, left: Size = 0, top: Size = 0 }

// `likenesses` says how like the original each picture on the shelf is.
pub data Reworkings { original: PictureId, shelf: Shelf, likenesses: List<Percent> }

pub type Page = picture(Viewer) | reworkings(Reworkings)

pub data Filter { typed: Text = "", scope: Scope = :both }

// `shelf` has the pictures that `filter` lets through. `pages` are what the visitor has opened
// from there, of which the last is on the screen.
pub type App {
  pub readonly filter: Filter = Filter {},
  pub shelf: Shelf,
  pub is_typing: Bool = false,
  pub pages: List<Page> = [],
  pub listing_files_of: PictureId? = none,
}

pub fn App.new(shown: Gallery) -> App {
  var state = App { shelf: Shelf { pictures: [] } }
  state.set_filter(shown, Filter {})
  state
}

// The selection stays on its picture, if that still matches.
pub fn App.set_filter(edit self, shown: Gallery, take filter: Filter) {
  pictures = shown.matching(Query.new(filter.typed, filter.scope))
  chosen = @shelf.choice()
  @shelf = Shelf { selected: pictures.find_where(id => id == chosen) else 0, pictures }
  @filter = filter
}

pub fn App.open(edit self, picture: PictureId) { @pages.push(:picture(Viewer { picture })) }

pub fn App.list_reworkings(edit self, shown: Gallery, original: PictureId) {
  found = shown.reworkings(original)
  shelf = Shelf { pictures: found.map(reworking => reworking.picture) }
  likenesses = found.map(reworking => reworking.likeness)
  @pages.push(:reworkings(Reworkings { original, shelf, likenesses }))
}

pub fn App.go_back(edit self) { _ = @pages.pop() }

// Returns the picture that's open or selected.
pub fn App.current_picture(self) -> PictureId? {
  match @pages.last() {
    none => @shelf.choice()
    some(:picture(viewer)) => viewer.picture
    some(:reworkings(reworkings)) => reworkings.shelf.choice()
  }
}

// Returns the offset nearest to `wanted` at which a window stays on its content.
pub fn scrolled_to(wanted: Int, content: Size, window: Size) -> Size {
  // Scrolling never goes past the end, and any row or column can be brought into view.
  claim result == 0 or result + window <= content
  claim if 0 <= wanted < content and window > 0 { result <= wanted < result + window }

  wanted.clamp(0, max(content - window, 0))
}
