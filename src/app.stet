// Where the visitor is in the gallery. This module knows nothing about the terminal.
import ./gallery { Gallery, PictureId }

// Pictures to choose from, and the position of the one that's selected.
pub data Shelf { pictures: List<PictureId>, selected: Size = 0 }

pub fn Shelf.choice(self) -> PictureId? { @pictures.get(@selected) }

// An open picture, and how far it has been scrolled.
pub data Viewer { picture: PictureId, left: Size = 0, top: Size = 0 }

pub data App { shelf: Shelf, viewer: Viewer? = none, listing_files_of: PictureId? = none }

pub fn App.new(shown: Gallery) -> App { App { shelf: Shelf { pictures: shown.ids() } } }

pub fn App.open(edit self, picture: PictureId) { @viewer = Viewer { picture } }

pub fn App.go_back(edit self) { @viewer = none }

// Returns the offset nearest to `wanted` at which a window stays on its content.
pub fn scrolled_to(wanted: Int, content: Size, window: Size) -> Size {
  // Scrolling never goes past the end, and any row or column can be brought into view.
  claim result == 0 or result + window <= content
  claim if 0 <= wanted < content and window > 0 { result <= wanted < result + window }

  wanted.clamp(0, max(content - window, 0))
}
