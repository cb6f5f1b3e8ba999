// Where the visitor is in the gallery. This module knows nothing about the terminal.
import ./gallery { Gallery, Page, PictureId, Reworking }
import ./saving { Report, Saver }
import ./search { Query, Scope }
import ./viewer { Viewer }

// A picture's reworkings, and the position of the one that's selected.
pub type Reworkings {
  pub readonly original: Page,
  pub readonly found: List<Reworking>,
  pub selected: Size = 0,
  shown: ProofOnly<Gallery>,
}
  // This is the gallery's own list, so each picture has its own percentage.
  claim Int(@original.picture) < @shown.pictures.size
    and @found == @shown.reworkings(@original.picture)

pub type Place = picture(Viewer) | reworkings(Reworkings)

// The files and pages that draw a picture, and the position of the one that's selected.
pub data FileList { picture: PictureId, selected: Size = 0 }

pub data Filter { typed: Text = "", scope: Scope = :both }

fn Filter.apply(self, shown: Gallery) -> List<PictureId> {
  shown.matching(Query.new(@typed, @scope))
}

// `selected` is a position in `matches`. `places` are what the visitor has opened from there, of
// which the last is on the screen. `last_save` is kept until the next key.
pub type App {
  pub readonly filter: Filter,
  pub readonly matches: List<PictureId>,
  pub selected: Size = 0,
  pub is_typing: Bool = false,
  pub places: List<Place> = [],
  pub file_list: FileList? = none,
  pub readonly last_save: Report? = none,
  saver: Saver,
  shown: ProofOnly<Gallery>,
}
  // The overview always has just the pictures that its filter lets through.
  claim @matches == @shown.matching(Query.new(@filter.typed, @filter.scope))

pub fn App.new(shown: Gallery, take saver: Saver) -> App {
  claim identical(result.shown, shown) and result.filter == Filter {}

  App { filter: Filter {}, matches: Filter {}.apply(shown), saver, shown: proof_only(shown) }
}

// The selection stays on its picture, if that still matches.
pub fn App.set_filter(edit self, shown: Gallery, take filter: Filter) {
  claim identical(@shown, shown) and @filter == old filter

  chosen = @matches.get(@selected)
  (@matches, @shown) = (filter.apply(shown), proof_only(shown))
  @filter = filter
  @selected = @matches.find_where(id => id == chosen) else 0
}

pub fn App.open(edit self, page: Page) { @places.push(:picture(Viewer(page))) }

pub fn App.list_reworkings(edit self, shown: Gallery, original: Page) {
  claim @places.last() is some(:reworkings(listed))
    and listed.original == original
    and identical(listed.shown, shown)

  found = shown.reworkings(original.picture)
  @places.push(:reworkings(Reworkings { original, found, shown: proof_only(shown) }))
}

pub fn App.save(edit self, shown: Gallery, page: Page) {
  // The visitor is given the report on this page's own grid.
  claim any Saver.save(_, drawn, source) returned report {
    drawn == shown.pictures[page.picture].grid and source == page.origin and @last_save == report
  }

  @last_save = @saver.save(shown.pictures[page.picture].grid, page.origin)
}

pub fn App.forget_save(edit self) { @last_save = none }

pub fn App.go_back(edit self) { _ = @places.pop() }

// Returns the page that's open, or the one that the selected tile goes by.
pub fn App.current_page(self, shown: Gallery) -> Page? {
  id = try match @places.last() {
    none => @matches.get(@selected)
    some(:picture(viewer)) => return viewer.page
    some(:reworkings(reworkings)) => reworkings.found.get(reworkings.selected)?.picture
  }

  Page { picture: id, origin: shown.pictures[id].first_origin() }
}
