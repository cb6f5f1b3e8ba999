// Groups the pages that draw the same picture.
must only panic explicitly

import ./grid { Grid }
import ./origin { Origin }
import ./pages { Pages }

pub data DrawnFile { name: Text, pages: Pages }

// Returns the page that an origin stands for, if it's to be shown and all of the origin is true.
pub spec fn page_at(files: [DrawnFile], origin: Origin) -> Grid? {
  file = try files.get(origin.file)
  pages = file.pages
  if origin.name != file.name or origin.page_count != pages.count { return none }
  if origin.is_animation != pages.is_animation() { return none }
  if not origin.is_animation { return pages.shown.get(origin.page - 1) }
  if origin.page == pages.count { pages.shown.last() } else { none }
}

data ShownPage { origin: Origin, grid: read Grid }

// Returns the pages that are shown, in order of file and then of page.
fn shown_pages(files: [DrawnFile]) -> List<ShownPage> {
  claim every page in result { page_at(files, page.origin) == page.grid }
  claim every origin: Origin {
    page_at(files, origin) is none or any page in result { page.origin == origin }
  }

  claim result.size == files.sum(file => file.pages.shown.size)

  var found = List<ShownPage>()
  for file, drawn in files {
    pages = drawn.pages
    for at, grid in pages.shown {
      origin = Origin {
        file,
        name: drawn.name,
        page: pages.number_at(at),
        page_count: pages.count,
        is_animation: pages.is_animation(),
      }

      found.push(ShownPage { origin, grid })
    }
  }

  found
}

// A grid, and all the pages that draw it.
pub data Group { grid: Grid, origins: List<Origin> } where origins.size > 0

pub fn group(files: [DrawnFile]) -> List<Group> {
  // No page goes missing, and none is listed under a picture that it doesn't draw.
  claim every origin: Origin {
    page_at(files, origin) is none or any found in result { found.origins.has(origin) }
  }

  claim every found in result {
    every origin in found.origins { page_at(files, origin) == found.grid }
  }

  // No picture is shown twice.
  claim every i in 0..result.size {
    every j in 0..i { result[i].grid != result[j].grid }
  }

  // No page is listed twice.
  claim result.sum(found => found.origins.size) == files.sum(file => file.pages.shown.size)

  origins_by_grid(shown_pages(files)).map((grid, origins) => Group { grid, origins })
}

// `group_by` would copy every page's grid and name.
fn origins_by_grid(take all: List<ShownPage>) -> Map<Grid, List<Origin>> {
  claim every page in old all {
    result.get(page.grid) is some(origins) and origins.has(page.origin)
  }

  claim every grid, origins in result {
    origins.size > 0 and every origin in origins {
      any page in old all { page.origin == origin and page.grid == grid }
    }
  }

  claim result.entry_list().sum(entry => entry.value.size) == old all.size

  var by_grid = Map<Grid, List<Origin>>()
  for at, page in take all {
    invariant every done in (old all)[..at] {
      by_grid.get(done.grid) is some(origins) and origins.has(done.origin)
    }

    invariant every grid, origins in by_grid {
      origins.size > 0 and every origin in origins {
        any done in old all { done.origin == origin and done.grid == grid }
      }
    }

    invariant by_grid.entry_list().sum(entry => entry.value.size) == at

    by_grid.get_or_insert(page.grid, []).push(take page.origin)
  }

  by_grid
}
