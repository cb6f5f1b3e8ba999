// Groups the pages that draw the same picture.
must only panic explicitly

import ./grid { Grid }
import ./origin { Origin }
import ./pages { Pages }

pub data DrawnFile { name: Text, pages: Pages }

pub data DrawnPage { origin: Origin, grid: read Grid }

// Returns the page that an origin stands for, if it's to be shown and all of the origin is true.
pub spec fn page_at(files: [DrawnFile], origin: Origin) -> Grid? {
  file = try files.get(origin.file)
  pages = file.pages
  if origin.name != file.name or origin.page_count != pages.count { return none }
  if origin.is_animation != pages.is_animation() { return none }
  if not origin.is_animation { return pages.shown.get(origin.page - 1) }
  if origin.page == pages.count { pages.shown.last() } else { none }
}

// Returns the pages that are shown, in order of file and then of page.
pub fn shown_pages(files: [DrawnFile]) -> List<DrawnPage> {
  claim every page in result { page_at(files, page.origin) == page.grid }
  claim every origin: Origin {
    page_at(files, origin) is none or any page in result { page.origin == origin }
  }

  claim result.size == files.sum(file => file.pages.shown.size)

  var found = List<DrawnPage>()
  for file, drawn in files {
    pages = drawn.pages
    for at, grid in pages.shown {
      origin = Origin {
        file,
        name: drawn.name,
        page: if pages.is_animation() { pages.count } else { at + 1 },
        page_count: pages.count,
        is_animation: pages.is_animation(),
      }

      found.push(DrawnPage { origin, grid })
    }
  }

  found
}

// A grid, and all the pages that draw it.
pub data Group { grid: Grid, origins: List<Origin> } where origins.size > 0

pub fn group(pages: [DrawnPage]) -> List<Group> {
  // No page goes missing, and none is listed under a picture that it doesn't draw.
  claim every page in pages {
    any found in result { found.grid == page.grid and found.origins.has(page.origin) }
  }

  claim every found in result {
    every origin in found.origins {
      any page in pages { page.origin == origin and page.grid == found.grid }
    }
  }

  // No picture is shown twice.
  claim every i in 0..result.size {
    every j in 0..i { result[i].grid != result[j].grid }
  }

  // No page is listed twice.
  claim result.sum(found => found.origins.size) == pages.size

  by_grid = pages.group_by(page => page.grid)

  // The groups' sizes add up to the number of pages.
  proof sum_by_groups(pages, page => page.grid, by_grid, _ => 1)
  prove by_grid.entry_list().sum(entry => entry.value.size) == pages.size
  by_grid.map((grid, same) => Group { grid, origins: same.map(page => page.origin) })
}
