// Groups the files that draw the same picture.
must only panic explicitly

import ./grid { Grid }

pub data DrawnFile { name: Text, grid: Grid }

// A grid, and the names of all the files that draw it.
pub data Group { grid: Grid, names: List<Text> } where names.size > 0

pub fn group(files: [DrawnFile]) -> List<Group> {
  // No file goes missing, and none is listed under a picture that it doesn't draw.
  claim every file in files {
    any found in result { found.grid == file.grid and found.names.has(file.name) }
  }

  claim every found in result {
    every name in found.names {
      any file in files { file.name == name and file.grid == found.grid }
    }
  }

  // No picture is shown twice.
  claim every i in 0..result.size {
    every j in 0..i { result[i].grid != result[j].grid }
  }

  // No file is listed twice.
  claim result.sum(found => found.names.size) == files.size

  by_grid = files.group_by(file => file.grid)

  // The groups' sizes add up to the number of files.
  proof sum_by_groups(files, file => file.grid, by_grid, _ => 1)
  prove by_grid.entry_list().sum(entry => entry.value.size) == files.size
  by_grid.map((grid, same) => Group { grid, names: same.map(file => file.name) })
}
