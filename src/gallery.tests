import ./screen_file

test "any files can be hung, found by name and compared" (sources: List<List<u8>>) {
  files = List.filled_by(sources.size, at => DrawnFile {
    name: "<{at}>",
    grid: screen_file.draw(sources[at]),
  })

  shown = Gallery.new(files)
  for file in files {
    [id] = shown.matching(Query.new(file.name, :names)) else panic("{file.name} isn't there once")
    expect shown.pictures[id].grid == file.grid
    expect shown.reworkings(id).all(found => shown.pictures[found.picture].grid != file.grid)
  }
}
