import ./screens

// Returns the names in each group, for files that are named by their positions.
fn grouped(sources: [Str]) -> List<Text> {
  files = screens.numbered_files(sources.map(source => copy source.bytes))
  group(files).map(found => found.origins.map(origin => origin.name).join(" "))
}

test "files are one picture however they drew it" {
  expect grouped([
    "hi you",
    "\x1b[4Cou\x1b[3Dy\x1b[Hhi",
    "wrong\x1b[2K\x1b[2J\x1b[0;37;40mhi you   \r\n\r\n",
    "hi\x1b[31m \x1b[m\x1b[6nyou\x1b[30m hidden\x1aand more",
  ]) == ["0 1 2 3"]
}

test "one character, color or position makes another picture" {
  sources = ["hi", "ho", "h\x1b[1mi", "\x1b[44mhi", " hi", "\nhi", "hi\x1b[41m ", "hi"]
  expect grouped(sources) == ["0 7", "1", "2", "3", "4", "5", "6"]
}

test "a black block differs from a space, unless it's on black" {
  blocks = ["Owl", "Owl\x1b[30m██", "Owl\x1b[30;47m██", "Owl\x1b[30;44m██", "Owl\x1b[30;47m  "]
  expect grouped(blocks) == ["0 1", "2 3", "4"]
}

test "files that draw nothing are one blank picture" {
  expect grouped(["", "\x1b[2J", "gone\x1b[2K"]) == ["0 1 2"]
}

test "pages are one picture, from one file or many, and the first of them gives its place" {
  expect grouped(["b\x0ca\x0cb", "c", "a", "c\x0cd\x0cb"]) == ["0 0 3", "0 2", "1 3", "3"]
}

test "only an animation's last page is grouped" {
  expect grouped(["a", "{"a\x0c".repeat(20)}b", "b"]) == ["0", "1 2"]
}
