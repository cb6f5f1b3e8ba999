import ./screens { boxed, logo, old_text }

fn artwork_of(rows: [Text]) -> Artwork { Artwork.new(screens.picture_of(screens.file(rows))) }

fn share_artwork(a: [Text], b: [Text]) -> Bool { is_shared(artwork_of(a), artwork_of(b)) }

// Returns solid blocks of different widths, which have four corners each.
fn slabs(count: Size) -> List<Text> {
  List.filled_by(count, at => "█".repeat(3 + at)).flat_map(row => [copy row, copy row, ""])
}

test "24 corners are enough, and 23 aren't" {
  expect share_artwork(slabs(6), slabs(6))
  expect share_artwork(slabs(5) + ["██", "██"], slabs(5) + ["██", "██"])
  expect not share_artwork(slabs(5) + ["██", "█"], slabs(5) + ["██", "█"])
}

test "the corners have to keep their arrangement" {
  expect not share_artwork(slabs(6), slabs(6)[..9] + [""] + slabs(6)[9..])
}

test "a box has just a few corners, and a ruled line has none" {
  expect artwork_of(boxed(old_text, 72)).corners.size == 0
  expect artwork_of(boxed(["Hi"], 6)).corners.size == 4
  expect artwork_of(boxed(old_text, 72, each("█▀███▄█", "███████"))).corners.size == 4
  expect artwork_of(boxed(old_text, 72, "▄▄▄█▀▀▀")).corners.size == 8
  expect artwork_of([each("══", "██", "▄▀", "─═", "▄ ").repeat(36)]).corners.size == 0
}

test "the end of a stroke is a corner, however far it sticks out" {
  expect artwork_of(["██████████", "    ██", "    ██"]).corners.size == 4
  expect artwork_of(["█████", "  █", "  █"]).corners.size == 3
  drawn: List<Text> = [
    "  ██    ██████████  ██  ██    ██    ██",
    "████      ██  ██    ██████  ████████",
    "  ████████████████████    ████    ██",
    "  ██  ██        ██  ████    ██  ████",
    "████████  ██  ██████████      ████  ████",
  ]

  expect share_artwork(drawn, drawn + [""] + old_text)
}

test "letters and signs aren't artwork" {
  drawn = logo.map(row => row.replace("█", each("#", "M", "■")))
  expect not share_artwork(drawn, drawn)
}

test "four block letters are enough, and so is small lettering of lines" {
  four = logo.map(row => row.char_list().first_items(32).map(char => "{char}").join(""))
  expect share_artwork(four, four + old_text)
  lines: List<Text> = [
    "╔╗╔╦╔═╗╦ ╦╔╦╗  ╔═╗╦ ╦╦",
    "║║║║║ ╦╠═╣ ║   ║ ║║║║║",
    "╝╚╝╩╚═╝╩ ╩ ╩   ╚═╝╚╩╝╩═╝",
  ]

  expect share_artwork(lines, lines + old_text)
}

test "a logo is known in a new frame, on a new background, and after other artwork" {
  even = logo.map(row => row.pad_end(72))
  expect share_artwork(logo, boxed(even, 74))
  expect share_artwork(logo, boxed([""] + even + [""], 76, "███████"))
  expect share_artwork(logo, even.map(row => row.replace(" ", "░")))
  expect share_artwork(logo.reversed() + [""] + logo, slabs(20) + logo)
}

test "a logo in many colors is known in one" {
  striped = logo.map(row => row.replace("██", "\x1b[33m█\x1b[36m█"))
  expect share_artwork(striped, logo)
}

test "black blocks have the corners of any others, where a background shows them" {
  expect artwork_of(["\x1b[30;46m\x1b[2J"] + logo) == artwork_of([""] + logo)
  holes = logo.map(row => row.replace("█", "\x1b[40m█\x1b[46m"))
  expect artwork_of(["\x1b[30;46m\x1b[2J"] + holes) == artwork_of([""] + logo)
  expect artwork_of(["\x1b[30m"] + logo).corners.size == 0
}

test "a colored block counts in the shape of black ink, but not the other way around" {
  gray_block = Cell.new(cp437.full_block, grid.gray, grid.black)
  expect counts_in_shape(gray_block, middle: black_ink)
  expect not counts_in_shape(black_ink, middle: gray_block)
}

test "the black around a colored box isn't enough, even with a shadow" {
  rows = boxed(old_text, 66).map(row => "\x1b[0m    \x1b[44m{row}\x1b[40m  \x1b[46m    ")

  // The margin has four, the shadow has four, and the box's sides end beside them.
  expect artwork_of(rows).corners.size == 12
}

test "only the first 16 corners of each shape count" {
  count = each(15, 16, 17, 40)
  slab: List<Text> = ["███", "███", ""]
  corners = artwork_of(List.filled(count, slab).flat_map(rows => copy rows)).corners
  expect corners.size == 4 * min(count, 16) and corners.all(corner => corner.row < 3 * 16)
}
