import ./screens { picture_of }

fn sauce(columns: u16, flags: u8 = 0, comment_lines: u8 = 0, data_type: u8 = 1) -> List<u8> {
  var record = copy "SAUCE00{"Night Owl".pad_end(35)}{"Ann".pad_end(40)}19940317".bytes
  record.put_le32(0)
  record.extend([data_type, 1])
  record.put_le16(columns)
  record.grow_by(6, 0)
  record.extend([comment_lines, flags])
  record.grow_by(22, 0)
  record
}

test "nothing after Ctrl-Z is drawn" { expect picture_of("seen\x1aunseen").text() == "seen" }

test "the credits aren't drawn, even if the Ctrl-Z before them is missing" {
  picture = "art{each("\x1a", "")}"
  comments = "COMNT{"Greetings to all".pad_end(128)}"
  expect draw(concat([picture, sauce(80)])) == draw("art")
  expect draw(concat([picture, comments, sauce(80, comment_lines: 2)])) == draw("art")
}

test "a wrong count of comments takes nothing from the picture" {
  picture = "x".repeat(75)
  expect picture_of(concat([picture, sauce(80, comment_lines: each(1, 255))])).text() == picture
}

test "a SAUCE record sets the width and bright backgrounds" {
  expect picture_of(concat(["x".repeat(200), sauce(160)])).width() == 160
  expect draw(concat(["\x1b[5;44mx", sauce(80, flags: 1)])) == draw("\x1b[104mx")
}

test "a width that makes no sense is ignored" {
  record = each(sauce(0), sauce(256), sauce(65_535), sauce(40, data_type: 2))
  expect picture_of(concat(["x".repeat(300), record])).width() == 80
}

test "any SAUCE record can be read" (body: List<u8>, fields: [u8; 121]) {
  expect draw(concat([body, "SAUCE00", fields])).shown.all(page => page.width() <= 255)
}

test "a copy that was saved as UTF-8 is the same picture" {
  original = concat(["\x1b[31m", [0xc9, 0xcd, 0xbb, 0x03, 0xff], "Caf", [0x82]])
  expect draw("{each("", "\u{feff}")}\x1b[31m╔═╗♥\u{a0}Café") == draw(original)
}

test "each of the PC's characters is read from UTF-8, even if it's the file's only one" {
  code = u8(each(0x01..=0xff))
  if not escapes.is_drawn(code) or code == end_of_text { return }
  char = if code == 0xff { '\u{a0}' } else { cp437.glyph(code) }
  expect draw("a{char}b") == draw(['a', code, 'b'])
}

test "a no-break space is enough to show that a file is UTF-8" {
  expect picture_of("Night\u{a0}Owl").text() == "Night Owl"
}

test "old art that happens to be valid UTF-8 is still old art" {
  expect picture_of([0xdb, 0xb2, 0xc4, 0xb0]).text() == "█▓─░"
}

test "a character that a PC couldn't print is a question mark" {
  expect picture_of("█ 日 \u{9b}2J \u{202e} a←[2Jb →").text() == "█ ? ?2J ? a?[2Jb →"
}
