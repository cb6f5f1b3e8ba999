import ./screen_file

fn finds(typed: Str, source: [u8], scope: Scope = :both) -> Bool {
  names: List<Text> = ["1994/LOGON.ANS", "spare.ans"]
  Query.new(typed, scope).matches(Searchable.new(names, screen_file.draw(source)))
}

test "every word has to be there, in any order or case" {
  source = "The NIGHT\r\n\x1b[1;33mO\x1b[31mwl"
  expect finds("owl night", source) and finds(" Nig ", source) and finds("", source)
  expect not finds("night hawk", source)
}

test "accents are ignored" {
  source = concat(["Caf", [0x82]])
  expect finds("cafe", source) and finds("CAFÉ", source)
}

test "any of a picture's files can be found by name" {
  expect finds("logon", "") and finds("spare.a", "") and finds("1994 owl", "owl")
  expect not finds("ansspare", "")
}

test "the scope keeps a search to names or to words" {
  expect finds("logon", "owl", :names) and not finds("owl", "owl", :names)
  expect finds("owl", "owl", :words) and not finds("logon", "owl", :words)
}

test "what can't be seen isn't found" {
  source = each(
    "secret\rpublic",
    "secret\x1b[2J",
    "secret\x1b[3D\x1b[K",
    "\x1b[30msecret",
    "\x1b[34;44msecret",
    "\x1b[8msecret",
    "\x1b]0;secret\x07",
    "\x1asecret",
    "sec\x1b[Cret",
    "sec\nret",
    "sec\x1b[3Dret",
  )

  expect not finds("secret", source)
}

test "a word is found whatever order its letters were drawn in" (ranks: [u8; 7], row: u8) {
  word = "welcome"
  order = List.filled_by(7, at => at).sorted_by(at => ranks[at])
  strokes = order.map(at => "\x1b[{Int(row) + 1};{at + 1}H{Char(word[at])}")
  expect finds(word, "scribble\x1b[H{strokes.join("")}")
}
