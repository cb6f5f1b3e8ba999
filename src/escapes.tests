fn commands(bytes: [u8]) -> List<Command> {
  var found = List<Command>(), at = 0
  while at < bytes.size {
    token = token_at(bytes, at)
    if token.command != :skip { found.push(token.command) }
    at = token.end
  }

  found
}

test "a number that's left out or 0 counts as 1" {
  expect commands("\x1b[A\x1b[0B\x1b[12C") == [:move_by(0, -1), :move_by(0, 1), :move_by(12, 0)]
  expect commands("\x1b[H\x1b[;5H\x1b[3;0f") == [:move_to(0, 0), :move_to(4, 0), :move_to(0, 2)]
}

test "a huge number counts as the largest" {
  expect commands("\x1b[99999999999999999999999B") == [:move_by(0, 65_535)]
}

test "the codes for attributes, erasing and modes are read as their commands" {
  expect commands("\x1b[m\x1b[1;;44m") == [:set_attributes([0]), :set_attributes([1, 0, 44])]
  expect commands("\x1b[K\x1b[1J\x1b[3J") == [:erase_line(:from_cursor), :erase_screen(:to_cursor)]
  expect commands("\x1b[=7l\x1b[?33h") == [:set_wrapping(false), :set_bright_backgrounds(true)]
}

test "an unknown code is skipped whole" {
  code = each(
    "\x1b[6n",  // asks where the cursor is
    "\x1b[?1049h",
    "\x1b[>4;2m",
    "\x1b[>1u",
    "\x1b[38:5:196m",
    "\x1b[0;40 D",  // chooses a font
    "\x1b[61;1\"p",
    "\x1b(0",
    "\x1b#8",
    "\x1bc",
    "\x1b]0;a title\x07",
    "\x1b]52;c;cm0gLXJm\x1b\\",  // fills the clipboard
    "\x1bPq#0;2\r\n~~@@\x1b\\",
    "\x1b_Gf=24;AAAA\x1b\\",
    "\x1b[0;59;\"format c:\";13p",
    "\x1b[\"a\";\"del *.*\"p",
    "\x1b[0;59;'del *.*';13p",
    "\x1b[MFT120L8O3CDE#\x0e",
    "\x1b[M",
    "\x07",
  )

  expect commands("a{code}b") == [:put('a'), :put('b')]
}

type Printable = u8 where ' ' <= it <= '~'
type Parameter = number(u8) | quoted(is_single: Bool, List<Printable>)

fn Parameter.bytes(self) -> List<u8> {
  match self {
    :number(number) => copy "{number}".bytes
    :quoted(is_single, text) => {
      quote = if is_single { "'" } else { "\"" }
      concat([quote, text.map(byte => u8(byte)).replace(quote, ""), quote])
    }
  }
}

test "a code that gives a key new text is skipped whole, whatever the text" (
  parameters: List<Parameter>,
) {
  code = concat(["\x1b[", parameters.map(parameter => parameter.bytes()).join(";"), "p"])
  expect commands(concat(["a", code, "'\""])) == [:put('a'), :put('\''), :put('"')]
}

test "a code that's cut short takes nothing else with it" {
  start = each("\x1b", "\x1b[", "\x1b[1;3", "\x1b(", "\x1b]0;title", "\x1b[1;\"")
  expect commands(start) == []
  expect commands("{start}\nb") == [:new_line, :put('b')]
  expect commands("{start}\x1b[Cb") == [:move_by(1, 0), :put('b')]
}

table Noise | bytes: Str {
  letter    | "a"
  backslash | "\\"
  ring      | "\x07"
  cr        | "\r"
  lf        | "\n"
  color     | "\x1b[31m"
  closing   | "\x1b\\"
}

test "a bell after a string's first line makes no difference" (pieces: List<Noise>) {
  start = "\x1b{each("P", "]", "X", "^", "_")}{each("", "xq")}{each("\r", "\n")}"
  rest = pieces.map(piece => piece.bytes).join("")
  expect commands(start + rest) == commands(start + rest.replace("\x07", ""))
}

test "a block character ends a broken code, and is drawn" {
  expect commands(concat(["\x1b[1;", [0xdb]])) == [:put(0xdb)]
}
