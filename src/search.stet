// Decides which pictures a visitor's filter lets through.
must only panic explicitly

import text_search
import ./grid { Grid }

// Where a filter looks.
pub table Scope | title: Str        | has_names: Bool | has_picture: Bool {
  both          | "names and words" | true            | true
  names         | "names only"      | true            | false
  words         | "words only"      | false           | true
}

pub fn Scope.next(self) -> Scope { Scope.all[(Int(self) + 1) % Scope.all.size] }

// The text of a picture and the names of its files, without case or accents. Line breaks keep a
// word from matching across two rows or two names.
pub type Searchable { names: Text, picture: Text }

pub fn Searchable.new(names: [Text], drawn: Grid) -> Searchable {
  claim every word: List<u8> {
    if is_word(word) {
      result.names.bytes.contains(word) == any name in names { has_word(name, word) }
    }
  }

  claim every word: List<u8> {
    if is_word(word) {
      result.picture.bytes.contains(word) == any line in drawn.lines { has_word(line.text(), word) }
    }
  }

  rows = drawn.lines.map(line => line.text())
  Searchable { names: folded_lines(names), picture: folded_lines(rows) }
}

fn folded_lines(lines: [Text]) -> Text {
  claim every word: List<u8> {
    if is_word(word) {
      result.bytes.contains(word) == any line in lines { has_word(line, word) }
    }
  }

  var text = ""
  for line in lines {
    text.push('\n')
    text.add(text_search.fold(line))
  }

  copy text[..]  // without its spare room
}

pub type Query { words: List<Text>, scope: Scope }
  claim every word in @words { is_word(word.bytes) }

pub fn Query.new(typed: Str, scope: Scope) -> Query {
  claim terminates
  claim result.scope == scope
  claim result.words.map(word => word.bytes) == text_search.fold(typed).word_list()

  folded = text_search.fold(typed)
  Query { words: folded.words().map(word => copy word), scope }
}

// Every word has to be found, in any order, and it may be part of a longer one.
pub fn Query.matches(self, text: Searchable) -> Bool {
  @words.all(word => {
    is_in_names = @scope.has_names and text.names.contains(word)
    is_in_names or (@scope.has_picture and text.picture.contains(word))
  })
}

// A picture matches exactly when each word that was typed is in one of its names, or in one row of
// its finished grid, as far as the scope allows.
pub proof fn matches_what_is_seen(typed: Str, scope: Scope, names: [Text], drawn: Grid) {
  claim Query.new(typed, scope).matches(Searchable.new(names, drawn))
    == every word in text_search.fold(typed).word_list() {
      (scope is not :words and any name in names { has_word(name, word) })
        or (scope is not :names and any line in drawn.lines { has_word(line.text(), word) })
    }
}

spec fn is_word(word: [u8]) -> Bool { word.size > 0 and not word.has('\n') }

// Only claims call this.
fn has_word(text: Str, word: [u8]) -> Bool { text_search.fold(text).bytes.contains(word) }
