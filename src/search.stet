// Decides which pictures a visitor's filter lets through.
import text_search
import ./grid { Grid }

// Where a filter looks.
pub table Scope | title: Str        | has_names: Bool | has_picture: Bool {
  both          | "names and words" | true            | true
  names         | "names only"      | true            | false
  words         | "words only"      | false           | true
}

pub fn Scope.next(self) -> Scope { Scope.all[(Int(self) + 1) % Scope.all.size] }

// The text of a picture and the names of its files, without case or accents. Line breaks keep a
// word from matching across two rows or two names.
pub type Searchable { names: Text, picture: Text }

pub fn Searchable.new(names: [Text], drawn: Grid) -> Searchable {
  Searchable { names: text_search.fold(names.join("\n")), picture: text_search.fold(drawn.text()) }
}

pub type Query { words: List<Text>, scope: Scope }

pub fn Query.new(typed: Str, scope: Scope) -> Query {
  folded = text_search.fold(typed)
  Query { words: folded.words().map(word => copy word), scope }
}

// Every word has to be found, in any order, and it may be part of a longer one.
pub fn Query.matches(self, text: Searchable) -> Bool {
  @words.all(word => {
    is_in_names = @scope.has_names and text.names.contains(word)
    is_in_names or (@scope.has_picture and text.picture.contains(word))
  })
}
