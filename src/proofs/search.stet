part of search

proof fn no_word_spans_lines(upper: [u8], lower: [u8]) {
  claim every word: List<u8> {
    if is_word(word) {
      (upper + ['\n'] + lower).contains(word) == (upper.contains(word) or lower.contains(word))
    }
  } by {
    is_on_one_side(upper, lower, word)
  }
}

proof fn is_on_one_side(upper: [u8], lower: [u8], word: [u8]) {
  require is_word(word)
  claim (upper + ['\n'] + lower).contains(word) == (upper.contains(word) or lower.contains(word))

  both = upper + ['\n'] + lower
  prove every at in 0..both.size + 1 {
    appears_at(both, word, at)
      == (appears_at(upper, word, at) or appears_at(lower, word, at - upper.size - 1))
  } by {
    prove if appears_at(both, word, at) and at <= upper.size < at + word.size {
      word[upper.size - at] == '\n'
    }
  }

  prove every at in 0..lower.size + 1 {
    appears_at(lower, word, at) == appears_at(both, word, at + upper.size + 1)
  }
}
