// Terms and lemmas that only the proofs in report.stet use.
part of report

spec fn is_word(text: [u8]) -> Bool { text.size > 0 and not text.has(' ') and not text.has('\n') }

proof fn space_parts_words(left: [u8], right: [u8]) {
  claim words_of(left + " " + right) == words_of(left) + words_of(right)

  parts_join(left, ' ', right)
}

proof fn joined_words_read_back(words: [[u8]]) {
  require every word in words { is_word(word) }
  decreases words.size
  claim words_of(words.join(" ")) == words and not words.join(" ").has('\n')

  if words.last() is some(last) {
    joined_words_read_back(words[..words.size - 1])
    space_parts_words(words[..words.size - 1].join(" "), last)
    parts_one(last, ' ')
  }
}

proof fn padding_adds_no_word(text: [u8], spaces: Int) {
  decreases spaces
  claim words_of(text + repeated_byte(' ', spaces)) == words_of(text)

  if spaces > 0 {
    padding_adds_no_word(text, spaces - 1)
    space_parts_words(text + repeated_byte(' ', spaces - 1), "")
    prove text + repeated_byte(' ', spaces) == text + repeated_byte(' ', spaces - 1) + " " + ""
  }
}

proof fn comment_adds_its_words(code: [u8], comment: [u8]) {
  claim words_of("  " + code + " # " + comment) == words_of(code) + ["#"] + words_of(comment)

  parts_one("#", ' ')
  parts_one("", ' ')
  space_parts_words("", code)
  space_parts_words("", " " + code)
  space_parts_words("  " + code, "#")
  space_parts_words("  " + code + " #", comment)
}
