// Terms and lemmas that only the proofs in report.stet use.
part of report

spec fn is_word(text: [u8]) -> Bool { text.size > 0 and not text.has(' ') and not text.has('\n') }

proof fn space_parts_words(left: [u8], right: [u8]) {
  claim words_of(left + " " + right) == words_of(left) + words_of(right)
}

proof fn joined_words_read_back(words: [[u8]]) {
  require every word in words { is_word(word) }
  decreases words.size
  claim words_of(words.join(" ")) == words and not words.join(" ").has('\n')

  if words.last() is some(last) {
    joined_words_read_back(words[..words.size - 1])
    space_parts_words(words[..words.size - 1].join(" "), last)
  }
}

proof fn padding_adds_no_word(text: [u8], spaces: Int) {
  decreases spaces
  claim words_of(text + repeated_byte(' ', spaces)) == words_of(text)

  if spaces > 0 {
    padding_adds_no_word(text, spaces - 1)
    space_parts_words(text + repeated_byte(' ', spaces - 1), "")
  }
}

proof fn comment_adds_its_words(code: [u8], comment: [u8]) {
  claim words_of("  " + code + " # " + comment) == words_of(code) + ["#"] + words_of(comment)

  parts_one("#", ' ')
  space_parts_words("", " " + code)
  space_parts_words("  " + code + " #", comment)
}

proof fn joined_lines_read_back(lines: [[u8]]) {
  require lines.size > 0, every line in lines { not line.has('\n') }
  decreases lines.size
  claim lines.join("\n").parts('\n') == lines

  (earlier, last) = (lines[..lines.size - 1], lines[lines.size - 1])
  if earlier.size > 0 { joined_lines_read_back(earlier) }
}

proof fn reader_holds_the_same(text: [u8], recipe: Recipe, done: Int) {
  require spells(text, recipe), never_reads_overwritten(recipe)
  require recipe.slots.size == recipe.chain.steps.size + 1, recipe.slots[0] == 0
  require 0 <= done <= recipe.chain.steps.size
  decreases done
  claim every entry in 0..done + 1 {
    if is_intact(recipe.slots, entry, done) {
      held_by_reader(text.parts('\n'), done, recipe.slots[entry])
        == held(recipe, done, recipe.slots[entry])
    }
  }

  if done > 0 { reader_holds_the_same(text, recipe, done - 1) }
}
