// What a printed recipe means to someone who has only its text. None of this is run. It's here so
// that report.stet's claims can be about what a user copies.
import big
import ./recipe { Recipe }
import ./rules { slot_of }

// The numbers are slots, apart from `times`.
pub spec type Assignment =
  | square(target: Int, source: Int, times: Int)
  | multiply(target: Int, left: Int, right: Int)

pub spec fn words_of(line: [u8]) -> List<List<u8>> { line.parts(' ').filter(word => word.size > 0) }

// Reads "x" or "t3".
pub spec fn read_slot(name: [u8]) -> Int? {
  if name == "x" { return 0 }
  number = try parsed_int(try name.strip_prefix("t"))
  if number >= 1 { number } else { none }
}

// Reads "t1^2" or "t1^(2^5)", as a slot and how often it's squared.
pub spec fn read_squaring(word: [u8]) -> (Int, Int)? {
  (name, some(power)) = word.cut('^') else return none
  source = try read_slot(name)
  if power == "2" { return (source, 1) }
  digits = try (try power.strip_prefix("(2^")).strip_suffix(")")
  (source, try parsed_int(digits))
}

// Reads a line such as "t2 = t1 * x  # 11", as far as its comment.
pub spec fn read_assignment(line: [u8]) -> Assignment? {
  words = words_of(line)
  if words.size < 4 or words[1] != "=" { return none }
  target = try read_slot(words[0])
  if words[3] == "#" {
    (source, times) = try read_squaring(words[2])
    return :square(target, source, times)
  }

  if words.size < 6 or words[3] != "*" or words[5] != "#" { return none }
  :multiply(target, try read_slot(words[2]), try read_slot(words[4]))
}

pub spec fn read_return(line: [u8]) -> Int? { read_slot(try line.strip_prefix("  return ")) }

pub spec fn assignment_at(recipe: Recipe, index: Int) -> Assignment? {
  target = slot_of(recipe, index + 1)
  match try recipe.chain.steps.get(index) {
    :square(entry, times) => :square(target, slot_of(recipe, entry), times)
    :multiply(left, right) => :multiply(target, slot_of(recipe, left), slot_of(recipe, right))
  }
}

// The text has a line for each step, in order, and then one that returns the result.
pub spec fn spells(text: [u8], recipe: Recipe) -> Bool {
  (lines, size) = (text.parts('\n'), recipe.chain.steps.size)
  lines.size == size + 1
    and (every index in 0..size {
      read_assignment(lines[index]) == assignment_at(recipe, index)
    })
    and read_return(lines[size]) == slot_of(recipe, size)
}

// The exponent of x in a slot after the first `done` lines, or none if it has no proper value.
pub spec fn held_by_reader(lines: [[u8]], done: Int, slot: Int) -> Int? {
  decreases done

  if done <= 0 {
    return if slot == 0 { 1 } else { none }
  }

  match try read_assignment(try lines.get(done - 1)) {
    :square(target, source, times) if target == slot =>
      (try held_by_reader(lines, done - 1, source)) * big.power(2, times)
    :multiply(target, left, right) if target == slot =>
      (try held_by_reader(lines, done - 1, left)) + (try held_by_reader(lines, done - 1, right))
    else => held_by_reader(lines, done - 1, slot)
  }
}

// The exponent that a reader gets by following the text.
pub spec fn reached_by_reader(text: [u8]) -> Int? {
  lines = text.parts('\n')
  held_by_reader(lines, lines.size - 1, try read_return(lines[lines.size - 1]))
}
