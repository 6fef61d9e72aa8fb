// What a printed recipe means to someone who has only its text. None of this is run. It's here so
// that report.stet's claims can be about what a user copies.
import ./recipe { Recipe }
import ./rules { slot_of }

// The numbers are slots, apart from `times`.
pub spec type Assignment =
  | square(target: Int, source: Int, times: Int)
  | multiply(target: Int, left: Int, right: Int)

pub spec fn words_of(line: [u8]) -> List<List<u8>> { line.parts(' ').filter(word => word.size > 0) }

// Reads "x" or "t3".
pub spec fn read_slot(name: [u8]) -> Int? {
  if name == "x" { return 0 }
  number = try parsed_int(try name.strip_prefix("t"))
  if number >= 1 { number } else { none }
}

// Reads "t1^2" or "t1^(2^5)", as a slot and how often it's squared.
pub spec fn read_squaring(word: [u8]) -> (Int, Int)? {
  (name, some(power)) = word.cut('^') else return none
  source = try read_slot(name)
  if power == "2" { return (source, 1) }
  digits = try (try power.strip_prefix("(2^")).strip_suffix(")")
  (source, try parsed_int(digits))
}

// Reads a line such as "t2 = t1 * x  # 11", as far as its comment.
pub spec fn read_assignment(line: [u8]) -> Assignment? {
  words = words_of(line)
  if words.size < 4 or words[1] != "=" { return none }
  target = try read_slot(words[0])
  if words[3] == "#" {
    (source, times) = try read_squaring(words[2])
    return :square(target, source, times)
  }

  if words.size < 6 or words[3] != "*" or words[5] != "#" { return none }
  :multiply(target, try read_slot(words[2]), try read_slot(words[4]))
}

pub spec fn read_return(line: [u8]) -> Int? { read_slot(try line.strip_prefix("  return ")) }

pub spec fn assignment_at(recipe: Recipe, index: Int) -> Assignment? {
  target = slot_of(recipe, index + 1)
  match try recipe.chain.steps.get(index) {
    :square(entry, times) => :square(target, slot_of(recipe, entry), times)
    :multiply(left, right) => :multiply(target, slot_of(recipe, left), slot_of(recipe, right))
  }
}
