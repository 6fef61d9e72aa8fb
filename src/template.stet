// The user's template for --code, which says how to write each kind of line in their language.

// What can follow a `$`.
pub table Name    | is_global: Bool {
  to              | false
  a               | false
  b               | false
  n               | false
  result          | true
  exponent        | true
  squarings       | true
  multiplications | true
  slots           | true
  cost            | true
}

// A key's lines have to use all of its own names, and may use the global ones.
pub table LineKey | is_required: Bool | own_names: [Name] {
  begin           | false             | []
  slot            | false             | [:to]
  square          | true              | [:to, :a]
  squares         | false             | [:to, :a, :n]
  multiply        | true              | [:to, :a, :b]
  end             | false             | []
}

type Piece = literal(Text) | name(Name)

// For each key that's given, all of its lines, each with its line feed.
pub type Template { pieces: Map<LineKey, List<Piece>> }

pub type Mistake =
  | unknown_key(line: Int)
  | unknown_name(line: Int, word: Text)
  | missing_key(LineKey)
  | missing_name(LineKey, Name)

pub fn Mistake.message(self) -> Text {
  match self {
    :unknown_key(line) => "line {line} doesn't start with a known key and a colon"
    :unknown_name(line, word) => "line {line} can't use ${word} there (for a dollar sign, write $$)"
    :missing_key(key) => "the key {key.name} is missing"
    :missing_name(key, name) => "the key {key.name} leaves out ${name.name}"
  }
}

pub fn parse(text: Str) -> Template fails Mistake {
  var pieces = Map<LineKey, List<Piece>>()
  for index, line in text.lines() {
    if line.is_empty() or line.starts_with("#") { continue }
    (word, some(rest)) = line.cut(':') else fail Mistake.unknown_key(index + 1)
    key = LineKey.from_name(word) else fail Mistake.unknown_key(index + 1)
    pieces.get_or_insert(key, []).append(parse_line(rest.trim_prefix(" "), key, index + 1))
  }

  for key in LineKey.all {
    if pieces.get(key) is some(given) {
      for name in key.own_names {
        if not given.has(:name(name)) { fail Mistake.missing_name(key, name) }
      }
    } else if key.is_required {
      fail Mistake.missing_key(key)
    }
  }

  Template { pieces }
}

const letters = ascii_set_where(c => c is 'a'..='z' | 'A'..='Z')

fn parse_line(text: Str, key: LineKey, line: Int) -> List<Piece> {
  var pieces = List<Piece>(), rest = text
  while rest.cut('$') is (before, some(after)) {
    pieces.push(:literal(before))
    if after.starts_with("$") {
      pieces.push(:literal("$"))
      rest = after[1..]
      continue
    }

    word = after[..after.skip(0, letters)]
    pieces.push(:name(key.allowed_name(word) else fail Mistake.unknown_name(line, word)))
    rest = after[word.size..]
  }

  pieces.push(:literal("{rest}\n"))
  pieces
}

fn LineKey.allowed_name(self, word: Str) -> Name? {
  name = try Name.from_name(word)
  if name.is_global or @own_names.has(name) { name } else { none }
}

pub fn Template.has(self, key: LineKey) -> Bool { @pieces.has(key) }

// Adds the key's lines, if it has any, with each name replaced by its value.
pub fn Template.write(self, key: LineKey, edit output: Text, value_of: fn(Name) -> Text) {
  pieces = @pieces.get(key) else return
  for piece in pieces {
    match piece {
      :literal(text) => output.add(text)
      :name(name) => output.add(value_of(name))
    }
  }
}
