const required = "square: $to $a\nmultiply: $to $a $b\n"

// Returns what these lines write for `begin`, with each name in angle brackets.
fn beginning(lines: Str) -> Text {
  var output = ""
  parse(required + lines).write(:begin, edit output, name => "<{name.name}>")
  output
}

test beginning {
  ""                                => ""
  "begin:"                          => "\n"
  "begin:a"                         => "a\n"
  "begin:   a: é # b \t"            => "  a: é # b \t\n"
  "begin:\ta"                       => "\ta\n"
  "begin: a\r\n\r\n# $\r\nbegin: b" => "a\nb\n"
  "begin: a\nend: b\nbegin: c\n"    => "a\nc\n"
  "begin: $slots1$cost_é$resulté"   => "<slots>1<cost>_é<result>é\n"
  "begin: $$cost $$$cost $$$$"      => "$cost $<cost> $$\n"
}

expect parse("\u{feff}{required}").has(:square)

test "a line needs a known key, exactly as it's spelled" {
  line = each("begin", "cube: a", " begin: a", "begin : a", "Begin: a", ": a", " ", " # a")
  expect parse("# a\n\r\n{line}\n{required}") fails Mistake.unknown_key(3)
}

test "a dollar sign has to start a name that's allowed there" {
  (line, word) = each(
    ("begin: $", ""),
    ("begin: $$$ a", ""),
    ("begin: $1", ""),
    ("begin: $to", "to"),
    ("end: $costs", "costs"),
    ("end: $costX", "costX"),
    ("slot: $to $a", "a"),
    ("square: $n", "n"),
    ("squares: $b", "b"),
    ("multiply: $n", "n"),
  )
  expect mistake_in(required + line) == Mistake.unknown_name(3, word).message()
}

fn mistake_in(text: Str) -> Text? {
  _ = parse(text) catch e { return e.message() }
  none
}

test "the first bad line is reported, ahead of anything that's missing" {
  expect parse("square: $to\nend: $a\ncube: a") fails Mistake.unknown_name(2, "a")
  expect parse("square: $to\ncube: a\nend: $a") fails Mistake.unknown_key(2)
}

test "a key that's missing, or leaves out one of its own names, is named" {
  expect mistake_in("") == "the key square is missing"
  expect mistake_in("squares: $to $a $n\nmultiply: $to $a $b") == "the key square is missing"
  expect mistake_in("square: $to $a") == "the key multiply is missing"
  expect mistake_in("square: $to $$a\nmultiply: $to $a $b") == "the key square leaves out $a"
  expect mistake_in("square: $to $a\nmultiply: $to $a") == "the key multiply leaves out $b"
  expect mistake_in(required + "slot:") == "the key slot leaves out $to"
  expect mistake_in(required + "squares: $to $a") == "the key squares leaves out $n"
  expect mistake_in(required + "squares: $to $a\nsquares: $n") is none
}

test "any text is written as it is, once its dollar signs are doubled" (text: Text) {
  line = text.replace("\n", " ")
  expect beginning("begin: {line.replace("$", "$$")}\r\n") == "{line}\n"
}
