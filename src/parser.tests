// Returns the layout's mistake as "LINE: MESSAGE".
fn mistake(source: [u8]) -> Text {
  _ = parse(source) catch problem { return "{problem.line}: {problem.message}" }
  "none"
}

test "a field has a width, and may have a scale, an offset and a unit" {
  items = parse("\nid: unsigned 7\nspare 3\nsea: signed 12 scale 0.01 offset -5 unit \"°C\"")
  [:field(id), :spare(3), :field(sea)] = items else panic("the items are wrong")
  expect id.name == Name { text: "id", line: 2 } and id.encoding == :unsigned and id.width == 7
  expect "{id.scale} {id.offset} {id.unit}" == "1 0 "
  expect sea.name == Name { text: "sea", line: 4 } and sea.encoding == :signed and sea.width == 12
  expect "{sea.scale} {sea.offset} {sea.unit}" == "0.01 -5 °C"
}

test "the words of a field's description may be names too" {
  expect mistake("offset: signed 4 offset +1\nunit: unsigned 2") == "none"
}

test "a mistake in a field is named, with its line" {
  expect mistake("a: unsigned 1\nb signed 2") == "2: expected ':', but found 'signed'"
  expect mistake("a: float 32") == "1: expected 'unsigned' or 'signed', but found 'float'"
  expect mistake("2a: signed 2") == "1: expected a field's name, but found '2a'"
  expect mistake("a: signed 2 scale 1e3") == "1: expected a number, but found '1e3'"
  expect mistake("a: signed 2 offset\n3") == "1: expected a number, but found the end of the line"
  expect mistake("a: signed 2 unit m") == "1: expected a unit in quotes, but found 'm'"
  expect mistake("a: signed 2 b: signed 2") == "1: expected the end of the line, but found 'b'"
  expect mistake("a: signed 2 offset 1 scale 2")
    == "1: scale, offset and unit have to come in that order, and at most once each"
}

// Returns the missing value of a field with this description.
fn missing_of(description: Str) -> Text? {
  [:field(field)] = parse("a: {description}") else panic("the items are wrong")
  field.missing.map(integer => integer.decimal())
}

test "a field may end with its missing value" {
  expect missing_of("unsigned 11") is none
  expect missing_of(`unsigned 11 scale 0.1 offset 850 unit "hPa" missing 2047`) == "2047"
  expect missing_of("signed 8 missing -128") == "-128"
  expect missing_of("signed 8 offset -1 missing +007") == "7"
  expect missing_of("unsigned 8 missing -0") == "0"
}

test "missing may be a name too" {
  expect mistake("a: signed 4\nmissing: signed 4 missing 1\nrepeat missing[missing] \{}") == "none"
}

test "a missing value comes last, and at most once" {
  expect mistake("a: signed 8 missing 1 {each("scale 2", "offset 2", `unit "m"`, "missing 1")}")
    == "1: 'missing' has to come last, and at most once"
  expect mistake("spare 8 missing 1") == "1: expected the end of the line, but found 'missing'"
}

test "an option that's misplaced before a missing value isn't blamed on that value" {
  in_order = "a: unsigned 8 scale 2 offset 1 missing 0\n"
  expect mistake(in_order + "b: unsigned 8 offset 1 scale 2 missing 0\n")
    == "2: scale, offset and unit have to come in that order, and at most once each"
}

test "a missing value is a whole decimal number" {
  expect mistake("a: signed 8 missing {each("2.5", "2.0", "-0.0")}")
    == "1: 'missing' takes the stored integer, with no decimal point"
  expect mistake("a: signed 8 missing\n1") == "1: expected a number, but found the end of the line"
  word = each("2.", "0x7f", "n", "-")
  expect mistake("a: signed 8 missing -{word}") == "1: expected a number, but found '{word}'"
}

test "a missing value has to fit its field's bits" {
  (bits, last_held, first_refused) = each(
    ("unsigned 8", "255", "256"),
    ("unsigned 8", "0", "-1"),
    ("signed 8", "127", "128"),
    ("signed 8", "-128", "-129"),
    ("signed 1", "0", "1"),
    ("signed 1", "-1", "-2"),
    ("unsigned 64", "18446744073709551615", "18446744073709551616"),
    ("signed 65", "-18446744073709551616", "-18446744073709551617"),
    ("unsigned 72057594037927936", "1", "-1"),
  )
  expect missing_of("{bits} scale 2 offset 9 missing {last_held}") == last_held
  expect mistake("\na: {bits} scale 2 offset 9 missing {first_refused}")
    == "2: '{bits}' can't hold the missing value {first_refused}"
}

test "a width is a whole number of bits" {
  width = each("0", "1.5", "n", "99999999999999999999")
  expect mistake("a: signed {width}")
    == "1: expected a width of 1 or more whole bits, but found '{width}'"
}

test "a mistake in a condition's blocks is named, with its line" {
  expect mistake("if a \{\n  b: signed 2\n") == "1: this '\{' is never closed"
  expect mistake("if a \{}\n}") == "2: this '}' closes nothing"
  expect mistake("if a\n\{}") == "1: expected '\{', but found the end of the line"
  expect mistake("if a \{}\nelse \{}")
    == "2: 'else' has to follow the '}' of an 'if', on the same line"
}

test "blocks nest 1000 deep, and no deeper" {
  expect mistake("if a \{\n".repeat(1000) + "}\n".repeat(1000)) == "none"
  expect mistake("if a \{\n".repeat(1001)) == "1001: blocks are nested too deeply"
  expect mistake("if a \{\n" + "} else if a \{\n".repeat(1000))
    == "1001: blocks are nested too deeply"
}

test "a group has a name, and a length in brackets" {
  expect mistake(`repeat [n] {}`) == "1: expected a group's name, but found '['"
  expect mistake(`repeat g n {}`) == "1: expected '[', but found 'n'"
  expect mistake(`repeat g[n {}`) == `1: expected ']', but found '{'`
}

test "a bad character doesn't hide a mistake on an earlier line" {
  expect mistake("a unsigned 8\nb: signed 8 scale 1/60") == "1: expected ':', but found 'unsigned'"
}

// One line for each way that a token can be wrong, and for each part of the grammar.
fn each_bad_line() -> List<u8> {
  lines: List<Text> = [
    "a: signed 2 scale 1/60",
    `a: signed 2 unit "m`,
    "a: signed 2 unit \"\u{1b}\"",
    "# one\rtwo",
    "if {"-".repeat(1000)}a \{}",
    "a signed 2",
    "spare 0",
    `if a < b < c {}`,
    `else {}`,
    `repeat g[] {}`,
  ]
  each(lines.map(line => copy line.bytes) + [concat(["# ", [0xb0]])])
}

test "a layout's first mistake is reported, whatever comes after it" {
  start = concat([each("ok: signed 1\n", "if 1 \{\n"), each_bad_line(), "\n"])
  expect mistake(start).starts_with("2: ")
  expect mistake(start + each_bad_line()) == mistake(start)
}

// The operators as README.md lists them. One at a higher level binds more tightly.
table Binary | spelling: Str | level: Int {
  either     | "or"          | 1
  both       | "and"         | 2
  equal      | "=="          | 4
  unequal    | "!="          | 4
  less       | "<"           | 4
  at_most    | "<="          | 4
  greater    | ">"           | 4
  at_least   | ">="          | 4
  plus       | "+"           | 5
  minus      | "-"           | 5
  times      | "*"           | 6
  quotient   | "div"         | 6
  remainder  | "mod"         | 6
}

type Term = number(u8) | name | negative(Term) | inverse(Term) | binary(Binary, Term, Term)

// Writes the term with as few parentheses as it can have, where `level` or a higher one is wanted.
fn written(term: Term, level: Int) -> Text {
  (text, own_level): (Text, Int) = match term {
    :number(value) => ("{value}", 7)
    :name => ("n", 7)
    :negative(inner) => ("-{written(inner, 7)}", 7)
    :inverse(inner) => ("not {written(inner, 3)}", 3)
    :binary(binary, left, right) => {
      // Comparisons can't be chained, and the others group from the left.
      first = written(left, if binary.level == 4 { 5 } else { binary.level })
      ("{first} {binary.spelling} {written(right, binary.level + 1)}", binary.level)
    }
  }

  if own_level < level { "({text})" } else { text }
}

fn tree_of(term: Term) -> Expression {
  match term {
    :number(value) => :constant(Number.of_int(value))
    :name => :field(Name { text: "n", line: 1 })
    :negative(inner) => :operation(:minus, tree_of(:number(0)), tree_of(inner))
    :inverse(inner) => :operation(:equal, tree_of(inner), tree_of(:number(0)))
    :binary(binary, left, right) => {
      operator = Operator.from_name(binary.name) else panic("no such operator")
      :operation(operator, tree_of(left), tree_of(right))
    }
  }
}

fn expect_parses_back(term: Term) {
  expect parse("if {written(term, 0)} \{}")
    == [Item.choice(Choice { line: 1, condition: tree_of(term), then: [], otherwise: [] })]
}

test "every two operators bind as the README says" {
  outer = each(Binary.all)
  inner = Term.binary(each(Binary.all), :number(1), :number(2))
  expect_parses_back(:binary(outer, inner, :name))
  expect_parses_back(:binary(outer, :name, inner))
  expect_parses_back(:binary(outer, :inverse(inner), :negative(:name)))
  expect_parses_back(:binary(outer, :negative(inner), :inverse(:name)))
}

test "any expression parses back to its own tree" (term: Term) { expect_parses_back(term) }
