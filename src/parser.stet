// Parses a layout's text, and stops at the first mistake. README.md describes the language.
import big { Integer }
import ./number { Number }
import ./stored { Encoding, Width }
import ./syntax { Choice, Expression, Field, Group, Item, Name, Operator }
import ./tokens { Problem, Tokens }

const keywords: List<Text> = ["if", "else", "repeat", "spare", "and", "or", "not", "div", "mod"]
const field_options: List<Text> = ["scale", "offset", "unit", "missing"]
const comparison_precedence = Operator.equal.precedence

pub fn parse(source: [u8]) -> List<Item> {
  var input = tokens.tokenize(source)
  items = parse_items(edit input) catch TooDeep(_) {
    fail Problem { line: input.peek().line, message: "blocks are nested too deeply" }
  }

  if input.is_at("}") {
    fail Problem { line: input.peek().line, message: "this '}' closes nothing" }
  }

  items
}

// Stops before a closing brace or the end of the file.
fn parse_items(edit input: Tokens) -> List<Item> {
  var items = List<Item>()
  input.skip_line_ends()
  while input.peek().kind is not :file_end and not input.is_at("}") {
    items.push(parse_item(edit input))
    if input.peek().kind is not :line_end and not input.is_at("}") {
      fail input.expected("the end of the line")
    }

    input.skip_line_ends()
  }

  items
}

fn parse_block(edit input: Tokens) -> List<Item> {
  line = input.peek().line
  input.demand("\{")
  items = parse_items(edit input)
  if not input.eat("}") { fail Problem { line, message: "this '\{' is never closed" } }
  items
}

fn parse_item(edit input: Tokens) -> Item {
  max_depth 1000  // This keeps every function that walks the tree within the stack.

  if input.eat("spare") { return :spare(parse_width(edit input)) }
  if input.eat("if") { return :choice(parse_choice(edit input)) }
  if input.eat("repeat") { return :group(parse_group(edit input)) }
  if input.is_at("else") {
    fail Problem {
      line: input.peek().line,
      message: "'else' has to follow the '}' of an 'if', on the same line",
    }
  }

  :field(parse_field(edit input))
}

fn parse_choice(edit input: Tokens) -> Choice {
  line = input.peek().line
  condition = parse_expression(edit input)
  then = parse_block(edit input)
  otherwise: List<Item> = if not input.eat("else") {
    []
  } else if input.is_at("if") {
    [parse_item(edit input)]
  } else {
    parse_block(edit input)
  }

  Choice { line, condition, then, otherwise }
}

fn parse_group(edit input: Tokens) -> Group {
  name = parse_name(edit input, "a group's name")
  input.demand("[")
  length = parse_expression(edit input)
  input.demand("]")
  Group { name, length, body: parse_block(edit input) }
}

fn parse_field(edit input: Tokens) -> Field {
  name = parse_name(edit input, "a field's name")
  input.demand(":")
  encoding = parse_encoding(edit input)
  width = parse_width(edit input)
  scale = if input.eat("scale") { parse_signed_number(edit input) } else { Number.of_int(1) }
  offset = if input.eat("offset") { parse_signed_number(edit input) } else { Number.of_int(0) }
  unit = if input.eat("unit") { parse_unit(edit input) } else { "" }
  missing = if input.eat("missing") { parse_missing(edit input, width, encoding) } else { none }
  if field_options.any(option => input.is_at(option)) {
    message = if missing is none {
      "scale, offset and unit have to come in that order, and at most once each"
    } else {
      "'missing' has to come last, and at most once"
    }

    fail Problem { line: name.line, message }
  }

  Field { name, encoding, width, scale, offset, unit, missing }
}

fn parse_name(edit input: Tokens, wanted: Str) -> Name {
  if input.peek().kind is not :word or keywords.has(input.peek().text) {
    fail input.expected(wanted)
  }

  token = input.next()
  Name { text: token.text, line: token.line }
}

fn parse_encoding(edit input: Tokens) -> Encoding {
  if input.eat("unsigned") { return :unsigned }
  if input.eat("signed") { return :signed }
  fail input.expected("'unsigned' or 'signed'")
}

fn parse_width(edit input: Tokens) -> Width {
  token = input.peek()
  if token.kind is :number and token.text.to_int() is some(bits) and Width.of(bits) is some(width) {
    _ = input.next()
    return width
  }

  fail input.expected("a width of 1 or more whole bits")
}

fn parse_number(edit input: Tokens) -> Number {
  if input.peek().kind is :number and Number.parse(input.peek().text) is some(value) {
    _ = input.next()
    return value
  }

  fail input.expected("a number")
}

fn parse_signed_number(edit input: Tokens) -> Number {
  if input.eat("-") { return parse_number(edit input).negated() }
  _ = input.eat("+")
  parse_number(edit input)
}

fn parse_unit(edit input: Tokens) -> Text {
  if input.peek().kind is not :quoted { fail input.expected("a unit in quotes") }
  input.next().text
}

fn parse_missing(edit input: Tokens, width: Width, encoding: Encoding) -> Integer {
  line = input.peek().line
  value = parse_signed_number(edit input)
  if value.places > 0 {
    fail Problem { line, message: "'missing' takes the stored integer, with no decimal point" }
  }

  if not stored.can_hold(value.units, width, encoding) {
    fail Problem { line, message: "'{encoding.name} {width}' can't hold the missing value {value}" }
  }

  value.units
}

// Stops before the first operator whose precedence is below `min_precedence`.
pub fn parse_expression(edit input: Tokens, min_precedence: Int = 0) -> Expression {
  var left = parse_operand(edit input, min_precedence)
  while next_operator(input) is some(operator) and operator.precedence >= min_precedence {
    line = input.next().line
    left = :operation(operator, left, parse_expression(edit input, operator.precedence + 1))
    if is_comparison(operator) and next_operator(input) is some(next) and is_comparison(next) {
      fail Problem { line, message: "comparisons can't be chained, so join them with 'and'" }
    }
  }

  left
}

fn next_operator(input: Tokens) -> Operator? {
  Operator.all.first_where(operator => input.is_at(operator.symbol))
}

fn is_comparison(operator: Operator) -> Bool { operator.precedence == comparison_precedence }

fn parse_operand(edit input: Tokens, min_precedence: Int) -> Expression {
  zero = Expression.constant(Number.of_int(0))
  if min_precedence <= comparison_precedence and input.eat("not") {
    return :operation(:equal, parse_expression(edit input, comparison_precedence), zero)
  }

  if input.eat("-") {
    return :operation(:minus, zero, parse_operand(edit input, Operator.times.precedence))
  }

  if input.eat("(") {
    inner = parse_expression(edit input)
    input.demand(")")
    return inner
  }

  if input.peek().kind is :number { return :constant(parse_number(edit input)) }
  :field(parse_name(edit input, "a number or a field's name"))
}
