// Returns the layout's mistake as "LINE: MESSAGE".
fn mistake(source: Str) -> Text {
  _ = parse(source) catch problem { return "{problem.line}: {problem.message}" }
  "none"
}

test "a field has a width, and may have a scale, an offset and a unit" {
  items = parse("\nid: unsigned 7\nspare 3\nsea: signed 12 scale 0.01 offset -5 unit \"°C\"")
  [:field(id), :spare(3), :field(sea)] = items else panic("the items are wrong")
  expect id.name == Name { text: "id", line: 2 } and id.encoding == :unsigned and id.width == 7
  expect "{id.scale} {id.offset} {id.unit}" == "1 0 "
  expect sea.name == Name { text: "sea", line: 4 } and sea.encoding == :signed and sea.width == 12
  expect "{sea.scale} {sea.offset} {sea.unit}" == "0.01 -5 °C"
}

test "the words of a field's description may be names too" {
  expect mistake("offset: signed 4 offset +1\nunit: unsigned 2") == "none"
}

test "a mistake in a field is named, with its line" {
  expect mistake("a: unsigned 1\nb signed 2") == "2: expected ':', but found 'signed'"
  expect mistake("a: float 32") == "1: expected 'unsigned' or 'signed', but found 'float'"
  expect mistake("2a: signed 2") == "1: expected a field's name, but found '2a'"
  expect mistake("a: signed 2 scale 1e3") == "1: expected a number, but found '1e3'"
  expect mistake("a: signed 2 offset\n3") == "1: expected a number, but found the end of the line"
  expect mistake("a: signed 2 unit m") == "1: expected a unit in quotes, but found 'm'"
  expect mistake("a: signed 2 b: signed 2") == "1: expected the end of the line, but found 'b'"
  expect mistake("a: signed 2 offset 1 scale 2")
    == "1: scale, offset and unit have to come in that order, and at most once each"
}

test "a width is a whole number of bits" {
  width = each("0", "1.5", "n", "99999999999999999999")
  expect mistake("a: signed {width}")
    == "1: expected a width of 1 or more whole bits, but found '{width}'"
}

test "a mistake in a condition's blocks is named, with its line" {
  expect mistake("if a \{\n  b: signed 2\n") == "1: this '\{' is never closed"
  expect mistake("if a \{}\n}") == "2: this '}' closes nothing"
  expect mistake("if a\n\{}") == "1: expected '\{', but found the end of the line"
  expect mistake("if a \{}\nelse \{}")
    == "2: 'else' has to follow the '}' of an 'if', on the same line"
}

test "blocks nest 1000 deep, and no deeper" {
  expect mistake("if a \{\n".repeat(1000) + "}\n".repeat(1000)) == "none"
  expect mistake("if a \{\n".repeat(1001)) == "1001: blocks are nested too deeply"
  expect mistake("if a \{\n" + "} else if a \{\n".repeat(1000))
    == "1001: blocks are nested too deeply"
}

test "a group has a name, and a length in brackets" {
  expect mistake(`repeat [n] {}`) == "1: expected a group's name, but found '['"
  expect mistake(`repeat g n {}`) == "1: expected '[', but found 'n'"
  expect mistake(`repeat g[n {}`) == `1: expected ']', but found '{'`
}
