// Shows each token as LINE:TEXT, and leaves out the ends of lines. Fails if one is a mistake.
fn listed(source: [u8]) -> Text {
  found = tokenize(source).tokens
  if found.first_where(token => token.kind is :mistake) is some(mistake) {
    fail Problem { line: mistake.line, message: mistake.text }
  }

  found
    .filter(token => token.kind is not :line_end | :file_end)
    .map(token => "{token.line}:{token.text}")
    .join(" ")
}

test "tokens know their lines, and comments are dropped" {
  expect listed("a_1:signed 12 # first\n\n\tif a<=-0.5\{}")
    == "1:a_1 1:: 1:signed 1:12 3:if 3:a 3:<= 3:- 3:0.5 3:\{ 3:}"
}

test "a file from Windows reads the same" { expect listed("\u{feff}a\r\nb\r\n") == "1:a 2:b" }

test "a byte-order mark is refused at the start of any line but the first" {
  expect listed("\u{feff}a\n\u{feff}b") fails Problem {
    line: 2,
    message: "unexpected character U+FEFF",
  }
}

test "quoted text may hold anything printable, and is never a keyword" {
  expect listed(`unit "°C # dry"`) == "1:unit 1:°C # dry"
  expect not tokenize(`"if"`).is_at("if")
}

test "what isn't a token is refused, with its line" {
  expect listed("a\nb = 1") fails Problem { line: 2, message: "unexpected character '='" }
  expect listed("a\u{a0}b") fails Problem { line: 1, message: "unexpected character U+00A0" }
  expect listed("\"a\u{1b}\"") fails Problem { line: 1, message: "unexpected character U+001B" }
  expect listed("\"m\n\"") fails Problem { line: 1, message: "this quote is never closed" }
  expect listed(['a', '\n', 0xb0]) fails Problem { line: 2, message: "this line isn't UTF-8" }
}
