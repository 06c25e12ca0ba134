import ./parser
import ./paths
import ./syntax { Choice }
import ./tokens { Problem }

// Evaluates an expression in which `n` is 6 and `sea` is -1.50.
fn value_of(source: Str) -> Text {
  var input = tokens.tokenize(source)
  expression = parser.parse_expression(edit input)
  expect input.peek().kind == :line_end
  sea = Number { ..Number.of_int(-150), places: 2 }
  scope = [
    Binding { name: "n", value: Frozen.of(Number.of_int(6)) },
    Binding { name: "sea", value: Frozen.of(sea) },
  ]

  // As in the real program, an expression is only evaluated once its names have been checked.
  choice = Choice { line: 1, condition: expression, then: [], otherwise: [] }
  for use in paths.summarize([:choice(choice)]).unread_uses {
    if use.text is not "n" | "sea" { fail Problem { line: use.line, message: "no such field" } }
  }

  evaluate(expression, scope).text()
}

test "arithmetic is exact, with the usual precedence" {
  expect value_of("1 + n * 2") == "13"
  expect value_of("(1 + n) * 2") == "14"
  expect value_of("10 - n - 1") == "3"
  expect value_of("-n + 1") == "-5"
  expect value_of("sea * 0.1 + n") == "5.850"
  expect value_of("9223372036854775807 * n") == "55340232221128654842"
}

test "div rounds down, and mod is what it leaves" {
  expect value_of("(n + 7) div 8") == "1"
  expect value_of("-n div 4") == "-2" and value_of("-n mod 4") == "2"
  expect value_of("n div 0.25") == "24" and value_of("sea mod 1") == "0.50"
  expect value_of(each("1 div (n - 6)", "1 mod 0.0")) fails DivisionByZero {}
}

test "comparisons go by value" (left: i8, right: i8) {
  for (symbol, holds) in [
    ("==", left == right),
    ("!=", left != right),
    ("<", left < right),
    ("<=", left <= right),
    (">", left > right),
    (">=", left >= right),
  ] {
    expect value_of("{left}.00 {symbol} {right}") == if holds { "1" } else { "0" }
  }
}

test "not binds before and, and and before or" {
  expect value_of("not n == 5") == "1"
  expect value_of("not n and 0") == "0"
  expect value_of("n or n and 0") == "1"
  expect value_of("n and not sea > -1.5") == "1"
  expect value_of("0 or sea") == "1" and value_of("0 or 0.0") == "0"
}

test "and and or stop once the answer is known" {
  expect value_of("n != 6 and 1 div (n - 6)") == "0"
  expect value_of("n == 6 or 1 div (n - 6)") == "1"
}

test "a malformed expression is refused" {
  expect value_of(each("1 < n < 9", "n +", "(n", "1 + not n", "div")) fails Problem { line: 1, .. }
}

test "the longest expressions fit on the stack, and longer ones are refused" {
  expect value_of("-".repeat(999) + "n") == "-6"
  expect value_of("(".repeat(499) + "n" + ")".repeat(499)) == "6"
  expect value_of("n" + "+1".repeat(499)) == "505"
  expect value_of("-".repeat(1000) + "n") fails Problem {
    line: 1,
    message: "this line has over 1000 words and symbols",
  }
}
