fn number(text: Str) -> Number {
  if text.strip_prefix("-") is some(rest) { return number(rest).negated() }
  Number.parse(text) else panic("not a number")
}

fn measured(stored: Int, scale: Str, offset: Str) -> Text {
  measure(Integer.from_int(stored), number(scale), number(offset)).text()
}

test "a number prints as it was written" {
  text = each("0", "7", "-7", "0.05", "-0.05", "12.50", "123456789012345678901234567890.000001")
  expect number(text).text() == text
}

test "only digits with an optional fraction are a number" {
  expect Number.parse(each("", ".", "1.", ".5", "1.2.3", "+1", "-1", "1.-2", "1e3", "1 ")) is none
}

test "a measurement is exact, and has the places of its scale or its offset" {
  expect measured(3, "0.1", "0") == "0.3"
  expect measured(-5, "0.01", "0") == "-0.05"
  expect measured(500, "0.01", "-5") == "0.00"
  expect measured(2, "10", "-273.15") == "-253.15"
  expect measured(-4, "-0.25", "1.5") == "2.50"
  expect measured(Int.max_value(), "1000", "0.1") == "9223372036854775807000.1"
}

test "hundredths print as whole-number arithmetic says" (stored: i32, offset: i16) {
  hundredths = Int(stored) * 25 + Int(offset) * 100
  sign = if hundredths < 0 { "-" } else { "" }
  expect measured(stored, "0.25", "{offset}")
    == "{sign}{hundredths.abs() / 100}.{(hundredths.abs() % 100).zero_pad(2)}"
}
