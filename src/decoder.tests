import codec

// Returns the readings as "NAME=VALUE NAME=VALUE".
fn decoded(source: Str, hex: Str) -> Text {
  message = codec.from_hex(hex) else panic("not hex")
  readings = decode(layout.load(source), message).readings
  readings.map(reading => "{reading.name}={reading.value}").join(" ")
}

test "fields follow each other with no gaps" {
  // 101 | 11 | 111111111011 | 0000110
  source = "id: unsigned 3\nspare 2\nair: signed 12 scale 0.5\nsea: unsigned 7 offset -10"
  expect decoded(source, "bffd86") == "id=5 air=-2.5 sea=-4"
}

test "a message that ends early is damaged" {
  expect decoded("a: unsigned 5\nb: signed 4", "ff") fails :ends_early("b", 4, 3)
  expect decoded("a: unsigned 5\nspare 4", "ff") fails :ends_early("spare", 4, 3)
  expect decoded("a: unsigned 1", "") fails :ends_early("a", 1, 0)
}

test "only whole bytes count as unread" {
  nine_bits = layout.load("a: unsigned 9")
  expect decode(nine_bits, [1, 2]).unread_bytes == 0
  expect decode(nine_bits, [1, 2, 3]).unread_bytes == 1
}

test "only the branch whose condition holds is read" {
  source = """
    kind: unsigned 2
    if kind == 0 \{
      a: unsigned 2
    } else if kind == 1 \{
      b: signed 3
    } else \{
      spare 4
    }
    last: unsigned 2
    """
  expect decoded(source, "2d") == "kind=0 a=2 last=3"
  expect decoded(source, "6d") == "kind=1 b=-3 last=2"
  expect decoded(source, "ad") == "kind=2 last=1"
}

test "a condition sees the measurement, and not the stored integer" {
  source = "sea: unsigned 7 scale 0.5 offset -5\nif sea < -1.5 \{ ice: unsigned 1 }"
  expect decoded(source, "0d") == "sea=-2.0 ice=1"
  expect decoded(source, "0f") == "sea=-1.5"
}

test "a message that makes a condition divide by zero is damaged" {
  expect decoded("n: unsigned 8\nif 1 div n \{}", "00") fails :division_by_zero(2)
}
