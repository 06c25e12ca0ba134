import codec

// Returns the readings as "NAME=VALUE NAME=VALUE".
fn decoded(source: Str, hex: Str) -> Text {
  message = codec.from_hex(hex) else panic("not hex")
  readings = decode(layout.load(source), message).readings
  readings.map(reading => "{reading.name}={reading.value}").join(" ")
}

test "fields follow each other with no gaps" {
  // 101 | 11 | 111111111011 | 0000110
  source = "id: unsigned 3\nspare 2\nair: signed 12 scale 0.5\nsea: unsigned 7 offset -10"
  expect decoded(source, "bffd86") == "id=5 air=-2.5 sea=-4"
}

test "a message that ends early is damaged" {
  expect decoded("a: unsigned 5\nb: signed 4", "ff") fails :ends_early("b", 4, 3)
  expect decoded("a: unsigned 5\nspare 4", "ff") fails :ends_early("spare", 4, 3)
  expect decoded("a: unsigned 1", "") fails :ends_early("a", 1, 0)
}

test "only whole bytes count as unread" {
  nine_bits = layout.load("a: unsigned 9")
  expect decode(nine_bits, [1, 2]).unread_bytes == 0
  expect decode(nine_bits, [1, 2, 3]).unread_bytes == 1
}
