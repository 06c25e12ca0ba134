import codec

// Returns the readings as "NAME=VALUE NAME=VALUE".
fn decoded(source: Str, hex: Str) -> Text {
  message = codec.from_hex(hex) else panic("not hex")
  readings = decode(layout.load(source), message).readings
  readings.map(reading => "{reading.name}={reading.value}").join(" ")
}

test "fields follow each other with no gaps" {
  // 101 | 11 | 111111111011 | 0000110
  source = "id: unsigned 3\nspare 2\nair: signed 12 scale 0.5\nsea: unsigned 7 offset -10"
  expect decoded(source, "bffd86") == "id=5 air=-2.5 sea=-4"
}

test "a message that ends early is damaged" {
  expect decoded("a: unsigned 5\nb: signed 4", "ff") fails :ends_early("b", 4, 3)
  expect decoded("a: unsigned 5\nspare 4", "ff") fails :ends_early("spare", 4, 3)
  expect decoded("a: unsigned 1", "") fails :ends_early("a", 1, 0)
}

test "only the stored integer is compared with the missing value" {
  source = "a: unsigned 4 scale 2 missing 4\nb: signed 4 scale 0 missing -1"
  expect decoded(source, "4f") == ""
  expect decoded(source, "21") == "a=4 b=0"
}

test "a message that ends inside a field is damaged, even if it may be missing" {
  expect decoded("a: unsigned 9 missing {each(255, 511)}", "ff") fails :ends_early("a", 9, 8)
}

test "rounds whose fields are all missing don't end the group" {
  source = "repeat g[3] \{ x: unsigned 4 missing 15 }\nlast: unsigned 4"
  expect decoded(source, "ff12") == "g[3].x=1 last=2"
}

test "only whole bytes count as unread" {
  nine_bits = layout.load("a: unsigned 9")
  expect decode(nine_bits, [1, 2]).unread_bytes == 0
  expect decode(nine_bits, [1, 2, 3]).unread_bytes == 1
}

test "only the branch whose condition holds is read" {
  source = """
    kind: unsigned 2
    if kind == 0 \{
      a: unsigned 2
    } else if kind == 1 \{
      b: signed 3
    } else \{
      spare 4
    }
    last: unsigned 2
    """
  expect decoded(source, "2d") == "kind=0 a=2 last=3"
  expect decoded(source, "6d") == "kind=1 b=-3 last=2"
  expect decoded(source, "ad") == "kind=2 last=1"
}

test "a condition sees the measurement, and not the stored integer" {
  source = "sea: unsigned 7 scale 0.5 offset -5\nif sea < -1.5 \{ ice: unsigned 1 }"
  expect decoded(source, "0d") == "sea=-2.0 ice=1"
  expect decoded(source, "0f") == "sea=-1.5"
}

test "a message that makes a condition divide by zero is damaged" {
  expect decoded("n: unsigned 8\nif 1 div n \{}", "00") fails :division_by_zero(2)
}

test "a group repeats as often as its length says" {
  source = "n: unsigned 2\nrepeat g[n] \{ x: signed 3 }\nlast: unsigned 5"
  expect decoded(source, "02") == "n=0 last=1"
  expect decoded(source, "9c08") == "n=2 g[1].x=3 g[2].x=-4 last=1"
  expect decoded(source, "dc") fails :ends_early("g[3].x", 3, 0)
}

test "an inner group takes its length from the same round" {
  source = "repeat g[2] \{\nn: unsigned 4 offset 1\nrepeat h[n] \{ x: unsigned 4 }\n}"
  expect decoded(source, "178090") == "g[1].n=2 g[1].h[1].x=7 g[1].h[2].x=8 g[2].n=1 g[2].h[1].x=9"
}

test "a length comes from whichever branch was taken" {
  source = """
    long: unsigned 1
    if long \{ n: unsigned 7 } else \{ n: unsigned 3 }
    repeat g[n] \{ x: unsigned 4 }
    """
  expect decoded(source, "15") == "long=0 n=1 g[1].x=5"
  expect decoded(source, "8256") == "long=1 n=2 g[1].x=5 g[2].x=6"
}

test "a length that's negative or has a fraction is damage" {
  source = "n: signed 7 scale 0.5\nrepeat g[n] \{ x: unsigned 1 }"
  expect decoded(source, "05") == "n=1.0 g[1].x=1"
  expect decoded(source, each("02", "fc")) fails :bad_length("g", _)
}

test "a huge length ends at once, whether or not its rounds read anything" {
  source = "on: unsigned 1\nn: unsigned 71\nrepeat g[n] \{ repeat h[n] \{ if on \{ spare 1 } } }"
  expect decoded(source, "7fffffffffffffffff") == "on=0 n=2361183241434822606847"
  expect decoded(source, "ffffffffffffffffff00") fails :ends_early("g[1].h[9].spare", 1, 0)
}

test "a length that's too large for an Int isn't cut down to its low bits" {
  source = "n: unsigned 72\nrepeat g[n] \{ spare 8 }"
  expect decoded(source, "010000000000000002AABB") fails :ends_early("g[3].spare", 8, 0)
  expect decoded(source, "000000000000000002AABB") == "n=2"
}
