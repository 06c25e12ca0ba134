fn read_text(message: [u8], start: Size, width: Width, encoding: Encoding) -> Text? {
  read_integer(message, start, width, encoding).map(integer => integer.decimal())
}

test "a field may straddle bytes" {
  expect read_text([0xab, 0xcd, 0xef], 4, 12, :unsigned) == "3021"  // 0xbcd
  expect read_text([0x01, 0xff, 0x80], 7, 10, :unsigned) == "1023"
}

test "a signed field is two's complement" {
  expect read_text([0x01, 0xff, 0x80], 7, 10, :signed) == "-1"
  expect read_text([0x08, 0x00], 4, 12, :signed) == "-2048"
  expect read_text([0xf7, 0xff], 4, 12, :signed) == "2047"
  expect read_text([0x80], 0, 1, :signed) == "-1"
}

test "a field may be wider than a machine word" {
  ones = List.filled(10, u8(0xff))
  expect read_text(ones, 3, 64, :unsigned) == "18446744073709551615"
  expect read_text(ones, 3, 77, :unsigned) == "151115727451828646838271"
  expect read_text(ones, 3, 77, :signed) == "-1"
  expect read_text([0x08, 0, 0, 0, 0, 0, 0, 0, 0x0f], 4, 64, :signed) == "-9223372036854775808"
}

test "a field may end with the message, but not after it" {
  expect read_text([0x0f], 4, 4, :unsigned) == "15"
  expect read_text([0x0f], 4, 5, :unsigned) is none
  expect read_text([], 0, 1, :signed) is none
}

test "a field can hold just the integers that its bits can mean" {
  (width, encoding) = (each(1..=8), each(Encoding.all))
  meant = Set.of(List.filled_by(256, byte => read_text([u8(byte)], 0, width, encoding)))
  for integer in -300..300 {
    expect can_hold(Integer.from_int(integer), width, encoding) == meant.has("{integer}")
  }
}
