// Reads a field's stored integer from a message. Bits are numbered from the highest bit of the
// first byte, and a field's highest bit comes first.
import big { Integer }
import cursor/bits

pub type Encoding = unsigned | signed
pub type Width = Size where it >= 1

// The most bits that are read in one step.
const chunk_width = 32

// What the `width` bits at `start` mean. In two's complement, the first bit counts as negative.
pub spec fn integer_at(message: [u8], start: Int, width: Int, encoding: Encoding) -> Int {
  first = bits.bit_at(message, start) * Int(2).power(width - 1)
  rest = bits.number_at(message, start + 1, width - 1)
  if encoding is :signed { rest - first } else { rest + first }
}

// Returns the integer in the `width` bits at `start`, or none if the message ends before they do.
pub fn read_integer(message: [u8], start: Size, width: Width, encoding: Encoding) -> Integer? {
  claim (result is none) == (start + width > 8 * message.size)

  claim if result is some(integer) {
    integer.value() == integer_at(message, start, width, encoding)
  }

  claim if result is some(integer) {
    (integer.value() < 0) == (encoding is :signed and bits.bit_at(message, start) == 1)
  }

  if start + width > 8 * message.size { return none }
  first_bit = read_chunk(message, start, 1)
  var integer = Integer.from_int(if encoding is :signed { -first_bit } else { first_bit })
  var done = 1
  while done < width {
    invariant 1 <= done <= width and integer.value() == integer_at(message, start, done, encoding)

    count = min(width - done, chunk_width)
    proof longer_field(message, start, done, count, encoding)
    proof shift_is_power(count)
    integer = integer.mul_int(1 << count).add_int(read_chunk(message, start + done, count))
    done += count
  }

  integer
}

// Whether some `width` bits mean this integer. It's quick however wide the field is.
pub fn can_hold(integer: Integer, width: Width, encoding: Encoding) -> Bool {
  spec half = big.power(2, width - 1)
  claim result == match encoding {
    :unsigned => 0 <= integer.value() < 2 * half
    :signed => -half <= integer.value() < half
  }

  first_bit = integer.shr(width - 1).to_int()
  first_bit == 0 or first_bit == if encoding is :signed { -1 } else { 1 }
}

fn read_chunk(message: [u8], start: Size, width: Int) -> Int {
  require 1 <= width <= chunk_width, start + width <= 8 * message.size
  claim result == bits.number_at(message, start, width)

  var reader = bits.reader(message)
  {
    reader.skip(start)
    reader.unsigned(width)
  } catch _ {
    panic("the bits are inside the message")
  }
}

// Making a field longer shifts its integer up, and puts the new bits below it.
proof fn longer_field(message: [u8], start: Int, width: Int, more: Int, encoding: Encoding) {
  require width >= 1, more >= 0
  decreases more
  claim integer_at(message, start, width + more, encoding)
    == integer_at(message, start, width, encoding) * Int(2).power(more)
      + bits.number_at(message, start + width, more)

  if more > 0 { longer_field(message, start, width, more - 1, encoding) }
}
