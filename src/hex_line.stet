// Turns one line of a file of messages into a message's bytes.
import codec
import ./line_breaks
import ./output

// Why a line doesn't give bytes. A line with several faults is reported for the first of them.
pub type LineFault = stray_break | not_a_digit | half_a_byte | split_byte

fn is_blank(byte: u8) -> Bool { byte is ' ' | '\t' }

// A CR is left at the end of a line if its file has lost the last LF, or has CR CR LF for CR LF.
const line_padding = ascii_set_where(byte => is_blank(byte) or byte == '\r')

// Returns none for a blank line or a comment.
pub fn parse(line: [u8]) -> List<u8>? {
  content = without_marks(line.trim_end_chars(line_padding))
  if line_breaks.has_stray(content) { fail LineFault.stray_break }

  hex = content.cut('#').0
  digits = hex.filter(byte => not is_blank(byte))
  if digits.is_empty() { return none }

  if digits.any(digit => digit.to_digit(16) is none) { fail LineFault.not_a_digit }
  bytes = codec.from_hex(digits) else fail LineFault.half_a_byte
  if has_split_byte(hex) { fail LineFault.split_byte }
  bytes
}

// Joining files leaves their byte-order marks at the starts of lines.
fn without_marks(line: [u8]) -> [u8] {
  claim result == output.unmarked(line)

  var rest = line
  while rest.strip_prefix("\u{feff}") is some(after) { rest = after }

  rest
}

// In hex that has lost its leading zeros, such as "7 1f 3", the digits would pair up wrongly.
fn has_split_byte(hex: [u8]) -> Bool {
  claim result == output.has_blank_in_byte(hex)

  var is_inside_byte = false
  for at, byte in hex {
    invariant is_inside_byte == (hex[..at].count(each => not is_blank(each)) % 2 == 1)

    if not is_blank(byte) {
      is_inside_byte = not is_inside_byte
    } else if is_inside_byte {
      return true
    }
  }

  false
}
