// What should be printed for a line of a file of messages. Only claims use it. A verdict depends
// on the layout and its own line alone, so no message can change another's.
import codec
import ./meaning { Entry, Fault }
import ./syntax { Item }

const blanks_and_cr = ascii_set(" \t\r")
const white_space = ascii_set(" \t\n\r\u{c}")

// A line without the byte-order marks at its start.
pub spec fn unmarked(line: [u8]) -> [u8] {
  if line.strip_prefix("\u{feff}") is some(rest) { unmarked(rest) } else { line }
}

// A line without those marks, or the CRs and blanks at its end.
pub spec fn content_of(line: [u8]) -> [u8] { unmarked(line.trim_end_chars(blanks_and_cr)) }

// A line without its comment and its blanks.
pub spec fn digits_in(line: [u8]) -> List<u8> {
  content_of(line).cut('#').0.filter(byte => byte != ' ' and byte != '\t')
}

pub spec fn splits_a_byte(line: [u8]) -> Bool { has_blank_in_byte(content_of(line).cut('#').0) }

// Whether a blank comes between the two digits of a byte.
pub spec fn has_blank_in_byte(hex: [u8]) -> Bool {
  any at in 0..hex.size {
    hex[at] is ' ' | '\t' and hex[..at].count(byte => byte is not ' ' | '\t') % 2 == 1
  }
}

// Whether a person may see more than one line here.
spec fn is_broken(line: [u8]) -> Bool {
  any mark in ["\u{b}", "\u{c}", "\r", "\u{85}", "\u{2028}", "\u{2029}"] {
    content_of(line).trim_end_chars(white_space).contains(mark)
  }
}

// Only a single line that's blank or a comment goes unreported.
pub spec fn is_message(line: [u8]) -> Bool { is_broken(line) or not digits_in(line).is_empty() }

pub spec fn is_damaged(items: [Item], line: [u8]) -> Bool {
  if not is_message(line) { return false }
  if is_broken(line) or splits_a_byte(line) { return true }
  message = codec.hex_decoded(digits_in(line)) else return true
  meaning.of_message(message, items) is :damaged(_)
}

// What follows a message's heading.
pub spec fn verdict(items: [Item], line: [u8]) -> List<u8> {
  status(items, line) + "\n" + readings(items, line).flat_map(reading_line)
}

pub spec fn status(items: [Item], line: [u8]) -> List<u8> {
  if is_broken(line) { return "damaged: it has a line break that isn't LF or CR LF" }

  digits = digits_in(line)
  message = codec.hex_decoded(digits) else return "damaged: " + hex_fault(digits)
  if splits_a_byte(line) { return "damaged: it has a space inside a byte" }

  match meaning.of_message(message, items) {
    :whole(end) => whole_status((8 * message.size - end.position) / 8)
    :damaged(fault) => "damaged: " + reason(fault)
  }
}

pub spec fn readings(items: [Item], line: [u8]) -> List<Entry> {
  claim if is_damaged(items, line) { result.is_empty() }

  if is_broken(line) or splits_a_byte(line) { return [] }
  message = codec.hex_decoded(digits_in(line)) else return []
  :whole(end) = meaning.of_message(message, items) else return []
  end.readings
}

// Whether two lines would be counted and printed alike, by `decode` and by `table`.
spec fn are_alike(items: [Item], line: [u8], other: [u8]) -> Bool {
  is_message(line) == is_message(other)
    and is_damaged(items, line) == is_damaged(items, other)
    and status(items, line) == status(items, other)
    and readings(items, line) == readings(items, other)
}

// This holds of any line, so it covers any number of marks.
pub proof fn leading_mark_changes_nothing(items: [Item], line: [u8]) {
  claim are_alike(items, "\u{feff}".bytes + line, line)
}

pub proof fn trailing_crs_change_nothing(items: [Item], line: [u8], ending: [u8]) {
  require every byte in ending { byte is '\r' | ' ' | '\t' }

  claim are_alike(items, line + ending, line)
}

pub spec fn whole_status(unread_bytes: Int) -> List<u8> {
  note = if unread_bytes > 0 {
    ", with " + counted(unread_bytes, "byte") + " left unread"
  } else {
    []
  }

  "ok" + note
}

pub spec fn reading_line(reading: Entry) -> List<u8> {
  unit = if reading.unit.is_empty() { [] } else { " " + reading.unit }
  "  " + reading.name + " = " + reading.amount.written() + unit + "\n"
}

pub spec fn reason(fault: Fault) -> List<u8> {
  match fault {
    :ends_early(name, needed_bits, remaining_bits) => "it ends early: "
      + name
      + " needs "
      + counted(needed_bits, "bit")
      + ", with "
      + signed_decimal(remaining_bits)
      + " left"
    :bad_length(name, length) => name + " can't repeat " + length.written() + " times"
    :division_by_zero(line) =>
      "it makes line " + signed_decimal(line) + " of the layout divide by zero"
  }
}

spec fn hex_fault(digits: [u8]) -> List<u8> {
  if every digit in digits { digit is '0'..='9' | 'a'..='f' | 'A'..='F' } {
    "it has an odd number of hex digits"
  } else {
    "it has a character that isn't a hex digit"
  }
}

spec fn counted(count: Int, noun: [u8]) -> List<u8> {
  decimal_with_commas(count) + " " + noun + if count == 1 { "" } else { "s" }
}
