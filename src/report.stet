// Turns the lines of a file of messages into messages, and into the text that `decode` prints.
import codec
import ./decoder { Damage, Reading }
import ./layout { Layout }
import ./line_breaks
import ./number
import ./output

// Only counts are kept from one message to the next, so a damaged one can't affect the others.
pub type Reporter {
  pub readonly lines: Int = 0,
  pub readonly messages: Int = 0,
  pub readonly damaged: Int = 0,
}
  claim @damaged >= 0

// A damaged message has no readings, and its status says why.
pub data Message { number: Int, line: Int, status: Text, readings: List<Reading> = [] }

type BadHex = stray_break | not_a_digit | half_a_byte | split_byte

// A CR is left at the end of a line if its file has lost the last LF, or has CR CR LF for CR LF.
const line_padding = ascii_set("\r \t")

pub fn Reporter.new() -> Reporter { Reporter {} }

// Returns what to print for the file's next line, which is nothing for a blank line or a comment.
pub fn Reporter.report_line(edit self, layout: Layout, line: [u8]) -> Text {
  claim never panics except ["deep recursion", number.Number.times, Reporter.read_line]

  spec is_message = output.is_message(line)
  claim @lines == old @lines + 1
  claim @messages == old @messages + Int(is_message)
  claim @damaged == old @damaged + Int(output.is_damaged(layout.items, line))
  claim if is_message {
    result == "message {@messages} (line {@lines}): " + output.verdict(layout.items, line)
  } else {
    result == ""
  }

  message = @read_line(layout, line) else return ""
  "message {message.number} (line {message.line}): {describe_message(message)}"
}

// Decodes and counts the file's next line. Returns none for a blank line or a comment.
pub fn Reporter.read_line(edit self, layout: Layout, line: [u8]) -> Message? {
  // Besides the decoder's exceptions, the counts here would overflow after 2^63 lines.
  claim never panics except ["deep recursion", number.Number.times, Reporter.read_line]

  claim @lines == old @lines + 1
  claim @messages == old @messages + Int(output.is_message(line))
  claim @damaged == old @damaged + Int(output.is_damaged(layout.items, line))
  claim (result is not none) == output.is_message(line)
  claim if result is some(message) {
    message.number == @messages
      and message.line == @lines
      and message.status == output.status(layout.items, line)
      and decoder.entries(message.readings) == output.readings(layout.items, line)
  }

  // Digits that were written apart are never read as one byte.
  claim if output.splits_a_byte(line) {
    result is some(message) and message.readings.is_empty() and @damaged > old @damaged
  }

  @lines += 1
  content = without_marks(line.trim_end_chars(line_padding))
  hex = content.cut('#').0
  digits = hex.filter(byte => byte is not ' ' | '\t')
  has_stray_break = line_breaks.has_stray(content)
  if digits.is_empty() and not has_stray_break { return none }

  @messages += 1
  decoded = {
    if has_stray_break { fail BadHex.stray_break }
    bytes = parse_hex(digits)
    if has_split_byte(hex) { fail BadHex.split_byte }
    decoder.decode(layout, bytes)
  } catch failure {
    @damaged += 1
    reason = match failure {
      BadHex(:stray_break) => "it has a line break that isn't LF or CR LF"
      BadHex(:not_a_digit) => "it has a character that isn't a hex digit"
      BadHex(:half_a_byte) => "it has an odd number of hex digits"
      BadHex(:split_byte) => "it has a space inside a byte"
      Damage(damage) => describe_damage(damage)
    }

    return Message { number: @messages, line: @lines, status: "damaged: {reason}" }
  }

  status = describe_whole(decoded.unread_bytes)
  Message { number: @messages, line: @lines, status, readings: take decoded.readings }
}

// Joining files leaves their byte-order marks at the starts of lines.
fn without_marks(line: [u8]) -> [u8] {
  claim result == output.unmarked(line)

  var rest = line
  while rest.strip_prefix("\u{feff}") is some(after) { rest = after }

  rest
}

fn parse_hex(digits: [u8]) -> List<u8> {
  if digits.any(digit => digit.to_digit(16) is none) { fail BadHex.not_a_digit }
  codec.from_hex(digits) else fail BadHex.half_a_byte
}

// In hex that has lost its leading zeros, such as "7 1f 3", the digits would pair up wrongly.
fn has_split_byte(hex: [u8]) -> Bool {
  var is_inside_byte = false
  for at, byte in hex {
    invariant is_inside_byte == (hex[..at].count(each => each is not ' ' | '\t') % 2 == 1)

    if byte is not ' ' | '\t' {
      is_inside_byte = not is_inside_byte
    } else if is_inside_byte {
      return true
    }
  }

  false
}

fn describe_message(message: Message) -> Text {
  spec readings = decoder.entries(message.readings)
  claim result == message.status + "\n" + readings.flat_map(output.reading_line)

  var text = "{message.status}\n"
  for reading in message.readings {
    text.add("  {reading.name} = {reading.value}")
    if not reading.unit.is_empty() { text.add(" {reading.unit}") }
    text.add("\n")
  }

  text
}

fn describe_whole(unread_bytes: Int) -> Text {
  claim result == output.whole_status(unread_bytes)

  if unread_bytes <= 0 { return "ok" }
  "ok, with {unread_bytes.with_noun("byte", "bytes")} left unread"
}

fn describe_damage(damage: Damage) -> Text {
  claim result == output.reason(damage.fault())

  match damage {
    :ends_early(name, needed_bits, remaining_bits) => {
      needed = needed_bits.with_noun("bit", "bits")
      "it ends early: {name} needs {needed}, with {remaining_bits} left"
    }
    :bad_length(name, length) => "{name} can't repeat {length} times"
    :division_by_zero(line) => "it makes line {line} of the layout divide by zero"
  }
}
