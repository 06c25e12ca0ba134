// Turns the lines of a file of messages into the text that's printed for them.
import codec
import ./decoder { Damage, Decoded }
import ./layout { Layout }
import ./line_breaks
import ./number
import ./output

// Only counts are kept from one message to the next, so a damaged one can't affect the others.
pub type Reporter {
  pub readonly lines: Int = 0,
  pub readonly messages: Int = 0,
  pub readonly damaged: Int = 0,
}

type BadHex = stray_break | not_a_digit | half_a_byte

pub fn Reporter.new() -> Reporter { Reporter {} }

// Returns what to print for the file's next line, which is nothing for a blank line or a comment.
pub fn Reporter.report_line(edit self, layout: Layout, line: [u8]) -> Text {
  // Besides the decoder's exceptions, the counts here would overflow after 2^63 lines.
  claim never panics except ["deep recursion", number.Number.times, Reporter.report_line]

  spec is_message = output.is_message(line)
  claim @lines == old @lines + 1
  claim @messages == old @messages + Int(is_message)
  claim @damaged == old @damaged + Int(output.is_damaged(layout.items, line))
  claim if is_message {
    result == "message {@messages} (line {@lines}): " + output.verdict(layout.items, line)
  } else {
    result == ""
  }

  @lines += 1
  digits = line.cut('#').0.filter(byte => byte is not ' ' | '\t')
  prove digits == output.digits_in(line)
  has_stray_break = line_breaks.has_stray(line)
  if digits.is_empty() and not has_stray_break { return "" }

  @messages += 1
  heading = "message {@messages} (line {@lines})"
  decoded = {
    if has_stray_break { fail BadHex.stray_break }
    decoder.decode(layout, parse_hex(digits))
  } catch failure {
    @damaged += 1
    reason = match failure {
      BadHex(:stray_break) => "it has a line break that isn't LF or CR LF"
      BadHex(:not_a_digit) => "it has a character that isn't a hex digit"
      BadHex(:half_a_byte) => "it has an odd number of hex digits"
      Damage(damage) => describe_damage(damage)
    }

    return "{heading}: damaged: {reason}\n"
  }

  "{heading}: {describe_readings(decoded)}"
}

fn parse_hex(digits: [u8]) -> List<u8> {
  if digits.any(digit => digit.to_digit(16) is none) { fail BadHex.not_a_digit }
  codec.from_hex(digits) else fail BadHex.half_a_byte
}

fn describe_readings(decoded: Decoded) -> Text {
  claim result == output.whole_verdict(decoder.entries(decoded.readings), decoded.unread_bytes)

  var text = "ok"
  if decoded.unread_bytes > 0 {
    text.add(", with {decoded.unread_bytes.with_noun("byte", "bytes")} left unread")
  }

  text.add("\n")
  spec heading = text
  for at, reading in decoded.readings {
    invariant text
      == heading + decoder.entries(decoded.readings)[..at].flat_map(output.reading_line)

    text.add("  {reading.name} = {reading.value}")
    if not reading.unit.is_empty() { text.add(" {reading.unit}") }
    text.add("\n")
  }

  text
}

fn describe_damage(damage: Damage) -> Text {
  claim result == output.reason(damage.fault())

  match damage {
    :ends_early(name, needed_bits, remaining_bits) => {
      needed = needed_bits.with_noun("bit", "bits")
      "it ends early: {name} needs {needed}, with {remaining_bits} left"
    }
    :bad_length(name, length) => "{name} can't repeat {length} times"
    :division_by_zero(line) => "it makes line {line} of the layout divide by zero"
  }
}
