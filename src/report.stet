// Turns the lines of a file of messages into messages, and into the text that `decode` prints.
import ./decoder { Damage, Reading }
import ./hex_line { LineFault }
import ./layout { Layout }
import ./number
import ./output

// Only counts are kept from one message to the next, so a damaged one can't affect the others.
pub type Reporter {
  pub readonly lines: Int = 0,
  pub readonly messages: Int = 0,
  pub readonly damaged: Int = 0,
}
  claim @damaged >= 0

// A damaged message has no readings, and its status says why.
pub data Message { number: Int, line: Int, status: Text, readings: List<Reading> = [] }

// All of a message that depends only on the layout and its own line.
type Verdict { is_damaged: Bool, status: Text, readings: List<Reading> = [] }

pub fn Reporter.new() -> Reporter { Reporter {} }

// Returns what to print for the file's next line, which is nothing for a blank line or a comment.
pub fn Reporter.report_line(edit self, layout: Layout, line: [u8]) -> Text {
  claim never panics except ["deep recursion", number.Number.times, Reporter.read_line]

  spec is_message = output.is_message(line)
  claim @lines == old @lines + 1
  claim @messages == old @messages + Int(is_message)
  claim @damaged == old @damaged + Int(output.is_damaged(layout.items, line))
  claim if is_message {
    result == "message {@messages} (line {@lines}): " + output.verdict(layout.items, line)
  } else {
    result == ""
  }

  message = @read_line(layout, line) else return ""
  "message {message.number} (line {message.line}): {describe_message(message)}"
}

// Decodes and counts the file's next line. Returns none for a blank line or a comment.
pub fn Reporter.read_line(edit self, layout: Layout, line: [u8]) -> Message? {
  // Besides the decoder's exceptions, the counts here would overflow after 2^63 lines.
  claim never panics except ["deep recursion", number.Number.times, Reporter.read_line]

  claim @lines == old @lines + 1
  claim @messages == old @messages + Int(output.is_message(line))
  claim @damaged == old @damaged + Int(output.is_damaged(layout.items, line))
  claim (result is not none) == output.is_message(line)
  claim if result is some(message) {
    message.number == @messages
      and message.line == @lines
      and message.status == output.status(layout.items, line)
      and decoder.entries(message.readings) == output.readings(layout.items, line)
  }

  // Digits that were written apart are never read as one byte.
  claim if output.splits_a_byte(line) {
    result is some(message) and message.readings.is_empty() and @damaged > old @damaged
  }

  @lines += 1
  Verdict { is_damaged, status, readings } = try judge_line(layout, line)
  @messages += 1
  if is_damaged { @damaged += 1 }
  Message { number: @messages, line: @lines, status, readings }
}

// Returns none for a blank line or a comment.
fn judge_line(layout: Layout, line: [u8]) -> Verdict? {
  decoded = decoder.decode(layout, try hex_line.parse(line)) catch failure {
    reason = match failure {
      LineFault(fault) => describe_line_fault(fault)
      Damage(damage) => describe_damage(damage)
    }

    return Verdict { is_damaged: true, status: "damaged: {reason}" }
  }

  status = describe_whole(decoded.unread_bytes)
  Verdict { is_damaged: false, status, readings: take decoded.readings }
}

fn describe_message(message: Message) -> Text {
  spec readings = decoder.entries(message.readings)
  claim result == message.status + "\n" + readings.flat_map(output.reading_line)

  var text = "{message.status}\n"
  for reading in message.readings {
    text.add("  {reading.name} = {reading.value}")
    if not reading.unit.is_empty() { text.add(" {reading.unit}") }
    text.add("\n")
  }

  text
}

fn describe_whole(unread_bytes: Int) -> Text {
  claim result == output.whole_status(unread_bytes)

  if unread_bytes <= 0 { return "ok" }
  "ok, with {unread_bytes.with_noun("byte", "bytes")} left unread"
}

table describe_line_fault(fault: LineFault) -> Text {
  :stray_break => "it has a line break that isn't LF or CR LF"
  :not_a_digit => "it has a character that isn't a hex digit"
  :half_a_byte => "it has an odd number of hex digits"
  :split_byte  => "it has a space inside a byte"
}

fn describe_damage(damage: Damage) -> Text {
  claim result == output.reason(damage.fault())

  match damage {
    :ends_early(name, needed_bits, remaining_bits) => {
      needed = needed_bits.with_noun("bit", "bits")
      "it ends early: {name} needs {needed}, with {remaining_bits} left"
    }
    :bad_length(name, length) => "{name} can't repeat {length} times"
    :division_by_zero(line) => "it makes line {line} of the layout divide by zero"
  }
}
