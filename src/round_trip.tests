// Makes up layouts, packs made-up values into messages as a buoy would, and expects them back.
import random
import ./layout
import ./report { Reporter }

// A field's scale and offset are in hundredths. A choice or a group starts with a 2-bit field of
// its own, which a choice compares with 2 and a group takes as its length.
type Part =
  | field(is_signed: Bool, width: Int, scale: Int, offset: Int)
  | spare(width: Int)
  | choice(then: List<Part>, otherwise: List<Part>)
  | group(body: List<Part>)

fn random_parts(edit rng: random.Rng, depth: Int) -> List<Part> {
  List.filled_by(rng.below(5), _ => match rng.below(if depth == 0 { 3 } else { 5 }) {
    0 | 1 =>
      Part.field(rng.below(2) == 0, 1 + rng.below(70), rng.below(600) - 300, rng.below(2000) - 1000)
    2 => Part.spare(1 + rng.below(9))
    3 => Part.choice(random_parts(edit rng, depth - 1), random_parts(edit rng, depth - 1))
    else => Part.group(random_parts(edit rng, depth - 1))
  })
}

fn hundredths(amount: i128) -> Text {
  size = amount.abs()
  "{if amount < 0 { "-" } else { "" }}{size / 100}.{Int(size % 100).zero_pad(2)}"
}

// `tag` makes the names in this block differ from those in every other.
fn layout_text(parts: [Part], tag: Str) -> Text {
  var text = ""
  for at, part in parts {
    name = "{tag}_{at}"
    text.add(match part {
      :field(is_signed, width, scale, offset) => {
        encoding = if is_signed { "signed" } else { "unsigned" }
        "{name}: {encoding} {width} scale {hundredths(scale)} offset {hundredths(offset)}\n"
      }
      :spare(width) => "spare {width}\n"
      :choice(then, otherwise) =>
        "{name}: unsigned 2\nif {name} < 2 \{\n{layout_text(then, "{name}t")}} else \{\n"
          + "{layout_text(otherwise, "{name}e")}}\n"
      :group(body) => "{name}: unsigned 2\nrepeat {name}g[{name}] \{\n{layout_text(body, name)}}\n"
    })
  }

  text
}

// `bits` has a "0" or a "1" for each bit, and `readings` is what the command should print.
type Buoy { rng: random.Rng, bits: Text = "", readings: Text = "" }

// Picks a number that fits the field, often at an end of its range, and sends it.
fn Buoy.send_integer(edit self, width: Int, is_signed: Bool) -> i128 {
  var span: i128 = 1, distance: i128 = 0
  pattern = @rng.below(4)
  for _ in 0..width {
    span *= 2
    distance = distance * 2 + if pattern < 2 { pattern } else { @rng.below(2) }
  }

  value = if is_signed { distance - span / 2 } else { distance }
  var rest = value.floor_mod(span), digits = ""
  for _ in 0..width {
    digits = "{rest % 2}{digits}"
    rest /= 2
  }

  @bits.add(digits)
  value
}

fn Buoy.send_selector(edit self, name: Str) -> Int {
  value = Int(@send_integer(2, false))
  @readings.add("  {name} = {value}\n")
  value
}

fn Buoy.send(edit self, parts: [Part], tag: Str, prefix: Str) {
  for at, part in parts {
    name = "{tag}_{at}"
    match part {
      :field(is_signed, width, scale, offset) => {
        value = @send_integer(width, is_signed)
        @readings.add("  {prefix}{name} = {hundredths(value * scale + offset)}\n")
      }
      :spare(width) => _ = @send_integer(width, false)
      :choice(then, otherwise) => if @send_selector("{prefix}{name}") < 2 {
        @send(then, "{name}t", prefix)
      } else {
        @send(otherwise, "{name}e", prefix)
      }
      :group(body) => for round in 1..=@send_selector("{prefix}{name}") {
        @send(body, name, "{prefix}{name}g[{round}].")
      }
    }
  }
}

fn hex_of(bits: Str) -> Text {
  padded = bits.pad_end(bits.size.round_up(8), '1')
  padded.bytes.chunks(4)
    .map(digit => (digit.parse_digits(2) else panic("not bits")).to_radix(16, 1))
    .join("")
}

test "what a buoy packs comes back exactly, and is damaged if it's cut anywhere" (seed: u64) {
  var rng = random.new(seed)
  parts = [Part.spare(1)] + random_parts(edit rng, 3)
  checked = layout.load(layout_text(parts, "f"))
  var buoy = Buoy { rng }
  buoy.send(parts, "f", "")
  hex = hex_of(buoy.bits)

  var reporter = Reporter.new()
  for size in 1..hex.size {
    report = reporter.report_line(checked, hex[..size])
    reason = if size % 2 == 0 { "it ends early" } else { "it has an odd number" }
    expect report.starts_with("message {size} (line {size}): damaged: {reason}")
    expect report.lines().size == 1
  }

  expect reporter.report_line(checked, hex)
    == "message {hex.size} (line {hex.size}): ok\n{buoy.readings}"
  expect reporter.damaged == hex.size - 1
}
