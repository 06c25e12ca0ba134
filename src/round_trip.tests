// Packs made-up values into made-up layouts, and expects them back.
import random
import ./layout
import ./made_up { Design, Feature }
import ./report { Reporter }

test "what a buoy packs comes back exactly, and is damaged if it's cut anywhere" (seed: u64) {
  var rng = random.new(seed)
  design = Design.random(edit rng)
  checked = layout.load(design.source())
  message = design.random_message(edit rng)
  hex = message.hex()

  var reporter = Reporter.new()
  for size in 1..hex.size {
    expect reporter.report_line(checked, hex[..size])
      == "message {size} (line {size}): damaged: {message.damage_if_cut(size)}\n"
  }

  expect reporter.report_line(checked, hex)
    == "message {hex.size} (line {hex.size}): ok\n{message.readings}"
  expect reporter.damaged == hex.size - 1
}

// Packs a message into each of 400 designs, expects every one to come back, and returns them.
fn round_trip_many(seed: u64) -> List<made_up.Message> {
  var rng = random.new(seed), messages = List<made_up.Message>()
  for _ in 0..400 {
    design = Design.random(edit rng)
    message = design.random_message(edit rng)

    var reporter = Reporter.new()
    expect reporter.report_line(layout.load(design.source()), message.hex())
      == "message 1 (line 1): ok\n{message.readings}"
    messages.push(message)
  }

  messages
}

test "every kind of field is often a condition and a count, and its messages come back" {
  messages = round_trip_many(seed: 1)
  for feature in Feature.all {
    expect messages.count(message => message.condition_features.has(feature)) >= 10
    expect messages.count(message => message.count_features.has(feature)) >= 10
  }
}

test "fields are often missing, inside groups and outside them, and their messages come back" {
  missing = round_trip_many(seed: 2).flat_map(message => message.missing_fields)
  for depth in 0..=2 { expect missing.count(name => name.count(".") == depth) >= 10 }
}

test "blanks change nothing between a message's bytes, and damage it inside one" (seed: u64) {
  var rng = random.new(seed)
  design = Design.random(edit rng)
  message = design.random_message(edit rng)
  hex = message.hex()

  // Each gap is a number of digits from the start.
  gaps = List.filled_by(rng.below(4), _ => rng.below(hex.size + 1))
  var line = hex
  for gap in reverse gaps.sorted() {
    line.insert(gap, if rng.below(2) == 0 { " " } else { "\t" })
  }

  var reporter = Reporter.new()
  expect reporter.report_line(layout.load(design.source()), line)
    == if gaps.all(gap => gap % 2 == 0) {
      "message 1 (line 1): ok\n{message.readings}"
    } else {
      "message 1 (line 1): damaged: it has a space inside a byte\n"
    }
}
