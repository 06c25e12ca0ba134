// Decodes one message into its readings.
import ./amount { Amount }
import ./evaluate { Binding, binds, known_in }
import ./layout { Layout }
import ./meaning { Entry, Fault, Progress }
import ./number { Number }
import ./paths { always_reads, item_always_reads, item_needs, may_be_unread }
import ./stored
import ./syntax { Expression, Field, Group, Item, Name }

// Inside groups, the name says which rounds, as in "profile[2].depth". They count from 1.
pub data Reading { name: Text, value: Number, unit: Text }

// The bits that fill up the last byte don't count as unread.
pub data Decoded { readings: List<Reading>, unread_bytes: Int }

pub type Damage =
  | ends_early(name: Text, needed_bits: Int, remaining_bits: Int)
  | bad_length(name: Text, length: Number)
  | division_by_zero(line: Int)

pub spec fn entries(readings: [Reading]) -> List<Entry> {
  readings.map(reading => Entry {
    name: reading.name,
    amount: reading.value.amount(),
    unit: reading.unit,
  })
}

pub spec fn Damage.fault(self) -> Fault {
  match self {
    :ends_early(name, needed_bits, remaining_bits) => :ends_early(name, needed_bits, remaining_bits)
    :bad_length(name, length) => :bad_length(name, length.amount())
    :division_by_zero(line) => :division_by_zero(line)
  }
}

type Decoder { message: [u8], position: Size = 0, readings: List<Reading> = [] }
  where position <= 8 * message.size

spec fn Decoder.progress(self, scope: [Binding]) -> Progress {
  Progress { position: @position, readings: entries(@readings), known: known_in(scope) }
}

pub fn decode(layout: Layout, message: [u8]) -> Decoded {
  claim terminates

  // A panic would stop the other messages. The parser's limits keep the recursion shallow, and a
  // product can only overflow its count of places if it has more than 2^56 of them.
  claim never panics except ["deep recursion", Number.times]

  // The readings or the damage are exactly what the layout means for this message.
  spec meant = meaning.of_message(message, layout.items)
  claim if fails damage { meant == :damaged(damage.fault()) }
  claim if succeeds {
    meant is :whole(end)
      and end.position <= 8 * message.size
      and entries(result.readings) == end.readings
      and result.unread_bytes == (8 * message.size - end.position) / 8
  }

  var decoder = Decoder { message }, scope = List<Binding>()
  decoder.read_block(layout.items, "", edit scope)
  unread_bytes = decoder.remaining_bits() / 8
  Decoded { readings: take decoder.readings, unread_bytes }
}

// A message that loses a byte which the layout reads is always found to end early, and never gives
// other readings. If it only loses bytes after those, its readings stay the same.
pub proof fn cut_message_is_damaged(layout: Layout, message: [u8], size: Size) {
  require size <= message.size

  claim if decode(layout, message) returns whole and decode(layout, message[..size]) returns cut {
    size >= message.size - whole.unread_bytes and entries(cut.readings) == entries(whole.readings)
  }

  claim if decode(layout, message) returns whole and decode(layout, message[..size]) fails damage {
    size < message.size - whole.unread_bytes and damage is :ends_early(_, _, _)
  }

  meaning.cut_items(message, size, layout.items, 0, "", Progress {})
}

fn Decoder.remaining_bits(self) -> Int { 8 * @message.size - @position }

// `scope` holds the fields that expressions can see, and gains those that the items read.
// `prefix` goes before each reading's name.
fn Decoder.read_block(edit self, items: [Item], prefix: Str, edit scope: List<Binding>) {
  proved require every use: Name {
    if may_be_unread(items, use) { binds(scope, use.text) }
  }

  spec meant = meaning.of_items(old @message, items, 0, prefix, old @progress(scope))
  claim @message == old @message
  claim if succeeds { meant == :whole(@progress(scope)) }
  claim if fails damage { meant == :damaged(damage.fault()) }

  claim @remaining_bits() <= old @remaining_bits()
  claim if succeeds { (old scope).is_prefix_of(scope) }
  claim if succeeds {
    every name: Text {
      if always_reads(items, name) { binds(scope, name) }
    }
  }

  for at, item in items {
    invariant meant == meaning.of_items(@message, items, at, prefix, @progress(scope))

    // This is why each item finds the fields that it needs.
    invariant every name: Text {
      if always_reads(items[..at], name) { binds(scope, name) }
    }

    @read_item(item, prefix, edit scope)
  }
}

fn Decoder.read_item(edit self, item: Item, prefix: Str, edit scope: List<Binding>) {
  proved require every use: Name {
    if item_needs(item, use) { binds(scope, use.text) }
  }

  spec meant = meaning.of_item(old @message, item, prefix, old @progress(scope))
  claim @message == old @message
  claim if succeeds { meant == :whole(@progress(scope)) }
  claim if fails damage { meant == :damaged(damage.fault()) }

  claim @remaining_bits() <= old @remaining_bits()
  claim if succeeds { (old scope).is_prefix_of(scope) }
  claim if succeeds {
    every name: Text {
      if item_always_reads(item, name) { binds(scope, name) }
    }
  }

  match item {
    :field(field) => {
      value = @read_field(field, prefix) else return
      scope.push(Binding { name: field.name.text, value: Frozen.of(value) })
    }
    :spare(width) => @skip(width, prefix)
    :choice(choice) => {
      holds = not value_of(choice.condition, choice.line, scope).is_zero()
      @read_block(if holds { choice.then[..] } else { choice.otherwise[..] }, prefix, edit scope)
    }
    :group(group) => @read_group(group, prefix, edit scope)
  }
}

fn Decoder.read_group(edit self, group: Group, prefix: Str, edit scope: List<Binding>) {
  proved require every use: Name {
    if item_needs(:group(group), use) { binds(scope, use.text) }
  }

  spec meant = meaning.of_item(old @message, :group(group), prefix, old @progress(scope))
  claim @message == old @message
  claim if succeeds { meant == :whole(@progress(scope)) }
  claim if fails damage { meant == :damaged(damage.fault()) }

  claim @remaining_bits() <= old @remaining_bits()
  claim if succeeds { scope == old scope }

  name = "{prefix}{group.name.text}"
  length = value_of(group.length, group.name.line, scope)
  if not length.is_count() { fail Damage.bad_length(name, length.value) }

  spec count = length.amount().count() else 0
  outer_size = scope.size
  var round = 1
  while Number.of_int(round).compare(length.value) <= 0 {
    // No round sees the fields of an earlier one.
    invariant scope == old scope
    invariant meant == meaning.of_rounds(@message, group, name, round, count, @progress(scope))
    decreases @remaining_bits()

    spec start = @progress(scope)
    prove round <= count
    remaining_before = @remaining_bits()
    @read_block(group.body, "{name}[{round}].", edit scope)
    scope.truncate(outer_size)

    // A round that reads no bits has no readings and changes nothing, so the rest would be the
    // same. Skipping them keeps a huge length from hanging the command.
    if @remaining_bits() == remaining_before {
      proof meaning.rest_are_idle(@message, group, name, round, count, start)
      break
    }

    round += 1
  }
}

fn value_of(expression: Expression, line: Int, scope: [Binding]) -> Frozen<Number> {
  proved require every use: Name {
    if evaluate.mentions(expression, use) { binds(scope, use.text) }
  }

  spec meant = meaning.value_of(expression, known_in(scope))
  claim if succeeds { meant == result.amount() }
  claim if fails damage { meant is none and damage == :division_by_zero(line) }

  evaluate.evaluate(expression, scope) catch _ { fail Damage.division_by_zero(line) }
}

// Returns none if the field holds its missing value.
fn Decoder.read_field(edit self, field: Field, prefix: Str) -> Number? {
  claim fails == (field.width > old @remaining_bits())
  claim if succeeds { @position == old @position + field.width }

  // The missing value gives no reading, and it's the only stored integer that doesn't.
  spec held = stored.integer_at(old @message, old @position, field.width, field.encoding)
  claim if succeeds { (result is none) == (field.missing?.value() == held) }
  claim if succeeds and result is none { @readings == old @readings }

  // Otherwise, the one new reading is the field's bits, times its scale, plus its offset.
  claim if succeeds and result is some(reading) {
    @readings.size == old @readings.size + 1
      and @readings.last()?.value == reading
      and reading.amount()
        == Amount { units: held }.times(field.scale.amount()).plus(field.offset.amount())
  }

  name = "{prefix}{field.name.text}"
  integer = stored.read_integer(@message, @position, field.width, field.encoding)
    else fail Damage.ends_early(name, field.width, @remaining_bits())
  @position += field.width
  if field.missing is some(missing) and integer.compare(missing) == 0 { return none }

  value = number.measure(integer, field.scale, field.offset)
  @readings.push(Reading { name, value, unit: field.unit })
  value
}

fn Decoder.skip(edit self, width: Size, prefix: Str) {
  claim fails == (width > old @remaining_bits())
  claim if succeeds {
    @position == old @position + width and @readings == old @readings
  }

  if width > @remaining_bits() {
    fail Damage.ends_early("{prefix}spare", width, @remaining_bits())
  }

  @position += width
}
