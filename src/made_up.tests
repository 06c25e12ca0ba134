// Makes up layouts, and packs made-up values into messages as a buoy would. It shares no code with
// the program. Scales, offsets and readings are in hundredths.
import random

pub data Field {
  name: Text,
  is_signed: Bool,
  width: Int,
  scale: Int,
  offset: Int,
  missing: i128? = none,
}

const units: List<Text> = ["m", "", "kn, gust"]

pub fn Field.unit(self) -> Text { units[@width % units.size] }

// A choice tests whether a field is below a limit. A group's length is a count's own reading, or
// any other field's `div 1 mod 3`.
pub type Part =
  | field(Field)
  | spare(width: Int)
  | choice(tested: Usable, limit: Int, then: List<Part>, otherwise: List<Part>)
  | group(name: Text, length: Usable, body: List<Part>)

// What's special about a field that a condition or a length uses.
pub type Feature = signed | scaled | from_outer_block | from_both_branches

// A field that every path has read. A count's reading is always whole, and from 0 to 4.
pub data Usable { name: Text, is_count: Bool, features: Set<Feature> }

// Fields are numbered along each path, so two branches use the same names, and a group's names come
// up again after it.
data Scope { usable: List<Usable> = [], names: Int = 0 }

pub type Design { pub readonly parts: List<Part> }

pub fn Design.random(edit rng: random.Rng) -> Design {
  var scope = Scope {}
  first = random_field(edit rng, edit scope)
  middle = random_parts(edit rng, edit scope, 3)
  Design { parts: [first] + middle + random_parts(edit rng, edit scope, 1) }
}

fn random_parts(edit rng: random.Rng, edit scope: Scope, depth: Int) -> List<Part> {
  List.filled_by(rng.below(5), _ => match rng.below(if depth == 0 { 3 } else { 5 }) {
    0 | 1 => random_field(edit rng, edit scope)
    2 if rng.below(2) == 0 => random_fallible_field(edit rng, edit scope)
    2 => Part.spare(1 + rng.below(9))
    3 => random_choice(edit rng, edit scope, depth - 1)
    else => random_group(edit rng, edit scope, depth - 1)
  })
}

fn random_field(edit rng: random.Rng, edit scope: Scope) -> Part {
  name = "f{scope.names}"
  is_signed = rng.below(2) == 0
  is_count = rng.below(3) > 0
  field = if is_count {
    (width, scale) = [(2, 100), (2, -100), (1, 200)][rng.below(3)]
    lowest = if is_signed { -width } else { 0 }
    highest = lowest + (1 << width) - 1
    offset = 100 * rng.below(2) - min(lowest * scale, highest * scale)
    Field { name, is_signed, width, scale, offset }
  } else {
    width = 1 + rng.below(70)
    Field { name, is_signed, width, scale: rng.below(600) - 300, offset: rng.below(2000) - 1000 }
  }

  var features = Set<Feature>()
  if is_signed { features.add(:signed) }
  if field.scale != 100 { features.add(:scaled) }
  scope.usable.push(Usable { name, is_count, features })
  scope.names += 1
  :field(field)
}

// A field that has a missing value. It may not be read, so it isn't usable.
fn random_fallible_field(edit rng: random.Rng, edit scope: Scope) -> Part {
  name = "f{scope.names}"
  scope.names += 1
  (is_signed, width) = (rng.below(2) == 0, 1 + rng.below(70))
  (scale, offset) = (rng.below(600) - 300, rng.below(2000) - 1000)
  missing = random_integer(edit rng, width, is_signed)
  :field(Field { name, is_signed, width, scale, offset, missing })
}

// Few fields are read in both branches, so those are picked more often.
fn Scope.pick(self, edit rng: random.Rng) -> Usable {
  rare = @usable.filter(field => field.features.has(:from_both_branches))
  choices = if not rare.is_empty() and rng.below(4) > 0 { rare[..] } else { @usable[..] }
  choices[rng.below(choices.size)]
}

fn Scope.inner(self) -> Scope {
  var inner = copy self
  for edit field in inner.usable { field.features.add(:from_outer_block) }
  inner
}

fn random_choice(edit rng: random.Rng, edit scope: Scope, depth: Int) -> Part {
  tested = scope.pick(edit rng)
  var left = scope.inner(), right = scope.inner()
  then = random_parts(edit rng, edit left, depth)
  otherwise = random_parts(edit rng, edit right, depth)
  for field in left.usable[scope.usable.size..] {
    twin = right.usable.first_where(other => other.name == field.name) else continue
    var features = field.features.intersection(twin.features)
    features.add(:from_both_branches)
    scope.usable.push(Usable { ..field, is_count: field.is_count and twin.is_count, features })
  }

  scope.names = max(left.names, right.names)
  :choice(tested, 50 * rng.below(8) - 50, then, otherwise)
}

fn random_group(edit rng: random.Rng, edit scope: Scope, depth: Int) -> Part {
  name = "g{scope.names}"
  scope.names += 1
  var inner = scope.inner()
  :group(name, scope.pick(edit rng), random_parts(edit rng, edit inner, depth))
}

fn hundredths(amount: i128) -> Text {
  size = amount.abs()
  "{if amount < 0 { "-" } else { "" }}{size / 100}.{Int(size % 100).zero_pad(2)}"
}

pub fn Design.source(self) -> Text { source_of(@parts) }

fn source_of(parts: [Part]) -> Text {
  var text = ""
  for part in parts {
    text.add(match part {
      :field(
        field
      ) => "{field.name}: {if field.is_signed { "signed" } else { "unsigned" }} {field.width} "
        + "scale {hundredths(field.scale)} offset {hundredths(field.offset)}"
        + (if field.unit().is_empty() { "" } else { " unit \"{field.unit()}\"" })
        + if field.missing is some(missing) { " missing {missing}\n" } else { "\n" }
      :spare(width) => "spare {width}\n"
      :choice(tested, limit, then, otherwise) =>
        "if {tested.name} < {hundredths(limit)} \{\n{source_of(then)}} else \{\n"
          + "{source_of(otherwise)}}\n"
      :group(name, length, body) =>
        "repeat {name}[{length.name}{if length.is_count { "" } else { " div 1 mod 3" }}] \{\n"
          + "{source_of(body)}}\n"
    })
  }

  text
}

// The bits of one field or one `spare`.
data Span { name: Text, start: Int, width: Int }

// What was sent in a whole message or in one round: its own readings, and the rounds just inside
// it.
pub data Sent {
  group: Text = "",
  round: Int = 0,
  readings: List<(Field, Text)> = [],
  inner: List<Sent> = [],
}

pub type Message {
  bits: Text = "",  // a "0" or a "1" for each
  spans: List<Span> = [],
  pub readonly readings: Text = "",  // as the command should print them
  pub readonly sent: Sent = Sent {},
  pub readonly missing_fields: List<Text> = [],
  pub readonly condition_features: Set<Feature> = Set(),
  pub readonly count_features: Set<Feature> = Set(),
}

pub fn Design.random_message(self, edit rng: random.Rng) -> Message {
  var message = Message {}, values = Map<Text, i128>(), sent = Sent {}
  message.send(edit rng, @parts, "", edit values, edit sent)
  message.sent = sent
  message
}

// Picks a number that fits the field, often at an end of its range.
fn random_integer(edit rng: random.Rng, width: Int, is_signed: Bool) -> i128 {
  var span: i128 = 1, distance: i128 = 0
  pattern = rng.below(4)
  for _ in 0..width {
    span *= 2
    distance = distance * 2 + if pattern < 2 { pattern } else { rng.below(2) }
  }

  if is_signed { distance - span / 2 } else { distance }
}

// If the field has a missing value, this is often it, or differs from it in just the last bit.
fn Field.random_stored(self, edit rng: random.Rng) -> i128 {
  match (@missing, rng.below(4)) {
    (some(missing), 0 | 1) => missing
    (some(missing), 2) => {
      last_bit = if @is_signed and @width == 1 { -1 } else { 1 }
      if missing % 2 == 0 { missing + last_bit } else { missing - last_bit }
    }
    else => random_integer(edit rng, @width, @is_signed)
  }
}

fn Message.send_integer(edit self, name: Str, width: Int, value: i128) {
  var rest = value, digits = ""
  for _ in 0..width {
    digits = "{rest.floor_mod(2)}{digits}"
    rest = rest.floor_div(2)
  }

  @spans.push(Span { name, start: @bits.size, width })
  @bits.add(digits)
}

// `values` has the latest reading of each name.
fn Message.send(
  edit self,
  edit rng: random.Rng,
  parts: [Part],
  prefix: Str,
  edit values: Map<Text, i128>,
  edit sent: Sent,
) {
  for part in parts {
    match part {
      :field(field) => {
        name = "{prefix}{field.name}"
        stored = field.random_stored(edit rng)
        @send_integer(name, field.width, stored)
        if field.missing == stored {
          @missing_fields.push(name)
          continue
        }

        values[field.name] = stored * field.scale + field.offset
        reading = hundredths(values[field.name])
        @readings.add("  {name} = {reading} {field.unit()}".trim_end() + "\n")
        sent.readings.push((field, reading))
      }
      :spare(width) => @send_integer("{prefix}spare", width, random_integer(edit rng, width, false))
      :choice(tested, limit, then, otherwise) => {
        @condition_features.add_all(tested.features)
        branch = if values[tested.name] < limit { then[..] } else { otherwise[..] }
        @send(edit rng, branch, prefix, edit values, edit sent)
      }
      :group(name, length, body) => {
        whole = values[length.name].floor_div(100)
        if length.is_count { @count_features.add_all(length.features) }
        for round in 1..=Int(if length.is_count { whole } else { whole.floor_mod(3) }) {
          var inner = Sent { group: name, round }
          @send(edit rng, body, "{prefix}{name}[{round}].", edit values, edit inner)
          sent.inner.push(inner)
        }
      }
    }
  }
}

pub fn Message.hex(self) -> Text {
  padded = @bits.pad_end(@bits.size.round_up(8), '1')
  padded.bytes.chunks(4)
    .map(digit => (digit.parse_digits(2) else panic("not bits")).to_radix(16, 1))
    .join("")
}

// Why the message is damaged if only this many of its hex digits arrive.
pub fn Message.damage_if_cut(self, digits: Int) -> Text {
  if digits % 2 == 1 { return "it has an odd number of hex digits" }
  span = @spans.first_where(span => span.start + span.width > 4 * digits) else panic("not cut")
  needed = if span.width == 1 { "1 bit" } else { "{span.width} bits" }
  "it ends early: {span.name} needs {needed}, with {4 * digits - span.start} left"
}
