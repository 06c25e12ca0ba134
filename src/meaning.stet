// What a layout means, written to be read and not to be run. The decoder is proved to agree with
// it, so the two mustn't share any code.
part proofs/meaning, proofs/cutting

import cursor/bits
import ./amount { Amount }
import ./stored
import ./syntax { Expression, Field, Group, Item, Operator }

// A field that a condition or a length can see, with its reading.
pub spec data Known { name: List<u8>, amount: Amount }

pub spec data Entry { name: List<u8>, amount: Amount, unit: List<u8> }

// How far a message has been read.
pub spec data Progress { position: Int = 0, readings: List<Entry> = [], known: List<Known> = [] }

// Reading never goes back, and leaves the earlier readings alone.
pub spec fn Progress.follows(self, earlier: Progress) -> Bool {
  earlier.position <= @position and earlier.readings.is_prefix_of(@readings)
}

pub spec type Fault =
  | ends_early(name: List<u8>, needed_bits: Int, remaining_bits: Int)
  | bad_length(name: List<u8>, length: Amount)
  | division_by_zero(line: Int)

pub spec type Outcome = whole(Progress) | damaged(Fault)

pub spec fn of_message(message: [u8], items: [Item]) -> Outcome {
  of_items(message, items, 0, "", Progress {})
}

// Reads the items from `at` on, in order. `prefix` goes before each reading's name.
pub spec fn of_items(
  message: [u8],
  items: [Item],
  at: Int,
  prefix: [u8],
  start: Progress,
) -> Outcome {
  claim if result is :whole(end) { end.follows(start) }

  if not 0 <= at < items.size { return :whole(start) }
  match of_item(message, items[at], prefix, start) {
    :whole(next) => of_items(message, items, at + 1, prefix, next)
    :damaged(fault) => :damaged(fault)
  }
}

pub spec fn of_item(message: [u8], item: Item, prefix: [u8], start: Progress) -> Outcome {
  claim if result is :whole(end) { end.follows(start) }

  match item {
    :field(field) => of_field(message, field, prefix, start)
    :spare(width) => of_spare(message, width, prefix, start)
    :choice(choice) => {
      condition =
        value_of(choice.condition, start.known) else return :damaged(:division_by_zero(choice.line))
      if condition.units != 0 {
        of_items(message, choice.then, 0, prefix, start)
      } else {
        of_items(message, choice.otherwise, 0, prefix, start)
      }
    }
    :group(group) => {
      name = prefix + group.name.text.bytes
      length =
        value_of(group.length, start.known) else return :damaged(:division_by_zero(group.name.line))
      count = length.count() else return :damaged(:bad_length(name, length))
      of_rounds(message, group, name, 1, count, start)
    }
  }
}

// Reads every round from `round` to `count`. Each one knows just what was known before the group.
pub spec fn of_rounds(
  message: [u8],
  group: Group,
  name: [u8],
  round: Int,
  count: Int,
  start: Progress,
) -> Outcome {
  claim if result is :whole(end) { end.follows(start) }

  if round > count { return :whole(start) }
  match of_items(message, group.body, 0, round_prefix(name, round), start) {
    :whole(next) =>
      of_rounds(message, group, name, round + 1, count, Progress { ..next, known: start.known })
    :damaged(fault) => :damaged(fault)
  }
}

pub spec fn round_prefix(name: [u8], round: Int) -> List<u8> {
  name + "[" + signed_decimal(round) + "]."
}

// A field adds one reading, and that's also what a later condition or length sees. If it holds
// its missing value, it only takes up its bits.
pub spec fn of_field(message: [u8], field: Field, prefix: [u8], start: Progress) -> Outcome {
  name = prefix + field.name.text.bytes
  remaining = 8 * message.size - start.position
  if field.width > remaining { return :damaged(:ends_early(name, field.width, remaining)) }

  integer = stored.integer_at(message, start.position, field.width, field.encoding)
  if field.missing?.value() == integer {
    return :whole(Progress { ..start, position: start.position + field.width })
  }

  reading = Amount { units: integer }.times(field.scale.amount()).plus(field.offset.amount())
  :whole(Progress {
    position: start.position + field.width,
    readings: start.readings + [Entry { name, amount: reading, unit: field.unit }],
    known: start.known + [Known { name: field.name.text, amount: reading }],
  })
}

pub spec fn of_spare(message: [u8], width: Int, prefix: [u8], start: Progress) -> Outcome {
  remaining = 8 * message.size - start.position
  if width > remaining {
    return :damaged(:ends_early(prefix + "spare", width, remaining))
  }

  :whole(Progress { ..start, position: start.position + width })
}

// Returns none if the expression divides by zero, or has a name that isn't known.
pub spec fn value_of(expression: Expression, known: [Known]) -> Amount? {
  match expression {
    :constant(number) => number.amount()
    :field(name) => latest(known, name.text)
    :operation(operator, left, right) => {
      first = value_of(left, known) else return none
      if operator is :both and first.units == 0 { return truth(false) }
      if operator is :either and first.units != 0 { return truth(true) }
      second = value_of(right, known) else return none
      operate(operator, first, second)
    }
  }
}

pub spec fn latest(known: [Known], name: [u8]) -> Amount? {
  field = known.last_where(field => field.name == name) else return none
  field.amount
}

pub spec fn operate(operator: Operator, left: Amount, right: Amount) -> Amount? {
  match operator {
    :either => truth(left.units != 0 or right.units != 0)
    :both => truth(left.units != 0 and right.units != 0)
    :equal => truth(left.is_level_with(right))
    :unequal => truth(not left.is_level_with(right))
    :less => truth(left.is_below(right))
    :at_most => truth(not right.is_below(left))
    :greater => truth(right.is_below(left))
    :at_least => truth(not left.is_below(right))
    :plus => left.plus(right)
    :minus => left.minus(right)
    :times => left.times(right)
    :quotient => if right.units == 0 { none } else { left.quotient(right) }
    :remainder => if right.units == 0 { none } else { left.remainder(right) }
  }
}

spec fn truth(holds: Bool) -> Amount {
  Amount { units: if holds { 1 } else { 0 } }
}
