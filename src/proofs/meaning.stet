// Lemmas about what a layout means.
part of meaning

// Giving a field a missing value only ever takes away that value's reading. The field ends at the
// same bit, and is damaged in the same way.
pub proof fn missing_only_hides_its_value(
  message: [u8],
  field: Field,
  prefix: [u8],
  start: Progress,
) {
  spec marked = of_field(message, field, prefix, start)
  spec plain = of_field(message, Field { ..field, missing: none }, prefix, start)
  spec held = stored.integer_at(message, start.position, field.width, field.encoding)

  claim if plain is :damaged(_) or field.missing?.value() != held { marked == plain }
  claim if plain is :whole(plain_end) and field.missing?.value() == held {
    marked is :whole(end)
      and end.position == plain_end.position
      and end.readings == start.readings
      and end.known == start.known
  }
}

// If a round reads no bits, then it and the later ones do nothing, however many there are.
pub proof fn rest_are_idle(
  message: [u8],
  group: Group,
  name: [u8],
  round: Int,
  count: Int,
  start: Progress,
) {
  spec this_round = of_items(message, group.body, 0, round_prefix(name, round), start)

  require is_idle(this_round, start)

  claim this_round == :whole(start)
  claim of_rounds(message, group, name, round, count, start) == :whole(start)

  idle_rounds(message, group, name, round, count, start, round_prefix(name, round))
}

proof fn idle_rounds(
  message: [u8],
  group: Group,
  name: [u8],
  round: Int,
  count: Int,
  start: Progress,
  prefix: [u8],
) {
  require is_idle(of_items(message, group.body, 0, prefix, start), start)
  claim of_items(message, group.body, 0, prefix, start) == :whole(start)
  claim of_rounds(message, group, name, round, count, start) == :whole(start)

  idle_items(message, group.body, 0, start, prefix, round_prefix(name, round))
  if round <= count {
    idle_rounds(message, group, name, round + 1, count, start, prefix)
  }
}

pub spec fn is_idle(outcome: Outcome, start: Progress) -> Bool {
  outcome is :whole(end) and end.position == start.position
}

// Items that read no bits change nothing, and wouldn't under any other prefix either.
proof fn idle_items(
  message: [u8],
  items: [Item],
  at: Int,
  start: Progress,
  prefix: [u8],
  other: [u8],
) {
  require is_idle(of_items(message, items, at, prefix, start), start)
  claim of_items(message, items, at, prefix, start) == :whole(start)
  claim of_items(message, items, at, other, start) == :whole(start)

  if 0 <= at < items.size {
    idle_item(message, items[at], start, prefix, other)
    idle_items(message, items, at + 1, start, prefix, other)
  }
}

proof fn idle_item(message: [u8], item: Item, start: Progress, prefix: [u8], other: [u8]) {
  require is_idle(of_item(message, item, prefix, start), start)
  claim of_item(message, item, prefix, start) == :whole(start)
  claim of_item(message, item, other, start) == :whole(start)

  if item is :choice(choice) and value_of(choice.condition, start.known) is some(condition) {
    if condition.units != 0 {
      idle_items(message, choice.then, 0, start, prefix, other)
    } else {
      idle_items(message, choice.otherwise, 0, start, prefix, other)
    }
  }

  if item is :group(group)
      and value_of(group.length, start.known) is some(length)
      and length.count() is some(count)
      and count > 0 {
    name = prefix + group.name.text.bytes
    idle_rounds(message, group, name, 1, count, start, round_prefix(name, 1))
    idle_rounds(
      message,
      group,
      other + group.name.text.bytes,
      1,
      count,
      start,
      round_prefix(name, 1),
    )
  }
}
