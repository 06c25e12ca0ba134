// Lemmas about a message that loses its end.
part of meaning

// What has to become of a read that's `whole` in the full message, if just `size` bytes arrive.
pub spec fn survives_or_ends_early(whole: Outcome, cut: Outcome, size: Int) -> Bool {
  :whole(end) = whole else return true
  if end.position <= 8 * size { cut == whole } else { cut is :damaged(:ends_early(_, _, _)) }
}

pub proof fn cut_items(
  message: [u8],
  size: Int,
  items: [Item],
  at: Int,
  prefix: [u8],
  start: Progress,
) {
  require 0 <= start.position <= 8 * size, size <= message.size
  claim survives_or_ends_early(
    of_items(message, items, at, prefix, start),
    of_items(message[..size], items, at, prefix, start),
    size,
  )

  if 0 <= at < items.size {
    cut_item(message, size, items[at], prefix, start)
    if of_item(message, items[at], prefix, start) is :whole(next) and next.position <= 8 * size {
      cut_items(message, size, items, at + 1, prefix, next)
    }
  }
}

proof fn cut_item(message: [u8], size: Int, item: Item, prefix: [u8], start: Progress) {
  require 0 <= start.position <= 8 * size, size <= message.size
  claim survives_or_ends_early(
    of_item(message, item, prefix, start),
    of_item(message[..size], item, prefix, start),
    size,
  )

  if item is :field(field) and start.position + field.width <= 8 * size {
    // A field before the cut has the same bits, so it gives the same reading or is still missing.
    cut_bits(message, size, start.position + 1, field.width - 1)
  }

  if item is :choice(choice) {
    cut_items(message, size, choice.then, 0, prefix, start)
    cut_items(message, size, choice.otherwise, 0, prefix, start)
  }

  if item is :group(group) and value_of(group.length, start.known)?.count() is some(count) {
    cut_rounds(message, size, group, prefix + group.name.text.bytes, 1, count, start)
  }
}

proof fn cut_rounds(
  message: [u8],
  size: Int,
  group: Group,
  name: [u8],
  round: Int,
  count: Int,
  start: Progress,
) {
  require 0 <= start.position <= 8 * size, size <= message.size
  claim survives_or_ends_early(
    of_rounds(message, group, name, round, count, start),
    of_rounds(message[..size], group, name, round, count, start),
    size,
  )

  if round <= count {
    prefix = round_prefix(name, round)
    cut_items(message, size, group.body, 0, prefix, start)
    if of_items(message, group.body, 0, prefix, start) is :whole(next)
        and next.position <= 8 * size {
      cut_rounds(message, size, group, name, round + 1, count, Progress {
        ..next,
        known: start.known,
      })
    }
  }
}

proof fn cut_bits(message: [u8], size: Int, start: Int, width: Int) {
  require 0 <= start, 0 <= width, start + width <= 8 * size, size <= message.size
  claim bits.number_at(message[..size], start, width) == bits.number_at(message, start, width)

  if width > 0 { cut_bits(message, size, start, width - 1) }
}
