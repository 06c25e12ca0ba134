// Lemmas about taking a reading's rounds from its name.
part of sheet

spec fn numbers(row: [Text]) -> List<[u8]> { row.map(round => round.bytes) }

spec fn first_round(name: [u8], group: [u8]) -> ([u8], [u8])? {
  claim if result is some((number, rest)) {
    name == group + "[" + number + "]." + rest and not number.has(']')
  }

  if not (group + "[").is_prefix_of(name) { return none }
  inside = name[group.size + 1..]
  end = inside.find_where(byte => byte == ']') else return none
  if inside.get(end + 1) == '.' { (inside[..end], inside[end + 2..]) } else { none }
}

spec fn leading_rounds(name: [u8], chosen: [Text]) -> List<[u8]> {
  if chosen.is_empty() { return [] }
  (number, rest) = first_round(name, chosen[0]) else return []
  [number] + leading_rounds(rest, chosen[1..])
}

// A name can only be taken apart in one way.
proof fn first_round_is_found(name: [u8], group: [u8], number: [u8], next: [u8]) {
  require not number.has(']')
  claim (group + "[" + number + "]." + next).is_prefix_of(name)
    == (first_round(name, group) is some((found, rest))
      and found == number
      and next.is_prefix_of(rest))
}

proof fn leading_rounds_are_right(name: [u8], chosen: [Text], rounds: [Text]) {
  claim tabular.is_in(name, chosen, rounds)
    == numbers(rounds).is_prefix_of(leading_rounds(name, chosen))

  if not chosen.is_empty() and not rounds.is_empty() {
    prove numbers(rounds) == [rounds[0].bytes] + numbers(rounds[1..])
    if not rounds[0].bytes.has(']') {
      first_round_is_found(
        name,
        chosen[0],
        rounds[0],
        tabular.printed_name(chosen[1..], rounds[1..], ""),
      )
    }

    if first_round(name, chosen[0]) is some((_, rest)) {
      leading_rounds_are_right(rest, chosen[1..], rounds[1..])
    }
  }
}
