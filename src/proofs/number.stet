// Lemmas that tie a Number's arithmetic to an Amount's fractions.
part of number

// Cross-multiplying two numbers is the same as giving them the same places, but for a factor.
proof fn cross_product(left: Number, right: Number) {
  claim left.units.value() * right.amount().denominator()
    == left.shifted(max(left.places, right.places)) * big.power(10, min(left.places, right.places))

  big.exponents_add(
    10,
    max(left.places, right.places) - left.places,
    min(left.places, right.places),
  )
}

proof fn order_at_common_places(left: Number, right: Number) {
  spec places = max(left.places, right.places)
  claim left.amount().is_below(right.amount()) == (left.shifted(places) < right.shifted(places))
  claim left.amount().is_level_with(right.amount())
    == (left.shifted(places) == right.shifted(places))

  cross_product(left, right)
  cross_product(right, left)
}

proof fn quotient_at_common_places(left: Number, right: Number, quotient: Int, remainder: Int) {
  spec places = max(left.places, right.places)

  require quotient * right.shifted(places) + remainder == left.shifted(places)
  require 0 <= remainder < right.shifted(places) or right.shifted(places) < remainder <= 0

  claim right.units.value() != 0 and left.amount().quotient(right.amount()).units == quotient

  cross_product(left, right)
  cross_product(right, left)
  factor_keeps_floor(
    left.shifted(places),
    right.shifted(places),
    big.power(10, min(left.places, right.places)),
    quotient,
    remainder,
  )
}

proof fn factor_keeps_floor(top: Int, bottom: Int, factor: Int, quotient: Int, remainder: Int) {
  require factor > 0, quotient * bottom + remainder == top
  require 0 <= remainder < bottom or bottom < remainder <= 0
  claim bottom * factor != 0 and amount.floor(top * factor, bottom * factor) == quotient
}

// With zeros in front, a number's digits are those of its whole part and then those of its
// fraction.
proof fn padded_digits(number: Int, places: Int) {
  require number >= 0, places >= 0
  decreases places
  claim decimal(number).pad_start(places + 1, '0')
    == decimal(number / big.power(10, places)) + amount.last_digits(number, places)

  if places > 0 {
    padded_digits(number / 10, places - 1)
    prove decimal(number).pad_start(places + 1, '0')
        == decimal(number / 10).pad_start(places, '0') + [u8('0' + number % 10)] by {
      cases number < 10
    }
  }
}
