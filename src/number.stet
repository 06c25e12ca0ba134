// Exact decimal numbers of any size, so that a reading is never rounded and never overflows.
part proofs/number

import big { Integer, Nat }
import ./amount { Amount }

// The number `units / 10^places`. Trailing zeros are kept, since they show a sensor's resolution.
pub data Number { units: Integer, places: Size = 0 }

// Claims state the results of arithmetic as Amounts.
pub spec fn Number.amount(self) -> Amount { Amount { units: @units.value(), places: @places } }

pub fn Number.of_int(whole: Int) -> Number {
  claim result.amount() == Amount { units: whole }

  Number { units: Integer.from_int(whole) }
}

// Reads digits with an optional fraction, such as "12" or "0.25".
pub fn Number.parse(text: Str) -> Number? {
  claim result?.amount() == amount.spelled(text)

  (whole, after_point) = text.cut('.')
  fraction = after_point else ""
  if whole.is_empty() or after_point == "" { return none }
  digits = "{whole}{fraction}"
  magnitude = try Nat.parse_decimal(digits, digits.size)
  Number { units: magnitude.to_integer(), places: fraction.size }
}

// The number times 10^places, where `places` is at least its own.
spec fn Number.shifted(self, places: Int) -> Int {
  @units.value() * big.power(10, places - @places)
}

fn Number.units_at(self, places: Size) -> Integer {
  require places >= @places
  claim result.value() == @shifted(places)

  if places == @places { return @units }
  @units.mul(Integer.from_int(10).pow(places - @places))
}

pub fn Number.negated(self) -> Number { Number { units: @units.neg(), places: @places } }

pub fn Number.plus(self, other: Number) -> Number {
  claim result.amount() == @amount().plus(other.amount())

  places = max(@places, other.places)
  Number { units: @units_at(places).add(other.units_at(places)), places }
}

pub fn Number.minus(self, other: Number) -> Number {
  claim result.amount() == @amount().minus(other.amount())

  @plus(other.negated())
}

pub fn Number.times(self, other: Number) -> Number {
  claim result.amount() == @amount().times(other.amount())

  Number { units: @units.mul(other.units), places: @places + other.places }
}

// The quotient is whole, and rounded down. So the remainder has the divisor's sign.
pub data Division { quotient: Number, remainder: Number }

// Returns none if the divisor is zero.
pub fn Number.divided_by(self, divisor: Number) -> Division? {
  claim (result is none) == (divisor.units.value() == 0)
  claim if result is some(division) {
    division.quotient.amount() == @amount().quotient(divisor.amount())
      and division.remainder.amount() == @amount().remainder(divisor.amount())
  }

  places = max(@places, divisor.places)
  division = try @units_at(places).div_rem_floor(divisor.units_at(places))
  proof quotient_at_common_places(
    self,
    divisor,
    division.quotient.value(),
    division.remainder.value(),
  )
  Division {
    quotient: Number { units: division.quotient },
    remainder: Number { units: division.remainder, places },
  }
}

// Returns -1, 0 or 1. Unlike `==`, it finds 1.0 and 1 equal.
pub fn Number.compare(self, other: Number) -> Int {
  claim (result < 0) == @amount().is_below(other.amount())
  claim (result == 0) == @amount().is_level_with(other.amount())

  proof order_at_common_places(self, other)

  // A loop may compare a huge count in every round, so only the side with fewer places is copied.
  if @places < other.places { return @units_at(other.places).compare(other.units) }
  if @places > other.places { return @units.compare(other.units_at(@places)) }
  @units.compare(other.units)
}

pub fn Number.is_zero(self) -> Bool { @units.is_zero() }

// Whether the number is one of 0, 1, 2 and so on.
pub fn Number.is_count(self) -> Bool {
  claim result == (@amount().count() is not none)

  proof Integer.equals_by_value(@units, Integer.from_int(0))
  if @units.negative { return false }
  if @places == 0 { return true }  // This spares a huge count the division.
  @divided_by(Number.of_int(1)) is some(division) and division.remainder.is_zero()
}

// Turns a stored integer into a measurement.
pub fn measure(stored: Integer, scale: Number, offset: Number) -> Number {
  claim result.amount()
    == Amount { units: stored.value() }.times(scale.amount()).plus(offset.amount())

  Number { units: stored.mul(scale.units), places: scale.places }.plus(offset)
}

Number is Shown {
  fn text(self) -> Text {
    claim result == @amount().written()

    proof Integer.equals_by_value(@units, Integer.from_int(0))
    proof padded_digits(@units.magnitude.value(), @places)
    if @places == 0 { return @units.decimal() }
    sign = if @units.negative { "-" } else { "" }
    digits = @units.magnitude.decimal().pad_start(@places + 1, '0')
    point = digits.size - @places
    "{sign}{digits[..point]}.{digits[point..]}"
  }
}
