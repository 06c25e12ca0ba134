// Arithmetic on decimal numbers, as fractions. Only claims use it, to say what a Number should be.
import big

// The number `units / 10^places`.
pub spec data Amount { units: Int, places: Int = 0 }

pub spec fn Amount.denominator(self) -> Int {
  claim result > 0

  big.power(10, @places)
}

// A sum has as many places as the longer of its terms.
pub spec fn Amount.plus(self, other: Amount) -> Amount {
  places = max(@places, other.places)
  Amount {
    units: @units * big.power(10, places - @places)
      + other.units * big.power(10, places - other.places),
    places,
  }
}

pub spec fn Amount.minus(self, other: Amount) -> Amount {
  @plus(Amount { units: -other.units, places: other.places })
}

pub spec fn Amount.times(self, other: Amount) -> Amount {
  Amount { units: @units * other.units, places: @places + other.places }
}

pub spec fn Amount.is_below(self, other: Amount) -> Bool {
  @units * other.denominator() < other.units * @denominator()
}

pub spec fn Amount.is_level_with(self, other: Amount) -> Bool {
  @units * other.denominator() == other.units * @denominator()
}

// The largest whole number that isn't above `self / divisor`.
pub spec fn Amount.quotient(self, divisor: Amount) -> Amount {
  require divisor.units != 0

  Amount { units: floor(@units * divisor.denominator(), divisor.units * @denominator()) }
}

pub spec fn Amount.remainder(self, divisor: Amount) -> Amount {
  require divisor.units != 0

  @minus(@quotient(divisor).times(divisor))
}

// The number as one of 0, 1, 2 and so on, or none if it's negative or has a fraction.
pub spec fn Amount.count(self) -> Int? {
  if @units >= 0 and @units % @denominator() == 0 { @units / @denominator() } else { none }
}

// The number in decimal, with all of its places, as in "-0.50".
pub spec fn Amount.written(self) -> List<u8> {
  size = if @units < 0 { -@units } else { @units }
  whole = (if @units < 0 { "-".bytes } else { [] }) + decimal(size / @denominator())
  if @places <= 0 { whole } else { whole + "." + last_digits(size, @places) }
}

pub spec fn last_digits(number: Int, count: Int) -> List<u8> {
  require number >= 0
  decreases count
  claim result.size == max(count, 0)

  if count <= 0 {
    []
  } else {
    last_digits(number / 10, count - 1) + [u8('0' + number % 10)]
  }
}

// The number that's written as digits with an optional fraction, or none for any other text.
pub spec fn spelled(text: [u8]) -> Amount? {
  (whole, after_point) = text.cut('.')
  fraction = after_point else []
  if not is_digits(whole) or (after_point is not none and not is_digits(fraction)) { return none }
  Amount { units: value_of_digits(whole + fraction, 10), places: fraction.size }
}

spec fn is_digits(text: [u8]) -> Bool {
  text.size > 0 and every byte in text { '0' <= byte <= '9' }
}

// `top / bottom`, rounded down.
pub spec fn floor(top: Int, bottom: Int) -> Int {
  require bottom != 0
  claim if bottom > 0 { result * bottom <= top < (result + 1) * bottom }
  claim if bottom < 0 { result * bottom >= top > (result + 1) * bottom }

  if top % bottom != 0 and (top < 0) != (bottom < 0) { top / bottom - 1 } else { top / bottom }
}
