// Exact decimal numbers of any size, so that a reading is never rounded and never overflows.
import big { Integer }

// The number `units / 10^places`. Trailing zeros are kept, since they show a sensor's resolution.
pub data Number { units: Integer, places: Size = 0 }

pub fn Number.of_int(whole: Int) -> Number { Number { units: Integer.from_int(whole) } }

// Reads digits with an optional fraction, such as "12" or "0.25".
pub fn Number.parse(text: Str) -> Number? {
  (whole, after_point) = text.cut('.')
  fraction = after_point else ""
  if whole.is_empty() or after_point == "" { return none }
  digits = "{whole}{fraction}"
  if not digits.bytes.all(byte => byte.is_digit()) { return none }
  Number { units: try Integer.parse_decimal(digits, digits.size), places: fraction.size }
}

// The number times 10^places, where `places` is at least its own.
pub spec fn Number.shifted(self, places: Int) -> Int {
  @units.value() * big.power(10, places - @places)
}

fn Number.units_at(self, places: Size) -> Integer {
  require places >= @places
  claim result.value() == @shifted(places)

  if places == @places { return @units }
  @units.mul(Integer.from_int(10).pow(places - @places))
}

pub fn Number.negated(self) -> Number { Number { units: @units.neg(), places: @places } }

pub fn Number.plus(self, other: Number) -> Number {
  claim result.places == max(@places, other.places)
  claim result.units.value() == @shifted(result.places) + other.shifted(result.places)

  places = max(@places, other.places)
  Number { units: @units_at(places).add(other.units_at(places)), places }
}

// Turns a stored integer into a measurement.
pub fn measure(stored: Integer, scale: Number, offset: Number) -> Number {
  claim result.places == max(scale.places, offset.places)
  claim result.units.value()
    == stored.value() * scale.shifted(result.places) + offset.shifted(result.places)

  Number { units: stored.mul(scale.units), places: scale.places }.plus(offset)
}

Number is Shown {
  fn text(self) -> Text {
    if @places == 0 { return @units.decimal() }
    sign = if @units.negative { "-" } else { "" }
    digits = @units.magnitude.decimal().pad_start(@places + 1, '0')
    point = digits.size - @places
    "{sign}{digits[..point]}.{digits[point..]}"
  }
}
