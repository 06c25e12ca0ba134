// What a layout means, written to be read and not to be run. The decoder is proved to agree with
// it, so the two mustn't share any code.
import ./amount { Amount }
import ./syntax { Expression, Operator }

// A field that a condition or a length can see, with its reading.
pub spec data Known { name: List<u8>, amount: Amount }

// Returns none if the expression divides by zero, or has a name that isn't known.
pub spec fn value_of(expression: Expression, known: [Known]) -> Amount? {
  match expression {
    :constant(number) => number.amount()
    :field(name) => latest(known, name.text)
    :operation(operator, left, right) => {
      first = value_of(left, known) else return none
      if operator is :both and first.units == 0 { return truth(false) }
      if operator is :either and first.units != 0 { return truth(true) }
      second = value_of(right, known) else return none
      operate(operator, first, second)
    }
  }
}

pub spec fn latest(known: [Known], name: [u8]) -> Amount? {
  field = known.last_where(field => field.name == name) else return none
  field.amount
}

pub spec fn operate(operator: Operator, left: Amount, right: Amount) -> Amount? {
  match operator {
    :either => truth(left.units != 0 or right.units != 0)
    :both => truth(left.units != 0 and right.units != 0)
    :equal => truth(left.is_level_with(right))
    :unequal => truth(not left.is_level_with(right))
    :less => truth(left.is_below(right))
    :at_most => truth(not right.is_below(left))
    :greater => truth(right.is_below(left))
    :at_least => truth(not left.is_below(right))
    :plus => left.plus(right)
    :minus => left.minus(right)
    :times => left.times(right)
    :quotient => if right.units == 0 { none } else { left.quotient(right) }
    :remainder => if right.units == 0 { none } else { left.remainder(right) }
  }
}

spec fn truth(holds: Bool) -> Amount {
  Amount { units: if holds { 1 } else { 0 } }
}
