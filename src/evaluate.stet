// Works out a length or a condition from the fields that have been read.
import ./meaning { Known }
import ./number { Number }
import ./syntax { Expression, Name, Operator }

// A field that has been read, with its measurement. That's shared and not copied, since it may be
// huge, and be used in every round of a group.
pub data Binding { name: Text, value: Frozen<Number> }

pub data DivisionByZero {}

pub spec fn known_in(scope: [Binding]) -> List<Known> {
  scope.map(binding => Known { name: binding.name, amount: binding.value.amount() })
}

pub spec fn binds(scope: [Binding], name: Str) -> Bool {
  any binding in scope { binding.name == name }
}

pub spec fn mentions(expression: Expression, name: Name) -> Bool {
  match expression {
    :constant(_) => false
    :field(used) => used == name
    :operation(_, left, right) => mentions(left, name) or mentions(right, name)
  }
}

// A true condition is 1 and a false one is 0.
pub fn evaluate(expression: Expression, scope: [Binding]) -> Frozen<Number> {
  proved require every name: Name {
    if mentions(expression, name) { binds(scope, name.text) }
  }

  claim fails == (meaning.value_of(expression, known_in(scope)) is none)
  claim if succeeds {
    meaning.value_of(expression, known_in(scope)) == result.amount()
  }

  match expression {
    :constant(value) => Frozen.of(value)
    :field(name) => look_up(scope, name)
    :operation(operator, left, right) => {
      first = evaluate(left, scope)

      // Stopping here lets `n != 0 and total div n > 2` guard its own division.
      if operator is :both and first.is_zero() { return Frozen.of(truth(false)) }
      if operator is :either and not first.is_zero() { return Frozen.of(truth(true)) }
      Frozen.of(apply(operator, first.value, evaluate(right, scope).value))
    }
  }
}

fn look_up(scope: [Binding], name: Name) -> Frozen<Number> {
  proved require binds(scope, name.text)
  claim never panics
  claim meaning.latest(known_in(scope), name.text) == result.amount()

  binding = scope.last_where(binding => binding.name == name.text)
    else panic("the layout's check found that this field is always read")
  binding.value
}

fn apply(operator: Operator, left: Number, right: Number) -> Number {
  claim fails == (meaning.operate(operator, left.amount(), right.amount()) is none)
  claim if succeeds {
    meaning.operate(operator, left.amount(), right.amount()) == result.amount()
  }

  match operator {
    :either => truth(not left.is_zero() or not right.is_zero())
    :both => truth(not left.is_zero() and not right.is_zero())
    :equal => truth(left.compare(right) == 0)
    :unequal => truth(left.compare(right) != 0)
    :less => truth(left.compare(right) < 0)
    :at_most => truth(left.compare(right) <= 0)
    :greater => truth(left.compare(right) > 0)
    :at_least => truth(left.compare(right) >= 0)
    :plus => left.plus(right)
    :minus => left.minus(right)
    :times => left.times(right)
    :quotient => (left.divided_by(right) else fail DivisionByZero {}).quotient
    :remainder => (left.divided_by(right) else fail DivisionByZero {}).remainder
  }
}

fn truth(holds: Bool) -> Number {
  Number.of_int(if holds { 1 } else { 0 })
}
