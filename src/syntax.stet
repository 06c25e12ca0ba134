// The tree that a layout's text is parsed into.
import big { Integer }
import ./number { Number }
import ./stored { Encoding, Width }

// A name at the place where it's written.
pub data Name { text: Text, line: Int }

pub type Item =
  | field(Field)
  | spare(Width)  // bits that are skipped
  | choice(Choice)
  | group(Group)

pub data Field {
  name: Name,
  encoding: Encoding,
  width: Width,
  scale: Number,
  offset: Number,
  unit: Text,         // empty if there's none
  missing: Integer?,  // the stored integer that means there's no reading
}

// An `if`. With no `else`, `otherwise` is empty, and an `else if` is a Choice inside it.
pub data Choice { line: Int, condition: Expression, then: List<Item>, otherwise: List<Item> }

// A `repeat`. Each reading of its body is called a round.
pub data Group { name: Name, length: Expression, body: List<Item> }

// `-x` is kept as `0 - x`, and `not x` as `x == 0`.
pub type Expression = constant(Number) | field(Name) | operation(Operator, Expression, Expression)

// An operator with a higher precedence binds more tightly.
pub table Operator | symbol: Str | precedence: Int {
  either           | "or"        | 1
  both             | "and"       | 2
  equal            | "=="        | 3
  unequal          | "!="        | 3
  less             | "<"         | 3
  at_most          | "<="        | 3
  greater          | ">"         | 3
  at_least         | ">="        | 3
  plus             | "+"         | 4
  minus            | "-"         | 4
  times            | "*"         | 5
  quotient         | "div"       | 5
  remainder        | "mod"       | 5
}
