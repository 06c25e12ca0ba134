// The tree that a layout's text is parsed into.
import ./number { Number }
import ./stored { Encoding, Width }

// A name at the place where it's written.
pub data Name { text: Text, line: Int }

pub type Item =
  | field(Field)
  | spare(Width)  // bits that are skipped

pub data Field {
  name: Name,
  encoding: Encoding,
  width: Width,
  scale: Number,
  offset: Number,
  unit: Text,  // empty if there's none
}
