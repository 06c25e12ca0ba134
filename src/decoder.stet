// Decodes one message into its readings.
import ./layout { Layout }
import ./number { Number }
import ./stored
import ./syntax { Field, Item }

pub data Reading { name: Text, value: Number, unit: Text }

// The bits that fill up the last byte don't count as unread.
pub data Decoded { readings: List<Reading>, unread_bytes: Int }

pub type Damage = | ends_early(name: Text, needed_bits: Int, remaining_bits: Int)

type Decoder { message: [u8], position: Size = 0, readings: List<Reading> = [] }
  where position <= 8 * message.size

pub fn decode(layout: Layout, message: [u8]) -> Decoded {
  var decoder = Decoder { message }
  decoder.read_block(layout.items)
  unread_bytes = decoder.remaining_bits() / 8
  Decoded { readings: take decoder.readings, unread_bytes }
}

fn Decoder.remaining_bits(self) -> Int { 8 * @message.size - @position }

fn Decoder.read_block(edit self, items: [Item]) {
  for item in items {
    match item {
      :field(field) => @read_field(field)
      :spare(width) => @skip(width)
    }
  }
}

fn Decoder.read_field(edit self, field: Field) {
  name = field.name.text
  integer = stored.read_integer(@message, @position, field.width, field.encoding)
    else fail Damage.ends_early(name, field.width, @remaining_bits())
  @position += field.width
  value = number.measure(integer, field.scale, field.offset)
  @readings.push(Reading { name, value, unit: field.unit })
}

fn Decoder.skip(edit self, width: Size) {
  if width > @remaining_bits() { fail Damage.ends_early("spare", width, @remaining_bits()) }
  @position += width
}
